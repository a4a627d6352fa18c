// A passage's verses and words, and how they're read from what a tutor types or pastes. The page
// uses this for its preview, so it shows just what the server will save.
import unicode

// The longest double portion has 244 verses, and the longest verse in the Bible has 43 words.
const max_verses = 250
const max_words = 80
const max_word_chars = 60

const sof_pasuq = "\u{5c3}"  // It ends a verse.
const maqaf = "\u{5be}"      // It joins two words, as a hyphen does.

// These mark a paragraph in printed texts, and aren't chanted.
const paragraph_signs: List<Text> = [`{פ}`, `{ס}`, "(פ)", "(ס)", "פ", "ס"]

// `number` is what people call the verse, such as "1:3". Reports refer to it by that.
pub data Verse { key number: Text, words: List<Text> }

pub data Unreadable { reason: Text }

// A verse ends with its line, or at a sof pasuq. It may begin with its number, and otherwise
// follows on from the one before.
pub fn parse(text: Str) -> List<Verse> fails Unreadable {
  // If two verses shared a number, a hearing of one would count for both.
  claim if succeeds {
    every j in 0..result.size {
      every i in 0..j { result[i].number != result[j].number }
    }
  }

  var verses = List<Verse>(), next = Citation { chapter: none, verse: 1 }
  for line in text.replace(sof_pasuq, "{sof_pasuq}\n").lines() {
    var pieces = without_leading_signs(pieces_of(line))
    if pieces.first() is some(first) and read_citation(first, next) is some(citation) {
      next = copy citation
      _ = pieces.remove(0)
    }

    words = join_punctuation(pieces)
    if words.is_empty() { continue }
    verse = Verse { number: next.label(), words }
    check_next(verses, verse)
    verses.push(verse)
    next.verse += 1
  }

  if verses.is_empty() { fail Unreadable { reason: "Enter at least one verse." } }
  verses
}

// Gives text that `parse` reads as the same verses.
pub fn as_text(verses: [Verse]) -> Text {
  verses.map(verse => "{verse.number} {verse.text()}").join("\n")
}

pub fn Verse.text(self) -> Text { @words.join(" ").replace("{maqaf} ", maqaf) }

fn check_next(earlier: [Verse], verse: Verse) fails Unreadable {
  reason: Text = if earlier.size >= max_verses {
    "A passage can have up to {max_verses} verses."
  } else if earlier.any(other => other.number == verse.number) {
    "Two verses are numbered {verse.number}. Give the chapter too, as in 2:1."
  } else if verse.words.size > max_words {
    "Verse {verse.number} has over {max_words} words. Put each verse on its own line."
  } else if verse.words.any(word => word.char_count() > max_word_chars) {
    "Verse {verse.number} has a word that's too long. Put spaces between the words."
  } else {
    return
  }

  fail Unreadable { reason }
}

// ## Words

fn pieces_of(line: Str) -> List<Text> {
  spaced = line.replace(maqaf, "{maqaf} ")
  unicode.words(spaced)
    .map(piece => Text(unicode.trim_where(piece, unicode.is_default_ignorable)))
    .filter(piece => not piece.is_empty() and not paragraph_signs.has(piece))
}

// A bracket or an inverted nun that follows a sof pasuq would hide the next verse's number.
fn without_leading_signs(pieces: [Text]) -> List<Text> {
  start = pieces.find_where(piece => piece.chars.any(c => unicode.is_letter(c) or c.is_digit()))
  copy pieces[(start else pieces.size)..]
}

// Nobody can slip on a piece that has no letters, such as a paseq, so it joins the word before it.
// If there's none, it's left out.
fn join_punctuation(pieces: [Text]) -> List<Text> {
  var words = List<Text>()
  for piece in pieces {
    if piece.chars.any(unicode.is_letter) {
      words.push(piece)
    } else if not words.is_empty() {
      words[words.size - 1] += " {piece}"
    }
  }

  words
}

// ## Verse numbers

data Citation { chapter: Int?, verse: Int }

fn Citation.label(self) -> Text {
  if @chapter is some(chapter) { "{chapter}:{@verse}" } else { "{@verse}" }
}

// Reads "12:3", "3", "3." or "(ג)". `expected` is the number that the verse would otherwise get.
fn read_citation(piece: Str, expected: Citation) -> Citation? {
  bare = unicode.trim_where(piece, c => c is '(' | ')' | '.')
  if bare.cut(':') is (chapter, some(verse)) {
    return Citation { chapter: try read_number(chapter), verse: try read_number(verse) }
  }

  in_letters = if piece.starts_with("(") and piece.ends_with(")") {
    read_hebrew_number(bare)
  } else {
    none
  }

  verse = try (if in_letters is none { read_number(bare) } else { in_letters })
  starts_chapter = verse == 1 and expected.verse > 1
  Citation { chapter: expected.chapter.map(it => if starts_chapter { it + 1 } else { it }), verse }
}

fn read_number(digits: Str) -> Int? {
  if digits.size > 4 { none } else { digits.parse_digits(10) }
}

// A word in brackets, such as a ketiv, is letters too. So only a number's usual spelling counts.
fn read_hebrew_number(letters: Str) -> Int? {
  (try hebrew_numbers.find_where(spelling => spelling == letters)) + 1
}

const hebrew_numbers: List<Text> = List.filled_by(99, i => hebrew_number(i + 1))

fn hebrew_number(number: Int) -> Text {
  tens: [Str] = ["", "י", "כ", "ל", "מ", "נ", "ס", "ע", "פ", "צ"]
  units: [Str] = ["", "א", "ב", "ג", "ד", "ה", "ו", "ז", "ח", "ט"]
  match number {
    15 => "טו"
    16 => "טז"
    else => "{tens[number / 10]}{units[number % 10]}"
  }
}
