// Whether an edit of the passage would part a word from its marks.
import unicode
import ../share/passage { Verse }

// Marks refer to words by position, so each still has a word as long as this is true.
pub fn keeps_shape(before: [Verse], after: [Verse], number: Str) -> Bool {
  // The rules and the exports both call this, so only this claim would notice a mistake in it.
  claim if before.first_where(it => it.number == number) is some(was) and was.words.size > 0 {
    result == (after.first_where(it => it.number == number)?.words.size == was.words.size)
  }

  word_count(before, number) == word_count(after, number)
}

fn word_count(verses: [Verse], number: Str) -> Int {
  verses.first_where(verse => verse.number == number)?.words.size else 0
}

// The verses that have lost a word to another place, which would leave its marks behind. A word
// that's gone from its place and hasn't turned up in a new one is taken to have been respelled.
pub fn with_moved_words(before: [Verse], after: [Verse]) -> List<Text> {
  // Letters miss a swap of two words that only their vowels tell apart, so spellings count too.
  spellings = Set.of(after.flat_map(verse => words_unlike(verse, before, as_typed)))
  letters = Set.of(
    after
      .flat_map(verse => words_unlike(verse, before, letters_of))
      .flat_map(word => [letters_of(word)] + hyphenated_parts(word))
  )

  before
    .filter(verse => {
      words_unlike(verse, after, as_typed).any(word => spellings.has(word))
        or words_unlike(verse, after, letters_of).any(word => is_among(word, letters))
    })
    .map(verse => verse.number)
}

// Its words that the other version doesn't have in the same place, going by `key`.
fn words_unlike(verse: Verse, other_version: [Verse], key: fn(Str) -> Text) -> List<Text> {
  other = other_version.first_where(it => it.number == verse.number) else return verse.words
  var unlike = List<Text>()
  for position, word in verse.words {
    is_kept = other.words.get(position) is some(now) and (now == word or key(now) == key(word))
    if not is_kept { unlike.push(word) }
  }

  unlike
}

fn as_typed(word: Str) -> Text { word }

// What a word's spellings share, whatever their vowels, trope, punctuation or capitals. Unicode
// has some apostrophes among its modifier letters.
fn letters_of(word: Str) -> Text {
  var letters = ""
  for c in unicode.fold_full(unicode.nfkd(word)).chars {
    if unicode.is_letter(c) and unicode.category(c) is not :modifier_letter { letters.push_char(c) }
  }

  letters
}

// A hyphen makes one word of several, so moving it can move them. A plain word has no parts.
fn hyphenated_parts(word: Str) -> List<Text> {
  parts = unicode.split_where(word, c => unicode.category(c) is :dash_punctuation)
  if parts.size == 1 { [] } else { parts.map(letters_of).filter(part => not part.is_empty()) }
}

fn is_among(word: Str, letters: Set<Text>) -> Bool {
  parts = hyphenated_parts(word)
  letters.has(letters_of(word)) or (not parts.is_empty() and parts.all(part => letters.has(part)))
}
