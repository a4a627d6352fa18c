// Whether an edit of the passage would part a word from its marks.
import unicode
import ../share/passage { Verse }

// Marks refer to words by position, so each still has a word as long as this is true.
pub fn keeps_shape(before: [Verse], after: [Verse], number: Str) -> Bool {
  // The rules and the exports both call this, so only this claim would notice a mistake in it.
  claim if before.first_where(it => it.number == number) is some(was) and was.words.size > 0 {
    result == (after.first_where(it => it.number == number)?.words.size == was.words.size)
  }

  word_count(before, number) == word_count(after, number)
}

fn word_count(verses: [Verse], number: Str) -> Int {
  verses.first_where(verse => verse.number == number)?.words.size else 0
}

// ## Moved words

// The verses that have lost a word to another place, which would leave its marks behind. A word has
// moved if it has left its place and turned up in a new one, by either likeness. One that has left
// and hasn't turned up is taken to have been respelled.
pub fn with_moved_words(before: [Verse], after: [Verse]) -> List<Text> {
  arrivals = Likeness.all.map(likeness => Arrivals.between(before, after, likeness))
  with_losses = before.filter(verse => arrivals.any(it => it.has_word_gone_from(verse, after)))
  with_losses.map(verse => verse.number)
}

// The two ways to know a word again. Its letters find it though its vowels or signs have changed.
// Its spelling finds a swap of two words that only their vowels tell apart.
type Likeness = spelling | letters

fn Likeness.key(self, word: Str) -> Text {
  match self {
    :spelling => word
    :letters => letters_of(word)
  }
}

// A hyphen makes one word of several, so moving it can move them. Only letters can show that, and a
// word with no hyphen has no parts.
fn Likeness.keys_of_parts(self, word: Str) -> List<Text> {
  if self is :spelling { return [] }
  parts = unicode.split_where(word, c => unicode.category(c) is :dash_punctuation)
  if parts.size == 1 { [] } else { parts.map(letters_of).filter(part => not part.is_empty()) }
}

// The words that an edit has put in new places, and their parts.
data Arrivals { likeness: Likeness, keys: Set<Text> }

fn Arrivals.between(before: [Verse], after: [Verse], likeness: Likeness) -> Arrivals {
  words = after.flat_map(verse => words_unlike(verse, before, likeness))
  keys = words.flat_map(word => [likeness.key(word)] + likeness.keys_of_parts(word))
  Arrivals { likeness, keys: Set.of(keys) }
}

fn Arrivals.has_word_gone_from(self, verse: Verse, after: [Verse]) -> Bool {
  words_unlike(verse, after, @likeness).any(word => @has(word))
}

// A word has turned up if the whole of it is among these, or each of its parts is.
fn Arrivals.has(self, word: Str) -> Bool {
  if @keys.has(@likeness.key(word)) { return true }
  parts = @likeness.keys_of_parts(word)
  not parts.is_empty() and parts.all(part => @keys.has(part))
}

// A verse's words that the other version of the passage doesn't have in the same place.
fn words_unlike(verse: Verse, other_version: [Verse], likeness: Likeness) -> List<Text> {
  other = other_version.first_where(it => it.number == verse.number) else return verse.words
  var unlike = List<Text>()
  for position, word in verse.words {
    is_kept = other.words.get(position) is some(now)
      and (now == word or likeness.key(now) == likeness.key(word))
    if not is_kept { unlike.push(word) }
  }

  unlike
}

// What a word's spellings share, whatever their vowels, trope, punctuation or capitals. This is for
// comparing, so unlike `as_in_scroll` it also folds capitals and variant forms of a letter, and
// drops modifier letters, since some apostrophes are among those.
fn letters_of(word: Str) -> Text {
  var letters = ""
  for c in unicode.fold_full(unicode.nfkd(word)).chars {
    if unicode.is_letter(c) and unicode.category(c) is not :modifier_letter { letters.push_char(c) }
  }

  letters
}
