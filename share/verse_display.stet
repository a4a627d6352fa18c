// How a verse is shown: which way it runs, and how it looks in the scroll.
import unicode
import ./passage { Verse }

// Most of its words need a Hebrew letter, since a transliteration may have Hebrew signs or a few
// Hebrew words.
pub fn is_right_to_left(verse: Verse) -> Bool {
  2 * verse.words.count(word => word.chars.any(is_hebrew_letter)) > verse.words.size
}

fn is_hebrew_letter(c: Char) -> Bool { unicode.is_letter(c) and unicode.script(c) is :hebrew }

// Vowels, trope and signs count here, since a scroll leaves those out of any verse.
pub fn has_any_hebrew(verse: Verse) -> Bool {
  verse.words.any(word => word.chars.any(c => unicode.script(c) is :hebrew))
}

// A scroll has no vowels, trope or punctuation. This is for reading, so it leaves each letter as it
// was typed, unlike `letters_of` in src/passage_edits.stet, which is for comparing.
pub fn as_in_scroll(word: Str) -> Text {
  var letters = ""
  for c in unicode.nfd(word).chars {
    if unicode.is_letter(c) { letters.push_char(c) }
  }

  letters
}
