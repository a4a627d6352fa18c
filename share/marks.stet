// What a listener says about one hearing: the verses that they heard, and the words that slipped.
import ./passage { Verse }

pub table Kind  | label: Str {
  pronunciation | "Pronunciation"
  melody        | "Melody"
}

// `verse` is a verse's number, and `word` is a position in it, from 0.
pub data Slip { verse: Text, word: Int, kind: Kind }

pub data Marks { verses: List<Text> = [], slips: List<Slip> = [] }

// Whether these cover some of the passage's verses, and mark only words that are in those.
pub fn Marks.fit(self, passage_verses: [Verse]) -> Bool {
  // The rules and the exports both call this, so only this claim would notice a mistake in it.
  claim result
    == (1 <= @verses.size <= passage_verses.size
      and (every number in @verses {
        any verse in passage_verses { verse.number == number }
      })
      and every slip in @slips {
        @verses.has(slip.verse) and is_on_a_word(slip, passage_verses)
      })

  // The size comes first, since a list that's padded with repeats would take seconds to search.
  1 <= @verses.size <= passage_verses.size
    and @verses.all(number => passage_verses.any(verse => verse.number == number))
    and @slips.all(
      slip => @verses.has(slip.verse) and passage_verses.any(verse => slip.is_in(verse))
    )
}

pub spec fn is_on_a_word(slip: Slip, passage_verses: [Verse]) -> Bool {
  any verse in passage_verses {
    verse.number == slip.verse and 0 <= slip.word < verse.words.size
  }
}

fn Slip.is_in(self, verse: Verse) -> Bool {
  @verse == verse.number and 0 <= @word < verse.words.size
}

// The marks that fit the passage, in its order and with no repeats.
pub fn Marks.tidied(self, passage_verses: [Verse]) -> Marks {
  claim result.verses.size <= passage_verses.size
  claim every number: Text {
    result.verses.has(number)
      == (@verses.has(number) and any verse in passage_verses { verse.number == number })
  }

  claim every slip: Slip {
    result.slips.has(slip)
      == (@slips.has(slip) and @verses.has(slip.verse) and is_on_a_word(slip, passage_verses))
  }

  (heard, marked) = (Set.of(@verses), Set.of(@slips))
  var tidy = Marks {}
  for verse in passage_verses {
    if not heard.has(verse.number) { continue }
    tidy.verses.push(verse.number)
    for word in 0..verse.words.size {
      invariant every slip in @slips {
        if slip.verse == verse.number and 0 <= slip.word < word { tidy.slips.has(slip) }
      }

      for kind in Kind.all {
        slip = Slip { verse: verse.number, word, kind }
        if marked.has(slip) { tidy.slips.push(slip) }
      }
    }
  }

  tidy
}

pub fn Marks.count(self, kind: Kind) -> Int { @slips.count(slip => slip.kind == kind) }

// This is asked for every word of a passage, so it takes a Set.
pub fn kinds_at(slips: Set<Slip>, verse: Str, word: Int) -> List<Kind> {
  Kind.all.filter(kind => slips.has(Slip { verse, word, kind }))
}

pub fn Marks.with_verse(self, number: Str, is_heard: Bool) -> Marks {
  var verses = @verses.filter(other => other != number)
  if is_heard { verses.push(number) }
  Marks { verses, slips: @slips }
}

// Whoever marks a word must have heard its verse.
pub fn Marks.toggled(self, slip: Slip) -> Marks {
  var slips = @slips.filter(other => other != slip)
  if not @slips.has(slip) { slips.push(slip) }
  Marks { verses: @verses, slips }.with_verse(slip.verse, true)
}

// Replaces the ticks that `earlier` choices of hearing made with those of a new one. Also gives the
// ticks that the next choice may replace.
pub fn Marks.after_choice(self, earlier: [Text], chosen: [Text]) -> (Marks, List<Text>) {
  // No mark is dropped, and nor is a tick that's their own or that a mark needs.
  claim result.0.slips == @slips
  claim every number in @verses { earlier.has(number) or result.0.verses.has(number) }
  claim every slip in @slips {
    result.0.verses.has(slip.verse) or not @verses.has(slip.verse)
  }

  // The new choice's verses are ticked, and nothing else is without one of those reasons.
  claim every number in chosen { result.0.verses.has(number) }
  claim every number in result.0.verses {
    chosen.has(number)
      or (@verses.has(number)
        and (not earlier.has(number) or any slip in @slips { slip.verse == number }))
  }

  // Their own ticks stay their own, and no other becomes so.
  claim every number in result.0.verses {
    result.1.has(number) == (earlier.has(number) or not @verses.has(number))
  }

  own = @verses.filter(number => not earlier.has(number))
  held_by_marks = @verses.filter(number => @slips.any(slip => slip.verse == number))
  by_choice = (held_by_marks + chosen).filter(number => not own.has(number))
  (Marks { verses: own + by_choice, slips: @slips }, by_choice)
}

pub fn Marks.without_melody(self) -> Marks {
  Marks { verses: @verses, slips: @slips.filter(slip => slip.kind is not :melody) }
}

// Names the verses that were heard, as in "1:1–1:3, 1:7".
pub fn Marks.verse_ranges(self, passage_verses: [Verse]) -> Text {
  heard = Set.of(@verses)
  var ranges = List<Text>(), first: Text? = none
  for verse in passage_verses {
    if not heard.has(verse.number) {
      first = none
    } else if first is some(number) {
      ranges[ranges.size - 1] = "{number}–{verse.number}"
    } else {
      first = verse.number
      ranges.push(verse.number)
    }
  }

  ranges.join(", ")
}

expect Marks { verses: ["5", "1", "2", "3"] }.verse_ranges(passage.parse("a\nb\nc\nd\ne"))
  == "1–3, 5"
