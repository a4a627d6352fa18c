// What a score means, as the brief and NOTES.md put it. The spec functions call none of the
// code that they judge. Every list of hearings is oldest first.
import ./marks { Kind, Slip }
import ./passage { Verse }
import ./scoring { Hearing, Opinion, Pick, ScoredVerse, ScoredWord, Source }

// A report has a say about a verse that it covers, and about its melody only if the listener can
// judge that.
pub spec fn can_judge(opinion: Opinion, number: Str, kind: Kind) -> Bool {
  opinion.marks.verses.has(number) and (kind is :pronunciation or opinion.judges_melody)
}

pub spec fn judges_in(hearing: Hearing, number: Str, kind: Kind) -> [Opinion] {
  hearing.opinions.filter(opinion => can_judge(opinion, number, kind))
}

// A hearing has a say if any of its reports does.
pub spec fn has_say(hearing: Hearing, number: Str, kind: Kind) -> Bool {
  any opinion in hearing.opinions { can_judge(opinion, number, kind) }
}

pub spec fn with_say(hearings: [Hearing], number: Str, kind: Kind) -> [Hearing] {
  hearings.filter(hearing => has_say(hearing, number, kind))
}

pub spec fn last_five(hearings: [Hearing], number: Str, kind: Kind) -> [Hearing] {
  judges = with_say(hearings, number, kind)
  judges[max(0, judges.size - 5)..]
}

pub spec fn marked(opinion: Opinion, number: Str, word: Int, kind: Kind) -> Bool {
  can_judge(opinion, number, kind) and any slip in opinion.marks.slips {
    slip.verse == number and slip.word == word and slip.kind == kind
  }
}

// A word slipped, once for each kind, if any of a hearing's reports marks it.
pub spec fn slipped(hearing: Hearing, number: Str, word: Int, kind: Kind) -> Bool {
  any opinion in hearing.opinions { marked(opinion, number, word, kind) }
}

pub spec fn went_wrong(hearing: Hearing, number: Str, word: Int) -> Bool {
  slipped(hearing, number, word, :pronunciation) or slipped(hearing, number, word, :melody)
}

// It slipped in some hearing, and no later one had a say about that.
pub spec fn slipped_last_time(hearings: [Hearing], slip: Slip) -> Bool {
  any at, hearing in hearings {
    slipped(hearing, slip.verse, slip.word, slip.kind) and every later in at + 1..hearings.size {
      not has_say(hearings[later], slip.verse, slip.kind)
    }
  }
}

pub spec fn recent_verdicts(hearings: [Hearing], number: Str, word: Int, kind: Kind) -> [Bool] {
  last_five(hearings, number, kind).map(hearing => slipped(hearing, number, word, kind))
}

pub spec fn is_word_score(scored: ScoredWord, hearings: [Hearing], number: Str, word: Int) -> Bool {
  recent = last_five(hearings, number, :pronunciation)
  ever = with_say(hearings, number, :pronunciation)
  scored.pronunciation == recent_verdicts(hearings, number, word, :pronunciation)
    and scored.melody == recent_verdicts(hearings, number, word, :melody)
    and scored.times_wrong == recent.count(hearing => went_wrong(hearing, number, word))
    and scored.times_ever_wrong == ever.count(hearing => went_wrong(hearing, number, word))
    and scored.last_wrong == ever.last_where(hearing => went_wrong(hearing, number, word))?.heard_at
}

// It names everyone who had a say, with just the words that each marked.
pub spec fn is_source(source: Source, hearing: Hearing, number: Str, kind: Kind) -> Bool {
  judges = judges_in(hearing, number, kind)
  source.heard_at == hearing.heard_at
    and source.judges.size == judges.size
    and every i, judge in source.judges {
      judge.listener == judges[i].listener and every word: Int {
        judge.marked.has(word) == marked(judges[i], number, word, kind)
      }
    }
}

pub spec fn are_sources(sources: [Source], hearings: [Hearing], number: Str, kind: Kind) -> Bool {
  recent = last_five(hearings, number, kind)
  sources.size == recent.size
    and every i, source in sources { is_source(source, recent[i], number, kind) }
}

pub spec fn is_verse_score(scored: ScoredVerse, hearings: [Hearing], verse: Verse) -> Bool {
  number = verse.number
  scored.verse == verse
    and are_sources(scored.pronunciation_sources, hearings, number, :pronunciation)
    and are_sources(scored.melody_sources, hearings, number, :melody)
    and scored.words.size == verse.words.size
    and every word, score in scored.words { is_word_score(score, hearings, number, word) }
}

// ## What the page makes of a score

pub spec fn recent_slips(hearings: [Hearing], number: Str, word: Int, kind: Kind) -> Int {
  last_five(hearings, number, kind).count(hearing => slipped(hearing, number, word, kind))
}

pub proof fn slips_are_the_recent_ones(
  scored: ScoredWord,
  hearings: [Hearing],
  number: Str,
  word: Int,
) {
  require is_word_score(scored, hearings, number, word)

  claim scored.slips(:pronunciation) == recent_slips(hearings, number, word, :pronunciation)
  claim scored.slips(:melody) == recent_slips(hearings, number, word, :melody)
}

// It's how often the word went wrong in its last five hearings, or its melody slips if that's more.
pub proof fn shade_is_times_wrong(scored: ScoredWord, hearings: [Hearing], number: Str, word: Int) {
  require is_word_score(scored, hearings, number, word)

  claim scored.shade() == max(
    last_five(hearings, number, :pronunciation).count(hearing => went_wrong(hearing, number, word)),
    recent_slips(hearings, number, word, :melody),
  )
  claim 0 <= scored.shade() <= 5
}

pub proof fn cleared_is_once_wrong_and_now_clean(
  scored: ScoredWord,
  hearings: [Hearing],
  number: Str,
  word: Int,
) {
  require is_word_score(scored, hearings, number, word)

  claim scored.has_cleared()
    == ((any hearing in hearings { went_wrong(hearing, number, word) })
      and recent_slips(hearings, number, word, :pronunciation) == 0
      and recent_slips(hearings, number, word, :melody) == 0)

  slips_are_the_recent_ones(scored, hearings, number, word)
  prove every hearing in hearings {
    if went_wrong(hearing, number, word) { scored.times_ever_wrong > 0 }
  }

  prove scored.has_cleared()
    == (scored.times_ever_wrong > 0
      and scored.slips(:pronunciation) == 0
      and scored.slips(:melody) == 0)
}

// ## The verses to practice

// A word that's wrong in both ways has two slips.
pub spec fn verse_slips(hearings: [Hearing], verse: Verse) -> Int {
  range_list(0, verse.words.size).sum(word => {
    recent_slips(hearings, verse.number, word, :pronunciation)
      + recent_slips(hearings, verse.number, word, :melody)
  })
}

pub proof fn verse_has_its_words_slips(scored: ScoredVerse, hearings: [Hearing], verse: Verse) {
  require is_verse_score(scored, hearings, verse)

  claim scored.all_slips() == verse_slips(hearings, verse)

  prove every word, score in scored.words {
    score.all_slips()
      == recent_slips(hearings, verse.number, word, :pronunciation)
        + recent_slips(hearings, verse.number, word, :melody)
  } by {
    slips_are_the_recent_ones(score, hearings, verse.number, word)
  }
}

// `slips` has each verse's count.
pub spec fn is_pick(answer: Pick?, slips: [Int]) -> Bool {
  // She's only told that there's nothing to practice when no slip counts.
  is_clean = every count in slips { count == 0 }
  pick = answer else return is_clean

  // It's three verses, or all that there are. No three have more slips, or as many and come
  // earlier.
  not is_clean
    and 0 <= pick.start
    and pick.end <= slips.size
    and pick.end - pick.start == min(3, slips.size)
    and every i in 0..slips.size - 2 {
      rival = slips[i] + slips[i + 1] + slips[i + 2]
      picked = slips[pick.start] + slips[pick.start + 1] + slips[pick.start + 2]
      rival < picked or (rival == picked and i >= pick.start)
    }
}
