// Turns hearings into scores for each word, and picks the verses to practice.
part proofs/scoring
part scoring_harms

import ./marks { Kind, Marks, Slip }
import ./passage { Verse }
import ./scoring_rules {
  is_pick, is_source, is_verse_score, is_word_score, last_five, recent_verdicts, slipped,
  went_wrong, with_say,
}

pub const recent_count = 5
const pick_size = 3

// One chanting, with all that was reported of it. Every list of these is oldest first.
pub data Hearing { heard_at: Moment, opinions: List<Opinion> }

// A report, as it counts today.
pub data Opinion { listener: Text, marks: Marks, judges_melody: Bool }

// Who had a say about one kind of slip in one verse, and the positions of the words they marked.
pub data Source { heard_at: Moment, judges: List<Judge> }
pub data Judge { listener: Text, marked: List<Int> }

pub data ScoredWord {
  // Whether it slipped in each of the hearings that count, oldest first.
  pronunciation: List<Bool>,
  melody: List<Bool>,
  times_wrong: Int,  // in either way, in the last five hearings
  times_ever_wrong: Int,
  last_wrong: Moment?,
}

// The sources are those of each word's `pronunciation` and `melody`, in the same order.
pub data ScoredVerse {
  verse: Verse,
  words: List<ScoredWord>,
  pronunciation_sources: List<Source>,
  melody_sources: List<Source>,
}

// ## Which hearings count

// What one hearing says about one verse, from those who have a say about some kind of slip in it.
data VerseHearing { heard_at: Moment, opinions: List<VerseOpinion> }
data VerseOpinion { listener: Text, slips: List<Slip> }

// Whether this says just what the whole report does about each of the verse's words.
spec fn VerseOpinion.is_from(self, opinion: Opinion, number: Str) -> Bool {
  @listener == opinion.listener and every word: Int {
    every kind: Kind {
      @slips.any(slip => slip.word == word and slip.kind == kind)
        == scoring_rules.marked(opinion, number, word, kind)
    }
  }
}

spec fn VerseHearing.is_from(self, hearing: Hearing, number: Str, kind: Kind) -> Bool {
  judges = scoring_rules.judges_in(hearing, number, kind)
  @heard_at == hearing.heard_at
    and @opinions.size == judges.size
    and every i, part in @opinions { part.is_from(judges[i], number) }
}

spec fn are_from(parts: [VerseHearing], hearings: [Hearing], number: Str, kind: Kind) -> Bool {
  parts.size == hearings.size and every i, part in parts { part.is_from(hearings[i], number, kind) }
}

fn Opinion.of_verse(self, number: Str, kind: Kind) -> VerseOpinion? {
  claim (result is not none) == scoring_rules.can_judge(self, number, kind)
  claim if result is some(part) { part.is_from(self, number) }

  if (kind is :melody and not @judges_melody) or not @marks.verses.has(number) { return none }
  slips = @marks.slips.filter(
    slip => slip.verse == number and (slip.kind is :pronunciation or @judges_melody)
  )
  VerseOpinion { listener: @listener, slips }
}

fn Hearing.of_verse(self, number: Str, kind: Kind) -> VerseHearing? {
  claim (result is not none) == scoring_rules.has_say(self, number, kind)
  claim if result is some(part) { part.is_from(self, number, kind) }

  opinions = @opinions.filter_map(opinion => opinion.of_verse(number, kind))
  if opinions.is_empty() { none } else { VerseHearing { heard_at: @heard_at, opinions } }
}

// The hearings that have a say about this kind of slip in a verse.
fn judges_of(hearings: [Hearing], number: Str, kind: Kind) -> List<VerseHearing> {
  claim are_from(result, with_say(hearings, number, kind), number, kind)

  hearings.filter_map(hearing => hearing.of_verse(number, kind))
}

fn latest(hearings: [VerseHearing]) -> [VerseHearing] {
  claim result == hearings[max(0, hearings.size - 5)..]

  if hearings.size > recent_count { hearings[hearings.size - recent_count..] } else { hearings }
}

// ## Scores

pub fn score(verse: Verse, hearings: [Hearing]) -> ScoredVerse {
  // A word's score is its slips in the last five hearings that included it.
  claim is_verse_score(result, hearings, verse)

  everyone = judges_of(hearings, verse.number, :pronunciation)
  melody_judges = judges_of(hearings, verse.number, :melody)
  prove every word in 0..verse.words.size {
    is_word_score(score_word(word, everyone, melody_judges), hearings, verse.number, word)
  } by {
    word_follows_rules(hearings, verse.number, word, everyone, melody_judges)
  }

  ScoredVerse {
    verse,
    words: List.filled_by(verse.words.size, word => score_word(word, everyone, melody_judges)),
    pronunciation_sources: sources(everyone, :pronunciation),
    melody_sources: sources(melody_judges, :melody),
  }
}

fn score_word(word: Int, everyone: [VerseHearing], melody_judges: [VerseHearing]) -> ScoredWord {
  ScoredWord {
    pronunciation: verdicts(everyone, word, :pronunciation),
    melody: verdicts(melody_judges, word, :melody),
    times_wrong: latest(everyone).count(hearing => hearing.faults(word)),
    times_ever_wrong: everyone.count(hearing => hearing.faults(word)),
    last_wrong: everyone.last_where(hearing => hearing.faults(word))?.heard_at,
  }
}

fn verdicts(judges: [VerseHearing], word: Int, kind: Kind) -> List<Bool> {
  latest(judges).map(hearing => hearing.has_slip(word, kind))
}

fn VerseHearing.has_slip(self, word: Int, kind: Kind) -> Bool {
  @opinions.any(opinion => opinion.slips.any(slip => slip.word == word and slip.kind == kind))
}

fn VerseHearing.faults(self, word: Int) -> Bool {
  @opinions.any(opinion => opinion.slips.any(slip => slip.word == word))
}

fn sources(judges: [VerseHearing], kind: Kind) -> List<Source> {
  claim every hearings: List<Hearing> {
    every number: Text {
      if are_from(judges, with_say(hearings, number, kind), number, kind) {
        scoring_rules.are_sources(result, hearings, number, kind)
      }
    }
  }

  latest(judges).map(hearing => hearing.source(kind))
}

fn VerseHearing.source(self, kind: Kind) -> Source {
  claim every hearing: Hearing {
    every number: Text {
      if @is_from(hearing, number, kind) { is_source(result, hearing, number, kind) }
    }
  }

  judges = @opinions.map(opinion => Judge {
    listener: opinion.listener,
    marked: opinion.slips.filter(slip => slip.kind == kind).map(slip => slip.word),
  })

  Source { heard_at: @heard_at, judges }
}

pub fn ScoredWord.verdicts(self, kind: Kind) -> [Bool] {
  match kind {
    :pronunciation => @pronunciation
    :melody => @melody
  }
}

pub fn ScoredWord.slips(self, kind: Kind) -> Int { @verdicts(kind).count(is_slip => is_slip) }
pub fn ScoredWord.all_slips(self) -> Int { @slips(:pronunciation) + @slips(:melody) }
pub fn ScoredVerse.all_slips(self) -> Int { @words.sum(word => word.all_slips()) }
pub fn ScoredVerse.is_heard(self) -> Bool { not @pronunciation_sources.is_empty() }

// Melody's five hearings may be older than the last five, so this takes the worse of the two.
// Otherwise people who can't hear a melody problem could make it fade.
pub fn ScoredWord.shade(self) -> Int { max(@times_wrong, @slips(:melody)) }

pub fn ScoredWord.has_cleared(self) -> Bool {
  claim result == (@times_ever_wrong > 0 and not @pronunciation.has(true) and not @melody.has(true))

  @times_ever_wrong > 0 and @all_slips() == 0
}

// ## What slipped last time

// A verse's slips of one kind, in the last hearing that had a say about those.
pub fn last_slips(verse: Verse, hearings: [Hearing], kind: Kind) -> List<Slip> {
  claim every slip: Slip {
    result.has(slip)
      == (slip.verse == verse.number
        and 0 <= slip.word < verse.words.size
        and slip.kind == kind
        and scoring_rules.slipped_last_time(hearings, slip))
  }

  at = hearings.find_last_where(it => it.of_verse(verse.number, kind) is not none) else return []
  heard = hearings[at].of_verse(verse.number, kind) else panic("it was picked for having a say")
  prove every later in at + 1..hearings.size {
    not scoring_rules.has_say(hearings[later], verse.number, kind)
  }

  prove every word in 0..verse.words.size {
    heard.has_slip(word, kind) == slipped(hearings[at], verse.number, word, kind)
  } by {
    slip_agrees(heard, hearings[at], verse.number, word, kind, kind)
  }

  List
    .filled_by(verse.words.size, word => Slip { verse: verse.number, word, kind })
    .filter(slip => heard.has_slip(slip.word, kind))
}

// ## The verses to practice

// The picked verses' positions in the passage, from `start` up to but not including `end`.
pub data Pick { start: Int, end: Int }

// `slips` has each verse's count.
pub fn pick_verses(slips: [Int]) -> Pick? {
  require slips.all(count => count >= 0)
  claim is_pick(result, slips)

  if slips.all(count => count == 0) { return none }
  if slips.size <= pick_size { return Pick { start: 0, end: slips.size } }

  var best = 0
  for start in 1..=slips.size - pick_size {
    if slips_from(slips, start) > slips_from(slips, best) { best = start }
  }

  Pick { start: best, end: best + pick_size }
}

fn slips_from(slips: [Int], start: Int) -> Int {
  slips[start] + slips[start + 1] + slips[start + 2]
}
