// What a score must never do to the student. Nothing calls these. Each is proved for every history,
// and for every place in it.
part of scoring

// ## Trouble isn't hidden or made up

pub fn skipped_verse_is_unchanged(
  verse: Verse,
  edit history: List<Hearing>,
  at: Size,
  hearing: Hearing,
) -> Bool {
  claim result

  if at > history.size or hearing.opinions.any(it => it.marks.verses.has(verse.number)) {
    return true
  }

  before = score(verse, history)
  history.insert(at, hearing)
  after = score(verse, history)
  prove every kind: Kind {
    identical(judges_of(history, verse.number, kind), judges_of(old history, verse.number, kind))
  }

  after == before
}

// A word that slipped is shaded, and hasn't cleared, until five later hearings have judged it.
pub proof fn slip_shows_until_heard_five_times(
  scored: ScoredWord,
  history: [Hearing],
  number: Str,
  word: Int,
  kind: Kind,
  at: Int,
) {
  require is_word_score(scored, history, number, word)
  require 0 <= at < history.size and slipped(history[at], number, word, kind)
  require with_say(history[at + 1..], number, kind).size < 5

  claim scored.slips(kind) > 0 and scored.shade() > 0 and not scored.has_cleared()

  earlier = with_say(history[..at], number, kind)
  place = earlier.size - max(0, with_say(history, number, kind).size - 5)
  prove identical(last_five(history, number, kind)[place], history[at])
  prove scored.verdicts(kind)[place]
}

// Whatever the others reported of that hearing, one person's mark is enough.
pub proof fn no_clean_report_hides_a_mark(
  scored: ScoredWord,
  history: [Hearing],
  slip: Slip,
  at: Int,
  opinion: Opinion,
) {
  require is_word_score(scored, history, slip.verse, slip.word)
  require 0 <= at < history.size and history[at].opinions.has(opinion)
  require opinion.marks.verses.has(slip.verse) and opinion.marks.slips.has(slip)
  require slip.kind is :pronunciation or opinion.judges_melody
  require history.size - at <= 5

  claim scored.slips(slip.kind) > 0 and scored.shade() > 0 and not scored.has_cleared()

  slip_shows_until_heard_five_times(scored, history, slip.verse, slip.word, slip.kind, at)
}

// However many people mark a word in one hearing, it has gone wrong once.
pub proof fn one_hearing_counts_once(
  scored: ScoredWord,
  history: [Hearing],
  number: Str,
  word: Int,
  at: Int,
) {
  require is_word_score(scored, history, number, word)
  require every i, hearing in history { i == at or not went_wrong(hearing, number, word) }

  claim scored.shade() <= 1 and scored.times_ever_wrong <= 1
  claim scored.slips(:pronunciation) <= 1 and scored.slips(:melody) <= 1

  count_at_most_one(history, at, it => went_wrong(it, number, word))
  count_at_most_one(history, at, it => slipped(it, number, word, :pronunciation))
  count_at_most_one(history, at, it => slipped(it, number, word, :melody))
  recent_are_among_all(history, number, :pronunciation, it => went_wrong(it, number, word))
  recent_are_among_all(
    history,
    number,
    :pronunciation,
    it => slipped(it, number, word, :pronunciation),
  )
  recent_are_among_all(history, number, :melody, it => slipped(it, number, word, :melody))
  scoring_rules.slips_are_the_recent_ones(scored, history, number, word)
}

// If a word's only marks are for melody, from people who can't judge it, then it isn't shaded, adds
// nothing to the pick, and isn't said to have cleared.
pub proof fn unfaulted_word_is_plain(
  scored: ScoredWord,
  history: [Hearing],
  number: Str,
  word: Int,
) {
  require is_word_score(scored, history, number, word)
  require every hearing in history {
    every opinion in hearing.opinions {
      every slip in opinion.marks.slips {
        if slip.verse == number and slip.word == word {
          slip.kind is :melody and not opinion.judges_melody
        }
      }
    }
  }

  claim scored.shade() == 0 and scored.all_slips() == 0 and not scored.has_cleared()

  prove every hearing in history { not went_wrong(hearing, number, word) }
}

// ## Someone who can't judge melody

pub fn melody_is_unchanged_by_non_judge(
  verse: Verse,
  word: Size,
  edit history: List<Hearing>,
  at: Size,
  hearing: Hearing,
) -> Bool {
  claim result

  if at > history.size or word >= verse.words.size { return true }
  if hearing.opinions.any(it => it.judges_melody) { return true }
  before = score(verse, history)
  history.insert(at, hearing)
  score(verse, history).words[word].melody == before.words[word].melody
}

// That holds even if they share a hearing with people who can.
pub fn melody_is_unchanged_by_non_judge_joining(
  verse: Verse,
  word: Size,
  edit history: List<Hearing>,
  at: Size,
  place: Size,
  opinion: Opinion,
) -> Bool {
  claim result

  if at >= history.size or place > history[at].opinions.size { return true }
  if word >= verse.words.size or opinion.judges_melody { return true }
  before = score(verse, history)
  history[at].opinions.insert(place, opinion)
  after = score(verse, history)
  prove identical(
    history[at].of_verse(verse.number, :melody),
    (old history)[at].of_verse(verse.number, :melody),
  )
  prove identical(
    judges_of(history, verse.number, :melody),
    judges_of(old history, verse.number, :melody),
  )
  after.words[word].melody == before.words[word].melody
    and after.melody_sources == before.melody_sources
}

// Rubbing out their melody marks changes nothing at all, so those can't reach a shade or a count.
pub fn non_judges_melody_marks_are_ignored(
  verse: Verse,
  edit history: List<Hearing>,
  at: Size,
  who: Size,
) -> Bool {
  claim result

  if at >= history.size or who >= history[at].opinions.size { return true }
  if history[at].opinions[who].judges_melody { return true }
  before = score(verse, history)
  history[at].opinions[who].marks.slips.retain(slip => slip.kind is not :melody)
  after = score(verse, history)
  spec marked = (old history)[at].opinions[who]
  proof narrower_filter(
    marked.marks.slips,
    slip => slip.kind is not :melody,
    slip => slip.verse == verse.number and (slip.kind is :pronunciation or marked.judges_melody),
  )
  prove every kind: Kind {
    identical(
      history[at].opinions[who].of_verse(verse.number, kind),
      marked.of_verse(verse.number, kind),
    )
  }

  prove every kind: Kind {
    identical(judges_of(history, verse.number, kind), judges_of(old history, verse.number, kind))
  }

  after == before
}

// Nor can their hearing lighten a word below its melody shade, or clear it of a melody slip.
pub fn melody_problem_outlasts_non_judge(
  verse: Verse,
  word: Size,
  edit history: List<Hearing>,
  at: Size,
  hearing: Hearing,
) -> Bool {
  claim result

  if at > history.size or word >= verse.words.size { return true }
  if hearing.opinions.any(it => it.judges_melody) { return true }
  melody_slips = score(verse, history).words[word].slips(:melody)
  history.insert(at, hearing)
  after = score(verse, history)
  prove identical(
    with_say(history, verse.number, :melody),
    with_say(old history, verse.number, :melody),
  )
  after.words[word].shade() >= melody_slips
    and (melody_slips == 0 or not after.words[word].has_cleared())
}
