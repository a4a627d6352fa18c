// The steps that lead from `score` to scoring_rules.stet.
part of scoring

proof fn word_follows_rules(
  hearings: [Hearing],
  number: Str,
  word: Size,
  everyone: [VerseHearing],
  melody_judges: [VerseHearing],
) {
  require max(everyone.size, melody_judges.size) <= Size.max_items()
  require are_from(everyone, with_say(hearings, number, :pronunciation), number, :pronunciation)
  require are_from(melody_judges, with_say(hearings, number, :melody), number, :melody)
  claim is_word_score(score_word(word, everyone, melody_judges), hearings, number, word)

  all = with_say(hearings, number, :pronunciation)
  recent = last_five(hearings, number, :pronunciation)
  verdicts_agree(everyone, hearings, number, word, :pronunciation)
  verdicts_agree(melody_judges, hearings, number, word, :melody)
  faults_agree(everyone, all, number, word)
  faults_agree(latest(everyone), recent, number, word)
}

proof fn faults_agree(parts: [VerseHearing], hearings: [Hearing], number: Str, word: Size) {
  require are_from(parts, hearings, number, :pronunciation)
  claim parts.count(it => it.faults(word)) == hearings.count(it => went_wrong(it, number, word))
  claim parts.last_where(it => it.faults(word))?.heard_at
    == hearings.last_where(it => went_wrong(it, number, word))?.heard_at

  prove every i, part in parts { part.faults(word) == went_wrong(hearings[i], number, word) } by {
    fault_agrees(part, hearings[i], number, word)
  }
}

proof fn fault_agrees(part: VerseHearing, hearing: Hearing, number: Str, word: Size) {
  require part.is_from(hearing, number, :pronunciation)
  claim part.faults(word) == went_wrong(hearing, number, word)

  slip_agrees(part, hearing, number, word, :pronunciation, :pronunciation)
  slip_agrees(part, hearing, number, word, :pronunciation, :melody)
}

// Whoever has a say about a verse's melody has one about its pronunciation too.
proof fn slip_agrees(
  part: VerseHearing,
  hearing: Hearing,
  number: Str,
  word: Size,
  judged: Kind,
  kind: Kind,
) {
  require part.is_from(hearing, number, judged) and (judged == kind or judged is :pronunciation)
  claim part.has_slip(word, kind) == slipped(hearing, number, word, kind)

  judges = scoring_rules.judges_in(hearing, number, judged)
  prove part.has_slip(word, kind)
    == any it in judges { scoring_rules.marked(it, number, word, kind) }
}

proof fn verdicts_agree(
  parts: [VerseHearing],
  hearings: [Hearing],
  number: Str,
  word: Size,
  kind: Kind,
) {
  require parts.size <= Size.max_items()
  require are_from(parts, with_say(hearings, number, kind), number, kind)
  claim verdicts(parts, word, kind) == recent_verdicts(hearings, number, word, kind)

  recent = last_five(hearings, number, kind)
  prove every i, part in latest(parts) {
    part.has_slip(word, kind) == slipped(recent[i], number, word, kind)
  } by {
    slip_agrees(part, recent[i], number, word, kind, kind)
  }
}

proof fn count_at_most_one(hearings: [Hearing], at: Int, passes: fn(Hearing) -> Bool) {
  require every i, hearing in hearings { i == at or not passes(hearing) }
  claim hearings.count(passes) <= 1

  if hearings.size > 0 { count_at_most_one(hearings[..hearings.size - 1], at, passes) }
}

proof fn recent_are_among_all(
  hearings: [Hearing],
  number: Str,
  kind: Kind,
  passes: fn(Hearing) -> Bool,
) {
  claim last_five(hearings, number, kind).count(passes)
    <= with_say(hearings, number, kind).count(passes)
  claim with_say(hearings, number, kind).count(passes) <= hearings.count(passes)
}

proof fn narrower_filter(slips: [Slip], wide: fn(Slip) -> Bool, narrow: fn(Slip) -> Bool) {
  require every slip in slips {
    if narrow(slip) { wide(slip) }
  }

  claim identical(slips.filter(wide).filter(narrow), slips.filter(narrow))
}
