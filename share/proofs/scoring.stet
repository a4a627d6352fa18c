// The steps that lead from `score` to scoring_rules.stet.
part of scoring

proof fn word_follows_rules(
  hearings: [Hearing],
  number: Str,
  word: Size,
  everyone: [VerseHearing],
  melody_judges: [VerseHearing],
) {
  require max(everyone.size, melody_judges.size) <= Size.max_items()
  require are_from(everyone, with_say(hearings, number, :pronunciation), number, :pronunciation)
  require are_from(melody_judges, with_say(hearings, number, :melody), number, :melody)
  claim is_word_score(score_word(word, everyone, melody_judges), hearings, number, word)

  all = with_say(hearings, number, :pronunciation)
  recent = last_five(hearings, number, :pronunciation)
  prove verdicts(everyone, word, :pronunciation)
    == recent_verdicts(hearings, number, word, :pronunciation)
  prove verdicts(melody_judges, word, :melody) == recent_verdicts(hearings, number, word, :melody)
  faults_agree(everyone, all, number, word)
  faults_agree(latest(everyone), recent, number, word)
}

proof fn faults_agree(parts: [VerseHearing], hearings: [Hearing], number: Str, word: Size) {
  require are_from(parts, hearings, number, :pronunciation)
  claim parts.count(it => it.faults(word)) == hearings.count(it => went_wrong(it, number, word))
  claim parts.last_where(it => it.faults(word))?.heard_at
    == hearings.last_where(it => went_wrong(it, number, word))?.heard_at
}

proof fn narrower_filter(slips: [Slip], wide: fn(Slip) -> Bool, narrow: fn(Slip) -> Bool) {
  require every slip in slips {
    if narrow(slip) { wide(slip) }
  }

  claim identical(slips.filter(wide).filter(narrow), slips.filter(narrow))
}
