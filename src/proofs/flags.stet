// The steps that lead from the last hearing to the reports that it's made of.
part of reminders

proof fn last_hearing_has_last_mark(hearings: [Hearing], reports: [Placed], slip: Slip) {
  require progress.are_hearings(hearings, reports)
  claim slipped_last_time(hearings, slip) == is_last_mark(slip, reports, none)

  prove every places: List<Place> {
    if progress.are_hearings_at(places, hearings, reports) {
      slipped_last_time(hearings, slip) == is_last_mark(slip, reports, none)
    }
  } by {
    if progress.are_hearings_at(places, hearings, reports) {
      agrees_at(places, hearings, reports, slip)
    }
  }
}

proof fn agrees_at(places: [Place], hearings: [Hearing], reports: [Placed], slip: Slip) {
  require progress.are_hearings_at(places, hearings, reports)
  claim slipped_last_time(hearings, slip) == is_last_mark(slip, reports, none)

  prove every i, hearing in hearings {
    slipped(hearing, slip.verse, slip.word, slip.kind) == any it in reports {
      it.place == places[i] and marked(it.opinion, slip.verse, slip.word, slip.kind)
    }
  }

  prove every i, hearing in hearings {
    has_say(hearing, slip.verse, slip.kind) == any it in reports {
      it.place == places[i] and can_judge(it.opinion, slip.verse, slip.kind)
    }
  }
}
