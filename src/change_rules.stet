// What each of `State.rules` means. They compare the State before a change with the State after it.
import server/members { Members }
import server/private_rows { Private, Reader }
import ../share/passage { Verse }
import ./rows { Report }
import ./state { State }
import ./passage_edits

// ## People

pub fn only_own_profile(before: State, after: State, user_id: Str) -> Bool {
  after.profiles.all_changes(before.profiles, (id, _, _) => id == user_id)
}

// Invitations go by a profile's address, so anyone who could choose theirs could take another's.
pub fn addresses_are_confirmed(before: State, after: State, accounts: Members) -> Bool {
  after.profiles.all_changes(before.profiles, (id, old_profile, new_profile) => {
    address = new_profile?.email else return true
    address == old_profile?.email or accounts.by_name(address)?.id == id
  })
}

pub fn only_tutor_invites(before: State, after: State, user_id: Str) -> Bool {
  after.invitations.all_changes(before.invitations, ((reading_id, address), _, invitation) => {
    before.role_of(reading_id, user_id) == :tutor
      or (invitation is none and address == before.email_of(user_id))
  })
}

pub fn joins_as_invited(before: State, after: State, user_id: Str) -> Bool {
  after.members.all_changes(before.members, ((reading_id, member_id), _, seat) => {
    invited_as = before.invitations.get((reading_id, before.email_of(user_id)))
    seat is none or (member_id == user_id and seat == invited_as)
  })
}

pub fn only_tutor_removes(before: State, after: State, user_id: Str) -> Bool {
  after.members.all_changes(before.members, ((reading_id, member_id), _, _) => {
    member_id == user_id or before.role_of(reading_id, user_id) == :tutor
  })
}

pub fn only_own_melody_answer(before: State, after: State, user_id: Str) -> Bool {
  after.melody_answers.all_changes(before.melody_answers, ((reading_id, person_id), _, answer) => {
    person_id == user_id or (answer is none and not after.readings.has(reading_id))
  })
}

// Nobody else is asked, so any other answer would be one that they never gave.
pub fn only_reporters_answer(before: State, after: State) -> Bool {
  after.melody_answers.all_changes(before.melody_answers, ((reading_id, person_id), _, answer) => {
    answer is none or after.role_of(reading_id, person_id) is some(:tutor | :listener)
  })
}

// ## Readings

pub fn only_own_readings(before: State, after: State, user_id: Str) -> Bool {
  after.readings.all_old_rows(before.readings, reading => reading.tutor_id == user_id)
    and after.readings.all_new_values(before.readings, it => it.tutor_id, id => id == user_id)
}

pub fn nothing_left_behind(before: State, after: State) -> Bool {
  after.readings.all_changes(before.readings, (id, _, reading) => {
    if reading is not none { return true }
    after.reports.count_under(id) == 0
      and after.run_throughs.count_under(id) == 0
      and after.members.count_under(id) == 0
      and after.invitations.count_under(id) == 0
      and after.melody_answers.count_under(id) == 0
  })
}

// ## Reports
// Only `State.rules` may make a Reader, so it lends `read_as` to the rules that look inside
// reports.

pub fn reports_in_own_name(before: State, after: State, user_id: Str) -> Bool {
  after.reports.all_changes(before.reports, ((reading_id, _), _, new_report) => {
    written = new_report else return true
    written.owner == user_id and before.role_of(reading_id, user_id) is some(:tutor | :listener)
  })
}

pub fn only_author_changes(before: State, after: State, user_id: Str) -> Bool {
  after.reports.all_changes(before.reports, ((reading_id, _), old_report, new_report) => {
    earlier = old_report else return true
    earlier.owner == user_id
      or (new_report is none and before.role_of(reading_id, user_id) == :tutor)
  })
}

pub fn marks_fit(before: State, after: State, read_as: fn(Str) -> Reader) -> Bool {
  after.reports.all_changes(before.reports, ((reading_id, _), _, new_report) => {
    written = new_report else return true
    report = written.read(read_as(written.owner)) else return false
    after.readings.get(reading_id) is some(reading) and report.marks.fit(reading.verses)
  })
}

pub fn marks_stay(before: State, after: State, read_as: fn(Str) -> Reader) -> Bool {
  after.readings.all_changes(before.readings, (id, old_reading, new_reading) => {
    (some(was), some(now)) = (old_reading, new_reading) else return true
    keeps_heard_verses(after, id, was.verses, now.verses, read_as)
  })
}

fn keeps_heard_verses(
  db: State,
  id: Str,
  was: [Verse],
  now: [Verse],
  read_as: fn(Str) -> Reader,
) -> Bool {
  claim if every verse in was {
    passage_edits.keeps_shape(was, now, verse.number) or is_unheard(db, id, verse.number)
  } {
    result
  }

  reshaped = was.filter(it => not passage_edits.keeps_shape(was, now, it.number))
  saved = db.reports.all().under(id).values()
  prove every stored in saved {
    any key: (Text, Text) { key.0 == id and identical(db.reports.row(key), some(stored)) }
  }

  prove every stored in saved {
    every verse in reshaped {
      if covers(stored, verse.number) { not is_unheard(db, id, verse.number) }
    }
  }

  saved.all(stored => {
    report = stored.read(read_as(stored.owner)) else return false
    not reshaped.any(verse => report.marks.verses.has(verse.number))
  })
}

pub spec fn is_unheard(db: State, reading_id: Str, number: Str) -> Bool {
  every key: (Text, Text) {
    if key.0 == reading_id and db.reports.row(key) is some(stored) { not covers(stored, number) }
  }
}

pub spec fn covers(stored: Private<Report>, number: Str) -> Bool {
  stored.read(private_rows.read_as(stored.owner)) is some(report)
    and report.marks.verses.has(number)
}

// ## Run-throughs

pub fn run_throughs_in_own_name(before: State, after: State, user_id: Str) -> Bool {
  after.run_throughs.all_changes(before.run_throughs, ((reading_id, _), old_row, new_row) => {
    (none, some(started)) = (old_row, new_row) else return true
    started.starter_id == user_id and before.role_of(reading_id, user_id) is some(:tutor | :student)
  })
}

pub fn run_throughs_stay(before: State, after: State) -> Bool {
  after.run_throughs.all_changes(before.run_throughs, ((reading_id, _), old_row, new_row) => {
    (some(was), some(now)) = (old_row, new_row) else return true
    now == was or after.readings.read(reading_id, it => now == was.within(it.verses)) == true
  })
}

pub fn run_throughs_deleted_by_right(
  before: State,
  after: State,
  user_id: Str,
  read_as: fn(Str) -> Reader,
) -> Bool {
  after.run_throughs.all_changes(before.run_throughs, ((reading_id, id), old_row, new_row) => {
    if old_row is none or new_row is not none { return true }

    // `role_of` copies the passage, which is too slow for each row of a reading that's deleted.
    if before.readings.read(reading_id, it => it.tutor_id == user_id) == true { return true }
    before.role_of(reading_id, user_id) == :student
      and has_no_reports(before, reading_id, id, read_as)
  })
}

fn has_no_reports(db: State, reading_id: Str, id: Str, read_as: fn(Str) -> Reader) -> Bool {
  claim if is_unreported(db, reading_id, id) { result }

  saved = db.reports.all().under(reading_id).values()
  prove every stored in saved {
    any key: (Text, Text) {
      key.0 == reading_id and identical(db.reports.row(key), some(stored))
    }
  }

  saved.all(stored => {
    report = stored.read(read_as(stored.owner)) else return false
    report.run_through_id != id
  })
}

pub spec fn is_unreported(db: State, reading_id: Str, run_through_id: Str) -> Bool {
  every id: Text {
    if db.reports.row((reading_id, id)) is some(stored) {
      stored.read(private_rows.read_as(stored.owner))?.run_through_id != run_through_id
    }
  }
}

pub fn reports_take_the_time(before: State, after: State, read_as: fn(Str) -> Reader) -> Bool {
  after.reports.all_changes(before.reports, ((reading_id, _), _, new_report) => {
    written = new_report else return true
    report = written.read(read_as(written.owner)) else return false
    id = report.run_through_id else return true
    after.run_throughs.get((reading_id, id))?.heard_at == report.heard_at
  })
}

// ## Room

// Anyone can make an account, so without a limit one could fill the server for every family. This
// is over a hundred of the longest portions, or some ten thousand ordinary reports.
const max_bytes_each = 25_000_000

// Only their own rows count, or a refusal would tell a listener about other people's reports.
pub fn within_share(before: State, after: State, user_id: Str) -> Bool {
  bytes_of(after, user_id) <= max(max_bytes_each, bytes_of(before, user_id))
}

fn bytes_of(db: State, user_id: Str) -> Int {
  Int(db.readings.sum_by(it => it.tutor, user_id))
    + db.reports.sum_by(it => it.author, user_id)
    + db.run_throughs.sum_by(it => it.starter, user_id)
}
