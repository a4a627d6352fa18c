// These tests break each rule in `State.rules` on purpose. The mutations never do, so nothing else
// would notice if a rule were weakened or removed.
import ../share/marks { Marks }
import ../share/passage { Verse }
import ./family { heard }
import ./rows { Details, Title }

// Returns whether the rules let `user_id` make this edit. Tova tutors Maya, Ruth and Ben listen,
// and Eli has been invited to.
fn is_allowed(user_id: Str, make_edit: fn(edit State)) -> Bool {
  var before = State {}
  for id in ["noach", "bo", "unused"] { before.readings.insert(id, reading_by("tova")) }
  before.members.insert(("noach", "maya"), :student)
  for id in ["ruth", "ben"] { before.members.insert(("noach", id), :listener) }
  before.melody_answers.insert(("noach", "ruth"), true)
  before.profiles.insert("eli", Profile { name: "Eli", email: "eli@example.com" })
  before.invitations.insert(("noach", "eli@example.com"), :listener)
  before.invitations.insert(("bo", "eli@example.com"), :listener)
  before.reports.insert(("noach", "ruths"), report_by("ruth", heard("1", said: "a2")))
  before.run_throughs.insert(("noach", "empty"), run_through_by("maya"))
  before.run_throughs.insert(("noach", "heard"), run_through_by("maya"))
  before.reports.insert(("noach", "tovas"), report_by("tova", heard("1"), "heard"))

  var after = copy before, tx = saved_state.fake_tx(user_id, Moment.epoch())
  make_edit(edit after)
  saved_state.run_rules(before, after, edit tx)
  tx.broken_rule is none  // It's an Error, whose text() is the rule's message, or else its name.
}

fn reading_by(tutor_id: Str, title: Title = "Noach") -> Reading {
  details = Details { student_name: "Maya", title, service_date: none }
  verses: List<Verse> = [
    Verse { number: "1", words: ["a", "b"] },
    Verse { number: "2", words: ["c"] },
  ]
  Reading { tutor_id, details, verses }
}

fn report_by(author_id: Str, marked: Marks, run_through_id: Text? = none) -> Private<Report> {
  Private(author_id, Report {
    marks: marked,
    judged_melody: true,
    heard_at: Moment.epoch(),
    note: "",
    run_through_id,
  })
}

fn run_through_by(starter_id: Str) -> RunThrough {
  RunThrough { starter_id, verses: ["1", "2"], heard_at: Moment.epoch() }
}

test "nobody sets someone else's name or address" {
  profile = Profile { name: "Elijah", email: "eli@example.com" }
  expect is_allowed("eli", db => db.profiles.put("eli", profile))
  expect not is_allowed("tova", db => db.profiles.put("eli", profile))
}

// Every scene that has someone join shows that a confirmed address is allowed.
test "nobody takes an address that they haven't confirmed" {
  id = each("eli", "mal")
  profile = Profile { name: "Maya", email: "maya@example.com" }
  expect not is_allowed(id, db => db.profiles.put(id, profile))
}

test "only its tutor starts, changes or deletes a reading" {
  expect is_allowed("tova", db => db.readings.put("noach", reading_by("tova", "Bo")))
  expect not is_allowed("ruth", db => db.readings.put("new", reading_by("tova")))
  expect not is_allowed("ruth", db => db.readings.put("noach", reading_by("tova", "Bo")))
  expect not is_allowed(each("tova", "ruth"), db => db.readings.put("noach", reading_by("ruth")))
  expect is_allowed("tova", db => db.readings.remove("unused"))
  expect not is_allowed("ruth", db => db.readings.remove("unused"))
}

test "only the tutor invites, and only the invitee answers" {
  elis: (Text, Text) = ("noach", "eli@example.com")
  expect is_allowed("tova", db => db.invitations.put(elis, :student))
  expect not is_allowed(each("maya", "ruth", "eli"), db => db.invitations.put(elis, :student))
  expect is_allowed("eli", db => db.invitations.remove(elis))
  expect not is_allowed("ruth", db => db.invitations.remove(elis))
}

test "people join only as they were invited to" {
  expect is_allowed("eli", db => db.members.put(("noach", "eli"), :listener))
  expect not is_allowed("tova", db => db.members.put(("noach", "eli"), :listener))
  expect not is_allowed("eli", db => db.members.put(("bo", "eli"), :student))
  expect not is_allowed("eli", db => db.members.put(("unused", "eli"), :listener))
  expect not is_allowed("mal", db => db.members.put(("noach", "mal"), :listener))
  expect not is_allowed("tova", db => {
    db.members.remove(("noach", "maya"))
    db.members.put(("noach", "ruth"), :student)
  })
}

test "only the tutor removes someone else" {
  expect is_allowed(each("tova", "ruth"), db => db.members.remove(("noach", "ruth")))
  expect not is_allowed(each("maya", "ben"), db => db.members.remove(("noach", "ruth")))
}

test "only you say whether you can judge melody" {
  expect is_allowed("ruth", db => db.melody_answers.put(("noach", "ruth"), false))
  expect not is_allowed("tova", db => db.melody_answers.put(("noach", "ben"), true))
  expect not is_allowed("tova", db => db.melody_answers.remove(("noach", "ruth")))
}

test "only the tutor and listeners answer about melody" {
  for id in ["tova", "ben"] {
    expect is_allowed(id, db => db.melody_answers.put(("noach", id), false))
  }

  for id in ["maya", "eli"] {
    expect not is_allowed(id, db => db.melody_answers.put(("noach", id), false))
  }
}

fn may_save(user_id: Str, report_id: Str, report: Private<Report>) -> Bool {
  is_allowed(user_id, db => db.reports.put(("noach", report_id), report))
}

test "only the tutor and listeners report, in their own names" {
  for id in ["tova", "ben"] { expect may_save(id, "new", report_by(id, heard("1"))) }
  for id in ["maya", "eli"] { expect not may_save(id, "new", report_by(id, heard("1"))) }
  expect not may_save("tova", "new", report_by("ben", heard("1")))
}

test "only its author changes a report, though the tutor may delete it" {
  expect may_save("ruth", "ruths", report_by("ruth", heard("2")))
  expect not may_save("tova", "ruths", report_by(each("ruth", "tova"), heard("2")))
  expect is_allowed(each("ruth", "tova"), db => db.reports.remove(("noach", "ruths")))
  expect not is_allowed(each("maya", "ben"), db => db.reports.remove(("noach", "ruths")))
}

test "a report marks only words in the verses that it covers" {
  misfit = each(
    heard(""),
    heard("3"),
    heard("1", said: "b1"),
    heard("1", said: "a3"),
    heard("1", said: "a0"),
  )
  expect not may_save("ruth", "new", report_by("ruth", misfit))
}

fn may_rewrite(text: Str) -> Bool {
  rewritten = Reading { ..reading_by("tova"), verses: passage.parse(text) }
  is_allowed("tova", db => db.readings.put("noach", rewritten))
}

test "a verse that's been reported on keeps its number and its count of words" {
  expect may_rewrite(each("A B\nc", "a b", "a b\nc d\ne"))
  expect not may_rewrite(each("z a b\nc", "a\nc", "5 a b\nc"))
}

fn may_put(user_id: Str, id: Str, run_through: RunThrough) -> Bool {
  is_allowed(user_id, db => db.run_throughs.put(("noach", id), run_through))
}

test "only the student and the tutor start a run-through, in their own names" {
  for id in ["tova", "maya"] { expect may_put(id, "new", run_through_by(id)) }
  for id in ["ruth", "eli"] { expect not may_put(id, "new", run_through_by(id)) }
  expect not may_put("tova", "new", run_through_by("maya"))
}

test "a run-through isn't edited, apart from losing the verses that are gone" {
  saved = run_through_by("maya")
  edited = each(
    RunThrough { ..saved, verses: ["1"] },
    RunThrough { ..saved, heard_at: Moment.epoch() - 1h },
    RunThrough { ..saved, starter_id: "tova" },
  )
  expect not may_put(each("tova", "maya"), "empty", edited)

  left = each("1", "2")
  is_accepted = is_allowed("tova", db => {
    db.readings.put("noach", Reading { ..reading_by("tova"), verses: passage.parse("a b") })
    db.run_throughs.put(("noach", "empty"), RunThrough { ..saved, verses: [left] })
  })

  expect is_accepted == (left == "1")
}

test "only the tutor deletes a run-through, or the student one that has no reports" {
  expect is_allowed(each("tova", "maya"), db => db.run_throughs.remove(("noach", "empty")))
  expect not is_allowed(each("ruth", "eli"), db => db.run_throughs.remove(("noach", "empty")))
  expect is_allowed("tova", db => db.run_throughs.remove(("noach", "heard")))
  expect not is_allowed("maya", db => db.run_throughs.remove(("noach", "heard")))
}

test "a report joins only its reading's run-throughs, and takes their time" {
  expect may_save("ben", "new", report_by("ben", heard("1"), "empty"))
  expect not may_save("ben", "new", report_by("ben", heard("1"), "missing"))
  (reading_id, heard_at) = each(("bo", Moment.epoch()), ("noach", Moment.epoch() - 1h))
  expect not is_allowed("tova", db => {
    db.run_throughs.put((reading_id, "new"), RunThrough { ..run_through_by("tova"), heard_at })
    db.reports.put(("noach", "new"), report_by("tova", heard("1"), "new"))
  })
}

test "the store takes only one report from each person in a run-through" {
  var db = State {}
  db.reports.insert(("noach", "first"), report_by("ruth", heard("1"), "monday"))
  expect db.reports.has_conflict(("noach", "second"), report_by("ruth", heard("2"), "monday"))
  expect not db.reports.has_conflict(("noach", "second"), report_by("ben", heard("1"), "monday"))
}

test "a deleted reading leaves nothing behind" {
  expect not is_allowed("tova", db => db.readings.remove("noach"))
  expect may_delete(leaving: none)
  for rows in Leftover.all { expect not may_delete(leaving: rows) }
}

type Leftover = reports | run_throughs | members | invitations | melody_answers

fn may_delete(leaving: Leftover?) -> Bool {
  is_allowed("tova", db => {
    if leaving != :reports { _ = db.reports.remove_range(:under("noach")) }
    if leaving != :run_throughs { _ = db.run_throughs.remove_range(:under("noach")) }
    if leaving != :members { _ = db.members.remove_range(:under("noach")) }
    if leaving != :invitations { _ = db.invitations.remove_range(:under("noach")) }
    if leaving != :melody_answers { _ = db.melody_answers.remove_range(:under("noach")) }
    db.readings.remove("noach")
  })
}

test "nobody saves more than their share, though someone who is over it may still cut down" {
  // Each of these takes a little over a megabyte.
  large = Reading {
    ..reading_by("tova"),
    verses: [Verse { number: "1", words: ["a".repeat(1_000_000)] }],
  }

  var (full, over) = (State {}, State {})
  for i in 0..24 { full.readings.insert("{i}", large) }
  for i in 0..30 { over.readings.insert("{i}", large) }
  expect change_rules.within_share(State {}, full, "tova")
  expect not is_allowed("tova", db => for i in 0..25 { db.readings.insert("{i}", large) })
  expect change_rules.within_share(full, over, "ruth")

  var less = copy over
  less.readings.remove("0")
  expect change_rules.within_share(over, less, "tova")
  expect not change_rules.within_share(less, over, "tova")
}

test "a run-through counts toward its starter's share, and nobody else's" {
  // Each of these takes a little over a megabyte.
  large = RunThrough { ..run_through_by("maya"), verses: List.filled(20_000, "1") }
  var db = State {}
  for i in 0..24 { db.run_throughs.insert(("noach", "{i}"), large) }
  expect change_rules.within_share(State {}, db, "maya")
  db.run_throughs.insert(("noach", "last"), large)
  expect not change_rules.within_share(State {}, db, "maya")
  expect change_rules.within_share(State {}, db, "tova")
}
