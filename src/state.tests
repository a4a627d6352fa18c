// These tests break each rule in `State.rules` on purpose. The mutations never do, so nothing else
// would notice if a rule were weakened or removed.
import ../share/passage { Verse }
import ./rows { Details, Title }

// Returns whether the rules let `user_id` make this edit. Tova tutors Maya, Ruth and Ben listen,
// and Eli has been invited to.
fn is_allowed(user_id: Str, make_edit: fn(edit State)) -> Bool {
  var before = State {}
  before.readings.insert("noach", reading_by("tova"))
  before.members.insert(("noach", "maya"), :student)
  for id in ["ruth", "ben"] { before.members.insert(("noach", id), :listener) }
  before.melody_answers.insert(("noach", "ruth"), true)
  before.profiles.insert("eli", Profile { name: "Eli", email: "eli@example.com" })
  before.invitations.insert(("noach", "eli@example.com"), :listener)

  var after = copy before, tx = saved_state.fake_tx(user_id, Moment.epoch())
  make_edit(edit after)
  saved_state.run_rules(before, after, edit tx)
  tx.broken_rule is none  // It's an Error, whose text() is the rule's message, or else its name.
}

fn reading_by(tutor_id: Str, title: Title = "Noach") -> Reading {
  details = Details { student_name: "Maya", title, service_date: none }
  verses: List<Verse> = [
    Verse { number: "1", words: ["a", "b"] },
    Verse { number: "2", words: ["c"] },
  ]
  Reading { tutor_id, details, verses }
}

test "nobody sets someone else's name or address" {
  profile = Profile { name: "Ruth", email: "ruth@example.com" }
  expect is_allowed("ruth", db => db.profiles.put("ruth", profile))
  expect not is_allowed("tova", db => db.profiles.put("ruth", profile))
}

test "only its tutor starts, changes or deletes a reading" {
  expect is_allowed("tova", db => db.readings.put("noach", reading_by("tova", "Bo")))
  expect not is_allowed("ruth", db => db.readings.put("new", reading_by("tova")))
  expect not is_allowed("ruth", db => db.readings.put("noach", reading_by("tova", "Bo")))
  expect not is_allowed(each("tova", "ruth"), db => db.readings.put("noach", reading_by("ruth")))
  expect not is_allowed("ruth", db => db.readings.remove("noach"))
}

test "only the tutor invites, and only the invitee answers" {
  elis: (Text, Text) = ("noach", "eli@example.com")
  expect is_allowed("tova", db => db.invitations.put(elis, :student))
  expect not is_allowed(each("maya", "ruth", "eli"), db => db.invitations.put(elis, :student))
  expect is_allowed("eli", db => db.invitations.remove(elis))
  expect not is_allowed("ruth", db => db.invitations.remove(elis))
}

test "people join only as they were invited to" {
  expect is_allowed("eli", db => db.members.put(("noach", "eli"), :listener))
  expect not is_allowed("tova", db => db.members.put(("noach", "eli"), :listener))
  expect not is_allowed("mal", db => db.members.put(("noach", "mal"), :listener))
  expect not is_allowed("tova", db => {
    db.members.remove(("noach", "maya"))
    db.members.put(("noach", "ruth"), :student)
  })
}

test "only the tutor removes someone else" {
  expect is_allowed(each("tova", "ruth"), db => db.members.remove(("noach", "ruth")))
  expect not is_allowed(each("maya", "ben"), db => db.members.remove(("noach", "ruth")))
}

test "only you say whether you can judge melody" {
  expect is_allowed("ruth", db => db.melody_answers.put(("noach", "ruth"), false))
  expect not is_allowed("tova", db => db.melody_answers.put(("noach", "ben"), true))
  expect not is_allowed("tova", db => db.melody_answers.remove(("noach", "ruth")))
}
