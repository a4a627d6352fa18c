// These tests break each rule in `State.rules` on purpose. The mutations never do, so nothing else
// would notice if a rule were weakened or removed. The same works for a rule that you add.

// Returns whether the rules let `user_id` make this edit, starting from a State in which Tova
// tutors one reading.
fn is_allowed(user_id: Str, make_edit: fn(edit State)) -> Bool {
  var before = State {}
  before.readings.insert("noach", reading_by("tova"))
  var after = copy before, tx = saved_state.fake_tx(user_id, Moment.epoch())
  make_edit(edit after)
  saved_state.run_rules(before, after, edit tx)
  tx.broken_rule is none  // It's an Error, whose text() is the rule's message, or else its name.
}

fn reading_by(tutor_id: Str, title: Title = "Noach") -> Reading {
  details = Details { student_name: "Maya", title, service_date: none }
  verses: List<Verse> = [
    Verse { number: "1", words: ["a", "b"] },
    Verse { number: "2", words: ["c"] },
  ]
  Reading { tutor_id, details, verses }
}

test "nobody sets someone else's name or address" {
  profile = Profile { name: "Ruth", email: "ruth@example.com" }
  expect is_allowed("ruth", db => db.profiles.put("ruth", profile))
  expect not is_allowed("tova", db => db.profiles.put("ruth", profile))
}

test "only its tutor starts, changes or deletes a reading" {
  expect is_allowed("tova", db => db.readings.put("noach", reading_by("tova", "Bo")))
  expect not is_allowed("ruth", db => db.readings.put("new", reading_by("tova")))
  expect not is_allowed("ruth", db => db.readings.put("noach", reading_by("tova", "Bo")))
  expect not is_allowed(each("tova", "ruth"), db => db.readings.put("noach", reading_by("ruth")))
  expect not is_allowed("ruth", db => db.readings.remove("noach"))
}
