import calls { Seen }
import server/access_test { Customer }
import server/request_search
import server/scenarios { Reply, TestClient, anonymous }
import server/two_worlds
import ./account { joined }
import ./family { Family }
import ./main { play }
import ./people
import ./reminders
import ./reports { Entry }
import ./invitations
import ./run_throughs

// This fails if one family can see or change what's another's. It finds each export by itself.
test "each route keeps families apart" with scenarios {
  set_time_limit(5m)
  access_test.run(play, set_up_family, [
    :shared("/_calls/account/join"), :shared("/_calls/reset/*"),
  ])
}

// These play a scene twice, changing only a secret, and fail if any route then sends an outsider
// something different.
test "a listener can't tell whether someone else has reported" with scenarios {
  set_time_limit(5m)
  two_worlds.run(play, worlds => {
    Family { id, ruth, ben, .. } = family.gather()
    stranger = joined("Mal")
    family.report(ben, id, family.heard("12", said: "a1"))
    ruths =
      family.reporting(ruth, id, Entry { marks: family.heard("13", sung: "a1"), note: "Flat" })
    _ = worlds.secretly(
      owner: ruth,
      outsiders: [ben, stranger, anonymous()],
      () => ruth.post_call(ruths),
    )
  })
}

test "a listener can't tell that someone else's report was corrected" with scenarios {
  set_time_limit(5m)
  keeps_secret((everyone, ruths) => {
    Family { id, ruth, .. } = everyone

    // It moves to other verses, and from the newest of the reports to the oldest.
    entry = Entry {
      marks: family.heard("24", said: "b2"),
      note: "Rushed",
      heard_at: Moment.epoch(),
    }

    ruth.post_call(family.correcting(ruth, id, ruths, entry))
  })
}

test "a listener can't tell that someone else's report was deleted" with scenarios {
  set_time_limit(5m)
  by_tutor = each(true, false)
  keeps_secret((everyone, ruths) => {
    person = if by_tutor { everyone.tova } else { everyone.ruth }
    person.post_call(family.deleting(person, everyone.id, ruths))
  })
}

test "a listener can't tell that someone else changed their answer about melody" with scenarios {
  set_time_limit(5m)
  keeps_secret(
    (everyone, _) => everyone.ruth.post_call(Server.people.set_judges_melody(everyone.id, false))
  )
}

// Ben and Ruth have each reported on the same word. The secret is given the id of Ruth's report.
fn keeps_secret(make_secret: concurrent fn(Family, Str) -> Reply) {
  two_worlds.run(play, worlds => {
    everyone = family.gather()
    Family { id, ruth, ben, .. } = everyone
    stranger = joined("Mal")
    family.report(ben, id, family.heard("12", said: "a1"))
    family.report(ruth, id, family.heard("13", sung: "a1"), note: "Flat")
    (bens, ruths) = (family.newest_report_id(ben, id), family.newest_report_id(ruth, id))
    entry = Entry { marks: family.heard("13") }
    (correcting, deleting) =
      (family.correcting(ruth, id, ruths, entry), family.deleting(ruth, id, ruths))
    _ = worlds.secretly(
      owner: ruth,
      outsiders: [ben, stranger, anonymous()],
      () => make_secret(everyone, ruths),
    )

    // The test can't make up these writes, since they have to quote the report as it was saved.
    _ = ben.post_call(correcting)
    _ = ben.post_call(deleting)
    _ = ben.send(family.correcting(ben, id, bens, entry))
  })
}

test "a listener can't tell whether someone else has reported on a run-through" with scenarios {
  set_time_limit(5m)
  two_worlds.run(play, worlds => {
    Family { id, maya, ruth, ben, .. } = family.gather()
    shared = family.run_through(maya, id, "1-3")
    entry = Entry { marks: family.heard("12", said: "a1"), occasion: :run_through(shared) }
    (bens, ruths) = (family.reporting(ben, id, entry), family.reporting(ruth, id, entry))
    unanswered = family.reporting(ben, id, Entry { ..entry, occasion: none })
    family.report_separately(ben, id, family.heard("3"))
    moving_in = family.correcting(ben, id, family.newest_report_id(ben, id), entry)
    _ = worlds.secretly(owner: ruth, outsiders: [ben, anonymous()], () => ruth.post_call(ruths))

    _ = ben.send(Server.reminders.list(id, shared))
    for call in [unanswered, Server.run_throughs.delete(id, shared), bens] {
      _ = ben.post_call(call)
    }

    // Moving his separate report in is refused until he has deleted the one that's there.
    _ = ben.post_call(moving_in)
    ben.send(family.deleting(ben, id, ben.send(Server.reports.list(id))[1].id))
    _ = ben.send(moving_in)
  })
}

test "a listener or another invitee can't tell who else is invited" with scenarios {
  set_time_limit(5m)
  two_worlds.run(play, worlds => {
    Family { id, tova, ruth, .. } = family.gather()
    eli = joined("Eli")
    family.invite(tova, id, "Eli", :listener)
    _ = worlds.secretly_either(
      owner: tova,
      outsiders: [ruth, eli],
      () => tova.post_call(Server.invitations.send(id, family.address_of("Ann"), :listener)),
      () => tova.post_call(Server.invitations.send(id, family.address_of("Amy"), :listener)),
    )

    adding = family.reporting(ruth, id, Entry { marks: family.heard("1") })
    for outsider in [ruth, eli] { _ = outsider.post_call(adding) }
  })
}

test "no request breaks a rule or panics" (seed: request_search.Seed) with scenarios {
  set_time_limit(5m)
  request_search.run(play, seed, set_up_family)
}

// This is called for each of two families, on one server.
fn set_up_family(name: Str) -> Customer {
  (tutor, signed_out) = (joined(name), joined("old-{name}"))
  expect signed_out.post("/_calls/sign_out", "").status() == 204
  id = family.start_reading(tutor, title: "Portion of {name}")
  student = family.bring_in(tutor, id, "student-{name}", :student)
  listener = family.bring_in(tutor, id, "listener-{name}", :listener)
  leaver = family.bring_in(tutor, id, "left-{name}", :listener)
  leaver_id = family.id_of(tutor, id, "left-{name}")
  for person in [copy tutor, copy listener, copy leaver] {
    family.report(person, id, family.heard("12", said: "a1"), note: "A note of {name}")
  }

  shared = family.run_through(student, id, "1-3", at: Moment.epoch() + 1h)
  family.report_on(tutor, id, shared, family.heard("1"))

  // These work only once, so the test needs to be shown them.
  correct_and_delete_a_report(listener, id)
  tutor.send(Server.run_throughs.delete(id, family.run_through(tutor, id, "4-6")))
  newcomer = family.bring_in(tutor, id, "new-{name}", :listener)
  family.invite(tutor, id, "mistaken-{name}", :listener)
  tutor.send(Server.invitations.withdraw(id, "mistaken-{name}@example.com"))

  invitee = joined("invited-{name}")
  family.invite(tutor, id, "invited-{name}", :listener)
  Customer {
    people: [copy tutor, student, copy listener, newcomer, invitee],
    refused: [(signed_out, "/_calls/account/my_name"), (listener, not_for_listeners)],
    leavers: [(leaver, tutor.new_call(Server.people.remove(id, leaver_id)))],
  }
}

fn correct_and_delete_a_report(author: TestClient, id: Str) {
  first = Entry { marks: family.heard("3"), heard_at: Moment.epoch() }
  author.send(family.reporting(author, id, first))
  report_id = author.send(Server.reports.list(id)).reversed()[0].id
  second =
    author.send(family.correcting(author, id, report_id, Entry { ..first, note: "Better" })).entry
  author.send(Server.reports.delete(id, report_id, Seen.of(second)))
}

// This lists what a listener may use, so that a route that's added later has to refuse them.
const not_for_listeners = """
  /_calls/* except /_calls/account/* /_calls/reset/* /_calls/session /_calls/sign_out
  /_calls/invitations/mine /_calls/invitations/accept /_calls/invitations/decline
  /_calls/readings/mine /_calls/readings/one /_calls/readings/start
  /_calls/reminders/list /_calls/reports/* /_calls/run_throughs/list
  /_calls/people/leave /_calls/people/set_judges_melody
  """
