import calls { Edit, Seen }
import server/access_test { Customer }
import server/scenarios { TestClient }
import ./account { joined }
import ./family
import ./main { play }
import ./people
import ./readings
import ./reports { Entry }
import ./invitations

// This fails if one family can see or change what's another's. It finds each export by itself.
test "each route keeps families apart" with scenarios {
  set_time_limit(5m)
  access_test.run(play, set_up_family, [
    :shared("/_calls/account/join"), :shared("/_calls/reset/*"),
  ])
}

// This is called for each of two families, on one server.
fn set_up_family(name: Str) -> Customer {
  (tutor, signed_out) = (joined(name), joined("old-{name}"))
  expect signed_out.post("/_calls/sign_out", "").status() == 204
  id = family.start_reading(tutor, title: "Portion of {name}")
  student = family.bring_in(tutor, id, "student-{name}", :student)
  listener = family.bring_in(tutor, id, "listener-{name}", :listener)
  leaver = family.bring_in(tutor, id, "left-{name}", :listener)
  leaver_id = family.id_of(tutor, id, "left-{name}")
  for person in [copy tutor, copy listener, copy leaver] {
    family.report(person, id, family.heard("12", said: "a1"), note: "A note of {name}")
  }

  // These work only once, so the test needs to be shown them.
  correct_and_delete_a_report(listener, id)
  newcomer = family.bring_in(tutor, id, "new-{name}", :listener)
  family.invite(tutor, id, "mistaken-{name}", :listener)
  tutor.send(Server.invitations.withdraw(id, "mistaken-{name}@example.com"))

  invitee = joined("invited-{name}")
  family.invite(tutor, id, "invited-{name}", :listener)
  Customer {
    people: [copy tutor, student, copy listener, newcomer, invitee],
    refused: [(signed_out, "/_calls/account/my_name"), (listener, not_for_listeners)],
    leavers: [(leaver, tutor.new_call(Server.people.remove(id, leaver_id)))],
  }
}

fn correct_and_delete_a_report(author: TestClient, id: Str) {
  first = Entry { marks: family.heard("3"), heard_at: Moment.epoch() }
  author.send(family.reporting(author, id, first))
  report_id = author.send(Server.reports.list(id)).reversed()[0].id
  basis = Seen.of(author.send(Server.readings.one(id)).basis)
  change = Edit.of(first, Entry { ..first, note: "Better" })
  second = author.send(Server.reports.correct(id, report_id, basis, change))
  author.send(Server.reports.delete(id, report_id, Seen.of(second)))
}

// This lists what a listener may use, so that a route that's added later has to refuse them.
const not_for_listeners = """
  /_calls/* except /_calls/account/* /_calls/reset/* /_calls/session /_calls/sign_out
  /_calls/invitations/mine /_calls/invitations/accept /_calls/invitations/decline
  /_calls/readings/mine /_calls/readings/one /_calls/readings/start
  /_calls/reports/* /_calls/people/leave /_calls/people/set_judges_melody
  """
