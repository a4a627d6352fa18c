// Which words the server flags. flag_scenes.tests checks how the page shows them.
import server/scenarios { TestClient, wait }
import ../share/marks { Kind, Slip }
import ./account { joined }
import ./family { Family, gather, heard, report_on, report_separately, run_through }
import ./main { play }
import ./people
import ./reminders
import ./run_throughs

with scenarios

fn flags(person: TestClient, id: Str, chosen: Text? = none) -> List<Slip> {
  person.send(Server.reminders.list(id, chosen)).slips
}

fn slips(said: Str = "", sung: Str = "") -> List<Slip> { heard("", said: said, sung: sung).slips }

test "the tutor's flags go by everyone's reports, and a listener's by just their own" {
  play(() => {
    Family { id, tova, ruth, ben, .. } = gather()
    report_separately(ruth, id, heard("12", said: "a1", sung: "b2"))
    expect flags(tova, id) == slips(said: "a1", sung: "b2") and flags(ben, id).is_empty()

    // If her flags went, Ruth would know that someone had heard those words clean.
    report_separately(tova, id, heard("123", said: "c1"))
    expect flags(tova, id) == slips(said: "c1")
    expect flags(ruth, id) == slips(said: "a1", sung: "b2")
  })
}

test "a stranger gets no flags" {
  play(() => {
    Family { id, .. } = gather()
    expect flags(joined("Mal"), id) fails e and e.kind is :not_found
  })
}

test "a melody flag comes from the last hearing whose judge still says that they can judge it" {
  play(() => {
    Family { id, tova, ruth, .. } = gather()
    report_separately(tova, id, heard("1", sung: "a1"))
    report_separately(ruth, id, heard("1", said: "a3", sung: "a2"))
    expect flags(tova, id) == slips(said: "a3", sung: "a2")
    ruth.send(Server.people.set_judges_melody(id, false))
    expect flags(tova, id) == slips(said: "a3", sung: "a1")
  })
}

test "of run-throughs at the same time, just those that were started earlier come before" {
  play(() => {
    Family { id, tova, maya, ruth, .. } = gather()
    started = List.filled_by(3, _ => run_through(maya, id, "1-1", at: Moment.epoch()))
    for i in reverse 0..3 {
      report_on(ruth, id, started[i], heard("1", said: "a{i + 1}"))
    }

    expect started.map(it => flags(tova, id, it)) == [[], slips(said: "a1"), slips(said: "a2")]
  })
}

test "a run-through that's been deleted, or is another reading's, is the same as no choice" {
  play(() => {
    Family { id, tova, maya, ruth, .. } = gather()
    (own, other) =
      (run_through(maya, id, "1-3"), run_through(tova, family.start_reading(tova), "1-3"))
    wait(1h)
    report_separately(ruth, id, heard("1", said: "a1"))
    expect flags(tova, id, own).is_empty() and flags(tova, id, other) == slips(said: "a1")
    tova.send(Server.run_throughs.delete(id, own))
    expect flags(tova, id, own) == slips(said: "a1")
  })
}
