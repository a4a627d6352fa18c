// Which hearing a report is about.
import tasks
import server/scenarios { wait }
import ./family {
  Family, correcting, gather, heard, newest_entry, newest_report_id, report, report_on,
  report_separately, reporting, run_through,
}
import ./main { play }
import ./reports { Entry }

with scenarios

test "a report needs an answer just while its author hasn't reported on a run-through of the last day" {
  play(() => {
    Family { id, tova, maya, ruth, ben } = gather()
    _ = run_through(maya, id, "1-3", at: Clock.now() - 25h)
    report(ben, id, heard("1"))
    recent = run_through(maya, id, "1-3", at: Clock.now() - 23h)
    report_on(ruth, id, recent, heard("1"))
    report(ruth, id, heard("2"))
    expect newest_entry(ruth, id).occasion == :separate

    report_separately(ben, id, heard("1"))
    for person in [copy ben, tova] {
      expect report(person, id, heard("1")) fails e and e.message.starts_with("Choose which")
    }

    wait(61m)
    report(ben, id, heard("3"))
    expect newest_entry(ben, id).occasion == :separate
  })
}

test "a report takes its run-through's time, and keeps just the verses that were ticked" {
  play(() => {
    Family { id, maya, ruth, .. } = gather()
    monday = run_through(maya, id, "1-3", at: Moment.epoch())
    heard_at = each(none, some(Moment.epoch() + 1h), some(Clock.now() + 1h))
    entry = Entry { marks: heard("35"), heard_at, occasion: :run_through(monday) }
    ruth.send(reporting(ruth, id, entry))
    expect newest_entry(ruth, id) == Entry { ..entry, heard_at: Moment.epoch() }
  })
}

test "a report can't join another reading's run-through" {
  play(() => {
    Family { id, tova, .. } = gather()
    elsewhere = run_through(tova, family.start_reading(tova), "1-3")
    expect report_on(tova, id, elsewhere, heard("1")) fails e and e.kind is :invalid
  })
}

test "each person has one report in a run-through, even if they send two at once" {
  play(() => {
    Family { id, tova, maya, ruth, ben } = gather()
    shared = run_through(maya, id, "1-3")
    people = [tova, copy ruth, copy ruth, ben]
    entry = Entry { marks: heard("123"), occasion: :run_through(shared) }
    sending = people.map(it => reporting(it, id, entry))
    _ = tasks.map_index(4, i => people[i].post_call(sending[i]))
    expect maya.send(Server.reports.list(id)).map(it => it.listener).sorted()
      == ["Ben", "Ruth", "Tova"]
    expect report_on(ruth, id, shared, heard("4")) fails e
      and e.message.contains("Correct your first")

    // Nor can she get a second one in by correcting it, though she can correct the first.
    _ = ruth.send(correcting(ruth, id, newest_report_id(ruth, id), Entry { ..entry, note: "Good" }))
    report(ruth, id, heard("4"))
    expect ruth.send(correcting(ruth, id, newest_report_id(ruth, id), entry)) fails e
      and e.message.contains("Correct your first")
  })
}

test "a correction moves a report in or out, and one that's moved out keeps its time" {
  play(() => {
    Family { id, maya, ruth, .. } = gather()
    shared = run_through(maya, id, "1-3", at: Moment.epoch())
    report(ruth, id, heard("1"))
    (report_id, entry) = (newest_report_id(ruth, id), Entry { marks: heard("1") })
    inside = Entry { ..entry, heard_at: Moment.epoch(), occasion: :run_through(shared) }
    expect ruth.send(correcting(ruth, id, report_id, Entry { ..inside, heard_at: none })).entry
      == inside
    expect ruth.send(correcting(ruth, id, report_id, entry)).entry == inside

    heard_at = each(none, some(Moment.epoch() + 1h))
    _ = ruth.send(correcting(ruth, id, report_id, Entry { ..entry, heard_at, occasion: :separate }))
    expect newest_entry(ruth, id)
      == Entry { ..entry, heard_at: heard_at else Moment.epoch(), occasion: :separate }
  })
}
