import tasks
import server/scenarios { TestClient }
import ./account { joined }
import ./family { Family, gather, heard, report_on, run_through }
import ./main { play }
import ./people
import ./progress
import ./readings
import ./reports { Entry }

with scenarios

fn listed_verses(person: TestClient, id: Str) -> List<Text> {
  person.send(Server.run_throughs.list(id)).map(it => it.verses)
}

test "everyone in the reading sees each run-through, newest first, and nobody else does" {
  play(() => {
    Family { id, tova, maya, ruth, ben } = gather()
    (began, yesterday) = (Clock.now(), Clock.now() - 24h)
    _ = run_through(maya, id, "4-6")
    _ = run_through(tova, id, "1-6", at: yesterday)
    _ = run_through(maya, id, "2-2", at: yesterday)
    _ = run_through(tova, family.start_reading(tova), "1-3")
    for person in [tova, maya, ruth, copy ben] {
      expect listed_verses(person, id) == ["4–6", "2", "1–6"]
    }

    times = ben.send(Server.run_throughs.list(id)).map(it => it.heard_at)
    expect began.ms() <= times[0].ms() <= Clock.now().ms()
    expect times[1..] == [yesterday, yesterday]
    expect listed_verses(joined("Mal"), id) fails e and e.kind is :not_found
  })
}

test "a run-through that can't be right is refused, and so is a listener's" {
  play(() => {
    Family { id, maya, ben, .. } = gather()
    expect run_through(ben, id, "4-6") fails e and e.kind is :forbidden
    expect run_through(joined("Mal"), id, "4-6") fails e and e.kind is :not_found
    expect run_through(maya, id, "4-6", at: Clock.now() + 24h) fails e
      and e.message == "That time hasn't come yet."
    expect run_through(maya, id, "5-2") fails e and e.message.contains("before the first")
    for verses in ["0-2", "1-7"] {
      expect run_through(maya, id, verses) fails e and e.message.contains("no longer in")
    }

    expect listed_verses(maya, id).is_empty()
  })
}

test "its first and last verse go by the passage's order" {
  play(() => {
    Family { id, tova, maya, .. } = gather()
    _ = tova.send(family.rewriting(tova, id, "9 a\n2 b\n5 c\n1 d"))
    _ = run_through(maya, id, "9-5")
    expect maya.send(Server.run_throughs.list(id))[0].verse_numbers == ["9", "2", "5"]
    expect run_through(maya, id, "1-2") fails e and e.message.contains("before the first")
  })
}

test "a run-through never stops an edit, and the numbers that are gone drop out for good" {
  play(() => {
    Family { id, tova, maya, .. } = gather()
    other_id = family.start_reading(tova)
    _ = run_through(tova, other_id, "4-6")
    for verses in ["1-3", "4-6", "6-6"] { _ = run_through(maya, id, verses) }
    _ = tova.send(family.rewriting(tova, id, "1 a1\n3 c1 c2\n4 d2 d1\n5 e1 e2"))
    expect listed_verses(maya, id) == ["", "4–5", "1–3"]
    _ = tova.send(family.rewriting(tova, id, family.six_verses))
    expect listed_verses(maya, id) == ["", "4–5", "1, 3"]
    expect listed_verses(tova, other_id) == ["4–6"]
  })
}

test "run-throughs stay when the student leaves, and don't stop the reading being deleted" {
  play(() => {
    Family { id, tova, maya, .. } = gather()
    _ = run_through(maya, id, "1-3")
    maya.send(Server.people.leave(id))
    expect listed_verses(tova, id) == ["1–3"]
    tova.send(Server.readings.delete(id))
    expect listed_verses(tova, id) fails e and e.kind is :not_found
  })
}

test "the student and the tutor see whose reports each has, and a listener just their own" {
  play(() => {
    Family { id, tova, maya, ruth, ben } = gather()
    (first, second) = (run_through(maya, id, "1-3"), run_through(maya, id, "4-6"))
    for person in [copy tova, copy ruth] { report_on(person, id, first, heard("1")) }
    report_on(ruth, id, second, heard("4"))
    for (person, expected) in [
      (tova, "Ruth/Tova Ruth"),
      (maya, "Ruth/Tova Ruth"),
      (ruth, "Ruth/Ruth"),
      (ben, "/"),
    ] {
      rows = person.send(Server.run_throughs.list(id))
      expect rows.map(row => row.reports.map(it => it.listener).join(" ")).join("/") == expected
    }
  })
}

test "the tutor deletes a run-through, whose reports become separate hearings at its time" {
  play(() => {
    Family { id, tova, maya, ruth, ben } = gather()
    time = Clock.now() - 2h
    shared = run_through(maya, id, "1-3", at: time)
    for person in [copy tova, copy ruth, copy ben] { report_on(person, id, shared, heard("123")) }
    expect maya.send(Server.progress.of(id)).hearing_count == 1
    expect report_on(ruth, id, shared, heard("1")) fails e and e.message.contains("Correct your")

    moved = Entry { marks: heard("123"), occasion: :separate }
    _ = ruth.send(family.correcting(ruth, id, family.newest_report_id(ruth, id), moved))
    expect maya.send(Server.progress.of(id)).hearing_count == 2

    deleting = Server.run_throughs.delete(id, shared)
    expect maya.send(deleting) fails e and e.kind is :forbidden
    tova.send(deleting)
    expect listed_verses(maya, id).is_empty()
    expect maya.send(Server.progress.of(id)).hearing_count == 3
    expect maya.send(Server.reports.list(id)).map(it => it.heard_at) == [time; 3]

    // Ben can still correct his, which is now an ordinary report.
    bens = family.newest_report_id(ben, id)
    entry = ben.send(Server.reports.one(id, bens)).entry
    expect entry.occasion == :separate
    expect ben.send(family.correcting(ben, id, bens, Entry {
      ..entry,
      note: "Good",
    })).entry.heard_at == time
  })
}

test "the student deletes any run-through that has no reports, and a listener none" {
  play(() => {
    Family { id, tova, maya, ben, .. } = gather()
    deleting = Server.run_throughs.delete(id, run_through(tova, id, "1-3"))
    expect ben.send(deleting) fails e and e.kind is :forbidden
    expect joined("Mal").send(deleting) fails e and e.kind is :not_found
    maya.send(deleting)
    expect listed_verses(ben, id).is_empty()
  })
}

test "if a report and the student's delete arrive together, just one of them is saved" {
  play(() => {
    Family { id, maya, ruth, .. } = gather()
    shared = run_through(maya, id, "1-3")
    entry = Entry { marks: heard("1"), occasion: :run_through(shared) }
    (people, first) = ([copy ruth, copy maya], each(0, 1))
    sending = [family.reporting(ruth, id, entry), Server.run_throughs.delete(id, shared)]
    _ = tasks.map_index(2, i => people[(first + i) % 2].post_call(sending[(first + i) % 2]))
    expect listed_verses(maya, id).size == maya.send(Server.reports.list(id)).size
  })
}
