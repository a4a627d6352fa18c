import server/scenarios { TestClient }
import ./account { joined }
import ./family { Family, gather, run_through }
import ./main { play }
import ./people
import ./readings

with scenarios

fn listed_verses(person: TestClient, id: Str) -> List<Text> {
  person.send(Server.run_throughs.list(id)).map(it => it.verses)
}

test "everyone in the reading sees each run-through, newest first, and nobody else does" {
  play(() => {
    Family { id, tova, maya, ruth, ben } = gather()
    (began, yesterday) = (Clock.now(), Clock.now() - 24h)
    _ = run_through(maya, id, "4-6")
    _ = run_through(tova, id, "1-6", at: yesterday)
    _ = run_through(maya, id, "2-2", at: yesterday)
    _ = run_through(tova, family.start_reading(tova), "1-3")
    for person in [tova, maya, ruth, copy ben] {
      expect listed_verses(person, id) == ["4–6", "2", "1–6"]
    }

    times = ben.send(Server.run_throughs.list(id)).map(it => it.heard_at)
    expect began.ms() <= times[0].ms() <= Clock.now().ms()
    expect times[1..] == [yesterday, yesterday]
    expect listed_verses(joined("Mal"), id) fails e and e.kind is :not_found
  })
}

test "a run-through that can't be right is refused, and so is a listener's" {
  play(() => {
    Family { id, maya, ben, .. } = gather()
    expect run_through(ben, id, "4-6") fails e and e.kind is :forbidden
    expect run_through(joined("Mal"), id, "4-6") fails e and e.kind is :not_found
    expect run_through(maya, id, "4-6", at: Clock.now() + 24h) fails e
      and e.message == "That time hasn't come yet."
    expect run_through(maya, id, "5-2") fails e and e.message.contains("before the first")
    for verses in ["0-2", "1-7"] {
      expect run_through(maya, id, verses) fails e and e.message.contains("no longer in")
    }

    expect listed_verses(maya, id).is_empty()
  })
}

test "its first and last verse go by the passage's order" {
  play(() => {
    Family { id, tova, maya, .. } = gather()
    _ = tova.send(family.rewriting(tova, id, "9 a\n2 b\n5 c\n1 d"))
    _ = run_through(maya, id, "9-5")
    expect maya.send(Server.run_throughs.list(id))[0].verse_numbers == ["9", "2", "5"]
    expect run_through(maya, id, "1-2") fails e and e.message.contains("before the first")
  })
}

test "a run-through never stops an edit, and the numbers that are gone drop out for good" {
  play(() => {
    Family { id, tova, maya, .. } = gather()
    other_id = family.start_reading(tova)
    _ = run_through(tova, other_id, "4-6")
    for verses in ["1-3", "4-6", "6-6"] { _ = run_through(maya, id, verses) }
    _ = tova.send(family.rewriting(tova, id, "1 a1\n3 c1 c2\n4 d2 d1\n5 e1 e2"))
    expect listed_verses(maya, id) == ["", "4–5", "1–3"]
    _ = tova.send(family.rewriting(tova, id, family.six_verses))
    expect listed_verses(maya, id) == ["", "4–5", "1, 3"]
    expect listed_verses(tova, other_id) == ["4–6"]
  })
}

test "run-throughs stay when the student leaves, and don't stop the reading being deleted" {
  play(() => {
    Family { id, tova, maya, .. } = gather()
    _ = run_through(maya, id, "1-3")
    maya.send(Server.people.leave(id))
    expect listed_verses(tova, id) == ["1–3"]
    tova.send(Server.readings.delete(id))
    expect listed_verses(tova, id) fails e and e.kind is :not_found
  })
}
