import tasks
import server/scenarios { anonymous, kill, start }
import ./account { joined }
import ./family { Family, gather, heard, newest_report_id, report, reporting }
import ./main { play }
import ./people

test "a listener sees their own reports, and the student and tutor see all" with scenarios {
  play(() => {
    Family { id, tova, maya, ruth, ben } = gather()
    report(ruth, id, heard("12", said: "a1"))
    report(ben, id, heard("3"))
    expect ruth.send(Server.reports.list(id)).map(it => it.listener) == ["Ruth"]
    for insider in [tova, maya] {
      expect insider.send(Server.reports.list(id)).map(it => it.listener) == ["Ben", "Ruth"]
    }

    opening = Server.reports.one(id, newest_report_id(ruth, id))
    expect ben.send(opening) fails e and e.kind is :not_found
    expect joined("Mal").send(opening) fails e and e.kind is :not_found
    expect anonymous().send(opening) fails e and e.kind is :signed_out
  })
}

test "a report that can't be right is refused, with the reason" with scenarios {
  play(() => {
    Family { id, tova, maya, ruth, ben } = gather()
    expect report(ruth, id, heard("")) fails e and e.message.starts_with("Tick at least one verse")
    for misfit in [heard("7"), heard("1", said: "b1"), heard("1", said: "a4")] {
      expect report(ruth, id, misfit) fails e and e.message.starts_with("You can only mark words")
    }

    expect report(ben, id, heard("1", sung: "a1")) fails e and e.message.contains("can't judge")
    expect report(maya, id, heard("1")) fails e and e.kind is :forbidden
    early = Entry { marks: heard("1"), heard_at: Moment.epoch() + 24h * 365 * 60 }
    expect ruth.send(reporting(ruth, id, early)) fails e
      and e.message == "That time hasn't come yet."
    expect tova.send(Server.reports.list(id)).is_empty()
  })
}

test "a mark that's sent twice counts once" with scenarios {
  play(() => {
    Family { id, ruth, .. } = gather()
    report(ruth, id, heard("211", said: "a1 a1"))
    saved = copy ruth.send(Server.reports.list(id))[0]
    expect saved.verses == "1–2" and saved.pronunciation_slips == 1
  })
}

test "only its author corrects a report, and only they or the tutor delete it" with scenarios {
  play(() => {
    Family { id, tova, maya, ruth, ben } = gather()
    report(ruth, id, heard("1"))
    report_id = newest_report_id(ruth, id)
    first = ruth.send(Server.reports.one(id, report_id)).entry
    correcting = family.correcting(ruth, id, report_id, Entry { ..first, note: "Lovely" })
    from_old_form = family.correcting(ruth, id, report_id, Entry { ..first, note: "Fine" })
    deleting = Server.reports.delete(id, report_id, Seen.of(first))
    expect tova.send(correcting) fails e and e.kind is :forbidden
    expect maya.send(correcting) fails e and e.kind is :forbidden
    expect maya.send(deleting) fails e and e.kind is :forbidden
    expect ben.send(correcting) fails e and e.kind is :not_found
    expect ben.send(deleting) fails e and e.kind is :not_found

    // Once it has changed, a screen that still shows the first version can do neither.
    second = ruth.send(correcting).entry
    expect ruth.send(from_old_form) fails e and e.code == "changed_elsewhere"
    expect tova.send(deleting) fails e and e.code == "changed_elsewhere"
    tova.send(Server.reports.delete(id, report_id, Seen.of(second)))
    expect ruth.send(Server.reports.list(id)).is_empty()
  })
}

test "a form that had no melody pen isn't taken for a clean melody" with scenarios {
  play(() => {
    Family { id, ben, .. } = gather()
    from_old_form = reporting(ben, id, Entry { marks: heard("1") })
    ben.send(Server.people.set_judges_melody(id, true))
    expect ben.send(from_old_form) fails e and e.message.contains("melody setting has changed")
  })
}

test "new marks have to say what they were made on, though a new note needn't" with scenarios {
  play(() => {
    Family { id, ruth, .. } = gather()
    unstamped = Sheet { entry: Entry { marks: heard("1", said: "a1") } }
    expect ruth.send(Server.reports.add(id, unstamped)) fails e and e.code == "changed_elsewhere"

    report(ruth, id, heard("1"))
    report_id = newest_report_id(ruth, id)
    saved = Sheet { entry: ruth.send(Server.reports.one(id, report_id)).entry }
    expect ruth.send(Server.reports.correct(id, report_id, Edit.of(saved, unstamped))) fails e
      and e.code == "changed_elsewhere"
    noted = Sheet { entry: Entry { ..saved.entry, note: "Lovely" } }
    expect ruth.send(Server.reports.correct(id, report_id, Edit.of(saved, noted))) == noted
  })
}

test "reports that are made at once are each saved once, even across a restart" with scenarios {
  play(() => {
    Family { id, tova, maya, ruth, ben } = gather()
    listeners = [tova, ruth, ben].map(it => it.with_header("idempotency-key", "friday-dinner"))
    sending = listeners.map(it => reporting(it.without_header("idempotency-key"), id, Entry {
      marks: heard("1"),
    }))

    _ = tasks.map_index(3, i => listeners[i].post_call(sending[i]))
    kill()
    start([])
    expect maya.send(Server.reports.list(id)).size == 3
    for i in 0..3 { listeners[i].send(sending[i]) }
    expect maya.send(Server.reports.list(id)).map(it => it.listener).sorted()
      == ["Ben", "Ruth", "Tova"]
  })
}

test "a report's melody is listed only if its author could judge it, and still can" with scenarios {
  play(() => {
    Family { id, tova, ruth, ben, .. } = gather()
    report(ruth, id, heard("1", sung: "a1"))
    report(ben, id, heard("1"))
    ruth.send(Server.people.set_judges_melody(id, false))
    ben.send(Server.people.set_judges_melody(id, true))

    // Correcting a report doesn't change what its author was listening for.
    report_id = newest_report_id(ben, id)
    first = ben.send(Server.reports.one(id, report_id)).entry
    _ = ben.send(family.correcting(ben, id, report_id, Entry { ..first, note: "Lovely" }))
    expect tova.send(Server.reports.list(id)).count(it => it.melody_slips is none) == 2
  })
}
