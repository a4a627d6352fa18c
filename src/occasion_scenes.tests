// Saying which run-through a report is about, through the page.
import test_tabs { css }
import server/scenarios { wait }
import ./family { Family, gather, heard, newest_entry, report_on, run_through, six_even_verses }
import ./main { play }
import ./report_form { new_report_address, open_correction, open_new_report, ticked }
import ./reports { Entry }
import ./run_throughs

with scenarios, test_tabs

const this_morning = "Mar 1, 2027, 9:00 AM"

test "the form won't save until it's told which hearing this was, and a choice ticks its verses" {
  play(() => {
    Family { id, maya, ben, .. } = gather(six_even_verses)
    shared = run_through(maya, id, "4-6")
    tab = open_new_report(ben, id)
    expect not tab.is_checked("A separate hearing") and not tab.is_checked("{this_morning} · 4–6")
    for target in ["Heard verse 1", "Save report"] { tab.click(target) }
    expect tab.texts(css(".field-error"))
      == ["Choose which run-through this was, or that it was a separate hearing."]
    expect tab.is_focused("{this_morning} · 4–6")  // The question may be far above Save.

    for target in ["Heard verse 1", "{this_morning} · 4–6"] { tab.click(target) }
    expect ticked(tab) == "456" and not tab.is_visible("When, if it wasn't just now")
    for target in ["Heard verse 5", "Heard verse 2", "Save report"] { tab.click(target) }
    saved = newest_entry(ben, id)
    expect saved.marks == heard("246") and saved.occasion == :run_through(shared)
    tab.click(css(".row-link"))
    expect tab.is_visible("Part of a run-through")
  })
}

test "one that starts while someone is marking has to be answered, and leaves their ticks alone" {
  play(() => {
    Family { id, maya, ruth, .. } = gather()
    tab = open_new_report(ruth, id)
    tab.click("a1")
    expect tab.is_checked("A separate hearing")
    shared = run_through(maya, id, "1-3")
    wait(2s)
    tab.click("Save report")
    expect ruth.send(Server.reports.list(id)).is_empty()
      and not tab.is_checked("A separate hearing")
    for target in ["{this_morning} · 1–3", "Save report"] { tab.click(target) }
    saved = newest_entry(ruth, id)
    expect saved.marks == heard("1", said: "a1") and saved.occasion == :run_through(shared)
  })
}

test "a listener's screens are the same whether or not others have reported on a run-through" {
  play(() => {
    Family { id, tova, maya, ruth, ben } = gather(six_even_verses)
    shared = run_through(maya, id, "4-6")
    addresses = [new_report_address(id), "/readings/{id}/run-throughs", "/readings/{id}/reports"]
    before = addresses.map(address => ben.open_tab(address).screen())
    for person in [tova, ruth] { report_on(person, id, shared, heard("456", said: "d1")) }
    expect addresses.map(address => ben.open_tab(address).screen()) == before
  })
}

test "a second report is refused, and leads to the first, which can be moved out with its time" {
  play(() => {
    Family { id, maya, ruth, .. } = gather()
    report_on(ruth, id, run_through(maya, id, "1-3"), heard("123"))
    first = newest_entry(ruth, id)
    wait(3h)
    tab = open_new_report(ruth, id)
    for target in ["{this_morning} · 1–3 · you've reported on it", "Save report"] {
      tab.click(target)
    }

    expect tab.texts(css(".field-error"))
      == ["You've already reported on that run-through. Correct your first report instead."]

    tab.click("Correct the report that you made on it")
    expect tab.is_checked("{this_morning} · 1–3")
    for target in ["A separate hearing", "Save changes"] { tab.click(target) }
    expect newest_entry(ruth, id) == Entry { ..first, occasion: :separate }
    for target in ["Correct it", "{this_morning} · 1–3", "Save changes"] { tab.click(target) }
    expect newest_entry(ruth, id) == first
  })
}

test "a choice survives a reload, and its run-through's deletion stops the save and keeps the marks" {
  play(() => {
    Family { id, tova, maya, ruth, .. } = gather(six_even_verses)
    shared = run_through(maya, id, "4-6")
    _ = tova.send(family.rewriting(tova, id, six_even_verses.cut_last('\n').0))
    tab = open_new_report(ruth, id)
    for target in ["{this_morning} · 4–5", "d2"] { tab.click(target) }
    wait(2s)
    tab.reload()
    expect tab.is_checked("{this_morning} · 4–5") and tab.is_visible("2 verses, 1 slip")

    maya.send(Server.run_throughs.delete(id, shared))
    wait(2s)
    if each(false, true) { tab.reload() }
    for _ in 0..2 { tab.click("Save report") }
    expect ruth.send(Server.reports.list(id)).is_empty() and tab.is_visible("2 verses, 1 slip")
    expect tab.has_text(css(".field-error"), "has been deleted")
    for target in ["A separate hearing", "Save report"] { tab.click(target) }
    saved = newest_entry(ruth, id)

    // Verse 5 was only ticked by the choice that they've now changed.
    expect saved.marks == heard("4", said: "d2") and saved.occasion == :separate
  })
}

test "a correction is stopped, with its marks, if the run-through is deleted under it" {
  play(() => {
    Family { id, tova, maya, ruth, .. } = gather()
    (shared, is_moving_in) = (run_through(maya, id, "1-3"), each(false, true))
    if is_moving_in {
      family.report_separately(ruth, id, heard("1"))
    } else {
      report_on(ruth, id, shared, heard("1"))
    }

    first = newest_entry(ruth, id)
    tab = open_correction(ruth, id)
    for target in ["{this_morning} · 1–3", "b1"] { tab.click(target) }
    tova.send(Server.run_throughs.delete(id, shared))
    wait(2s)
    tab.click("Save changes")
    expect newest_entry(ruth, id).marks == first.marks and tab.is_visible("2 verses, 1 slip")
    for target in ["A separate hearing", "Save changes"] { tab.click(target) }
    expect newest_entry(ruth, id)
      == Entry { ..first, marks: heard("12", said: "b1"), occasion: :separate }
  })
}

test "a correction's new choice survives a reload, and so does the stop if that's deleted" {
  play(() => {
    Family { id, tova, maya, ruth, .. } = gather()
    report_on(ruth, id, run_through(maya, id, "1-3", at: Moment.epoch()), heard("1"))
    (first, other) = (newest_entry(ruth, id), run_through(maya, id, "4-6"))
    tab = open_correction(ruth, id)
    tab.click("{this_morning} · 4–6")
    wait(2s)
    tab.reload()
    expect tab.is_checked("{this_morning} · 4–6") and ticked(tab) == "1"

    tova.send(Server.run_throughs.delete(id, other))
    tab.reload()
    tab.click("Save changes")
    expect tab.has_text(css(".field-error"), "has been deleted") and newest_entry(ruth, id) == first
    for target in ["A separate hearing", "Save changes"] { tab.click(target) }
    expect newest_entry(ruth, id) == Entry { ..first, occasion: :separate }
  })
}

test "after months of run-throughs the question is still short, and an old one can be chosen" {
  play(() => {
    Family { id, maya, ruth, .. } = gather()
    oldest = run_through(maya, id, "2-3", at: Clock.now() - 24h * 90)
    for days in 2..90 {
      _ = run_through(maya, id, "1-6", at: Clock.now() - 24h * days)
    }

    tab = open_new_report(ruth, id)
    expect tab.count(css(".occasion input")) == 4 and tab.is_checked("A separate hearing")
    tab.type("An earlier run-through", "Dec 1, 2026, 9:00 AM · 2–3")
    wait(2s)
    tab.reload()
    expect ticked(tab) == "23" and tab.value("An earlier run-through") == oldest
    expect not tab.is_checked("A separate hearing")
    tab.click("Save report")
    expect newest_entry(ruth, id).occasion == :run_through(oldest)
  })
}

test "a run-through that has lost every verse ticks none, and can still be reported on" {
  play(() => {
    Family { id, tova, ruth, .. } = gather(six_even_verses)
    shared = run_through(tova, id, "6-6")
    _ = tova.send(family.rewriting(tova, id, six_even_verses.cut_last('\n').0))
    tab = open_new_report(ruth, id)
    for target in ["{this_morning} · none left in the passage", "Save report"] { tab.click(target) }
    expect ticked(tab) == "" and tab.is_visible("Tick at least one verse that you heard.")
    for target in ["Heard verse 1", "Save report"] { tab.click(target) }
    saved = newest_entry(ruth, id)
    expect saved.marks == heard("1") and saved.occasion == :run_through(shared)
  })
}
