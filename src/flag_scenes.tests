// How the form for a new report shows its flags.
import test_tabs { BrowserTab, css }
import server/scenarios { wait }
import ./family {
  Family, gather, heard, newest_marks, newest_report_id, report, report_on, run_through,
  six_even_verses,
}
import ./main { play }
import ./people
import ./progress
import ./report_form { correction_address, new_report_address, open_new_report }
import ./reports { Entry }

with scenarios, test_tabs

// The line's count, and the words that are flagged for pronunciation and for melody.
fn flags(tab: BrowserTab) -> Text {
  [".flag-line strong", ".word:has([data-kind=pronunciation])", ".word:has([data-kind=melody])"]
    .map(selector => tab.texts(css(selector)).join(" "))
    .join("|")
}

fn has_no_flags(tab: BrowserTab) -> Bool {
  tab.is_visible("I heard every verse") and tab.count(css(".flag, .flag-line")) == 0
}

test "the next form flags what slipped, by its kind, with nothing ticked or marked" {
  play(() => {
    Family { id, tova, .. } = gather(six_even_verses)
    tab = open_new_report(tova, id)
    expect has_no_flags(tab)
    for target in [
      "I heard every verse",
      "a2",
      "Melody",
      "a2 (pronunciation)",
      "d1",
      "Save report",
    ] {
      tab.click(target)
    }

    tab.click("Report a hearing")
    expect flags(tab) == "2 words to listen for|a2|a2 d1"
    expect tab.has_text(css(".flag-line"), "A flag shows what slipped last time.")
    expect tab.is_visible("0 verses, 0 slips") and tab.count(css(".verse.unheard")) == 6
    expect tab.count(css(".word .slip-sign, .word[aria-pressed=true]")) == 0

    // This is what a screen reader says.
    expect ["a1", "a2", "d1"].map(word => tab.name_of(css(".word", text: word)))
      == ["a1", "a2 (listen for pronunciation and melody)", "d1 (listen for melody)"]
  })
}

test "a flag isn't saved as a mark, and stays until its own verse is heard again" {
  play(() => {
    Family { id, maya, ruth, .. } = gather(six_even_verses)
    report(ruth, id, heard("123456", said: "a2 d1"))
    tab = open_new_report(ruth, id)
    expect flags(tab) == "2 words to listen for|a2 d1|"
    expect tab.has_text(css(".flag-line"), "A flag shows what you marked last time.")
    for target in ["Heard verse 1", "Heard verse 2", "Heard verse 3", "Save report"] {
      tab.click(target)
    }

    expect newest_marks(ruth, id) == heard("123")
    expect maya.send(Server.progress.of(id)).verses[0].words[1].pronunciation == [true, false]
    tab.click("Report a hearing")
    expect flags(tab) == "1 word to listen for|d1|"
  })
}

test "a hearing that didn't judge melody leaves its flags, which need an ear for it" {
  play(() => {
    Family { id, tova, ben, .. } = gather(six_even_verses)
    report(tova, id, heard("123", said: "a2", sung: "a2"))
    report(ben, id, heard("123"))
    expect flags(open_new_report(tova, id)) == "1 word to listen for||a2"
    tova.send(Server.people.set_judges_melody(id, false))
    expect has_no_flags(open_new_report(tova, id))
  })
}

test "anyone's mark in a run-through is flagged for the tutor, and for no other listener" {
  play(() => {
    Family { id, tova, maya, ruth, ben } = gather(six_even_verses)
    shared = run_through(maya, id, "1-6")
    report_on(ruth, id, shared, heard("123456", said: "a2"))
    report_on(ben, id, shared, heard("123456", said: "d1"))
    report_on(tova, id, shared, heard("123456"))
    expect flags(open_new_report(tova, id)) == "2 words to listen for|a2 d1|"
    expect flags(open_new_report(ruth, id)) == "1 word to listen for|a2|"
    expect flags(open_new_report(ben, id)) == "1 word to listen for|d1|"
  })
}

test "last time is before the chosen run-through, whatever time is entered for a separate hearing" {
  play(() => {
    Family { id, tova, maya, ruth, .. } = gather(six_even_verses)
    for word in ["a2", "d1"] {
      report_on(ruth, id, run_through(maya, id, "1-6"), heard("123456", said: word))
      wait(24h)
    }

    tab = open_new_report(tova, id)
    expect flags(tab) == "1 word to listen for|d1|"
    tab.click("Mar 2, 2027, 9:00 AM · 1–6")
    expect flags(tab) == "1 word to listen for|a2|"
    wait(2s)
    tab.reload()
    expect flags(tab) == "1 word to listen for|a2|"
    tab.click("Mar 1, 2027, 9:00 AM · 1–6")
    expect has_no_flags(tab)
    tab.click("A separate hearing")
    expect flags(tab) == "1 word to listen for|d1|"
    tab.type("When, if it wasn't just now", "2027-03-01T18:30")
    expect flags(tab) == "1 word to listen for|d1|"
  })
}

test "flags go by when a report was heard, aren't in a correction, and go with their report" {
  play(() => {
    Family { id, ben, .. } = gather(six_even_verses)
    report(ben, id, heard("123", said: "a2"))
    first = newest_report_id(ben, id)
    ben.send(family.reporting(ben, id, Entry { marks: heard("123"), heard_at: Clock.now() - 24h }))
    expect flags(open_new_report(ben, id)) == "1 word to listen for|a2|"
    for row in ben.send(Server.reports.list(id)) {
      expect has_no_flags(ben.open_tab(correction_address(id, row.id)))
    }

    ben.send(family.deleting(ben, id, first))
    expect has_no_flags(open_new_report(ben, id))
  })
}

test "tapping a flagged word marks it with the pen in hand, and the flag stays" {
  play(() => {
    Family { id, ruth, .. } = gather()
    report(ruth, id, heard("12", said: "b1", sung: "a2"))
    tab = open_new_report(ruth, id)
    tab.click("a2 (listen for melody)")
    expect tab.is_visible("a2 (pronunciation) (listen for melody)")
    expect tab.is_visible("1 verse, 1 slip") and flags(tab) == "2 words to listen for|b1|a2"
    tab.click("Save report")
    expect newest_marks(ruth, id) == heard("1", said: "a2")
  })
}

test "an open form's flags follow other people's reports, and leave its marks alone" {
  play(() => {
    Family { id, tova, ruth, .. } = gather()
    tab = open_new_report(tova, id)
    tab.click("c1")
    report(ruth, id, heard("123", said: "a1"))
    wait(2s)
    expect flags(tab) == "1 word to listen for|a1|"
    theirs = newest_report_id(ruth, id)
    _ = ruth.send(family.correcting(ruth, id, theirs, Entry { marks: heard("123", said: "b1") }))
    wait(2s)
    expect flags(tab) == "1 word to listen for|b1|"
    ruth.send(family.deleting(ruth, id, theirs))
    wait(2s)
    expect has_no_flags(tab) and tab.is_visible("1 verse, 1 slip")
  })
}

test "flags that can't be fetched aren't shown for the wrong choice, and don't hold up the save" {
  play(() => {
    Family { id, maya, ruth, .. } = gather()
    _ = run_through(maya, id, "1-3")
    family.report_separately(ruth, id, heard("1", said: "a1"))
    tab = open_new_report(ruth, id)
    expect flags(tab) == "1 word to listen for|a1|"
    tab.set_network(:late_reply(20s), only: "/_calls/reminders/list")
    for target in ["Mar 1, 2027, 9:00 AM · 1–3", "b1"] { tab.click(target) }
    expect has_no_flags(tab)
    tab.click("Save report")
    expect ruth.send(Server.reports.list(id)).size == 2
  })
}

test "an address can't choose the flags, or give the student any" {
  play(() => {
    Family { id, tova, maya, .. } = gather()
    shared = run_through(maya, id, "1-3")
    report_on(tova, id, shared, heard("123", said: "a1"))
    address = "{new_report_address(id)}?before={shared}"
    expect flags(tova.open_tab(address)) == "1 word to listen for|a1|"
    mayas = maya.open_tab(address)
    expect mayas.texts(css("p.empty")) == ["Reports come from the people who hear you."]
    expect mayas.count(css(".flag")) == 0
  })
}

test "saving or discarding with a run-through chosen leaves the form, even on a slow connection" {
  play(() => {
    Family { id, maya, ruth, .. } = gather()
    _ = run_through(maya, id, "1-3")
    tab = open_new_report(ruth, id)
    tab.click("Mar 1, 2027, 9:00 AM · 1–3")
    expect tab.is_focused("Mar 1, 2027, 9:00 AM · 1–3")
    tab.set_network(:late_reply(1s), only: "/_calls/reports/list")
    for target in each("Save report", "Discard|Discard it").split('|') { tab.click(target) }
    wait(5s)
    expect tab.address() == "/readings/{id}/reports"
  })
}
