// Starting, seeing and deleting run-throughs through the page.
import test_tabs { BrowserTab, css }
import server/scenarios { wait }
import ./family { Family, gather, heard, report_on, run_through }
import ./main { play }

with scenarios, test_tabs

fn rows(tab: BrowserTab) -> List<Text> {
  tab.texts(css("tbody td")).chunks(4).map(cells => cells.join("|"))
}

test "the student starts a run-through, which begins as the whole passage and now" {
  play(() => {
    Family { id, maya, .. } = gather()
    tab = maya.open_tab("/readings/{id}")
    tab.click("Run-throughs")
    expect tab.is_visible("There are no run-throughs yet.")
    expect tab.texts(css("form button.primary")) == ["Start the run-through"]
    tab.click("Start the run-through")

    tab.type("First verse", "5")
    tab.type("Last verse", "2")
    tab.click("Start the run-through")
    expect tab.texts(css(".field-error")) == ["The last verse can't come before the first."]
    tab.type("Last verse", "6")
    tab.type("When, if it isn't now", "2027-03-02T09:00")
    tab.click("Start the run-through")
    expect tab.texts(css(".field-error")) == ["That time hasn't come yet."]
    tab.type("When, if it isn't now", "2027-02-26T18:30")
    tab.click("Start the run-through")

    expect rows(tab)
      == ["Mar 1, 2027, 9:00 AM|1–6|none|Delete", "Feb 26, 2027, 6:30 PM|5–6|none|Delete"]
    expect tab.value("First verse") == "1" and tab.value("Last verse") == "6"
  })
}

test "each person is shown the reports that they may see, and only the buttons that they may use" {
  play(() => {
    Family { id, tova, maya, ruth, ben } = gather()
    shared = run_through(maya, id, "4-6")
    for person in [copy tova, copy ruth] { report_on(person, id, shared, heard("4")) }
    (person, expected, may_start) = each(
      (tova, "Tova, Ruth|Delete", true),
      (maya, "Tova, Ruth|", true),
      (ruth, "Ruth|", false),
      (ben, "none|", false),
    )

    tab = person.open_tab("/readings/{id}/run-throughs")
    expect rows(tab) == ["Mar 1, 2027, 9:00 AM|4–6|{expected}"]
    expect tab.is_visible("Start the run-through") == may_start
  })
}

test "the tutor is told what becomes of a run-through's reports before it's deleted" {
  play(() => {
    Family { id, tova, maya, ruth, .. } = gather()
    report_on(ruth, id, run_through(maya, id, "4-6"), heard("4"))
    tab = tova.open_tab("/readings/{id}/run-throughs")
    tab.click(css("tbody button"))
    expect tab.is_visible("Any reports on it stay, with their time, and become separate hearings.")
    tab.click(css("dialog button", text: "Delete"))
    expect tab.is_visible("There are no run-throughs yet.")
    tab.click("Reports")
    expect tab.count(css(".row-link")) == 1
  })
}

test "an open list follows the passage, even once a run-through has lost every verse" {
  play(() => {
    Family { id, tova, maya, .. } = gather()
    for verses in ["4-6", "6-6"] { _ = run_through(maya, id, verses) }
    tab = maya.open_tab("/readings/{id}/run-throughs")
    _ = tova.send(family.rewriting(tova, id, "a\nb\nc\nd\ne"))
    wait(2s)
    expect tab.texts(css("tbody td:nth-child(2)")) == ["none left in the passage", "4–5"]
    expect tab.value("Last verse") == "5"
  })
}
