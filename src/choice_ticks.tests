// What choosing a run-through, and then choosing again, does to the report form's ticks.
import test_tabs { BrowserTab, css }
import server/scenarios { TestClient, wait }
import ../share/marks { Marks }
import ./family { Family, gather, heard, newest_report_id, run_through, six_even_verses }
import ./main { play }
import ./reports

with scenarios, test_tabs

const separate = "A separate hearing"

fn choice(verses: Str) -> Text { "Mar 1, 2027, 9:00 AM · {verses}" }

fn ticked(tab: BrowserTab) -> Text {
  tab.texts(css(".verse:not(.unheard) .verse-margin")).join("")
}

fn newest_marks(person: TestClient, id: Str) -> Marks {
  person.send(Server.reports.one(id, newest_report_id(person, id))).entry.marks
}

fn with_run_throughs(ranges: [Str]) -> Family {
  everyone = gather(six_even_verses)
  for range in ranges { _ = run_through(everyone.maya, everyone.id, range) }
  everyone
}

test "a new choice replaces the last one's ticks, even after a reload, but keeps a marked verse" {
  play(() => {
    Family { id, ruth, .. } = with_run_throughs(["1-6", "1-2"])
    tab = ruth.open_tab("/readings/{id}/listen")
    tab.click(choice("1–6"))
    expect ticked(tab) == "123456"
    tab.click(separate)
    expect tab.is_visible("0 verses, 0 slips")
    for target in [choice("1–6"), "e2"] { tab.click(target) }
    wait(2s)
    tab.reload()
    tab.click(choice("1–2"))
    expect ticked(tab) == "125"
    tab.click("Save report")
    expect newest_marks(ruth, id) == heard("125", said: "e2")
  })
}

test "a choice leaves the ticks alone once a box is changed by hand, or they're saved" {
  play(() => {
    Family { id, ruth, .. } = with_run_throughs(["1-6", "1-2"])
    tab = ruth.open_tab("/readings/{id}/listen")
    for target in [choice("1–6"), "Heard verse 6", choice("1–2")] { tab.click(target) }
    expect ticked(tab) == "12345"
    tab.click("Save report")
    tab.visit("/readings/{id}/reports/{newest_report_id(ruth, id)}/correct")
    tab.click(choice("1–6"))
    expect ticked(tab) == "12345"
    tab.click("Save changes")
    expect tab.is_visible("Ruth heard 1–5")
  })
}
