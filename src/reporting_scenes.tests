// Making and reading reports through the page.
import test_tabs { css }
import server/scenarios { TestClient, wait }
import ../share/marks { Marks }
import ../share/passage
import ./family { Family, gather, heard, newest_report_id }
import ./main { play }
import ./people
import ./reports

with scenarios, test_tabs

fn newest_marks(person: TestClient, id: Str) -> Marks {
  person.send(Server.reports.one(id, newest_report_id(person, id))).entry.marks
}

test "a listener ticks verses and marks words with either pen" {
  play(() => {
    Family { id, ruth, .. } = gather()
    tab = ruth.open_tab("/readings/{id}")
    tab.click("Report a hearing")
    tab.click("Save report")
    expect tab.is_visible("Tick at least one verse that you heard.")

    for target in ["Heard verse 3", "a2", "b1", "e1", "a1", "a1 (pronunciation)"] {
      tab.click(target)
    }

    for target in ["Melody", "a3", "b1 (pronunciation)", "Heard verse 5"] { tab.click(target) }
    expect tab.is_visible("3 verses, 4 slips")
    tab.click("Save report")
    expect newest_marks(ruth, id)
      == heard("123", said: "a2 b1", sung: "a3 b1").tidied(passage.parse(family.six_verses))

    tab.click("Report a hearing")
    expect tab.is_visible("0 verses, 0 slips")
  })
}

test "there's no melody pen without an ear for it, and the student has no form" {
  play(() => {
    Family { id, maya, ben, .. } = gather()
    expect not ben.open_tab("/readings/{id}/listen").is_visible("Melody")
    expect not maya.open_tab("/readings/{id}").is_visible("Report a hearing")
  })
}

test "marks survive a reload, and are saved once whatever the network does" {
  play(() => {
    Family { id, ruth, .. } = gather()
    tab = ruth.open_tab("/readings/{id}/listen")
    tab.click("I heard every verse")
    tab.click("d2")
    wait(2s)
    tab.reload()
    expect tab.is_visible("6 verses, 1 slip")
    tab.set_network(each(:lost_request(1), :lost_reply(1)))
    tab.click("Save report")
    wait(45s)
    expect ruth.send(Server.reports.list(id)).size == 1
    expect newest_marks(ruth, id) == heard("123456", said: "d2")
  })
}

test "a listener who gives up melody on another device is asked to look again" {
  play(() => {
    Family { id, ruth, .. } = gather()
    tab = ruth.open_tab("/readings/{id}/listen")
    for target in ["a1", "Melody", "a2"] { tab.click(target) }
    ruth.send(Server.people.set_judges_melody(id, false))
    wait(2s)
    tab.click("Save report")
    expect tab.has_text(css("form"), "changed") and ruth.send(Server.reports.list(id)).is_empty()
    tab.click("Save report")
    expect newest_marks(ruth, id) == heard("1", said: "a1")
  })
}
