// Making and reading reports through the page.
import test_tabs { css, role }
import server/scenarios { wait }
import ../share/passage
import ./account { joined }
import ./family { Family, gather, heard, newest_marks, newest_report_id, report }
import ./main { play }
import ./report_form { correction_address, new_report_address, open_new_report }
import ./reports

with scenarios, test_tabs

test "a listener ticks verses and marks words with either pen" {
  play(() => {
    Family { id, ruth, .. } = gather()
    tab = ruth.open_tab("/readings/{id}")
    tab.click("Report a hearing")
    tab.click("Save report")
    expect tab.is_visible("Tick at least one verse that you heard.")

    for target in ["Heard verse 3", "a2", "b1", "e1", "a1", "a1 (pronunciation)"] {
      tab.click(target)
    }

    for target in ["Melody", "a3", "b1 (pronunciation)", "Heard verse 5"] { tab.click(target) }
    expect tab.is_visible("3 verses, 4 slips")
    tab.click("Save report")
    expect newest_marks(ruth, id)
      == heard("123", said: "a2 b1", sung: "a3 b1").tidied(passage.parse(family.six_verses))

    tab.click("Report a hearing")
    expect tab.is_visible("0 verses, 0 slips")
  })
}

test "there's no melody pen without an ear for it, and the student has no form" {
  play(() => {
    Family { id, maya, ben, .. } = gather()
    expect not open_new_report(ben, id).is_visible("Melody")
    expect not maya.open_tab("/readings/{id}").is_visible("Report a hearing")
    expect not open_new_report(maya, id).is_visible("Save report")
  })
}

test "a form's address shows it to just those who may save it" {
  set_time_limit(2m)
  play(() => {
    Family { id, tova, maya, ruth, ben } = gather()
    report(ruth, id, heard("1"))
    everyone = [("Tova", tova), ("Maya", maya), ("Ruth", copy ruth), ("Ben", ben)]
    (address, may_save) = each(
      (new_report_address(id), "Tova Ruth Ben"),
      (correction_address(id, newest_report_id(ruth, id)), "Ruth"),
      ("/readings/{id}/people", "Tova"),
      ("/readings/{id}/settings/passage", "Tova"),
    )

    shown_to =
      everyone.filter(((_, person)) => person.open_tab(address).is_visible(css("main form")))
    expect shown_to.map(((name, _)) => Text(name)).join(" ") == may_save
  })
}

test "the table has a listener's own reports, or all of them for the student, as they were heard" {
  play(() => {
    Family { id, maya, ruth, ben, .. } = gather()
    report(ruth, id, heard("1235", said: "a1", sung: "a1 b2"), note: "Slower")
    bens = open_new_report(ben, id)
    bens.click("Heard verse 4")
    bens.type("When, if it wasn't just now", "2027-03-02T18:30")
    bens.click("Save report")
    expect bens.has_text(css("form"), "That time hasn't come yet.")
    bens.type("When, if it wasn't just now", "2027-02-26T18:30")
    bens.click("Save report")
    expect bens.texts(css("tbody td"))[1..].join("|") == "4|0|not judged|"

    mayas = maya.open_tab("/readings/{id}/reports")
    expect mayas.texts(css("tbody td"))[1..6].join("|") == "Ruth|1–3, 5|1|2|Slower"
    expect mayas.texts(css(".row-link")).map(it => Text(it.cut(',').0)) == ["Mar 1", "Feb 26"]
  })
}

test "a listener corrects a report, which keeps its time, and the tutor deletes it" {
  play(() => {
    Family { id, tova, maya, ruth, .. } = gather()
    report(ruth, id, heard("12", said: "a1"))
    first = copy ruth.send(Server.reports.list(id))[0]
    address = "/readings/{id}/reports/{first.id}"
    wait(5m)
    tab = ruth.open_tab(address)
    for target in ["Correct it", "a1 (pronunciation)", "Melody", "b2", "Save changes"] {
      tab.click(target)
    }

    expect tab.has_text(css("main"), "0 pronunciation slips, 1 melody slip")
    expect tab.texts(css(".word")) == ["a1", "a2", "a3", "b1", "b2"]
    expect tab.texts(css(".word:has(.melody)")) == ["b2"] and tab.count(css(".slip-sign")) == 1
    expect ruth.send(Server.reports.list(id))[0].heard_at == first.heard_at

    mayas = maya.open_tab(address)
    expect mayas.is_visible("Ruth heard 1–2") and not mayas.is_visible("Delete it")
    tovas = tova.open_tab(address)
    expect not tovas.is_visible("Correct it")
    tovas.click("Delete it")
    tovas.click("Delete")
    expect tovas.is_visible("There are no reports here yet.")
  })
}

test "Discard asks first, and then leaves nothing for the next report" {
  play(() => {
    Family { id, ruth, .. } = gather()
    tab = open_new_report(ruth, id)
    for target in ["a1", "Discard", "Cancel"] { tab.click(target) }
    expect tab.is_visible("1 verse, 1 slip")
    for target in ["Discard", "Discard it", "Report a hearing"] { tab.click(target) }
    expect tab.is_visible("0 verses, 0 slips")
  })
}

// Sending a form takes time for each of its controls, in proportion to the size of the whole page.
test "no screen has more controls in its forms for having more words in its verses" {
  set_time_limit(2m)
  play(() => {
    tova = joined("Tova")
    controls = css("form :is(button, input, select, textarea, output, fieldset)")
    counts = ["a\nb", "a b c d\ne f g"].map(verses => {
      id = family.start_reading(tova, passage: verses)
      report(tova, id, heard("1", said: "a1"))
      addresses = [
        new_report_address(id),
        correction_address(id, newest_report_id(tova, id)),
        "/readings/{id}/settings/passage",
        "/readings/{id}/run-throughs",
      ]

      addresses.map(address => tova.open_tab(address).count(controls))
    })

    expect counts[0].all(count => count > 0) and counts[0] == counts[1]
  })
}

test "a word can be marked from the keyboard, which doesn't send the form" {
  play(() => {
    Family { id, ruth, .. } = gather()
    tab = open_new_report(ruth, id)
    key = each("enter", "space")
    tab.press_in("Heard verse 1", "tab")
    expect tab.is_focused(role(:button, "a1"))
    tab.press(key)
    expect tab.attribute("a1 (pronunciation)", "aria-pressed") == "true"
    tab.press(key)
    expect tab.is_visible("1 verse, 0 slips")

    // A key that's held down is one press.
    tab.key_down(key)
    tab.key_repeat(key)
    tab.key_up(key)
    expect tab.is_visible("1 verse, 1 slip") and ruth.send(Server.reports.list(id)).is_empty()
  })
}

test "a word can't be marked while the report is on its way, when the mark would be lost" {
  play(() => {
    Family { id, ruth, .. } = gather()
    report(ruth, id, heard("1"))
    address = each(new_report_address(id), correction_address(id, newest_report_id(ruth, id)))
    tab = ruth.open_tab(address)
    tab.click("a1")
    tab.set_network(:late_request(2s))
    tab.click(css(".save-bar .primary"))
    if each(false, true) { tab.click("a2") } else { tab.press_in("a2", "space") }
    expect tab.is_visible("1 verse, 1 slip")
    wait(5s)
    expect newest_marks(ruth, id) == heard("1", said: "a1")
  })
}
