import test_tabs { css, open_tab }
import time
import server/scenarios
import ./account { join_by_form, joined }
import ./main { play }

test "a tutor starts a reading, which nobody else is shown" with scenarios, test_tabs {
  play(() => {
    tab = open_tab("/")
    join_by_form(tab, "Tova")
    tab.click("Start a reading")
    tab.type("Student's name", "Maya")
    tab.type("Portion", "Bereshit")
    tab.click("Try it with Genesis 1:1–8")
    expect tab.is_visible("8 verses and 90 words")
    tab.click("Start the reading")

    tab.click("Passage")
    expect tab.texts(css(".verse-margin")).join(" ") == "1:1 1:2 1:3 1:4 1:5 1:6 1:7 1:8"
    tab.click("As in the scroll, with no vowels or trope")
    expect tab.texts(css(".word"))[..3].join(" ") == "בראשית ברא אלהים"
    expect joined("Ruth").send(Server.readings.mine()).is_empty()
  })
}

test "a passage that can't be read is refused, and what was typed stays" with scenarios, test_tabs {
  play(() => {
    tab = joined("Tova").open_tab("/new")
    tab.type("Student's name", "Maya")
    tab.type("Portion", "Bereshit")
    tab.type("Passage", "3 one\n3 two")
    tab.click("Start the reading")
    expect tab.has_text(css(".field-error"), "Two verses are numbered 3.")
    expect tab.value("Passage") == "3 one\n3 two"
  })
}

test "the days to the service count down, and stop once it has passed" with scenarios, test_tabs {
  play(() => {
    tova = joined("Tova")
    for days, expected in ["Mazel tov!", "today", "tomorrow", "2 days to go"] {
      service_date = time.Date.of(2027, 2, 28)?.plus_days(days)
      details = Details { student_name: "Maya", title: "Bo", service_date }
      tab = tova.open_tab("/readings/{tova.send(Server.readings.start(details, "one"))}")
      expect tab.has_text(css(".service-date"), ", 2027 · {expected}")
    }
  })
}
