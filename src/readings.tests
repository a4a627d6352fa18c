import test_tabs { css, open_tab }
import time
import server/scenarios { wait }
import ./account { join_by_form, joined }
import ./family { Family, gather, heard, invite, report }
import ./invitations
import ./main { play }
import ./reports

test "a tutor starts a reading, which nobody else is shown" with scenarios, test_tabs {
  play(() => {
    tab = open_tab("/")
    join_by_form(tab, "Tova")
    tab.click("Start a reading")
    tab.type("Student's name", "Maya")
    tab.type("Portion", "Bereshit")
    tab.click("Try it with Genesis 1:1–8")
    expect tab.is_visible("8 verses and 90 words")
    tab.click("Start the reading")

    tab.click("Passage")
    expect tab.texts(css(".verse-margin")).join(" ") == "1:1 1:2 1:3 1:4 1:5 1:6 1:7 1:8"
    tab.click("As in the scroll, with no vowels or trope")
    expect tab.texts(css(".word"))[..3].join(" ") == "בראשית ברא אלהים"
    expect joined("Ruth").send(Server.readings.mine()).is_empty()
  })
}

test "a passage that can't be read is refused, and what was typed stays" with scenarios, test_tabs {
  play(() => {
    tab = joined("Tova").open_tab("/new")
    tab.type("Student's name", "Maya")
    tab.type("Portion", "Bereshit")
    tab.type("Text of the passage", "3 one\n3 two")
    tab.click("Start the reading")
    expect tab.has_text(css(".field-error"), "Two verses are numbered 3.")
    expect tab.value("Text of the passage") == "3 one\n3 two"
  })
}

test "the days to the service count down, and stop once it has passed" with scenarios, test_tabs {
  play(() => {
    tova = joined("Tova")
    for days, expected in ["Mazel tov!", "today", "tomorrow", "2 days to go"] {
      service_date = time.Date.of(2027, 2, 28)?.plus_days(days)
      details = Details { student_name: "Maya", title: "Bo", service_date }
      tab = tova.open_tab(
        "/readings/{tova.send(Server.readings.start(Setup { details, passage: "one" }))}"
      )
      expect tab.has_text(css(".service-date"), ", 2027 · {expected}")
    }
  })
}

test "a passage that changes under someone's form isn't saved over, or marked unread"
    with scenarios {
  play(() => {
    Family { id, tova, ruth, .. } = gather()
    from_old_form = family.reporting(ruth, id, reports.Entry { marks: heard("1", said: "a1") })
    first = tova.send(Server.readings.setup(id))
    _ = tova.send(Server.readings.update(id, Edit.of(first, Setup { ..first, passage: "new a1" })))
    expect ruth.send(from_old_form) fails e and e.message.contains("Check your marks")
    late = Server.readings.update(id, Edit.of(first, Setup { ..first, passage: "other" }))
    expect tova.send(late) fails e and e.code == "changed_elsewhere"
  })
}

test "only the tutor edits or deletes a reading, which then goes for everyone"
    with scenarios, test_tabs {
  play(() => {
    Family { id, tova, maya, ruth, .. } = gather()
    (eli, other_id) = (joined("Eli"), family.start_reading(tova, title: "Bo"))
    invite(tova, id, "Eli", :listener)
    report(ruth, id, heard("1"))
    report(tova, other_id, heard("1"))
    saved = tova.send(Server.readings.setup(id))
    for other in [copy maya, copy ruth] {
      expect other.send(Server.readings.update(id, Edit.of(saved, saved))) fails e
        and e.kind is :forbidden
      expect other.send(Server.readings.delete(id)) fails e and e.kind is :forbidden
    }

    tab = tova.open_tab("/readings/{id}/settings")
    tab.click("Delete this reading")
    tab.click("Delete")
    expect tab.texts(css(".reading-card bdi")) == ["Bo"]
    expect tova.send(Server.reports.list(other_id)).size == 1
    expect maya.send(Server.readings.mine()).is_empty()
      and eli.send(Server.invitations.mine()).is_empty()
    expect report(ruth, id, heard("1")) fails e and e.message.contains("has been deleted")
  })
}
