import test_tabs { css, open_tab }
import server/scenarios
import ./account { join_by_form, joined }
import ./main { play }

test "a tutor starts a reading, which nobody else is shown" with scenarios, test_tabs {
  play(() => {
    tab = open_tab("/")
    join_by_form(tab, "Tova")
    tab.click("Start a reading")
    tab.type("Student's name", "Maya")
    tab.type("Portion", "Bereshit")
    tab.click("Start the reading")
    expect tab.texts(css(".reading-card h2")) == ["Maya"]
    expect joined("Ruth").send(Server.readings.mine()).is_empty()
  })
}
