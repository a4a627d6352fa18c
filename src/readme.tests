// The example in README.md, step by step.
import test_tabs { css, open_tab }
import server/scenarios
import ./account { join_by_form }
import ./main { play }

test "a first report leads to the verses that README.md says" with scenarios, test_tabs {
  play(() => {
    tab = open_tab("/")
    join_by_form(tab, "Tova")
    tab.click("Start a reading")
    tab.type("Student's name", "Maya")
    tab.type("Portion", "Bereshit")
    for target in ["Try it with Genesis 1:1–8", "Start the reading"] { tab.click(target) }

    for target in ["Report a hearing", "I heard every verse"] { tab.click(target) }
    for verse in [1, 4, 6] {
      if verse == 6 { tab.click("Melody") }
      tab.click(css(".verse:nth-of-type({verse}) .word:first-child"))
    }

    expect tab.is_visible("8 verses, 3 slips")
    for target in ["Save report", "Progress"] { tab.click(target) }
    expect tab.count(css(".words .shade-1")) == 3
    expect tab.is_visible("Practice verses 1:4–1:6")
      and tab.is_visible("That covers 2 of 3 recent slips.")

    tab.click("Start practicing")
    expect tab.texts(css(".verse-margin")).join(" ") == "1:4 1:5 1:6 1:4 1:5 1:6"
    expect tab.is_checked("As in the scroll, with no vowels or trope")
  })
}
