import test_tabs { BrowserTab, css }
import server/scenarios { wait }
import ./family { Family, gather, heard, id_of, report, reporting, six_even_verses }
import ./main { play }
import ./people
import ./report_form { open_new_report }
import ./reports { Entry }

with scenarios, test_tabs

// The words of each shade from 1 to 5, with a slash between one shade and the next.
fn shades(tab: BrowserTab) -> Text {
  List.filled_by(5, i => tab.texts(css(".words .shade-{i + 1}")).join(" ")).join("/")
}

// Verse 1 is heard seven times, so a1's two early slips no longer count. Ben makes five of those
// hearings, so a2's melody slip still does. The verses' slips come to 1, 0, 1, 3, 3 and 0.
fn hear_for_a_week(everyone: Family) {
  Family { id, tova, ruth, ben, .. } = everyone
  report(tova, id, heard("12345", said: "a1 d1", sung: "a2 d1"))
  report(ruth, id, heard("1234", said: "a1 c2", sung: "d1"))
  for _ in 0..3 { report(ben, id, heard("15", said: "e2")) }
  for _ in 0..2 { report(ben, id, heard("1")) }
}

test "the student and the tutor see the shades, the verses to practice and what has cleared" {
  play(() => {
    everyone = gather()
    hear_for_a_week(everyone)
    for person in [everyone.maya, everyone.tova] {
      tab = person.open_tab("/readings/{everyone.id}/progress")
      expect tab.is_visible("Practice verses 3–5")
        and tab.is_visible("That covers 7 of 8 recent slips.")
      expect tab.texts(css(".picked b")) == ["3", "4", "5"]
      expect tab.texts(css(".stats dd")) == ["7", "5 of 6", "4", "1"]
      expect tab.texts(css(".unheard b")) == ["6"]
      expect shades(tab) == "a2 c2/d1/e2//"
      expect tab.attribute(css(".words .shade-2"), "data-slips") == "2"
      expect tab.texts(css(".trouble-list .word")) == ["d1", "e2", "a2", "c2"]
      expect tab.texts(css(".trouble-list small")) == [
        "Pronunciation 1 of 2 · Melody 2 of 2",
        "Pronunciation 3 of 4",
        "Melody 1 of 2",
        "Pronunciation 1 of 2",
      ]
      expect tab.texts(css(".words .cleared")) == ["a1"]
      expect tab.texts(css(".cleared-list small")) == ["Missed 2 times, last on Mar 1"]

      tab.click("Pronunciation")
      expect shades(tab) == "c2 d1//e2//"
      tab.click("Melody")
      expect shades(tab) == "a2/d1///"
    }
  })
}

test "a listener isn't offered the progress, and is refused it" {
  play(() => {
    Family { id, ruth, .. } = gather()
    tab = ruth.open_tab("/readings/{id}")
    expect tab.texts(css(".reading-nav a")) == ["Passage", "Run-throughs", "Reports", "Settings"]
    tab.visit("/readings/{id}/progress")
    expect tab.is_visible("Only the student and the tutor can see that.")
  })
}

test "an open screen follows the reports, and doesn't call an unheard verse clean" {
  play(() => {
    Family { id, maya, ruth, ben, .. } = gather()
    tab = maya.open_tab("/readings/{id}/progress")
    expect tab.is_visible("Waiting for a first hearing")
    report(ben, id, heard("1"))
    report(ruth, id, heard("234"))
    wait(2s)
    expect tab.is_visible("No recent slips")
      and tab.is_visible("Nobody has heard 2 of the verses yet.")
    expect tab.texts(css(".verse-margin small"))
      == ["Melody not judged", "Not heard yet", "Not heard yet"]
  })
}

test "saying that you can't judge melody takes your earlier reports out of it, even once you've left" {
  play(() => {
    Family { id, tova, ruth, ben, .. } = gather()
    report(ruth, id, heard("1", said: "a1", sung: "a1"))
    report(ben, id, heard("1"))

    // Ben wasn't listening for the melody then, so his report doesn't become a clean one.
    ben.send(Server.people.set_judges_melody(id, true))
    expect tova.send(Server.progress.of(id)).verses[0].words[0].melody == [true]

    can_judge = each(true, false)
    ruth.send(Server.people.set_judges_melody(id, false))
    ruth.send(Server.people.set_judges_melody(id, can_judge))
    tova.send(Server.people.remove(id, id_of(tova, id, "Ruth")))
    word = copy tova.send(Server.progress.of(id)).verses[0].words[0]
    expect word.pronunciation == [true, false]
    expect word.melody.size == if can_judge { 1 } else { 0 }
  })
}

test "a hearing that's reported late takes its place by when it was heard" {
  play(() => {
    Family { id, tova, ruth, .. } = gather()
    for _ in 0..5 { report(tova, id, heard("1")) }
    yesterday = tova.send(Server.reports.list(id))[0].heard_at - 24h
    ruth.send(reporting(ruth, id, Entry { marks: heard("1", said: "a1"), heard_at: yesterday }))
    standing = tova.send(Server.progress.of(id))
    expect standing.verses[0].words[0].has_cleared() and standing.to_practice is none
  })
}

test "a word opens the hearings behind it, newest first" {
  play(() => {
    everyone = gather()
    hear_for_a_week(everyone)
    tab = everyone.maya.open_tab("/readings/{everyone.id}/progress")
    tab.click(css("button.word", text: "a2"))
    expect tab.texts(css(".word-history h3"))
      == ["Pronunciation: slipped in 0 of the last 5", "Melody: slipped in 1 of the last 2"]
    expect tab.texts(css(".verdicts span")).join(" ")
      == "{"Clean Ben ".repeat(5)}Clean Ruth Slipped Tova"
  })
}

test "the practice screen has just the picked verses, with their shades and then without" {
  play(() => {
    everyone = gather()
    hear_for_a_week(everyone)
    tab = everyone.maya.open_tab("/readings/{everyone.id}/progress")
    tab.click("Start practicing")
    expect tab.texts(css(".verse-margin")).join(" ") == "3 4 5 3 4 5"
    expect shades(tab) == "c2/d1/e2//"
  })
}

test "both kinds of slip count toward the pick, and a long list of trouble spots unfolds" {
  play(() => {
    Family { id, maya, ruth, .. } = gather()

    // Verses 1 to 3 have four words wrong, and verses 4 to 6 have three, but with five slips.
    report(ruth, id, heard("123456", said: "a1 a2 a3 b1 e1 f1", sung: "e1 f1 f2"))
    tab = maya.open_tab("/readings/{id}/progress")
    expect tab.is_visible("Practice verses 4–6")
    expect tab.texts(css(".trouble-list .word")).join(" ") == "e1 f1 a1 a2 a3"
    tab.click("Show all 7")
    expect tab.texts(css(".trouble-list .word")).join(" ") == "e1 f1 a1 a2 a3 b1 f2"
  })
}

test "a passage of one verse is picked whole, and a word that's wrong both ways has two slips" {
  play(() => {
    Family { id, tova, ruth, .. } = gather("12:3 one two three")
    form = open_new_report(ruth, id)
    for target in ["two", "Melody", "two (pronunciation)", "Save report"] { form.click(target) }
    tab = tova.open_tab("/readings/{id}/progress")
    expect tab.is_visible("Practice verse 12:3")
      and tab.is_visible("That covers 2 of 2 recent slips.")
    expect shades(tab) == "two////"
  })
}

test "a word clears though nobody has judged its melody, and the screen says that nobody has" {
  play(() => {
    Family { id, tova, ben, .. } = gather(six_even_verses)
    report(ben, id, heard("1", said: "a1"))
    tab = tova.open_tab("/readings/{id}/progress")
    tab.click(css("button.word", text: "a1"))
    expect tab.texts(css(".word-history h3"))
      == ["Pronunciation: slipped in 1 of the last 1", "Melody: not judged yet"]
    tab.click("Close")

    for _ in 0..5 { report(ben, id, heard("1")) }
    wait(2s)
    expect tab.texts(css(".cleared-list .word")) == ["a1"]
    expect tab.texts(css(".cleared-list small")) == ["Missed 1 time, last on Mar 1"]
    tab.click("Melody")
    expect tab.texts(css(".words .cleared")) == ["a1"]
    expect tab.texts(css(".verse-margin small"))[0] == "Melody not judged"
  })
}
