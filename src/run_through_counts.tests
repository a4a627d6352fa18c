// What a run-through's reports add up to.
import test_tabs { css }
import server/scenarios { wait }
import ./family {
  Family, gather, heard, report_on, report_separately, run_through, six_even_verses,
}
import ./main { play }
import ./people
import ./progress { Progress }
import ./reports
import ./run_throughs

with scenarios, test_tabs

fn standing(everyone: Family) -> Progress { everyone.maya.send(Server.progress.of(everyone.id)) }

test "five clean reports of a run-through don't clear the word that the tutor marked in it" {
  play(() => {
    everyone = gather(six_even_verses)
    Family { id, tova, maya, ruth, ben } = everyone
    others = ["Ann", "Dov", "Eli"].map(name => family.bring_in(tova, id, name, :listener))
    first = run_through(maya, id, "1-3")
    expect standing(everyone).hearing_count == 0
    report_on(tova, id, first, heard("123", said: "a2"))
    for person in [copy ruth, copy ben] + others { report_on(person, id, first, heard("123")) }

    tab = maya.open_tab("/readings/{id}/progress")
    expect tab.texts(css(".stats dd")) == ["1", "3 of 6", "1", "0"]
    expect tab.texts(css(".words .shade-1")) == ["a2"] and tab.is_visible("Practice verses 1–3")
    tab.click(css("button.word", text: "a2"))
    expect tab.texts(css(".verdicts span")) == [
      "Slipped",
      "Tova marked it. Ruth, Ben, Ann, Dov, Eli heard it clean.",
      "Clean",
      "Tova, Ruth, Ann, Dov, Eli",
    ]

    for count in 2..=6 {
      next = run_through(maya, id, "1-3")
      for person in [copy tova, copy ruth] { report_on(person, id, next, heard("123")) }
      now = standing(everyone)
      word = now.verses[0].words[1]
      expect now.hearing_count == count and word.pronunciation.size == min(count, 5)
      expect word.slips(:pronunciation) == if count < 6 { 1 } else { 0 }
      expect word.has_cleared() == (count == 6) and (now.to_practice is none) == (count == 6)
    }
  })
}

test "a slip that three people catch counts once" {
  play(() => {
    Family { id, tova, maya, ruth, ben } = gather(six_even_verses)
    shared = run_through(maya, id, "1-6")
    for person in [tova, ben] { report_on(person, id, shared, heard("123456", said: "a2")) }
    report_on(ruth, id, shared, heard("123456", said: "a2 f1 f3"))
    tab = maya.open_tab("/readings/{id}/progress")
    expect tab.texts(css(".words .shade-1")) == ["a2", "f1", "f3"]
    expect tab.is_visible("Practice verses 4–6")
      and tab.is_visible("That covers 2 of 3 recent slips.")
  })
}

test "a run-through judges a verse's melody only if someone who can judge it covered that verse" {
  play(() => {
    everyone = gather(six_even_verses)
    Family { id, maya, ruth, ben, .. } = everyone
    report_separately(ruth, id, heard("123", sung: "c1"))
    for _ in 0..5 {
      shared = run_through(maya, id, "1-3")
      report_on(ruth, id, shared, heard("12"))
      report_on(ben, id, shared, heard("123"))
    }

    verses = standing(everyone).verses
    word = verses[2].words[0]
    expect word.pronunciation == [false; 5] and word.melody == [true]
    expect word.shade() == 1 and not word.has_cleared()
    expect verses[0].words[1].melody == [false; 5]
  })
}

test "two people's marks of different kinds are one miss and two slips, while both count" {
  play(() => {
    everyone = gather(six_even_verses)
    Family { id, tova, maya, ruth, .. } = everyone
    shared = run_through(maya, id, "1-3")
    report_on(tova, id, shared, heard("123", said: "a2"))
    report_on(ruth, id, shared, heard("123", sung: "a2"))
    before = copy standing(everyone).verses[0]
    expect before.words[1].shade() == 1 and before.all_slips() == 2

    ruth.send(Server.people.set_judges_melody(id, false))
    after = copy standing(everyone).verses[0]
    expect after.words[1].melody == [false] and after.all_slips() == 1
  })
}

test "a late report counts from when its run-through was" {
  play(() => {
    everyone = gather(six_even_verses)
    Family { id, tova, maya, ruth, .. } = everyone
    wait(9h)
    monday = run_through(maya, id, "1-3")
    wait(20h)
    for _ in 0..5 { report_separately(ruth, id, heard("1")) }
    wait(24h)
    report_on(tova, id, monday, heard("123", said: "a2"))

    dated = tova.send(Server.reports.list(id)).first_where(it => it.listener == "Tova")?.heard_at
    expect dated is some(time) and "{time}".starts_with("2027-03-01T18:00")
    now = standing(everyone)
    expect now.hearing_count == 6 and now.verses[0].words[1].has_cleared()
  })
}

test "hearings at the same time go by when each was started or first saved, not reported on" {
  play(() => {
    everyone = gather()
    Family { id, tova, maya, ruth, .. } = everyone
    first = run_through(maya, id, "1-1", at: Moment.epoch())
    ruth.send(family.reporting(ruth, id, reports.Entry {
      marks: heard("1", said: "a2"),
      heard_at: Moment.epoch(),
    }))

    third = run_through(maya, id, "1-1", at: Moment.epoch())
    report_on(tova, id, third, heard("1", said: "a3"))
    report_on(tova, id, first, heard("1", said: "a1"))
    expect standing(everyone).verses[0].words.map(it => it.pronunciation.find(true) else -1)
      == [0, 1, 2]
  })
}

test "deleting run-throughs makes each of their reports a hearing, even if that clears a word" {
  play(() => {
    everyone = gather(six_even_verses)
    Family { id, tova, maya, ruth, ben } = everyone
    both = ["a2", ""].map(ruths_mark => {
      shared = run_through(maya, id, "1-6")
      report_on(ruth, id, shared, heard("123456", said: ruths_mark))
      for person in [copy tova, copy ben] { report_on(person, id, shared, heard("123456")) }
      shared
    })

    before = standing(everyone)
    expect before.hearing_count == 2 and before.verses[0].words[1].shade() == 1
    for shared in both { tova.send(Server.run_throughs.delete(id, shared)) }
    after = standing(everyone)
    expect after.hearing_count == 6 and after.verses[0].words[1].has_cleared()
  })
}
