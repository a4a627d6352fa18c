// What choosing a run-through, and then choosing again, does to the report form's ticks.
import test_tabs { BrowserTab, css }
import server/scenarios { kill, start, wait }
import ../share/marks { Marks }
import ./family {
  Family, gather, heard, newest_marks, newest_report_id, run_through, six_even_verses,
}
import ./main { play }
import ./report_form { Form, correction_address, open_new_report, ticked }

with scenarios, test_tabs

const separate = "A separate hearing"

fn choice(verses: Str) -> Text { "Mar 1, 2027, 9:00 AM · {verses}" }

fn with_run_throughs(ranges: [Str]) -> Family {
  everyone = gather(six_even_verses)
  for range in ranges { _ = run_through(everyone.maya, everyone.id, range) }
  everyone
}

test "a new choice replaces the last one's ticks, even after a reload, but keeps a marked verse" {
  play(() => {
    Family { id, ruth, .. } = with_run_throughs(["1-6", "1-2"])
    tab = open_new_report(ruth, id)
    tab.click(choice("1–6"))
    expect ticked(tab) == "123456"
    tab.click(separate)
    expect tab.is_visible("0 verses, 0 slips")
    for target in [choice("1–6"), "e2"] { tab.click(target) }
    wait(2s)
    tab.reload()
    tab.click(choice("1–2"))
    expect ticked(tab) == "125"
    tab.click("Save report")
    expect newest_marks(ruth, id) == heard("125", said: "e2")
  })
}

test "a choice leaves the ticks alone once a box is changed by hand, or they're saved" {
  play(() => {
    Family { id, ruth, .. } = with_run_throughs(["1-6", "1-2"])
    tab = open_new_report(ruth, id)
    for target in [choice("1–6"), "Heard verse 6", choice("1–2")] { tab.click(target) }
    expect ticked(tab) == "12345"
    tab.click("Save report")
    tab.visit(correction_address(id, newest_report_id(ruth, id)))
    tab.click(choice("1–6"))
    expect ticked(tab) == "12345"
    tab.click("Save changes")
    expect tab.is_visible("Ruth heard 1–5")
  })
}

test "a verse that a tap ticked stays through a new choice, even once the tap is undone" {
  play(() => {
    Family { id, ruth, .. } = with_run_throughs(["1-2"])
    tab = open_new_report(ruth, id)
    for target in [choice("1–2"), "f1", "f1 (pronunciation)", separate] { tab.click(target) }
    expect ticked(tab) == "6"
    tab.click("Save report")
    expect newest_marks(ruth, id) == heard("6")
  })
}

test "the form remembers a choice's ticks through a restart, which doesn't stop the save" {
  play(() => {
    Family { id, ruth, .. } = with_run_throughs(["1-6"])
    tab = open_new_report(ruth, id)
    for target in [choice("1–6"), "e2"] { tab.click(target) }
    wait(2s)
    kill()
    start([])
    tab.reload()
    expect ticked(tab) == "123456"
    tab.click(separate)
    expect ticked(tab) == "5"
    tab.click("Save report")
    expect newest_marks(ruth, id) == heard("5", said: "e2")
  })
}

// ## Drawn steps

table Choice | label: Text   | verses: Str {
  all        | choice("1–6") | "123456"
  start      | choice("1–2") | "12"
  middle     | choice("2–4") | "234"
  apart      | separate      | ""
}

type VerseNumber = Int where 1 <= it <= 6
type Step = choose(Choice) | box(VerseNumber) | every_box | tap(VerseNumber) | reload

// Each round ends in a choice, so that there are plenty of them.
data Round { first: Step?, then: Choice }

// A tap that ticks a verse is their own tick, though it doesn't stop the others from following.
type Ticker = listener | a_choice

data Model {
  ticks: Map<Int, Ticker> = Map(),
  marked: Set<Int> = Set(),
  chosen: Choice? = none,
  is_following: Bool = false,
}

fn Model.set_box(edit self, verse: Int, is_ticked: Bool) {
  @is_following = false
  for _, edit ticker in @ticks { ticker = :listener }
  if is_ticked {
    @ticks[verse] = :listener
  } else {
    _ = @ticks.swap_remove(verse)
    _ = @marked.swap_remove(verse)
  }
}

fn Model.choose(edit self, chosen: Choice) {
  if @chosen == chosen { return }
  @chosen = chosen
  if @ticks.is_empty() and chosen is not :apart { @is_following = true }
  if not @is_following { return }
  marked = copy @marked
  @ticks.retain((verse, ticker) => ticker is :listener or marked.has(verse))
  for digit in chosen.verses.bytes { _ = @ticks.get_or_insert(Int(digit - '0'), :a_choice) }
}

fn Model.follow(edit self, step: Step, tab: BrowserTab) {
  match step {
    :choose(chosen) => {
      tab.click(chosen.label)
      @choose(chosen)
    }
    :box(verse) => {
      tab.click("Heard verse {verse}")
      @set_box(verse, not @ticks.has(verse))
    }
    :every_box => {
      tab.click("I heard every verse")
      is_ticked = @ticks.size < 6
      for verse in 1..=6 { @set_box(verse, is_ticked) }
    }
    :tap(verse) => {
      tab.click(css(".verse:nth-of-type({verse}) .word:first-child"))
      if @marked.has(verse) { _ = @marked.swap_remove(verse) } else { @marked.add(verse) }
      _ = @ticks.get_or_insert(verse, :listener)
    }
    :reload => {
      wait(2s)
      tab.reload()
    }
  }
}

fn Model.marks(self) -> Marks {
  heard(
    @ticks.keys().sorted().map(verse => "{verse}").join(""),
    said: [1, 2, 3, 4, 5, 6]
      .filter(verse => @marked.has(verse))
      .map(verse => "{Char('a' + u8(verse - 1))}1")
      .join(" "),
  )
}

test "a report has the last choice's verses, and every mark and tick that was made by hand" (
  rounds: [Round; 6],
  form: Form,
) {
  set_time_limit(2m)
  play(() => {
    Family { id, ruth, .. } = with_run_throughs(["1-6", "1-2", "2-4"])
    tab = form.open(ruth, id, saved: heard("3"))
    var model = Model {}
    if form is :correction {
      model = Model { ticks: Map.of([3], verse => (verse, Ticker.listener)), chosen: :apart }
    }

    for round in rounds {
      if round.first is some(step) { model.follow(step, tab) }
      model.follow(:choose(round.then), tab)
      expect ticked(tab) == model.marks().verses.join("")
    }

    if model.ticks.is_empty() { model.follow(:box(1), tab) }
    tab.click(css(".save-bar .primary"))
    expect newest_marks(ruth, id) == model.marks()
  })
}
