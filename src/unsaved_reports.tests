// What becomes of marks that haven't been saved yet, whatever interrupts the person who made them.
import test_tabs { BrowserTab, css }
import server/scenarios { TestClient, wait }
import ../share/marks { Kind, Marks, Slip }
import ./account { joined }
import ./family { Family, gather, heard, newest_marks, six_even_verses }
import ./main { play }
import ./people
import ./report_form { Form, open_correction, open_new_report }
import ./reports { Entry }

with scenarios, test_tabs

type Interruption = stay | reload | link_and_back | close_and_reopen
type Change = nothing | passage | melody_off | melody_on

// Gives the tab that they end up in. `meanwhile` runs while they're away.
fn interrupt(
  person: TestClient,
  tab: BrowserTab,
  how: Interruption,
  meanwhile: fn(),
) -> BrowserTab {
  address = tab.address()
  wait(2s)
  if how is :link_and_back { tab.click("Passage") }
  if how is :close_and_reopen { tab.close() }
  meanwhile()
  wait(2s)
  if how is :reload { tab.reload() }
  if how is :link_and_back { tab.back() }
  if how is :close_and_reopen { person.open_tab(address) } else { copy tab }
}

fn make(change: Change, everyone: Family, listener: TestClient) {
  Family { id, tova, .. } = everyone
  match change {
    :nothing => {}
    :passage => _ = tova.send(family.rewriting(tova, id, "a1 a2 a3\nnew b1 b2"))
    :melody_off => listener.send(Server.people.set_judges_melody(id, false))
    :melody_on => listener.send(Server.people.set_judges_melody(id, true))
  }
}

fn saved_marks(person: TestClient, id: Str) -> List<Marks> {
  person.send(Server.reports.list(id))
    .map(row => person.send(Server.reports.one(id, row.id)).entry.marks)
}

test "either form is kept, and is stopped once just if what it rests on has changed" {
  set_time_limit(2m)
  play(() => {
    (form, how, change) = (each(Form.all), each(Interruption.all), each(Change.all))
    (tally, save) = match form {
      :new_report => ("1 verse, 1 slip", "Save report")
      :correction => ("2 verses, 1 slip", "Save changes")
    }

    everyone = gather()
    listener = if change is :melody_on { everyone.ben } else { everyone.ruth }
    first = form.open(listener, everyone.id, saved: heard("1"))
    before = saved_marks(listener, everyone.id)
    first.click("b1")
    tab = interrupt(listener, first, how, () => make(change, everyone, listener))
    expect tab.is_visible(tally)
    tab.click(save)
    if change is not :nothing {
      expect saved_marks(listener, everyone.id) == before and tab.has_text(css("form"), "changed")
      tab.click(save)
    }

    expect listener.send(Server.reports.list(everyone.id)).map(it => it.pronunciation_slips) == [1]
  })
}

test "marks survive a reload, and are saved once whatever the network does" {
  play(() => {
    Family { id, ruth, .. } = gather()
    tab = open_new_report(ruth, id)
    tab.click("I heard every verse")
    tab.click("d2")
    wait(2s)
    tab.reload()
    expect tab.is_visible("6 verses, 1 slip")
    tab.set_network(each(:lost_request(1), :lost_reply(1)))
    tab.click("Save report")
    wait(45s)
    expect ruth.send(Server.reports.list(id)).size == 1
    expect newest_marks(ruth, id) == heard("123456", said: "d2")
  })
}

test "a listener who gives up melody on another device is asked to look again" {
  play(() => {
    Family { id, ruth, .. } = gather()
    tab = open_new_report(ruth, id)
    for target in ["a1", "Melody", "a2"] { tab.click(target) }
    ruth.send(Server.people.set_judges_melody(id, false))
    wait(2s)
    tab.click("Save report")
    expect tab.has_text(css("form"), "changed") and ruth.send(Server.reports.list(id)).is_empty()
    tab.click("Save report")
    expect newest_marks(ruth, id) == heard("1", said: "a1")
  })
}

test "marks that come back after a reload aren't saved unread on a passage that has changed" {
  play(() => {
    Family { id, tova, ruth, .. } = gather()
    tab = open_new_report(ruth, id)
    tab.click("a2")
    _ = tova.send(family.rewriting(tova, id, "new a1 a2 a3"))
    wait(2s)
    tab.reload()
    tab.click("Save report")
    expect ruth.send(Server.reports.list(id)).is_empty()
  })
}

test "a new title doesn't stop a save" {
  play(() => {
    Family { id, tova, ruth, .. } = gather(six_even_verses)
    tab = open_new_report(ruth, id)
    tab.click("a1")
    tovas = tova.open_tab("/readings/{id}/settings/passage")
    tovas.type("Portion", "Lech Lecha")
    tovas.click("Save changes")
    wait(2s)
    expect tab.is_visible("Lech Lecha")
    expect saves(tab) and saved_marks(ruth, id) == [heard("1", said: "a1")]
  })
}

test "a correction that's canceled or saved leaves no draft" {
  play(() => {
    Family { id, ruth, .. } = gather()
    family.report(ruth, id, heard("1"))
    tab = open_correction(ruth, id)
    tab.click("b1")
    wait(2s)
    (button, tally) = each(("Cancel", "1 verse, 0 slips"), ("Save changes", "2 verses, 1 slip"))
    tab.click(button)
    tab.click("Correct it")
    expect tab.is_visible(tally) and not tab.has_text(css("main"), "hasn't been saved")
  })
}

test "opening a report whose verses have since been reordered isn't taken for marking it" {
  play(() => {
    Family { id, tova, ruth, .. } = gather()
    family.report(ruth, id, heard("12", said: "a1 b1"))
    _ = tova.send(family.rewriting(tova, id, "2 b1 b2\n1 a1 a2 a3"))
    tab = open_correction(ruth, id)
    tab.type("A note for the student and the tutor (optional)", "Lovely")
    tab.click("Save changes")
    expect ruth.send(Server.reports.list(id))[0].note == "Lovely"
  })
}

// ## Changes that are changed back

// Presses Save, and gives whether that saved. If it didn't, they have to have been asked.
fn saves(tab: BrowserTab) -> Bool {
  tab.click(css(".save-bar .primary"))
  is_stopped = tab.is_visible(css(".save-bar"))
  if is_stopped {
    expect tab.has_text(css("form"), "Check your marks, and save again.")
  }

  not is_stopped
}

fn set_melody(person: TestClient, id: Str, answers: [Bool]) {
  for answer in answers {
    person.send(Server.people.set_judges_melody(id, answer))
    wait(3s)
  }
}

test "a new report is stopped once if turning melody off and on again has dropped its marks" {
  play(() => {
    Family { id, ruth, .. } = gather(six_even_verses)
    tab = open_new_report(ruth, id)
    for target in ["a1", "Melody", "a2", "b1"] { tab.click(target) }
    set_melody(ruth, id, [false, true])

    // Neither a reload nor another tap counts as being asked.
    if each(false, true) { tab.reload() }
    tab.click("Heard verse 3")
    expect not saves(tab) and saved_marks(ruth, id).is_empty()
    expect saves(tab) and saved_marks(ruth, id) == [heard("123", said: "a1")]
  })
}

test "a mark that's dropped just as Save is pressed stops just that press" {
  play(() => {
    Family { id, ruth, .. } = gather()
    tab = open_new_report(ruth, id)
    for target in ["a1", "Melody", "a2"] { tab.click(target) }
    ruth.send(Server.people.set_judges_melody(id, false))
    expect tab.is_visible("1 verse, 2 slips") and not saves(tab)
    wait(2s)
    expect saves(tab) and saved_marks(ruth, id) == [heard("1", said: "a1")]
  })
}

test "a correction keeps its melody marks while melody is turned off and on again" {
  play(() => {
    Family { id, ruth, .. } = gather(six_even_verses)
    tab = Form.correction.open(ruth, id, saved: heard("3"))
    for target in ["a1", "Melody", "a2", "b1"] { tab.click(target) }
    set_melody(ruth, id, [false, true])
    if each(false, true) { tab.reload() }
    expect saves(tab) and saved_marks(ruth, id) == [heard("123", said: "a1", sung: "a2 b1")]
  })
}

test "either form is stopped once if a marked word is removed and put back" {
  play(() => {
    Family { id, tova, ruth, .. } = gather(six_even_verses)
    tab = each(Form.all).open(ruth, id, saved: heard("3"))
    before = saved_marks(ruth, id)
    for target in ["a1", "f3"] { tab.click(target) }
    for passage in [six_even_verses.cut_last(' ').0, six_even_verses] {
      _ = tova.send(family.rewriting(tova, id, passage))
      wait(3s)
    }

    if each(false, true) { tab.reload() }
    expect not saves(tab) and saved_marks(ruth, id) == before
    expect saves(tab) and saved_marks(ruth, id)[0].slips == heard("", said: "a1").slips
  })
}

test "a correction is stopped once if another device has unticked the verse of its unsaved mark" {
  play(() => {
    Family { id, ruth, .. } = gather()
    family.report(ruth, id, heard("12"))
    report_id = family.newest_report_id(ruth, id)
    first = open_correction(ruth, id)
    first.click("b1")
    was = ruth.send(Server.reports.one(id, report_id)).entry
    tab = interrupt(ruth, first, :close_and_reopen, () => {
      _ = ruth.send(family.correcting(ruth, id, report_id, Entry { ..was, marks: heard("1") }))
    })

    expect tab.is_visible("1 verse, 0 slips") and not saves(tab)
    expect saves(tab) and saved_marks(ruth, id) == [heard("1")]
  })
}

// ## Drawn changes

type Version = whole | without_last_word | without_last_verse
type Elsewhere = flip_melody | rewrite(Version)
data Tap { is_last_word: Bool, kind: Kind }

// They tap a word, and something changes elsewhere while they're away. Then they may press Save.
data Round { tap: Tap?, change: Elsewhere, how: Interruption, presses_save: Bool }

fn shown_marks(tab: BrowserTab) -> List<Slip> {
  words = Kind.all.map(kind => tab.texts(css(".word:has(.{kind.name})")).join(" "))
  heard("", said: words[0], sung: words[1]).slips
}

// `made` is the marks that they've made, and not undone or been asked about.
fn Tap.make(self, tab: BrowserTab, edit made: List<Slip>) {
  word: Str = if @is_last_word { "f3" } else { "a1" }
  if tab.count(css(".word", text: word)) == 0 { return }
  if tab.is_visible("Melody") { tab.click(@kind.label) }
  before = shown_marks(tab)
  tab.click(css(".word", text: word))
  after = shown_marks(tab)
  made.retain(slip => after.has(slip) or not before.has(slip))
  made.extend(after.filter(slip => not before.has(slip)))
}

test "whatever changes elsewhere, a Save either has every mark or asks them to look again" (
  rounds: [Round; 4],
  starts_with_melody: Bool,
  form: Form,
) {
  set_time_limit(2m)
  play(() => {
    tova = joined("Tova")
    id = family.start_reading(tova, passage: six_even_verses)
    ruth = family.bring_in(tova, id, "Ruth", :listener, judges_melody: starts_with_melody)
    var tab = form.open(ruth, id, saved: heard("3")), made = List<Slip>()
    var judges_melody = starts_with_melody
    tab.click("Heard verse 2")
    for i, round in rounds {
      if round.tap is some(tap) { tap.make(tab, edit made) }
      if round.change is :flip_melody { judges_melody = not judges_melody }
      tab = interrupt(ruth, tab, round.how, () => match round.change {
        :flip_melody => set_melody(ruth, id, [judges_melody])
        :rewrite(version) => _ = tova.send(family.rewriting(tova, id, version.text()))
      })

      // Most presses would end the test before a change could be changed back.
      if i < rounds.size - 1 and not (round.presses_save and made != shown_marks(tab)) { continue }
      before = saved_marks(ruth, id)
      if saves(tab) { break }
      expect saved_marks(ruth, id) == before
      made = shown_marks(tab)
      if i == rounds.size - 1 { expect saves(tab) }
    }

    slips = copy saved_marks(ruth, id)[0].slips
    expect made.all(slip => slips.has(slip)) and slips.all(slip => made.has(slip))
  })
}

fn Version.text(self) -> Text {
  match self {
    :whole => six_even_verses
    :without_last_word => six_even_verses.cut_last(' ').0
    :without_last_verse => six_even_verses.cut_last('\n').0
  }
}
