// What becomes of marks that haven't been saved yet, whatever interrupts the person who made them.
import test_tabs { BrowserTab, css }
import server/scenarios { TestClient, wait }
import ./family { Family, gather }
import ./main { play }
import ./people
import ./reports

with scenarios, test_tabs

type Interruption = stay | reload | link_and_back | close_and_reopen
type Change = nothing | passage | melody_off | melody_on

// Gives the tab that they end up in. `meanwhile` runs while they're away.
fn interrupt(
  person: TestClient,
  tab: BrowserTab,
  how: Interruption,
  meanwhile: fn(),
) -> BrowserTab {
  address = tab.address()
  wait(2s)
  if how is :link_and_back { tab.click("Passage") }
  if how is :close_and_reopen { tab.close() }
  meanwhile()
  wait(2s)
  if how is :reload { tab.reload() }
  if how is :link_and_back { tab.back() }
  if how is :close_and_reopen { person.open_tab(address) } else { copy tab }
}

fn make(change: Change, everyone: Family, listener: TestClient) {
  Family { id, tova, .. } = everyone
  match change {
    :nothing => {}
    :passage => _ = tova.send(family.rewriting(tova, id, "a1 a2 a3\nnew b1 b2"))
    :melody_off => listener.send(Server.people.set_judges_melody(id, false))
    :melody_on => listener.send(Server.people.set_judges_melody(id, true))
  }
}

test "a new report is kept, and is stopped once just if what it rests on has changed" {
  set_time_limit(2m)
  play(() => {
    (how, change) = (each(Interruption.all), each(Change.all))
    everyone = gather()
    listener = if change is :melody_on { everyone.ben } else { everyone.ruth }
    listing = Server.reports.list(everyone.id)
    first = listener.open_tab("/readings/{everyone.id}/listen")
    first.click("b1")
    tab = interrupt(listener, first, how, () => make(change, everyone, listener))
    expect tab.is_visible("1 verse, 1 slip")
    tab.click("Save report")
    if change is not :nothing {
      expect listener.send(listing).is_empty() and tab.has_text(css("form"), "changed")
      tab.click("Save report")
    }

    expect listener.send(listing).map(it => it.pronunciation_slips) == [1]
  })
}

test "a correction is kept, and is stopped once just if what it rests on has changed" {
  set_time_limit(2m)
  play(() => {
    (how, change) = (each(Interruption.all), each(Change.all))
    everyone = gather()
    listener = if change is :melody_on { everyone.ben } else { everyone.ruth }
    listing = Server.reports.list(everyone.id)
    family.report(listener, everyone.id, family.heard("1"))
    report_id = family.newest_report_id(listener, everyone.id)
    first = listener.open_tab("/readings/{everyone.id}/reports/{report_id}/correct")
    first.click("b1")
    tab = interrupt(listener, first, how, () => make(change, everyone, listener))
    expect tab.is_visible("2 verses, 1 slip")
    tab.click("Save changes")
    if change is not :nothing {
      expect listener.send(listing)[0].verses == "1" and tab.has_text(css("form"), "changed")
      tab.click("Save changes")
    }

    expect listener.send(listing).map(it => it.pronunciation_slips) == [1]
  })
}

test "a correction that's canceled or saved leaves no draft" {
  play(() => {
    Family { id, ruth, .. } = gather()
    family.report(ruth, id, family.heard("1"))
    tab = ruth.open_tab("/readings/{id}/reports/{family.newest_report_id(ruth, id)}/correct")
    tab.click("b1")
    wait(2s)
    (button, tally) = each(("Cancel", "1 verse, 0 slips"), ("Save changes", "2 verses, 1 slip"))
    tab.click(button)
    tab.click("Correct it")
    expect tab.is_visible(tally) and not tab.has_text(css("main"), "hasn't been saved")
  })
}

test "opening a report whose verses have since been reordered isn't taken for marking it" {
  play(() => {
    Family { id, tova, ruth, .. } = gather()
    family.report(ruth, id, family.heard("12", said: "a1 b1"))
    _ = tova.send(family.rewriting(tova, id, "2 b1 b2\n1 a1 a2 a3"))
    tab = ruth.open_tab("/readings/{id}/reports/{family.newest_report_id(ruth, id)}/correct")
    tab.type("A note for the student and the tutor (optional)", "Lovely")
    tab.click("Save changes")
    expect ruth.send(Server.reports.list(id))[0].note == "Lovely"
  })
}
