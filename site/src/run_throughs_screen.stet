// A reading's run-throughs. The student and the tutor start and delete them here.
import icons { Icon }
import locale
import extra/data_table
import widgets/dialog
import widgets/toasts
import ../../share/passage { Verse }
import ../../src/readings
import ../../src/run_throughs { ListedRunThrough }
import ./layout { Field }
import ./reading_layout { ReadingLayout }
import ./verse_names { verses_of }

view RunThroughsScreen(id: Text) at "/readings/{id}/run-throughs" in ReadingLayout {
  live reading = await Server.readings.one(id)
  live listed = await Server.run_throughs.list(id)

  <p class="muted">
    "When several people hear the same chanting, their reports on its run-through count as one hearing."
  </p>
  <div class="columns">
    if @reading.allowed.has(:manage_run_throughs) {
      <div><StartForm id={id} verses={@reading.verses}/></div>
    }
    <div class="wide stack">
      if @listed.is_empty() {
        <div class="empty"><Icon name={icons.ear}/><p>"There are no run-throughs yet."</p></div>
      } else {
        <RunThroughTable id={id} listed={@listed} sees_all={@reading.allowed.has(:see_progress)}/>
      }
    </div>
  </div>
}

view StartForm(id: Text, verses: List<Verse>) {
  // allow(unchecked-edit): it only adds, and the passage just suggests the verses.
  <form
    class="card"
    on.submit={
      _ = await Server.run_throughs.start(id, form)
      form.reset()
      toasts.show("The run-through is ready for reports.", kind: :success)
    }
  >
    <h2>"Start a run-through"</h2>
    <div class="verse-range">
      <VerseSelect
        label="First verse"
        verses={verses}
        name="first_verse"
        value={verses.first()?.number}
      />
      <VerseSelect
        label="Last verse"
        verses={verses}
        name="last_verse"
        value={verses.last()?.number}
      />
    </div>
    <Field label="When, if it isn't now" name="heard_at" type="datetime-local"/>
    <button class="primary">"Start the run-through"</button>
  </form>
}

view VerseSelect(label: Str, verses: List<Verse>, ...select) {
  <div>
    <label>
      {label}
      <select ...>
        for verse in verses { <option value={verse.number}>{verse.number}</option> }
      </select>
    </label>
  </div>
}

view RunThroughTable(id: Text, listed: List<ListedRunThrough>, sees_all: Bool) {
  live columns = [
    data_table.column("heard_at", "When", sortable: false),
    data_table.column("verses", "Verses", sortable: false, cell_class: "wrap"),
    data_table.column(
      "reports",
      if sees_all { "Reports" } else { "Your report" },
      cell_class: "wrap",
      has_data: false,
    ),
    data_table.actions_column("Actions", width: 90),
  ]
  live table = data_table.table(listed, row => row.id, @columns)

  <data_table.Table table={@table} label="Run-throughs">
    view cell(row, field) {
      match field {
        "heard_at" => "{locale.date_time(row.heard_at)}"
        "verses" => "{verses_of(row)}"
        "reports" => <ReportLinks id={id} row={row}/>
        else => if row.may_delete { <DeleteButton id={id} row={row}/> }
      }
    }
  </data_table.Table>
  <data_table.Footer table={@table}/>
}

view ReportLinks(id: Text, row: ListedRunThrough) {
  <span>
    if row.reports.is_empty() { <span class="muted">"none"</span> }
    for i, report in row.reports {
      if i > 0 { ", " }
      <a href="/readings/{id}/reports/{report.id}">{report.listener}</a>
    }
  </span>
}

view DeleteButton(id: Text, row: ListedRunThrough) {
  <button
    class="ghost small"
    aria-label="Delete the run-through of {locale.date_time(row.heard_at)}"
    on.click={
      if await dialog.confirm(
        "Delete the run-through of {locale.date_time(row.heard_at)}?",
        detail: "Any reports on it stay, with their time, and become separate hearings.",
        accept: "Delete",
        is_destructive: true,
      ) {
        await Server.run_throughs.delete(id, row.id)
      }
    }
  >
    "Delete"
  </button>
}
