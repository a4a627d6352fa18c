// The reports that someone may see: all of them in a table, and one with its marks.
import calls
import icons { Icon }
import locale
import router
import extra/data_table { DataTable }
import widgets/dialog
import ../../share/marks { Marks }
import ../../share/passage { Verse }
import ../../src/readings
import ../../src/reports { ListedReport, OpenReport }
import ./reading_layout { ReadingLayout }
import ./verse_views { SlipSigns, VerseLine }

view ReportsScreen(id: Text) at "/readings/{id}/reports" in ReadingLayout {
  live reading = await Server.readings.one(id)
  live listed = await Server.reports.list(id)
  live sees_all = @reading.allowed.has(:see_progress)

  if not @sees_all {
    <p class="muted">
      "These are your own reports. Only you, {@reading.details.student_name} and {@reading.tutor_name} can see them."
    </p>
  }
  if @listed.is_empty() {
    <div class="empty"><Icon name={icons.ear}/><p>"There are no reports here yet."</p></div>
  } else {
    <ReportTable id={id} listed={@listed} sees_all={@sees_all}/>
  }
}

view ReportTable(id: Text, listed: List<ListedReport>, sees_all: Bool) {
  live columns = [
    data_table.column("heard_at", "Heard"),
    data_table.column("listener", "Listener", filter: sees_all, hidden: not sees_all),
    data_table.column("verses", "Verses", sortable: false, cell_class: "wrap"),
    data_table.column("pronunciation_slips", "Pronunciation slips"),
    data_table.column("melody_slips", "Melody slips"),
    data_table.column("note", "Note", sortable: false, width: 280),
  ]
  live table = data_table.table(listed, report => report.id, @columns)

  <DataTable table={@table} label="Reports">
    view cell(report, field) {
      match field {
        "heard_at" => <a class="row-link" href="/readings/{id}/reports/{report.id}">
          {locale.date_time(report.heard_at)}
        </a>
        "melody_slips" if report.melody_slips is none => <span class="muted">"not judged"</span>
        else => "{@table.cell_text(report, field)}"
      }
    }
  </DataTable>
}

view ReportScreen(
  id: Text,
  report_id: Text,
) at "/readings/{id}/reports/{report_id}" in ReadingLayout {
  live reading = await Server.readings.one(id)
  live report = await Server.reports.one(id, report_id)
  live summary = @report.summary

  <header>
    <hgroup>
      <h2>"{@summary.listener} heard {@summary.verses}"</h2>
      <p>"{locale.date_time(@summary.heard_at)} · {slip_counts(@summary)}"</p>
      if @report.entry.occasion is some(:run_through(_)) {
        <p><a href="/readings/{id}/run-throughs">"Part of a run-through"</a></p>
      }
    </hgroup>
    if @report.may_correct {
      <a class="button" href="/readings/{id}/reports/{report_id}/correct">"Correct it"</a>
    }
    if @report.may_delete { <DeleteButton id={id} report={@report}/> }
  </header>
  if not @summary.note.is_blank() {
    <blockquote class="note" dir="auto">{@summary.note}</blockquote>
  }
  <MarkedVerses verses={@reading.verses} marked={@report.entry.marks}/>
}

fn slip_counts(report: ListedReport) -> Text {
  melody = report.melody_slips?.with_noun("melody slip", "melody slips") else "melody not judged"
  "{report.pronunciation_slips.with_noun("pronunciation slip", "pronunciation slips")}, {melody}"
}

view DeleteButton(id: Text, report: OpenReport) {
  live decision = calls.deciding_on(report.entry)

  <button
    class="ghost"
    on.click={
      detail = "This report will no longer count."
      if await dialog.confirm(
        "Delete this report?",
        detail: detail,
        accept: "Delete",
        is_destructive: true,
      ) {
        await Server.reports.delete(id, report.summary.id, @decision.seen)
        router.replace("/readings/{id}/reports")
      }
    }
  >
    "Delete it"
  </button>
}

view MarkedVerses(verses: List<Verse>, marked: Marks) {
  live marked_set = Set.of(marked.slips)

  <div class="passage">
    for verse in verses if marked.verses.has(verse.number) {
      <VerseLine verse={verse}>
        view margin() { {verse.number} }
        for word, text in verse.words key word {
          <span class="word">
            {text}<SlipSigns kinds={marks.kinds_at(@marked_set, verse.number, word)}/>
          </span>
        }
      </VerseLine>
    }
  </div>
}
