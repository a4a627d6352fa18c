// What the form for a new report and the form for a correction both draw.
import editing { Draft }
import ../../share/marks { Marks, Slip }
import ../../src/readings { OpenReading }
import ../../src/reports { Entry, OpenReport, Sheet }
import ../../src/run_throughs { ListedRunThrough }
import ./markable_passage { MarkablePassage }
import ./occasion_picker { OccasionPicker, chosen_run_through_id }
import ./report_draft { marks_in }

// Only a new report has flags, and only a correction has a saved report.
pub type Purpose = new_report(flags: List<Slip>) | correction(OpenReport)

pub view ReportFields(
  id: Text,
  edit draft: Draft<Sheet>,
  reading: OpenReading,
  listed: List<ListedRunThrough>,
  purpose: Purpose,
) {
  <OccasionPicker
    id={id}
    occasion={edit @draft.entry.occasion}
    listed={listed}
    report_id={purpose.saved_report()?.summary.id}
    on.choose={report_draft.follow_choice(edit @draft, reading, value)}
  />
  <MarksField draft={edit @draft} reading={reading} purpose={purpose}/>
  <NoteAndTime entry={edit @draft.entry}/>
}

fn Purpose.saved_report(self) -> OpenReport? {
  if self is :correction(report) { report } else { none }
}

// Ties the passage's boxes and words to the draft.
view MarksField(edit draft: Draft<Sheet>, reading: OpenReading, purpose: Purpose) {
  live judges_melody = purpose.saved_report()?.judged_melody else reading.basis.judges_melody
  live marked = marks_in(@draft)
  live possible =
    (if @judges_melody { @marked } else { @marked.without_melody() }).tidied(reading.verses)

  task drop_impossible_marks {
    run while @possible.verses.size < @marked.verses.size
      or @possible.slips.size < @marked.slips.size

    saved = purpose.saved_report()?.entry.marks.slips else []
    report_draft.keep_only(edit @draft, @possible, saved)
  }

  <MarkablePassage
    verses={reading.verses}
    marked={@possible}
    judges_melody={@judges_melody}
    flags={if purpose is :new_report(flags) { flags } else { [] }}
    sees_all={reading.allowed.has(:see_progress)}
    on.tick={report_draft.tick_by_hand(edit @draft, reading.basis, value)}
    on.mark={if not is_sending() { report_draft.set_marks(edit @draft, reading.basis, value) }}
  />
}

// A form that's being sent drops clicks by itself, but not a key that's pressed on a word.
fn is_sending() -> Bool {
  not (Server.reports.add.pending.is_empty() and Server.reports.correct.pending.is_empty())
}

view NoteAndTime(edit entry: Draft<Entry>) {
  <div class="columns">
    <div class="wide">
      <label>
        "A note for the student and the tutor (optional)"
        <textarea dir="auto" value={edit @entry.note}></textarea>
      </label>
    </div>
    <div>
      if chosen_run_through_id(@entry.occasion) is none {
        <label>
          "When, if it wasn't just now"
          <input type="datetime-local" value={edit @entry.heard_at}/>
        </label>
      } else {
        <p class="muted">"This report takes its run-through's time."</p>
      }
    </div>
  </div>
}

// The children are the button that leaves without saving.
pub view SaveBar(marked: Marks, save_label: Str, children: view()) {
  <footer class="save-bar">
    <output>
      "{marked.verses.size.with_noun("verse", "verses")}, {marked.slips.size.with_noun("slip", "slips")}"
    </output>
    children()
    <button class="primary">{save_label}</button>
  </footer>
}
