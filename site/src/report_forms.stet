// The screens for reporting a hearing, and for correcting a report.
import drafts
import editing { Draft }
import router
import widgets/dialog
import widgets/toasts
import ../../share/marks { Marks, Slip }
import ../../src/readings { Basis, OpenReading }
import ../../src/reminders
import ../../src/reports { Entry, Sheet }
import ../../src/run_throughs { ListedRunThrough }
import ./marking_sheet { MarkingSheet }
import ./occasion_picker { OccasionPicker }
import ./reading_layout { ReadingLayout }

// `before` follows the chosen run-through, so that the screen can await its flags. A query that
// isn't awaited would stop the form from being saved while it loads.
view NewReport(id: Text, edit before: Text? = none) at "/readings/{id}/listen" in ReadingLayout {
  live reading = await Server.readings.one(id)
  live listed = await Server.run_throughs.list(id)
  live last_time = await Server.reminders.list(id, @before)
  var draft = Draft.of(Sheet {})
  live is_blank = @draft.entry.value() == Entry {}
  live chosen_id: Text? = if @draft.entry.occasion.value() is some(:run_through(it)) {
    it
  } else {
    none
  }

  task follow_the_choice {
    restart on @chosen_id, @before

    @before = @chosen_id
  }

  if not @reading.allowed.has(:report) {
    <p class="empty">"Reports come from the people who hear you."</p>
    return
  }
  <form
    class="full-form"
    edits={edit @draft}
    key={id}
    on.submit={
      await Server.reports.add(id, form) catch error {
        if error.code == "changed_elsewhere" {
          await next_draw()
          note_asked(edit @draft, @reading.basis)
        }

        fail error
      }

      form.reset()
      toasts.show("Your report is saved. Thank you for listening.", kind: :success)
      router.push("/readings/{id}/reports")
    }
  >
    <hgroup>
      <h2>"What did you hear?"</h2>
      <p>
        "Tick each verse that you heard, and tap the words that slipped. Clean verses matter too, since that's how a trouble spot clears."
      </p>
    </hgroup>
    <drafts.Autosave name="report"/>
    <ReportFields
      id={id}
      draft={edit @draft}
      reading={@reading}
      listed={@listed}
      judges_melody={@reading.basis.judges_melody}
      flagged={if @last_time.before == @chosen_id { @last_time.slips } else { [] }}
    />
    <footer class="save-bar">
      <Tally marked={@draft.entry.marks.value() else Marks {}}/>
      <button
        type="button"
        class="ghost"
        on.click={
          if @is_blank
              or await dialog.confirm(
                "Discard this report?",
                accept: "Discard it",
                is_destructive: true,
              ) {
            form.reset()
            router.push("/readings/{id}/reports")
          }
        }
      >
        "Discard"
      </button>
      <button class="primary">"Save report"</button>
    </footer>
  </form>
}

view CorrectReport(
  id: Text,
  report_id: Text,
) at "/readings/{id}/reports/{report_id}/correct" in ReadingLayout {
  live reading = await Server.readings.one(id)
  live report = await Server.reports.one(id, report_id)
  live listed = await Server.run_throughs.list(id)
  var draft = Draft.of(Sheet { entry: @report.entry })

  fn close() { router.push("/readings/{id}/reports/{report_id}") }

  if not @report.may_correct {
    <p class="empty">"Only the listener who made a report can correct it."</p>
    return
  }
  <form
    class="full-form"
    edits={edit @draft}
    key={report_id}
    on.submit={
      await Server.reports.correct(id, report_id, form) catch error {
        if error.code == "changed_elsewhere" {
          await next_draw()
          note_asked(edit @draft, @reading.basis)
        }

        fail error
      }

      close()
    }
  >
    <h2>"Correct your report"</h2>
    <drafts.Autosave name="correction"/>
    <ReportFields
      id={id}
      draft={edit @draft}
      reading={@reading}
      listed={@listed}
      judges_melody={@report.judged_melody}
      report_id={report_id}
      saved_slips={@report.entry.marks.slips}
    />
    <footer class="save-bar">
      <Tally marked={@draft.entry.marks.value() else Marks {}}/>
      <button
        type="button"
        class="ghost"
        on.click={
          form.reset()
          close()
        }
      >
        "Cancel"
      </button>
      <button class="primary">"Save changes"</button>
    </footer>
  </form>
}

// They've now been asked to look again, so the next press saves. The change may have come with the
// refusal, so first wait for the draw at which the form drops any marks for it.
fn note_asked(edit draft: Draft<Sheet>, basis: Basis) {
  draft.marked_on.set(basis)
  draft.has_lost_marks.set(false)
}

// A correction gives its report's id, and the slips that are saved in that.
view ReportFields(
  id: Text,
  edit draft: Draft<Sheet>,
  reading: OpenReading,
  listed: List<ListedRunThrough>,
  judges_melody: Bool,
  flagged: List<Slip> = [],
  report_id: Text? = none,
  saved_slips: List<Slip> = [],
) {
  live marked = @draft.entry.marks.value() else Marks {}
  live possible =
    (if judges_melody { @marked } else { @marked.without_melody() }).tidied(reading.verses)

  // A form that's being sent drops clicks by itself, but not a key that's pressed on a word.
  live is_sending =
    not (Server.reports.add.pending.is_empty() and Server.reports.correct.pending.is_empty())

  fn mark(new_marks: Marks) {
    if @draft.marked_on.value() is none { @draft.marked_on.set(reading.basis) }
    @draft.entry.marks.set(new_marks)
  }

  fn tick_by_hand(new_marks: Marks) {
    @draft.ticked_by_choice.set(none)
    mark(new_marks)
  }

  fn follow_choice(chosen: List<Text>) {
    earlier = @draft.ticked_by_choice.value()
    is_first_to_tick = @marked.verses.is_empty() and not chosen.is_empty()
    if earlier is none and not is_first_to_tick { return }
    (new_marks, by_choice) = @marked.after_choice(earlier else [], chosen)
    @draft.ticked_by_choice.set(by_choice)
    mark(new_marks.tidied(reading.verses))
  }

  // A change elsewhere may leave a mark that can't be seen or undone.
  task drop_impossible_marks {
    run while @possible.verses.size < @marked.verses.size
      or @possible.slips.size < @marked.slips.size

    kept_or_saved = Set.of(@possible.slips + saved_slips)
    if not @marked.slips.all(slip => kept_or_saved.has(slip)) { @draft.has_lost_marks.set(true) }
    @draft.entry.marks.set(@possible)
  }

  <OccasionPicker
    id={id}
    occasion={edit @draft.entry.occasion}
    listed={listed}
    report_id={report_id}
    on.choose={follow_choice(value)}
  />
  <MarkingSheet
    verses={reading.verses}
    marked={@possible}
    judges_melody={judges_melody}
    flagged={flagged}
    sees_all={reading.allowed.has(:see_progress)}
    on.tick={tick_by_hand(value)}
    on.mark={if not @is_sending { mark(value) }}
  />
  <div class="columns">
    <div class="wide">
      <label>
        "A note for the student and the tutor (optional)"
        <textarea dir="auto" value={edit @draft.entry.note}></textarea>
      </label>
    </div>
    <div>
      if @draft.entry.occasion.value() is some(:run_through(_)) {
        <p class="muted">"This report takes its run-through's time."</p>
      } else {
        <label>
          "When, if it wasn't just now"
          <input type="datetime-local" value={edit @draft.entry.heard_at}/>
        </label>
      }
    </div>
  </div>
}

view Tally(marked: Marks) {
  <output>
    "{marked.verses.size.with_noun("verse", "verses")}, {marked.slips.size.with_noun("slip", "slips")}"
  </output>
}
