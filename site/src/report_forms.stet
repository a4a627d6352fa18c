// The screens for reporting a hearing, and for correcting a report.
import drafts
import editing { Draft }
import router
import widgets/dialog
import widgets/toasts
import ../../share/marks { Slip }
import ../../src/readings
import ../../src/reminders
import ../../src/reports { Entry, Sheet }
import ../../src/run_throughs
import ./occasion_picker { chosen_run_through_id }
import ./reading_layout { ReadingLayout }
import ./report_draft { marks_in, note_asked, was_asked }
import ./report_fields { ReportFields, SaveBar }

// `before` follows the chosen run-through, so that the screen can await its flags. A query that
// isn't awaited would stop the form from being saved while it loads.
view NewReport(id: Text, edit before: Text? = none) at "/readings/{id}/listen" in ReadingLayout {
  live reading = await Server.readings.one(id)
  live listed = await Server.run_throughs.list(id)
  live fetched_flags = await Server.reminders.list(id, @before)
  var draft = Draft.of(Sheet {})
  live is_blank = @draft.entry.value() == Entry {}
  live chosen_id = chosen_run_through_id(@draft.entry.occasion)
  live flags: List<Slip> = if @fetched_flags.before == @chosen_id {
    @fetched_flags.slips
  } else {
    []
  }

  task follow_the_choice {
    restart on @chosen_id, @before

    @before = @chosen_id
  }

  if not @reading.allowed.has(:report) {
    <p class="empty">"Reports come from the people who hear you."</p>
    return
  }
  <form
    class="full-form"
    edits={edit @draft}
    key={id}
    on.submit={
      await Server.reports.add(id, form) catch error {
        if await was_asked(error) { note_asked(edit @draft, @reading.basis) }
        fail error
      }

      form.reset()
      toasts.show("Your report is saved. Thank you for listening.", kind: :success)
      router.push("/readings/{id}/reports")
    }
  >
    <hgroup>
      <h2>"What did you hear?"</h2>
      <p>
        "Tick each verse that you heard, and tap the words that slipped. Clean verses matter too, since that's how a trouble spot clears."
      </p>
    </hgroup>
    <drafts.Autosave name="report"/>
    <ReportFields
      id={id}
      draft={edit @draft}
      reading={@reading}
      listed={@listed}
      purpose={:new_report(@flags)}
    />
    <SaveBar marked={marks_in(@draft)} save_label="Save report">
      <button
        type="button"
        class="ghost"
        on.click={
          if @is_blank
              or await dialog.confirm(
                "Discard this report?",
                accept: "Discard it",
                is_destructive: true,
              ) {
            form.reset()
            router.push("/readings/{id}/reports")
          }
        }
      >
        "Discard"
      </button>
    </SaveBar>
  </form>
}

view CorrectReport(
  id: Text,
  report_id: Text,
) at "/readings/{id}/reports/{report_id}/correct" in ReadingLayout {
  live reading = await Server.readings.one(id)
  live report = await Server.reports.one(id, report_id)
  live listed = await Server.run_throughs.list(id)
  var draft = Draft.of(Sheet { entry: @report.entry })

  fn close() { router.push("/readings/{id}/reports/{report_id}") }

  if not @report.may_correct {
    <p class="empty">"Only the listener who made a report can correct it."</p>
    return
  }
  <form
    class="full-form"
    edits={edit @draft}
    key={report_id}
    on.submit={
      await Server.reports.correct(id, report_id, form) catch error {
        if await was_asked(error) { note_asked(edit @draft, @reading.basis) }
        fail error
      }

      close()
    }
  >
    <h2>"Correct your report"</h2>
    <drafts.Autosave name="correction"/>
    <ReportFields
      id={id}
      draft={edit @draft}
      reading={@reading}
      listed={@listed}
      purpose={:correction(@report)}
    />
    <SaveBar marked={marks_in(@draft)} save_label="Save changes">
      <button
        type="button"
        class="ghost"
        on.click={
          form.reset()
          close()
        }
      >
        "Cancel"
      </button>
    </SaveBar>
  </form>
}
