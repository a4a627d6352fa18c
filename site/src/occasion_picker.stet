// The report form's question: which run-through was this, or was it a separate hearing?
import editing { Draft }
import locale
import ../../src/reports { Occasion }
import ../../src/run_throughs { ListedRunThrough }
import ./verse_names { verses_of }

// The rest are in a select, so the question stays this short however many there are.
const newest_shown = 3

// This is none for a separate hearing, and until they answer.
pub fn chosen_run_through_id(occasion: Draft<Occasion?>) -> Text? {
  if occasion.value() is some(:run_through(id)) { id } else { none }
}

// `report_id` is the report that's being corrected, if any. `on.choose` gets the choice's verses,
// and a separate hearing has none.
pub view OccasionPicker(
  id: Text,
  edit occasion: Draft<Occasion?>,
  listed: List<ListedRunThrough>,
  report_id: Text?,
  on.choose: List<Text>,
) {
  live answer = @occasion.value()
  live chosen_id = chosen_run_through_id(@occasion)
  live chosen = listed.first_where(row => row.id == @chosen_id)
  live is_separate =
    @answer == :separate or (@answer is none and not listed.any(row => row.awaits_report))

  fn choose(run_through_id: Str) {
    row = listed.first_where(it => it.id == run_through_id) else return
    @occasion.set(:run_through(row.id))
    on.choose(row.verse_numbers)
  }

  shown = min(newest_shown, listed.size)
  (newest, earlier) = (listed[..shown], listed[shown..])

  <fieldset class="occasion" name="occasion" form-part={edit @occasion}>
    <legend>"Which run-through was this?"</legend>
    for row in newest {
      <label>
        <input
          type="radio"
          name="occasion"
          checked={row.id == @chosen_id}
          on.change={choose(row.id)}
        />
        {describe(row, report_id)}
      </label>
    }
    <label>
      <input
        type="radio"
        name="occasion"
        checked={@is_separate}
        on.change={
          @occasion.set(:separate)
          on.choose([])
        }
      />
      "A separate hearing"
    </label>
    if not earlier.is_empty() {
      <select
        aria-label="An earlier run-through"
        value={earlier.first_where(row => row.id == @chosen_id)?.id else ""}
        on.change={choose(value)}
      >
        <option value="" disabled>"An earlier run-through…"</option>
        for row in earlier {
          <option value={row.id}>{describe(row, report_id)}</option>
        }
      </select>
    }
    if @chosen is some(row) and other_report(row, report_id) is some(first_id) {
      <a href="/readings/{id}/reports/{first_id}/correct">
        "Correct the report that you made on it"
      </a>
    } else if @chosen is none and @chosen_id is not none {
      <p class="alert warning">"The run-through that you chose has been deleted."</p>
    }
  </fieldset>
}

fn describe(row: ListedRunThrough, report_id: Text?) -> Text {
  remark = if other_report(row, report_id) is none { "" } else { " · you've reported on it" }
  "{locale.date_time(row.heard_at)} · {verses_of(row)}{remark}"
}

// The user's own report in a run-through, unless that's the one in this form.
fn other_report(row: ListedRunThrough, report_id: Text?) -> Text? {
  row.reports.first_where(it => it.is_own and it.id != report_id)?.id
}
