// Making, reading, correcting and deleting reports.
import calls { Edit, Seen }
import fields
import server/backend { Tx, User }
import server/private_rows { Private }
import ../share/marks { Marks, Slip }
import ./access { FiledReport, Viewer }
import ./account
import ./readings { Basis }
import ./rows { Note, Report }
import ./run_throughs
import ./state { State }

// Which hearing a report is about.
pub type Occasion = separate | run_through(id: Text)

// What a listener fills in. With no time, they heard it just now. `occasion` is none until they
// answer.
pub data Entry {
  marks: Marks = Marks {},
  note: Note = "",
  heard_at: Moment? = none,
  occasion: Occasion? = none,
}

fn entry_of(db: State, reading_id: Str, report: Report) -> Entry {
  occasion: Occasion = if db.run_through_of(reading_id, report) is some(id) {
    :run_through(id)
  } else {
    :separate
  }

  Entry { marks: report.marks, note: report.note, heard_at: report.heard_at, occasion }
}

pub data ListedReport {
  key id: Text,
  listener: Text,
  heard_at: Moment,
  verses: Text,
  pronunciation_slips: Int,
  melody_slips: Int?,  // This is none if the report doesn't count toward melody.
  note: Text,
}

pub ListedReport is fields.Fields

// Gives the reports that the user may see, newest first.
export query list(user: User, db: State, id: Text) -> List<ListedReport> {
  viewer = access.viewer_for(db, user, id, :open)
  access.reports(db, viewer).reversed().map(filed => listed(db, viewer, filed))
}

pub fn listed(db: State, viewer: Viewer, filed: FiledReport) -> ListedReport {
  FiledReport { id, author_id, report } = filed
  counts_melody = db.counts_toward_melody(viewer.reading_id, author_id, report)
  ListedReport {
    id,
    listener: account.name_of(db, author_id),
    heard_at: report.heard_at,
    verses: report.marks.verse_ranges(viewer.reading.verses),
    pronunciation_slips: report.marks.count(:pronunciation),
    melody_slips: if counts_melody { report.marks.count(:melody) } else { none },
    note: report.note,
  }
}

pub data OpenReport {
  summary: ListedReport,
  entry: Entry,
  judged_melody: Bool,
  may_correct: Bool,
  may_delete: Bool,
}

export query one(user: User, db: State, id: Text, report_id: Text) -> OpenReport {
  viewer = access.viewer_for(db, user, id, :open)
  filed = access.report(db, viewer, report_id, :read)
  OpenReport {
    summary: listed(db, viewer, filed),
    entry: entry_of(db, id, filed.report),
    judged_melody: filed.report.judged_melody,
    may_correct: viewer.report_refusal(filed, :correct) is none,
    may_delete: viewer.report_refusal(filed, :delete) is none,
  }
}

// What a report's form edits. Only `entry` is saved. The rest is in here so that a draft remembers
// it through a reload, and site/src/report_draft.stet keeps it up to date.
pub data Sheet {
  entry: Entry = Entry {},
  marked_on: Basis? = none,  // This is none until they tick or tap something.

  // The ticks that their next choice of hearing replaces. This is none until a choice has ticked
  // some, and again once they change a box by hand.
  ticked_by_choice: List<Text>? = none,

  // Whether the form has dropped an unsaved mark since they were last asked to look again. The
  // basis can't tell, since the change that did it may have been changed back.
  has_lost_marks: Bool = false,
}

// A Save is stopped, and its author is asked to look again, for either of two reasons:
// - The passage or their melody answer isn't what it was when they began to mark.
// - The form has dropped one of their unsaved marks.
// The form then clears both, so it's stopped just once. Marks that differ from the `saved` ones
// have to say what they were made on.
fn Sheet.stop_if_changed_elsewhere(self, current: Basis, saved: Marks) {
  claim if @has_lost_marks { fails }

  if @marked_on is not none or @entry.marks != saved {
    Seen.of(@marked_on).check_unchanged(
      current,
      message: "The passage or your melody setting has changed. Check your marks, and save again.",
    )
  }

  if @has_lost_marks {
    fail calls.invalid(
      "Something changed elsewhere, and removed a mark that you'd made. Check your marks, and save again."
    ).with_code("changed_elsewhere")
  }
}

export mutation add(user: User, edit db: State, edit tx: Tx, id: Text, sheet: Sheet) {
  viewer = access.viewer_for(db, user, id, :report)
  basis = readings.basis_for(db, user, viewer)
  sheet.stop_if_changed_elsewhere(basis, saved: Marks {})
  if sheet.entry.occasion is none and run_throughs.any_awaits_report(db, user, viewer, tx.now) {
    fail calls.invalid(
      "Choose which run-through this was, or that it was a separate hearing.",
      field: "occasion",
    )
  }

  entry = in_its_run_through(db, user, viewer, sheet.entry, report_id: none)
  report = checked_report(viewer, entry, basis.judges_melody, tx.now)
  db.reports.insert((id, tx.new_id()), Private(user.id, report))
}

// A report that was made without an ear for the melody stays that way, whatever its author says
// now.
export mutation correct(
  user: User,
  edit db: State,
  edit tx: Tx,
  id: Text,
  report_id: Text,
  change: Edit<Sheet>,
) -> Sheet {
  viewer = access.viewer_for(db, user, id, :open)
  saved = access.report(db, viewer, report_id, :correct).report
  was = entry_of(db, id, saved)
  sheet = change.over(Sheet { entry: was })
  sheet.stop_if_changed_elsewhere(readings.basis_for(db, user, viewer), saved.marks)
  entry = in_its_run_through(db, user, viewer, sheet.entry.after(was), report_id)
  report = checked_report(viewer, entry, saved.judged_melody, tx.now)
  db.reports.put((id, report_id), Private(user.id, report))
  Sheet { entry: entry_of(db, id, report) }
}

// A report only moves if they say so, and one that's moved out of a run-through keeps its time
// unless they enter another.
fn Entry.after(self, was: Entry) -> Entry {
  var entry = copy self
  if @occasion is none { entry.occasion = was.occasion }
  if @heard_at is none and was.occasion is some(:run_through(_)) { entry.heard_at = was.heard_at }
  entry
}

// Gives the entry its run-through's time, if it has one. `report_id` is the report being corrected.
fn in_its_run_through(
  db: State,
  user: User,
  viewer: Viewer,
  entry: Entry,
  report_id: Str?,
) -> Entry {
  some(:run_through(id)) = entry.occasion else return entry
  run_through = db.run_throughs.get((viewer.reading_id, id)) else fail calls.invalid(
    "That run-through has been deleted. Choose another, or a separate hearing.",
    field: "occasion",
  )
  if access.own_report_in(db, user, id) is some(own_id) and own_id != report_id {
    fail calls.invalid(
      "You've already reported on that run-through. Correct your first report instead.",
      field: "occasion",
    )
  }

  Entry { ..entry, heard_at: run_through.heard_at }
}

fn checked_report(viewer: Viewer, entry: Entry, judged_melody: Bool, now: Moment) -> Report {
  // Every report that could be true is accepted, and no other.
  claim succeeds
    == (entry.marks.fit(viewer.reading.verses)
      and (judged_melody or every slip in entry.marks.slips { slip.kind is :pronunciation })
      and (entry.heard_at else now) <= now)

  claim if succeeds { result.marks.fit(viewer.reading.verses) }

  // No verse or mark is lost or made up.
  claim if succeeds {
    result.heard_at == (entry.heard_at else now)
      and result.judged_melody == judged_melody
      and (every id: Text {
        (result.run_through_id == id) == (entry.occasion == :run_through(id))
      })
      and (every number: Text {
        result.marks.verses.has(number) == entry.marks.verses.has(number)
      })
      and every slip: Slip { result.marks.slips.has(slip) == entry.marks.slips.has(slip) }
  }

  tidy = entry.marks.tidied(viewer.reading.verses)
  if entry.marks.verses.is_empty() {
    fail calls.invalid("Tick at least one verse that you heard.")
  }

  if not entry.marks.fit(viewer.reading.verses) {
    fail calls.invalid("You can only mark words in the passage's verses that you heard.")
  }

  if not judged_melody and tidy.count(:melody) > 0 {
    fail calls.invalid("You said that you can't judge melody, so mark pronunciation only.")
  }

  heard_at = entry.heard_at else now
  if heard_at > now {
    fail calls.invalid("That time hasn't come yet.", field: "heard_at")
  }

  run_through_id: Text? = if entry.occasion is some(:run_through(id)) { id } else { none }
  Report { marks: tidy, judged_melody, heard_at, note: entry.note, run_through_id }
}

export mutation delete(user: User, edit db: State, id: Text, report_id: Text, seen: Seen<Entry>) {
  viewer = access.viewer_for(db, user, id, :open)
  seen.check_unchanged(entry_of(db, id, access.report(db, viewer, report_id, :delete).report))
  db.reports.remove((id, report_id))
}
