// The flags in the form for a new report, which remind someone of the words that slipped last time.
// They're worked out afresh each time, and nothing saves them.
import server/backend { User }
import ../share/marks { Kind, Slip }
import ../share/passage { Verse }
import ../share/scoring
import ./access
import ./progress { Place, Placed }
import ./state { State }

// `before` is as it was asked for, so that the page can tell which choice these are for.
pub data LastTime { before: Text?, slips: List<Slip> }

// `before` is the id of the run-through that's chosen in the form. This goes by just the reports
// that the user may see, or a listener would learn what the others marked.
export query list(user: User, db: State, id: Text, before: Text?) -> LastTime {
  viewer = access.viewer_for(db, user, id, :open)
  reports = access.reports(db, viewer).map(filed => progress.placed(db, id, filed))
  chosen = place_of(db, id, before)
  slips = last_slips(reports, chosen, viewer.reading.verses, db.judges_melody(id, user.id))
  LastTime { before, slips }
}

// One that's been deleted is the same as no choice, since the form says so itself.
fn place_of(db: State, reading_id: Str, run_through_id: Text?) -> Place? {
  id = try run_through_id
  run_through = try db.run_throughs.get((reading_id, id))
  (run_through.heard_at, id, true)
}

fn last_slips(
  reports: [Placed],
  chosen: Place?,
  verses: [Verse],
  judges_melody: Bool,
) -> List<Slip> {
  earlier = reports.filter(it => if chosen is some(place) { it.place < place } else { true })
  hearings = progress.into_hearings(earlier)
  kinds = Kind.all.filter(kind => kind is :pronunciation or judges_melody)
  kinds.flat_map(kind => verses.flat_map(verse => scoring.last_slips(verse, hearings, kind)))
}
