// Starting and listing run-throughs.
import calls
import fields
import server/backend { Tx, User }
import ../share/marks { Marks }
import ../share/passage { Verse }
import ./access { Viewer }
import ./rows { RunThrough }
import ./state { State }

pub data ListedRunThrough {
  key id: Text,
  heard_at: Moment,
  verses: Text,
  verse_numbers: List<Text>,
}

pub ListedRunThrough is fields.Fields

// Gives them newest first.
export query list(user: User, db: State, id: Text) -> List<ListedRunThrough> {
  viewer = access.viewer_for(db, user, id, :open)
  saved = db.run_throughs.all().under(id).to_list()
  saved.sorted_by(((_, row)) => row.heard_at).reversed().map(((key, row)) => ListedRunThrough {
    id: key.1,
    heard_at: row.heard_at,
    verses: Marks { verses: row.verses }.verse_ranges(viewer.reading.verses),
    verse_numbers: row.verses,
  })
}

// While this is true, a new report has to say which hearing it's about.
pub fn any_awaits_report(db: State, user: User, viewer: Viewer, now: Moment) -> Bool {
  for row in db.run_throughs.all().under(viewer.reading_id) {
    if row.read(it => it.is_recent(now)) and access.own_report_in(db, user, row.key().1) is none {
      return true
    }
  }

  false
}

// With no time, it's starting now.
export mutation start(
  user: User,
  edit db: State,
  edit tx: Tx,
  id: Text,
  first_verse: Text,
  last_verse: Text,
  heard_at: Moment?,
) -> Text {
  viewer = access.viewer_for(db, user, id, :manage_run_throughs)
  verses = numbers_between(viewer.reading.verses, first_verse, last_verse)
  time = heard_at else tx.now
  if time > tx.now {
    fail calls.invalid("That time hasn't come yet.", field: "heard_at")
  }

  run_through_id = tx.new_id()
  db.run_throughs.insert((id, run_through_id), RunThrough {
    starter_id: user.id,
    verses,
    heard_at: time,
  })

  run_through_id
}

// This goes by the passage's order, whatever the numbers are.
fn numbers_between(verses: [Verse], first_verse: Str, last_verse: Str) -> List<Text> {
  gone = "That verse is no longer in the passage."
  first = verses.find_where(verse => verse.number == first_verse)
    else fail calls.invalid(gone, field: "first_verse")
  last = verses.find_where(verse => verse.number == last_verse)
    else fail calls.invalid(gone, field: "last_verse")
  if last < first {
    fail calls.invalid("The last verse can't come before the first.", field: "last_verse")
  }

  verses[first..last + 1].map(verse => verse.number)
}
