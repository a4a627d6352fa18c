// Starting, listing and deleting run-throughs.
import calls
import fields
import server/backend { Now, Tx, User }
import ../share/marks { Marks }
import ../share/passage { Verse }
import ./access { FiledReport, Viewer }
import ./account
import ./rows { RunThrough }
import ./state { State }

pub data ListedRunThrough {
  key id: Text,
  heard_at: Moment,
  verses: Text,
  verse_numbers: List<Text>,
  reports: List<ReportLink>,  // Just those that the user may see.
  awaits_report: Bool,
  may_delete: Bool,
}

pub ListedRunThrough is fields.Fields

pub data ReportLink { key id: Text, run_through_id: Text, listener: Text, is_own: Bool }

// Gives them newest first.
export query list(user: User, db: State, now: Now, id: Text) -> List<ListedRunThrough> {
  viewer = access.viewer_for(db, user, id, :open)
  links = access.reports(db, viewer).filter_map(filed => link_to(db, user, filed))
  listed(viewer, db.run_throughs.all().under(id).to_list(), links, now)
}

pub fn link_to(db: State, user: User, filed: FiledReport) -> ReportLink? {
  ReportLink {
    id: filed.id,
    run_through_id: try filed.report.run_through_id,
    listener: account.name_of(db, filed.author_id),
    is_own: filed.author_id == user.id,
  }
}

fn listed(
  viewer: Viewer,
  saved: [((Text, Text), RunThrough)],
  links: [ReportLink],
  now: Moment,
) -> List<ListedRunThrough> {
  var links_of = Map<Text, List<ReportLink>>()
  for link in links { links_of.get_or_insert(link.run_through_id, []).push(link) }

  saved.sorted_by(((_, row)) => row.heard_at).reversed().map((((_, id), row)) => {
    reports = links_of.swap_remove(id) else []
    ListedRunThrough {
      id,
      heard_at: row.heard_at,
      verses: Marks { verses: row.verses }.verse_ranges(viewer.reading.verses),
      verse_numbers: row.verses,
      awaits_report: row.is_recent(now) and not reports.any(it => it.is_own),
      may_delete: viewer.run_through_refusal(has_reports: not reports.is_empty()) is none,
      reports,
    }
  })
}

// While this is true, a new report has to say which hearing it's about.
pub fn any_awaits_report(db: State, user: User, viewer: Viewer, now: Moment) -> Bool {
  for row in db.run_throughs.all().under(viewer.reading_id) {
    if row.read(it => it.is_recent(now)) and access.own_report_in(db, user, row.key().1) is none {
      return true
    }
  }

  false
}

// With no time, it's starting now.
export mutation start(
  user: User,
  edit db: State,
  edit tx: Tx,
  id: Text,
  first_verse: Text,
  last_verse: Text,
  heard_at: Moment?,
) -> Text {
  viewer = access.viewer_for(db, user, id, :manage_run_throughs)
  verses = numbers_between(viewer.reading.verses, first_verse, last_verse)
  time = heard_at else tx.now
  if time > tx.now {
    fail calls.invalid("That time hasn't come yet.", field: "heard_at")
  }

  run_through_id = tx.new_id()
  db.run_throughs.insert((id, run_through_id), RunThrough {
    starter_id: user.id,
    verses,
    heard_at: time,
  })

  run_through_id
}

// This goes by the passage's order, whatever the numbers are.
fn numbers_between(verses: [Verse], first_verse: Str, last_verse: Str) -> List<Text> {
  gone = "That verse is no longer in the passage."
  first = verses.find_where(verse => verse.number == first_verse)
    else fail calls.invalid(gone, field: "first_verse")
  last = verses.find_where(verse => verse.number == last_verse)
    else fail calls.invalid(gone, field: "last_verse")
  if last < first {
    fail calls.invalid("The last verse can't come before the first.", field: "last_verse")
  }

  verses[first..last + 1].map(verse => verse.number)
}

// Its reports aren't touched. They're separate hearings once it has gone.
export mutation delete(user: User, edit db: State, id: Text, run_through_id: Text) {
  viewer = access.viewer_for(db, user, id, :manage_run_throughs)
  access.check_may_delete_run_through(db, viewer, run_through_id)
  db.run_throughs.remove((id, run_through_id))
}
