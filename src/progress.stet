// What all of a reading's reports add up to. It's worked out afresh each time, so a report that's
// corrected or deleted leaves nothing behind.
import server/backend { User }
import ../share/scoring { Hearing, Run, ScoredVerse, Source }
import ./access { FiledReport }
import ./account
import ./state { State }

pub data Progress { verses: List<ScoredVerse>, to_practice: Run?, hearing_count: Int }

export query of(user: User, db: State, id: Text) -> Progress {
  viewer = access.viewer_for(db, user, id, :see_progress)
  hearings = access.reports(db, viewer).map(filed => as_hearing(db, id, filed))
  verses = viewer.reading.verses.map(verse => scoring.score(verse, hearings))
  to_practice = scoring.pick_run(verses.map(verse => verse.all_slips()))
  Progress { verses, to_practice, hearing_count: hearings.size }
}

fn as_hearing(db: State, reading_id: Str, filed: FiledReport) -> Hearing {
  claim if not db.judges_melody(reading_id, filed.author_id) { not result.judges_melody }

  Hearing {
    source: Source {
      listener: account.name_of(db, filed.author_id),
      heard_at: filed.report.heard_at,
    },
    marks: filed.report.marks,
    judges_melody: db.counts_toward_melody(reading_id, filed.author_id, filed.report),
  }
}
