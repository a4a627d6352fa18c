// What all of a reading's reports add up to. It's worked out afresh each time, so a report that's
// corrected or deleted leaves nothing behind.
import server/backend { User }
import ../share/passage { Verse }
import ../share/scoring { Hearing, Opinion, Run, ScoredVerse }
import ../share/scoring_rules { is_pick, is_verse_score, verse_slips }
import ./access { FiledReport }
import ./account
import ./state { State }

pub data Progress { verses: List<ScoredVerse>, to_practice: Run?, hearing_count: Int }

export query of(user: User, db: State, id: Text) -> Progress {
  claim succeeds == (db.readings.has(id) and db.role_of(id, user.id) is some(:tutor | :student))

  // The reply is what the reading's saved reports add up to.
  claim if succeeds {
    db.readings.row(id) is some(reading) and any filed: List<FiledReport> {
      are_all_reports(filed, db, id)
        and result.follows_from(filed.map(it => hearing_of(db, id, it)), reading.verses)
    }
  }

  viewer = access.viewer_for(db, user, id, :see_progress)
  reports = access.reports(db, viewer)
  hearings = reports.map(filed => as_hearing(db, id, filed))
  add_up(hearings, viewer.reading.verses)
}

fn add_up(hearings: [Hearing], passage_verses: [Verse]) -> Progress {
  claim result.follows_from(hearings, passage_verses)

  verses = passage_verses.map(verse => scoring.score(verse, hearings))
  slips = verses.map(verse => verse.all_slips())
  prove every i, verse in passage_verses { slips[i] == verse_slips(hearings, verse) } by {
    scoring_rules.verse_has_its_words_slips(verses[i], hearings, verse)
  }

  Progress { verses, to_practice: scoring.pick_run(slips), hearing_count: hearings.size }
}

fn as_hearing(db: State, reading_id: Str, filed: FiledReport) -> Hearing {
  claim identical(result, hearing_of(db, reading_id, filed))
  claim if not db.judges_melody(reading_id, filed.author_id) {
    not result.opinions[0].judges_melody
  }

  opinion = Opinion {
    listener: account.name_of(db, filed.author_id),
    marks: filed.report.marks,
    judges_melody: db.counts_toward_melody(reading_id, filed.author_id, filed.report),
  }

  Hearing { heard_at: filed.report.heard_at, opinions: [opinion] }
}

// ## What the claims mean

// Just one list fits this: each of the reading's saved reports, once, in the order heard.
spec fn are_all_reports(filed: [FiledReport], db: State, reading_id: Str) -> Bool {
  access.are_in_order(filed)
    and (every it in filed { it.is_saved_in(db, reading_id) })
    and every id: Text {
      if db.reports.has((reading_id, id)) {
        any it in filed { it.id == id }
      }
    }
}

// A report counts toward melody only if its author could judge that then, and still says so.
spec fn hearing_of(db: State, reading_id: Str, filed: FiledReport) -> Hearing {
  FiledReport { author_id, report, .. } = filed
  opinion = Opinion {
    listener: db.profiles.row(author_id)?.name else "",
    marks: report.marks,
    judges_melody: report.judged_melody and db.melody_answers.row((reading_id, author_id)) == true,
  }

  Hearing { heard_at: report.heard_at, opinions: [opinion] }
}

spec fn Progress.follows_from(self, hearings: [Hearing], passage_verses: [Verse]) -> Bool {
  @hearing_count == hearings.size
    and @verses.size == passage_verses.size
    and (every i, verse in passage_verses { is_verse_score(@verses[i], hearings, verse) })
    and is_pick(@to_practice, passage_verses.map(verse => verse_slips(hearings, verse)))
}
