// What all of a reading's reports add up to. It's worked out afresh each time, so a report that's
// corrected or deleted leaves nothing behind.
import server/backend { User }
import ../share/passage { Verse }
import ../share/scoring { Hearing, Opinion, Pick, ScoredVerse }
import ../share/scoring_rules { is_pick, is_verse_score, verse_slips }
import ./access { FiledReport }
import ./account
import ./state { State }

pub data Progress { verses: List<ScoredVerse>, to_practice: Pick?, hearing_count: Int }

export query of(user: User, db: State, id: Text) -> Progress {
  claim succeeds == (db.readings.has(id) and db.role_of(id, user.id) is some(:tutor | :student))

  // The reply is what the reading's saved reports add up to.
  claim if succeeds {
    db.readings.row(id) is some(reading) and any filed: List<FiledReport> {
      are_all_reports(filed, db, id) and any hearings: List<Hearing> {
        are_hearings(hearings, filed.map(it => placed_by_rule(db, id, it)))
          and result.follows_from(hearings, reading.verses)
      }
    }
  }

  // However many people report on a run-through, it counts once.
  claim if succeeds and any run_through_id: Text { all_report_on(db, id, run_through_id) } {
    result.hearing_count <= 1
  }

  viewer = access.viewer_for(db, user, id, :see_progress)
  reports = access.reports(db, viewer)
  hearings = into_hearings(reports.map(filed => placed(db, id, filed)))
  add_up(hearings, viewer.reading.verses)
}

fn add_up(hearings: [Hearing], passage_verses: [Verse]) -> Progress {
  claim result.follows_from(hearings, passage_verses)

  verses = passage_verses.map(verse => scoring.score(verse, hearings))
  slips = verses.map(verse => verse.all_slips())
  prove every i, verse in passage_verses { slips[i] == verse_slips(hearings, verse) } by {
    scoring_rules.verse_has_its_words_slips(verses[i], hearings, verse)
  }

  Progress { verses, to_practice: scoring.pick_verses(slips), hearing_count: hearings.size }
}

// ## From reports to hearings

// Where a hearing comes among the others. Reports that share a place are one hearing. Places
// compare by these fields in turn, so hearings go by their time, and then by which was made first.
pub data Place {
  heard_at: Moment,
  id: Text,  // This is the run-through's, or the separate report's.
  is_run_through: Bool,
}

Place is Ordered

// This is none if there's no id, or its run-through has been deleted.
pub fn place_of_run_through(db: State, reading_id: Str, run_through_id: Text?) -> Place? {
  id = try run_through_id
  run_through = try db.run_throughs.get((reading_id, id))
  Place { heard_at: run_through.heard_at, id, is_run_through: true }
}

pub data Placed { place: Place, opinion: Opinion }

pub fn placed(db: State, reading_id: Str, filed: FiledReport) -> Placed {
  claim identical(result, placed_by_rule(db, reading_id, filed))
  claim if not db.judges_melody(reading_id, filed.author_id) { not result.opinion.judges_melody }

  place = place_of_run_through(db, reading_id, filed.report.run_through_id)
    else Place { heard_at: filed.report.heard_at, id: filed.id, is_run_through: false }

  opinion = Opinion {
    listener: account.name_of(db, filed.author_id),
    marks: filed.report.marks,
    judges_melody: db.counts_toward_melody(reading_id, filed.author_id, filed.report),
  }

  Placed { place, opinion }
}

pub fn into_hearings(reports: [Placed]) -> List<Hearing> {
  claim are_hearings(result, reports)
  claim if every it in reports { it.place == reports[0].place } { result.size <= 1 }

  var opinions = Map<Place, List<Opinion>>()
  for done, report in reports {
    invariant every place: Place {
      so_far = opinions_at(reports[..done], place)
      if opinions.get(place) is some(found) {
        found.size > 0 and found == so_far
      } else {
        so_far.size == 0
      }
    }

    opinions.get_or_insert(report.place, []).push(report.opinion)
  }

  places = opinions.keys().sorted()
  hearings = places.map(place => Hearing { heard_at: place.heard_at, opinions: opinions[place] })
  prove every report in reports { opinions_at(reports, report.place).size > 0 }
  prove every place in places {
    any it in reports { it.place == place }
  }

  prove are_hearings_at(places, hearings, reports)
  hearings
}

// ## What the claims mean

// Just one list fits this: each of the reading's saved reports, once, in the order heard.
spec fn are_all_reports(filed: [FiledReport], db: State, reading_id: Str) -> Bool {
  access.are_in_order(filed)
    and (every it in filed { it.is_saved_in(db, reading_id) })
    and every id: Text {
      if db.reports.has((reading_id, id)) {
        any it in filed { it.id == id }
      }
    }
}

spec fn all_report_on(db: State, reading_id: Str, run_through_id: Str) -> Bool {
  db.run_throughs.has((reading_id, run_through_id)) and every filed: FiledReport {
    if filed.is_saved_in(db, reading_id) { filed.report.run_through_id == run_through_id }
  }
}

// A report is in a run-through until that's deleted. It counts toward melody only if its author
// could judge that then, and still says so.
pub spec fn placed_by_rule(db: State, reading_id: Str, filed: FiledReport) -> Placed {
  FiledReport { id, author_id, report } = filed
  opinion = Opinion {
    listener: db.profiles.row(author_id)?.name else "",
    marks: report.marks,
    judges_melody: report.judged_melody and db.melody_answers.row((reading_id, author_id)) == true,
  }

  own_place = Place { heard_at: report.heard_at, id, is_run_through: false }
  alone = Placed { place: own_place, opinion }
  run_through_id = report.run_through_id else return alone
  run_through = db.run_throughs.row((reading_id, run_through_id)) else return alone
  place = Place { heard_at: run_through.heard_at, id: run_through_id, is_run_through: true }
  Placed { place, opinion }
}

// There's one hearing for each place that has a report, in order, and it has just that place's.
pub spec fn are_hearings(hearings: [Hearing], reports: [Placed]) -> Bool {
  any places: List<Place> { are_hearings_at(places, hearings, reports) }
}

pub spec fn are_hearings_at(places: [Place], hearings: [Hearing], reports: [Placed]) -> Bool {
  places.size == hearings.size
    and (every j in 0..places.size {
      every i in 0..j { places[i] < places[j] }
    })
    and (every report in reports { places.has(report.place) })
    and every i, hearing in hearings {
      hearing.heard_at == places[i].heard_at
        and hearing.opinions.size > 0
        and hearing.opinions == opinions_at(reports, places[i])
    }
}

spec fn opinions_at(reports: [Placed], place: Place) -> [Opinion] {
  reports.filter(it => it.place == place).map(it => it.opinion)
}

spec fn Progress.follows_from(self, hearings: [Hearing], passage_verses: [Verse]) -> Bool {
  @hearing_count == hearings.size
    and @verses.size == passage_verses.size
    and (every i, verse in passage_verses { is_verse_score(@verses[i], hearings, verse) })
    and is_pick(@to_practice, passage_verses.map(verse => verse_slips(hearings, verse)))
}
