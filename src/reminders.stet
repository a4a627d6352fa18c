// The flags in the form for a new report, which remind someone of the words that slipped last time.
// They're worked out afresh each time, and nothing saves them. A call is named after its file,
// so this one keeps the name that open pages know it by.
part proofs/flags

import server/backend { User }
import ../share/marks { Kind, Slip, is_on_a_word }
import ../share/passage { Verse }
import ../share/scoring { Hearing }
import ../share/scoring_rules { can_judge, has_say, marked, slipped, slipped_last_time }
import ./access { FiledReport }
import ./progress { Place, Placed }
import ./state { State }

// `before` is as it was asked for, so that the page can tell which choice these are for.
pub data Flags { before: Text?, slips: List<Slip> }

// `before` is the id of the run-through that's chosen in the form. This goes by just the reports
// that the user may see, or a listener would learn what the others marked.
export query list(user: User, db: State, id: Text, before: Text?) -> Flags {
  claim succeeds == (db.readings.has(id) and db.role_of(id, user.id) is not none)

  // The flags are just what slipped last time, by the reports that the user may see.
  claim if succeeds {
    db.readings.row(id) is some(reading) and any filed: List<FiledReport> {
      are_seen_by(filed, db, id, user.id)
        and are_flags(
          result.slips,
          filed.map(it => progress.placed_by_rule(db, id, it)),
          place_by_rule(db, id, before),
          reading.verses,
          db.melody_answers.row((id, user.id)) == true,
        )
    }
  }

  // No flag is made up, or outlives its mark, and a listener's are their own marks.
  claim if succeeds {
    every slip in result.slips {
      any filed: FiledReport {
        filed.is_saved_in(db, id)
          and filed.report.marks.slips.has(slip)
          and (filed.author_id == user.id or db.role_of(id, user.id) is some(:tutor | :student))
      }
    }
  }

  viewer = access.viewer_for(db, user, id, :open)
  reports = access.reports(db, viewer).map(filed => progress.placed(db, id, filed))

  // A run-through that's been deleted is the same as no choice, since the form says so itself.
  chosen = progress.place_of_run_through(db, id, before)
  slips = flags_from(reports, chosen, viewer.reading.verses, db.judges_melody(id, user.id))
  Flags { before, slips }
}

fn flags_from(
  reports: [Placed],
  chosen: Place?,
  verses: [Verse],
  judges_melody: Bool,
) -> List<Slip> {
  claim are_flags(result, reports, chosen, verses, judges_melody)

  earlier = reports.filter(it => if chosen is some(place) { it.place < place } else { true })
  hearings = progress.into_hearings(earlier)
  prove every slip: Slip {
    slipped_last_time(hearings, slip) == is_last_mark(slip, reports, chosen)
  } by {
    last_hearing_has_last_mark(hearings, earlier, slip)
  }

  said = of_kind(:pronunciation, hearings, verses)
  if judges_melody { said + of_kind(:melody, hearings, verses) } else { said }
}

fn of_kind(kind: Kind, hearings: [Hearing], verses: [Verse]) -> List<Slip> {
  claim every slip: Slip {
    result.has(slip)
      == (slip.kind == kind and is_on_a_word(slip, verses) and slipped_last_time(hearings, slip))
  }

  verses.flat_map(verse => scoring.last_slips(verse, hearings, kind))
}

// ## What the claims mean

// A listener sees their own saved reports, and the student and the tutor see all of them.
spec fn are_seen_by(filed: [FiledReport], db: State, reading_id: Str, user_id: Str) -> Bool {
  sees_all = db.role_of(reading_id, user_id) is some(:tutor | :student)
  (every it in filed {
    it.is_saved_in(db, reading_id) and (sees_all or it.author_id == user_id)
  })
    and every id: Text {
      if db.reports.row((reading_id, id)) is some(row) and (sees_all or row.owner == user_id) {
        any it in filed { it.id == id }
      }
    }
}

spec fn place_by_rule(db: State, reading_id: Str, run_through_id: Text?) -> Place? {
  id = run_through_id else return none
  db.run_throughs.row((reading_id, id))
    .map(it => Place { heard_at: it.heard_at, id, is_run_through: true })
}

spec fn are_flags(
  flags: [Slip],
  reports: [Placed],
  chosen: Place?,
  verses: [Verse],
  judges_melody: Bool,
) -> Bool {
  every slip: Slip {
    flags.has(slip)
      == ((slip.kind is :pronunciation or judges_melody)
        and is_on_a_word(slip, verses)
        and is_last_mark(slip, reports, chosen))
  }
}

// Someone marked it before the chosen run-through, and no hearing between the two judged it.
spec fn is_last_mark(slip: Slip, reports: [Placed], chosen: Place?) -> Bool {
  any report in reports {
    is_before(report, chosen)
      and marked(report.opinion, slip.verse, slip.word, slip.kind)
      and every other in reports {
        if is_before(other, chosen) and can_judge(other.opinion, slip.verse, slip.kind) {
          other.place <= report.place
        }
      }
  }
}

spec fn is_before(report: Placed, chosen: Place?) -> Bool {
  place = chosen else return true
  report.place < place
}
