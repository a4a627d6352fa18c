// Starting, correcting and deleting a reading, and what everyone in it may see of it.
import calls { Edit }
import server/backend { Tx, User }
import server/private_rows { Private }
import ../share/passage { Verse }
import ./access { Action, Viewer }
import ./account
import ./change_rules { covers, is_unheard }
import ./passage_edits { keeps_shape, with_moved_words }
import ./rows { Details, Reading, Report }
import ./state { Role, State }

pub data ListedReading { key id: Text, details: Details, role: Role, allowed: List<Action> }

export query mine(user: User, db: State) -> List<ListedReading> {
  access.own_reading_ids(db, user).map(id => {
    viewer = access.viewer_for(db, user, id, :open)
    ListedReading {
      id,
      details: viewer.reading.details,
      role: viewer.role,
      allowed: viewer.allowed(),
    }
  })
}

// What someone's marks depend on. If it changes while they're marking, they're asked to look again.
pub data Basis { revision: Int, judges_melody: Bool }

pub fn basis_for(db: State, user: User, viewer: Viewer) -> Basis {
  Basis {
    revision: viewer.reading.revision,
    judges_melody: db.judges_melody(viewer.reading_id, user.id),
  }
}

pub data OpenReading {
  details: Details,
  tutor_name: Text,
  verses: List<Verse>,
  allowed: List<Action>,
  basis: Basis,
}

export query one(user: User, db: State, id: Text) -> OpenReading {
  viewer = access.viewer_for(db, user, id, :open)
  OpenReading {
    details: viewer.reading.details,
    tutor_name: account.name_of(db, viewer.reading.tutor_id),
    verses: viewer.reading.verses,
    allowed: viewer.allowed(),
    basis: basis_for(db, user, viewer),
  }
}

// What a tutor fills in.
pub data Setup { details: Details, passage: Text }

fn setup_of(reading: Reading) -> Setup {
  Setup { details: reading.details, passage: passage.as_text(reading.verses) }
}

fn verses_in(entered: Setup) -> List<Verse> {
  passage.parse(entered.passage) catch problem {
    fail calls.invalid(problem.reason, field: "passage")
  }
}

export mutation start(user: User, edit db: State, edit tx: Tx, entered: Setup) -> Text {
  id = tx.new_id()
  db.readings.insert(id, Reading {
    tutor_id: user.id,
    details: entered.details,
    verses: verses_in(entered),
  })

  db.melody_answers.put((id, user.id), true)
  id
}

export query setup(user: User, db: State, id: Text) -> Setup {
  setup_of(access.viewer_for(db, user, id, :manage).reading)
}

export mutation update(user: User, edit db: State, id: Text, change: Edit<Setup>) -> Setup {
  viewer = access.viewer_for(db, user, id, :manage)
  saved = viewer.reading
  entered = change.over(setup_of(saved))
  verses = verses_in(entered)
  check_marks_stay(db, viewer, verses)
  revision = if verses == saved.verses { saved.revision } else { saved.revision + 1 }
  updated = Reading { tutor_id: saved.tutor_id, details: entered.details, verses, revision }
  db.readings.put(id, updated)
  drop_gone_verses(edit db.run_throughs, id, verses)
  setup_of(updated)
}

// This is saved, so that a later verse with the same number isn't taken for one that she chanted.
fn drop_gone_verses(edit saved: state.RunThroughs, id: Str, verses: [Verse]) {
  spec earlier = old saved
  claim every key: (Text, Text) {
    saved.row(key) == earlier.row(key)
      or (key.0 == id and earlier.row(key) is some(was) and saved.row(key) == was.within(verses))
  }

  for (key, was) in saved.all().under(id).to_list() {
    invariant every other: (Text, Text) {
      saved.row(other) == earlier.row(other)
        or (other.0 == id
          and earlier.row(other) is some(it)
          and saved.row(other) == it.within(verses))
    }

    now = was.within(verses)
    if now != was { saved.put(key, now) }
  }
}

fn check_marks_stay(db: State, viewer: Viewer, new_verses: [Verse]) {
  claim if succeeds and viewer.role is :tutor {
    every verse in viewer.reading.verses {
      keeps_shape(viewer.reading.verses, new_verses, verse.number)
        or is_unheard(db, viewer.reading_id, verse.number)
    }
  }

  reports = access.reports(db, viewer)
  heard = Set.of(reports.flat_map(filed => filed.report.marks.verses))
  prove every filed in reports {
    every number in filed.report.marks.verses { heard.has(number) }
  }

  prove every id: Text {
    if viewer.role is :tutor and db.reports.row((viewer.reading_id, id)) is some(stored) {
      any it in reports { it.id == id and stored == Private(it.author_id, it.report) }
    }
  }

  prove every id: Text {
    if viewer.role is :tutor and db.reports.row((viewer.reading_id, id)) is some(stored) {
      every number: Text {
        if covers(stored, number) { heard.has(number) }
      }
    }
  }

  old_verses = viewer.reading.verses
  for verse in old_verses {
    if heard.has(verse.number) and not keeps_shape(old_verses, new_verses, verse.number) {
      words = verse.words.size.with_noun("word", "words")
      fail calls.invalid(
        "Verse {verse.number} has been reported on, so it has to keep its number and its {words}.",
        field: "passage",
      )
    }
  }

  moved = with_moved_words(old_verses, new_verses)
  if moved.first_where(number => heard.has(number)) is some(number) {
    fail calls.invalid(
      "Verse {number} has been reported on, so its words can't move. If you're only respelling them, save one at a time.",
      field: "passage",
    )
  }
}

export mutation delete(user: User, edit db: State, id: Text) {
  _ = access.viewer_for(db, user, id, :manage)
  _ = db.reports.remove_range(:under(id))
  _ = db.run_throughs.remove_range(:under(id))
  _ = db.melody_answers.remove_range(:under(id))
  _ = db.invitations.remove_range(:under(id))
  _ = db.members.remove_range(:under(id))
  db.readings.remove(id)
}
