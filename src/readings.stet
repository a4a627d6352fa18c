// Starting a reading, and what everyone in it may see of it.
import calls
import server/backend { Tx, User }
import ../share/passage { Verse }
import ./access { Action, Viewer }
import ./account
import ./rows { Details, Reading }
import ./state { Role, State }

pub type PassageText = Text where it.size <= 200_000, "That passage is too long."

pub data ListedReading { key id: Text, details: Details, role: Role, allowed: List<Action> }

export query mine(user: User, db: State) -> List<ListedReading> {
  access.own_reading_ids(db, user).map(id => {
    viewer = access.viewer_for(db, user, id, :open)
    ListedReading {
      id,
      details: viewer.reading.details,
      role: viewer.role,
      allowed: viewer.allowed(),
    }
  })
}

// What someone's marks depend on. If it changes while they're marking, they're asked to look again.
pub data Basis { revision: Int, judges_melody: Bool }

pub fn basis_for(db: State, user: User, viewer: Viewer) -> Basis {
  Basis {
    revision: viewer.reading.revision,
    judges_melody: db.judges_melody(viewer.reading_id, user.id),
  }
}

pub data OpenReading {
  details: Details,
  tutor_name: Text,
  verses: List<Verse>,
  allowed: List<Action>,
  basis: Basis,
}

export query one(user: User, db: State, id: Text) -> OpenReading {
  viewer = access.viewer_for(db, user, id, :open)
  OpenReading {
    details: viewer.reading.details,
    tutor_name: account.name_of(db, viewer.reading.tutor_id),
    verses: viewer.reading.verses,
    allowed: viewer.allowed(),
    basis: basis_for(db, user, viewer),
  }
}

export mutation start(
  user: User,
  edit db: State,
  edit tx: Tx,
  details: Details,
  text: PassageText,
) -> Text {
  id = tx.new_id()
  db.readings.insert(id, Reading { tutor_id: user.id, details, verses: verses_in(text) })
  db.melody_answers.put((id, user.id), true)
  id
}

fn verses_in(text: Str) -> List<Verse> {
  passage.parse(text) catch problem { fail calls.invalid(problem.reason, field: "text") }
}
