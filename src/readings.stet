// Starting a reading, and what everyone in it may see of it.
import calls
import server/backend { Tx, User }
import ../share/passage { Verse }
import ./access
import ./account
import ./state { Reading, State }

pub type Details = state.Details
pub type PassageText = Text where it.size <= 200_000, "That passage is too long."

pub data ListedReading { key id: Text, details: Details }

export query mine(user: User, db: State) -> List<ListedReading> {
  access.own_readings(db, user)
    .map(((id, reading)) => ListedReading { id, details: reading.details })
}

pub data OpenReading { details: Details, tutor_name: Text, verses: List<Verse> }

export query one(user: User, db: State, id: Text) -> OpenReading {
  Reading { tutor_id, details, verses } = access.reading(db, user, id)
  OpenReading { details, tutor_name: account.name_of(db, tutor_id), verses }
}

export mutation start(
  user: User,
  edit db: State,
  edit tx: Tx,
  details: Details,
  text: PassageText,
) -> Text {
  id = tx.new_id()
  db.readings.insert(id, Reading { tutor_id: user.id, details, verses: verses_in(text) })
  id
}

fn verses_in(text: Str) -> List<Verse> {
  passage.parse(text) catch problem { fail calls.invalid(problem.reason, field: "text") }
}
