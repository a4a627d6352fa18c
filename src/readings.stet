// Starting a reading, and what everyone in it may see of it.
import server/backend { Tx, User }
import ./access
import ./state { Reading, State }

pub type Details = state.Details

pub data ListedReading { key id: Text, details: Details }

export query mine(user: User, db: State) -> List<ListedReading> {
  access.own_readings(db, user)
    .map(((id, reading)) => ListedReading { id, details: reading.details })
}

export mutation start(user: User, edit db: State, edit tx: Tx, details: Details) -> Text {
  id = tx.new_id()
  db.readings.insert(id, Reading { tutor_id: user.id, details })
  id
}
