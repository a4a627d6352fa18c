// Who may see and do what. Queries and mutations get their rows from these functions, and don't
// test the user themselves.
import calls
import server/backend { User }
import ./state { Reading, State }

pub fn own_readings(db: State, user: User) -> List<(Text, Reading)> {
  db.readings.all_with_key(it => it.tutor, user.id).to_list()
}

pub fn reading(db: State, user: User, id: Str) -> Reading {
  if db.readings.get(id) is some(found) and found.tutor_id == user.id { return found }
  fail calls.not_found("That reading has been deleted, or you aren't part of it.")
}
