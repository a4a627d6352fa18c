// Who may see and do what. Queries and mutations get their rows from these functions, and don't
// test the user themselves.
import server/backend { User }
import ./state { Reading, State }

pub fn own_readings(db: State, user: User) -> List<(Text, Reading)> {
  db.readings.all_with_key(it => it.tutor, user.id).to_list()
}
