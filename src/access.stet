// Who may see and do what. Queries and mutations get their rows from these functions, and don't
// test the user themselves.
import calls
import server/backend { User }
import ./rows { Reading, Seat }
import ./state { Role, State }

pub type Action = open | manage | report | see_progress | leave

// Gives the reason that someone may not, or none if they may. The first row that matches wins.
table refusal(action: Action, role: Role) -> Str? {
  :open         | _         => none
  :manage       | :tutor    => none
  :manage       | _         => "Only the tutor can do that."
  :report       | :student  => "Reports come from the people who hear you."
  :report       | _         => none
  :see_progress | :listener => "Only the student and the tutor can see that."
  :see_progress | _         => none
  :leave        | :tutor    => "A tutor can't leave a reading, but can delete it."
  :leave        | _         => none
}

// Someone who is part of a reading. Only `viewer` makes one, so an export can't skip the check.
pub check Viewer {
  user_id: Text,
  pub readonly role: Role,
  pub readonly reading_id: Text,
  pub readonly reading: Reading,
}

// A stranger gets the same answer whether or not the reading exists.
pub fn viewer(db: State, user: User, reading_id: Str, action: Action) -> Viewer {
  claim if succeeds {
    result.user_id == user.id and result.reading_id == reading_id
  }

  claim if succeeds { db.role_of(reading_id, user.id) == result.role }

  reading = db.readings.get(reading_id) else fail calls.not_found(no_such_reading)
  role = db.role_of(reading_id, user.id) else fail calls.not_found(no_such_reading)
  if refusal(action, role) is some(reason) { fail calls.forbidden(reason) }
  Viewer { user_id: user.id, role, reading_id, reading }
}

const no_such_reading = "That reading has been deleted, or you aren't part of it."

// The page offers only these, so it never has to test a role.
pub fn Viewer.allowed(self) -> List<Action> {
  Action.all.filter(action => refusal(action, @role) is none)
}

pub fn own_reading_ids(db: State, user: User) -> List<Text> {
  tutored = db.readings.all_with_key(it => it.tutor, user.id).keys()
  joined = db.members.all_with_key(it => it.user, user.id).keys().map(key => key.0)
  tutored + joined
}

// The invitations to the user's own address, by their keys.
pub fn own_invitations(db: State, user: User) -> List<((Text, Text), Seat)> {
  db.invitations.all_with_key(it => it.email, db.email_of(user.id)).to_list()
}

pub fn own_invitation(db: State, user: User, reading_id: Str) -> Seat {
  db.invitations.get((reading_id, db.email_of(user.id)))
    else fail calls.not_found("That invitation has been withdrawn, or already answered.")
}
