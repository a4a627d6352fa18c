// Who is part of a reading.
import server/backend { User }
import ./access
import ./account
import ./rows { Seat }
import ./state { Role, State }

pub data Person { key id: Text, name: Text, email: Text, role: Role, judges_melody: Bool }
pub data Invitee { key email: Text, seat: Seat }
pub data People { members: List<Person>, invited: List<Invitee> }

export query list(user: User, db: State, id: Text) -> People {
  viewer = access.viewer_for(db, user, id, :see_progress)
  var ids = db.members.all().under(id).keys().map(key => key.1)
  ids.push(viewer.reading.tutor_id)
  members = ids.filter_map(person_id => Person {
    id: person_id,
    name: account.name_of(db, person_id),
    email: db.email_of(person_id),
    role: try db.role_of(id, person_id),
    judges_melody: db.judges_melody(id, person_id),
  })

  People {
    members: members.sorted_by(person => (Int(person.role), person.name[..])),
    invited: db.invitations.all()
      .under(id)
      .map(row => Invitee { email: row.key().1, seat: row.value() }),
  }
}

export mutation remove(user: User, edit db: State, id: Text, person_id: Text) {
  _ = access.viewer_for(db, user, id, :manage)
  db.members.remove((id, person_id))
}

export mutation leave(user: User, edit db: State, id: Text) {
  _ = access.viewer_for(db, user, id, :leave)
  db.members.remove((id, user.id))
}

export mutation set_judges_melody(user: User, edit db: State, id: Text, judges_melody: Bool) {
  _ = access.viewer_for(db, user, id, :report)
  db.melody_answers.put((id, user.id), judges_melody)
}
