// A tutor invites an email address, and whoever has shown that it's theirs can accept. Inviting
// gives the same answer whether or not the address has an account.
import calls { Seen }
import email { Email }
import server/backend { Tx, User }
import ./access
import ./account
import ./invitation_mail
import ./rows { Seat }
import ./state { State }

pub data Invitation {
  key reading_id: Text,
  student_name: Text,
  title: Text,
  tutor_name: Text,
  seat: Seat,
}

fn shown(db: State, reading_id: Str, seat: Seat) -> Invitation {
  reading = db.readings.get(reading_id) else panic("a reading's invitations go when it does")
  Invitation {
    reading_id,
    student_name: reading.details.student_name,
    title: reading.details.title,
    tutor_name: account.name_of(db, reading.tutor_id),
    seat,
  }
}

export query mine(user: User, db: State) -> List<Invitation> {
  access.own_invitations(db, user).map(((key, seat)) => shown(db, key.0, seat))
}

export mutation send(
  user: User,
  edit db: State,
  edit tx: Tx,
  id: Text,
  address: Email,
  seat: Seat,
) {
  viewer = access.viewer_for(db, user, id, :manage)
  invitee: Text = "{address}"
  check_has_room(db, viewer, invitee, seat)
  db.invitations.put((id, invitee), seat)
  invitation_mail.enqueue(edit db, edit tx, id, invitee)
}

fn check_has_room(db: State, viewer: access.Viewer, invitee: Str, seat: Seat) {
  members = db.members.all().under(viewer.reading_id).to_list()
  is_tutor = db.email_of(viewer.reading.tutor_id) == invitee
  if is_tutor or members.any(((key, _)) => db.email_of(key.1) == invitee) {
    fail calls.invalid("They're already part of this reading.", field: "address")
  }

  invited = db.invitations.all().under(viewer.reading_id).to_list()
  has_student = (members + invited).any(((key, taken)) => taken is :student and key.1 != invitee)
  if seat is :student and has_student {
    fail calls.invalid(
      "This reading already has its student. Remove her, or withdraw her invitation, first."
    )
  }
}

export mutation withdraw(user: User, edit db: State, id: Text, address: Text) {
  _ = access.viewer_for(db, user, id, :manage)

  // Saying nothing would let the tutor believe that someone who has just joined was kept out.
  if not db.invitations.has((id, address)) {
    fail calls.not_found(
      "That invitation is no longer open. If they've joined, you can remove them."
    )
  }

  db.invitations.remove((id, address))
}

export mutation accept(
  user: User,
  edit db: State,
  seen: Seen<Invitation>,
  judges_melody: Bool = false,
) {
  id = seen.value.reading_id
  seat = access.own_invitation(db, user, id)
  seen.check_unchanged(shown(db, id, seat))
  db.invitations.remove((id, db.email_of(user.id)))
  db.members.put((id, user.id), seat)
  if seat is :listener { db.melody_answers.put((id, user.id), judges_melody) }
}

export mutation decline(user: User, edit db: State, id: Text) {
  _ = access.own_invitation(db, user, id)
  db.invitations.remove((id, db.email_of(user.id)))
}
