// Who is part of a reading. The tutor invites and removes people here.
import avatar { Avatar }
import widgets/dialog
import widgets/toasts
import ../../src/invitations
import ../../src/people { Invitee, Person }
import ../../src/readings
import ./layout { Field }
import ./reading_layout { ReadingLayout }

view PeopleScreen(id: Text) at "/readings/{id}/people" in ReadingLayout {
  live reading = await Server.readings.one(id)
  live everyone = await Server.people.list(id)
  live may_manage = @reading.allowed.has(:manage)

  <div class="columns">
    <ul class="list wide people" tabindex="-1">
      for person in @everyone.members {
        <PersonRow id={id} person={person} may_manage={@may_manage}/>
      }
      for invitee in @everyone.invited {
        <InviteeRow id={id} invitee={invitee} may_manage={@may_manage}/>
      }
    </ul>
    if @may_manage { <div><InviteForm id={id}/></div> }
  </div>
}

fn describe(person: Person) -> Text {
  ear = if person.judges_melody { "pronunciation and melody" } else { "pronunciation only" }
  match person.role {
    :student => "Student"
    :tutor => "Tutor, {ear}"
    :listener => "Listener, {ear}"
  }
}

view PersonRow(id: Text, person: Person, may_manage: Bool) {
  <li>
    <Avatar name={person.name}/>
    <div>
      <strong>{person.name}</strong>
      <small>"{describe(person)} · {person.email}"</small>
    </div>
    if may_manage and person.role is not :tutor {
      <button
        class="ghost small"
        aria-label="Remove {person.name}"
        on.click={
          detail =
            "They'll no longer see this reading. Any reports that they made will still count."
          if await dialog.confirm(
            "Remove {person.name}?",
            detail: detail,
            accept: "Remove",
            is_destructive: true,
          ) {
            await Server.people.remove(id, person.id)
          }
        }
      >
        "Remove"
      </button>
    }
  </li>
}

view InviteeRow(id: Text, invitee: Invitee, may_manage: Bool) {
  <li>
    <Avatar name={invitee.email}/>
    <div>{invitee.email}<small>"Invited as a {invitee.seat.name}"</small></div>
    if may_manage {
      <button
        class="ghost small"
        aria-label="Withdraw {invitee.email}"
        on.click={await Server.invitations.withdraw(id, invitee.email)}
      >
        "Withdraw"
      </button>
    }
  </li>
}

view InviteForm(id: Text) {
  <form
    class="card"
    on.submit={
      await Server.invitations.send(id, form)
      form.reset()
      toasts.show("The invitation is on its way.", kind: :success)
    }
  >
    <h2>"Invite someone"</h2>
    <Field label="Their email" name="address" type="email" required autocomplete="off"/>
    <label>
      "Their part"
      <select name="seat" value="listener">
        <option value="listener">"Family listener"</option>
        <option value="student">"Student"</option>
      </select>
    </label>
    <small class="muted">
      "A listener sees only their own reports. The student sees everything."
    </small>
    <button class="primary">"Invite"</button>
  </form>
}
