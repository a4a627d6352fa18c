// The readings that someone is part of, and those that they're invited to.
import calls
import icons { Icon }
import ../../src/invitations { Invitation }
import ../../src/readings { ListedReading }
import ./layout { Shell }
import ./service_date { ServiceDate }

view Home() at "/" in Shell {
  live mine = await Server.readings.mine()
  live invited = await Server.invitations.mine()

  <header>
    <h1>"Your readings"</h1>
    <a class="button" href="/new"><Icon name={icons.plus}/>"Start a reading"</a>
  </header>
  for invitation in @invited { <InvitationCard invitation={invitation}/> }
  if @mine.is_empty() and @invited.is_empty() {
    <div class="empty">
      <Icon name={icons.book_open_text}/>
      <p>"If you're a tutor, start a reading and paste in your student's passage."</p>
      <p>
        "If you're a student or a relative, ask the tutor to invite the address that you signed in with. The invitation will appear here."
      </p>
    </div>
  }
  <div class="reading-cards">
    for reading in @mine { <ReadingCard reading={reading}/> }
  </div>
}

view ReadingCard(reading: ListedReading) {
  live address: Href = if reading.allowed.has(:see_progress) {
    "/readings/{reading.id}/progress"
  } else {
    "/readings/{reading.id}"
  }

  <a class="card reading-card" href={@address}>
    <h2>{reading.details.student_name}</h2>
    <p><bdi>{reading.details.title}</bdi></p>
    <p class="muted">
      if reading.details.service_date is some(date) { <ServiceDate date={date}/> }
    </p>
    <span class="badge primary">
      match reading.role {
        :tutor => "You're the tutor"
        :student => "You're chanting"
        :listener => "You're listening"
      }
    </span>
  </a>
}

view InvitationCard(invitation: Invitation) {
  live decision = calls.deciding_on(invitation)

  <form class="card invitation" on.submit={await Server.invitations.accept(@decision.seen, form)}>
    <h2>
      match invitation.seat {
        :student => "{invitation.tutor_name} invites you to practice {invitation.title}"
        :listener => "{invitation.tutor_name} invites you to hear {invitation.student_name} practice {invitation.title}"
      }
    </h2>
    if invitation.seat is :listener {
      <fieldset name="judges_melody">
        <legend>"Can you tell when the melody is wrong?"</legend>
        <label>
          <input type="radio" name="judges_melody" value="true" required/>"Yes, I know the trope"
        </label>
        <label>
          <input type="radio" name="judges_melody" value="false" required/>
          "No, I'll mark pronunciation only"
        </label>
      </fieldset>
    }
    <div class="row">
      <button class="primary">"Accept"</button>
      <button
        type="button"
        class="ghost"
        on.click={await Server.invitations.decline(invitation.reading_id)}
      >
        "Decline"
      </button>
    </div>
  </form>
}
