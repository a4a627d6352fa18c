// The mail that tells someone that they've been invited. It has no secret in it, since only the
// owner of the address can accept.
import calls
import error
import smtp
import time
import server/backend { Tx }
import server/jobs
import ./account
import ./mailing { Outbox }
import ./rows { MailCount }
import ./state { database, State }

// Anyone can become a tutor, so without a limit the site could be used to flood a mailbox.
const max_per_day = 40

// A job holds a reading's id and an address, with a space between them.
data Mails {}
Mails is jobs.Queue { name = "invitations" }

pub fn enqueue(edit db: State, edit tx: Tx, reading_id: Str, address: Str) {
  today = time.date(tx.now)
  sent = if db.mail_counts.get(tx.user_id) is some(count) and count.day == today {
    count.sent
  } else {
    0
  }

  if sent >= max_per_day {
    fail calls.invalid("You've sent {max_per_day} invitations today. Send the rest tomorrow.")
  }

  db.mail_counts.put(tx.user_id, MailCount { day: today, sent: sent + 1 })
  Mails {}.add(edit tx, reading_id, "{reading_id} {address}")
}

// Sends them until the server stops. `account_mail.send_links` logs what's wrong with the settings.
pub fn send_all() {
  outbox = mailing.outbox() catch _ { return }
  Mails {}.run_calls(database, :one_peer, job => send(outbox, job.value))
}

fn send(outbox: Outbox, job: Str) {
  (reading_id, some(invitee)) = job.cut(' ') else panic("enqueue writes a space")
  text = letter(database.state(), reading_id, invitee, outbox.site_url) else return
  address = smtp.Address.parse(invitee) else fail jobs.give_up(error.other("bad address"))
  outbox.send(address, "You're invited to a Torah reading's practice", text)
}

// This is none if the invitation has been withdrawn or answered meanwhile.
fn letter(db: State, reading_id: Str, invitee: Str, site_url: Href) -> Text? {
  if not db.invitations.has((reading_id, invitee)) { return none }
  reading = try db.readings.get(reading_id)
  tutor = account.name_of(db, reading.tutor_id)
  """
    {tutor} has invited you to join in as {reading.details.student_name} practices her Torah reading.

    To accept, sign in or create an account with this email address:
    {site_url}

    If you didn't expect this email, ignore it.

    """
}
