// The mail that tells someone that they've been invited. It has no secret in it, since only the
// owner of the address can accept.
import calls
import error
import smtp
import time
import server/backend { Tx }
import server/jobs
import server/mail
import ./account
import ./mail_settings { Mailer }
import ./rows { MailCount }
import ./state { database, State }

// Anyone can become a tutor, so without a limit the site could be used to flood a mailbox.
const max_per_day = 40

// A job holds a reading's id and an address, with a space between them.
data Mails {}
Mails is jobs.Queue { name = "invitations" }

pub fn enqueue(edit db: State, edit tx: Tx, reading_id: Str, address: Str) {
  today = time.date(tx.now)
  sent = if db.mail_counts.get(tx.user_id) is some(count) and count.day == today {
    count.sent
  } else {
    0
  }

  if sent >= max_per_day {
    fail calls.invalid("You've sent {max_per_day} invitations today. Send the rest tomorrow.")
  }

  db.mail_counts.put(tx.user_id, MailCount { day: today, sent: sent + 1 })
  Mails {}.add(edit tx, reading_id, "{reading_id} {address}")
}

// Sends them until the server stops. `account_mail.send_links` logs what's wrong with the settings.
pub fn send_all() {
  (mailer, site_url) = (mail_settings.mailer(), mail_settings.site_url()) catch _ { return }
  Mails {}.run_calls(database, :one_peer, job => send(mailer, site_url, job.value))
}

fn send(mailer: Mailer, site_url: Href, job: Str) {
  (reading_id, some(invitee)) = job.cut(' ') else panic("enqueue writes a space")
  text = letter(database.state(), reading_id, invitee, site_url) else return
  address = smtp.Address.parse(invitee) else fail jobs.give_up(error.other("bad address"))
  message = smtp.Mail {
    sender: smtp.Mailbox { name: "", address: mailer.sender },
    to: [smtp.Mailbox { name: "", address }],
    subject: "You're invited to a Torah reading's practice",
    text,
  }

  with mail.Transport = mailer.relay { jobs.require_sent(mail.try_send("", message)) }
}

// This is none if the invitation has been withdrawn or answered meanwhile.
fn letter(db: State, reading_id: Str, invitee: Str, site_url: Href) -> Text? {
  if not db.invitations.has((reading_id, invitee)) { return none }
  reading = try db.readings.get(reading_id)
  tutor = account.name_of(db, reading.tutor_id)
  """
    {tutor} has invited you to join in as {reading.details.student_name} practices her Torah reading.

    To accept, sign in or create an account with this email address:
    {site_url}

    If you didn't expect this email, ignore it.

    """
}
