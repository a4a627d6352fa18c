// Sends the app's mail, as mail_settings.stet says to.
import smtp
import server/jobs
import server/mail
import ./mail_settings { Mailer }

// A link in a mail begins with `site_url`.
pub type Outbox { pub readonly mailer: Mailer, pub readonly site_url: Href }

// Fails if a setting is missing or wrong, with a message that names it.
pub fn outbox() -> Outbox {
  Outbox { mailer: mail_settings.mailer(), site_url: mail_settings.site_url() }
}

// Call this from a job, which is run again later if it fails.
pub fn Outbox.send(self, address: smtp.Address, subject: Str, text: Str) {
  message = smtp.Mail {
    sender: smtp.Mailbox { name: "", address: @mailer.sender },
    to: [smtp.Mailbox { name: "", address }],
    subject,
    text,
  }

  with mail.Transport = @mailer.relay { jobs.require_sent(mail.try_send("", message)) }
}
