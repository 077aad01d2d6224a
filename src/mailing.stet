// Hands mail to the relay. account_mail.stet and case_mail.stet say what's sent, and to whom.
import calls
import error
import smtp
import server/jobs
import server/mail
import ./mail_settings { Mailer }
import ./state { database }

pub fn read_settings() -> (Mailer, Href) { (mail_settings.mailer(), mail_settings.site_url()) }

// Keeps someone from waiting for a mail that can't come.
pub fn check_can_send() {
  _ = read_settings() catch _ { fail calls.forbidden("This site can't send email yet.") }
}

pub data Letter { to: Text, subject: Text, text: Text }

// Sends a letter for each of a queue's jobs, unless `write` gives none, until the server stops.
// `account_mail.send_links` logs what's wrong with the settings.
pub fn send_queued<Q: jobs.Queue>(queue: Q, write: concurrent fn(Href, Q.Value) -> Letter?) {
  (mailer, site_url) = read_settings() catch _ { return }
  queue.run_calls(database, :one_peer, job => {
    Letter { to, subject, text } = write(site_url, job.value) else return
    address =
      smtp.Address.parse_international(to) else fail jobs.give_up(error.other("bad address"))
    send(mailer, address, subject, text, sender_name: "Outage Desk", key: job.idempotency_key)
  })
}

// Call this from a job, which is tried again if it fails. A mailbox hides a second mail that has
// the same `key`, so only give one if every try sends the same words.
pub fn send(
  mailer: Mailer,
  address: smtp.Address,
  subject: Str,
  text: Str,
  sender_name: Str = "",
  key: Str = "",
) {
  message = smtp.Mail {
    sender: smtp.Mailbox { name: sender_name, address: mailer.sender },
    to: [smtp.Mailbox { name: "", address }],
    subject,
    text,
  }

  jobs.require_sent(mail.try_send_smtp(mailer.relay, key, message))
}
