// Sends a volunteer news of a shift, which has to be true when the relay takes it.
import error
import smtp
import time { Date }
import server/jobs
import server/mail
import ./calendar
import ./mail_settings { Mailer }
import ./state { database }

pub data Letter { reader_id: Text, day: Date, subject: Text, news: Text }

// Sends a queue's mail until the server stops. `current_letter` gives none if a job has nothing to
// tell any more. account_mail logs what's wrong with the settings.
pub fn send_queued<Q: jobs.Queue>(queue: Q, current_letter: concurrent fn(Q.Value) -> Letter?) {
  (mailer, site_url) = (mail_settings.mailer(), mail_settings.site_url()) catch _ { return }
  queue.run_calls(
    database,
    :one_peer,
    job => send(mailer, site_url, () => addressed(try current_letter(job.value))),
    // However long an outage lasts, a job ends with its shift.
    options: jobs.Options { give_up: :not_ever },
  )
}

// A relay may be slow to answer, so this looks again just before the relay takes the mail. If
// that's out of date, the job starts over.
fn send(mailer: Mailer, site_url: Href, current: fn() -> (Text, Letter)?) {
  (address, letter) = current() else return
  to = smtp.Address.parse_international(address) else fail jobs.give_up(error.other("bad address"))
  link: Href = "{site_url}/?day={letter.day}"
  message = smtp.Mail {
    sender: smtp.Mailbox { name: "", address: mailer.sender },
    to: [smtp.Mailbox { name: "", address: to }],
    subject: letter.subject,
    text: "{letter.news}\n\nSee the shift at {link}\n",
  }

  verdict =
    mail.try_send_smtp_if(mailer.relay, "", message, confirm: () => current() == (address, letter))

  // As the queue never gives up, `require_sent` would try again even if the relay has refused it
  // for good.
  if verdict is :give_up(refusal, _) { fail jobs.give_up(refusal) }
  jobs.require_sent(verdict)
}

// Adds the reader's address, or gives none once their account is closed or the shift has ended.
fn addressed(letter: Letter) -> (Text, Letter)? {
  account = try database.members().get(letter.reader_id)
  if account.disabled or calendar.timing(letter.day, Clock.now()) is :ended { return none }
  (account.name, letter)
}
