// Sends a volunteer news of a shift, which has to be true when the relay takes it.
import error
import smtp
import time { Date }
import server/jobs
import server/mail
import ./calendar
import ./mail_settings { Mailer }
import ./state { database }

// For the queues that call `send`. However long an outage lasts, a job ends with its shift.
pub const options = jobs.Options { give_up: :not_ever }

// `current_news` gives none if there's nothing to tell any more. A relay may be slow to answer, so
// it's asked again just before the relay takes the mail. If that's out of date, the job starts
// over.
pub fn send(
  mailer: Mailer,
  site_url: Href,
  id: Str,
  day: Date,
  subject: Str,
  current_news: fn() -> Text?,
) {
  (address, news) = address_and_news(id, day, current_news) else return
  to = smtp.Address.parse_international(address) else fail jobs.give_up(error.other("bad address"))
  link: Href = "{site_url}/?day={day}"
  message = smtp.Mail {
    sender: smtp.Mailbox { name: "", address: mailer.sender },
    to: [smtp.Mailbox { name: "", address: to }],
    subject,
    text: "{news}\n\nSee the shift at {link}\n",
  }

  verdict = mail.try_send_smtp_if(mailer.relay, "", message, confirm: () => {
    address_and_news(id, day, current_news) == (address, news)
  })

  // With `options`, `require_sent` would try again even if the relay has refused it for good.
  if verdict is :give_up(refusal, _) { fail jobs.give_up(refusal) }
  jobs.require_sent(verdict)
}

// Gives none once the account is closed or the shift has ended.
fn address_and_news(id: Str, day: Date, current_news: fn() -> Text?) -> (Text, Text)? {
  account = try database.members().get(id)
  if account.disabled or calendar.timing(day, Clock.now()) is :ended { return none }
  (account.name, try current_news())
}
