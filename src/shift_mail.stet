// Sends a volunteer news of a shift, which has to be true when the relay takes it.
import error
import smtp
import time { Date }
import server/jobs
import server/mail
import ./mail_settings { Mailer }
import ./state { database }

// `current_news` gives none if there's nothing to tell any more. A relay may be slow to answer, so
// it's asked again just before the relay takes the mail. If that's out of date, the job starts
// over.
pub fn send(
  mailer: Mailer,
  site_url: Href,
  id: Str,
  day: Date,
  subject: Str,
  current_news: fn() -> Text?,
) {
  (address, news) = address_and_news(id, current_news) else return
  to = smtp.Address.parse_international(address) else fail jobs.give_up(error.other("bad address"))
  link: Href = "{site_url}/?day={day}"
  message = smtp.Mail {
    sender: smtp.Mailbox { name: "", address: mailer.sender },
    to: [smtp.Mailbox { name: "", address: to }],
    subject,
    text: "{news}\n\nSee the shift at {link}\n",
  }

  verdict = mail.try_send_smtp_if(mailer.relay, "", message, confirm: () => {
    address_and_news(id, current_news) == (address, news)
  })

  jobs.require_sent(verdict)
}

// A closed account is told nothing.
fn address_and_news(id: Str, current_news: fn() -> Text?) -> (Text, Text)? {
  account = try database.members().get(id)
  if account.disabled { return none }
  (account.name, try current_news())
}
