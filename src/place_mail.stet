// Tells a volunteer when someone else has changed their place, so that they don't come to the
// flight for nothing.
import error
import json { Json }
import smtp
import time { Date }
import server/jobs
import server/mail
import server/saved_state { Tx }
import ../share/days { long_day }
import ./calendar
import ./mail_settings { Mailer }
import ./state { database, is_sample, State }

// `was_taken_off` is false if they were left waiting, and none in a job from an earlier release.
data Moved { volunteer_id: Text, day: Date, was_taken_off: Bool? = none }

Moved is Json { is_saved = true }

data PlaceMails {}

PlaceMails is jobs.Queue {
  name = "place_mails"
  Value = Moved
}

// This is part of every change, so no mutation can forget it.
pub fn queue(before: State, after: State, edit tx: Tx) {
  for day in before.shifts.all().from(calendar.next_shift(tx.now)).keys() {
    (old_crew, new_crew) = (before.shift(day).crew, after.shift(day).crew)
    for id, place in old_crew.places {
      if new_crew.places.get(id) != place and id != tx.user_id and not is_sample(id) {
        was_taken_off = not new_crew.places.has(id)
        PlaceMails {}.add(edit tx, id, Moved { volunteer_id: id, day, was_taken_off })
      }
    }
  }
}

// Sends until the server stops. account_mail logs what's wrong with the settings.
pub fn send_queued() {
  (mailer, site_url) = (mail_settings.mailer(), mail_settings.site_url()) catch _ { return }
  PlaceMails {}.run_calls(database, :one_peer, job => send(mailer, site_url, job.value))
}

// The place is looked up at each try, since the news may no longer be true.
fn send(mailer: Mailer, site_url: Href, moved: Moved) {
  news = match database.state().shift(moved.day).crew.places.get(moved.volunteer_id) {
    none if moved.was_taken_off != false => "The coordinator has taken you off this shift."
    some(:waiting) if moved.was_taken_off != true =>
      "Your mentor can no longer take you, so you're on the waiting list."
    else => return
  }

  subject = "Your place on {long_day(moved.day)}"
  message = news_mail(mailer, site_url, moved.volunteer_id, moved.day, subject, news) else return
  with mail.Transport = mailer.relay { jobs.require_sent(mail.try_send("", message)) }
}

// A mail to a volunteer about a shift, with a link to it, or none if their account is closed.
pub fn news_mail(
  mailer: Mailer,
  site_url: Href,
  id: Str,
  day: Date,
  subject: Str,
  news: Str,
) -> smtp.Mail? {
  account = try database.members().get(id)
  if account.disabled { return none }
  address = smtp.Address.parse_international(account.name)
    else fail jobs.give_up(error.other("bad address"))
  link: Href = "{site_url}/?day={day}"
  smtp.Mail {
    sender: smtp.Mailbox { name: "", address: mailer.sender },
    to: [smtp.Mailbox { name: "", address }],
    subject,
    text: "{news}\n\nSee the shift at {link}\n",
  }
}
