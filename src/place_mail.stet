// Tells a volunteer when someone else has changed their place, so that they don't come to the
// flight for nothing.
import json { Json }
import time { Date }
import server/jobs
import server/saved_state { Tx }
import ../share/days { long_day }
import ./calendar
import ./mail_settings { Mailer }
import ./shift_mail
import ./state { database, is_sample, State }

// `was_taken_off` is false if they were left waiting, and none in a job from an earlier release.
data Moved { volunteer_id: Text, day: Date, was_taken_off: Bool? = none }

Moved is Json { is_saved = true }

data PlaceMails {}

PlaceMails is jobs.Queue {
  name = "place_mails"
  Value = Moved
}

// This is part of every change, so no mutation can forget it.
pub fn queue(before: State, after: State, edit tx: Tx) {
  for day in before.shifts.all().from(calendar.next_shift(tx.now)).keys() {
    (old_crew, new_crew) = (before.shift(day).crew, after.shift(day).crew)
    for id, place in old_crew.places {
      if new_crew.places.get(id) != place and id != tx.user_id and not is_sample(id) {
        was_taken_off = not new_crew.places.has(id)
        PlaceMails {}.add(edit tx, id, Moved { volunteer_id: id, day, was_taken_off })
      }
    }
  }
}

// Sends until the server stops. account_mail logs what's wrong with the settings.
pub fn send_queued() {
  (mailer, site_url) = (mail_settings.mailer(), mail_settings.site_url()) catch _ { return }
  PlaceMails {}.run_calls(
    database,
    :one_peer,
    job => send(mailer, site_url, job.value),
    options: shift_mail.options,
  )
}

fn send(mailer: Mailer, site_url: Href, moved: Moved) {
  subject = "Your place on {long_day(moved.day)}"
  shift_mail.send(
    mailer,
    site_url,
    moved.volunteer_id,
    moved.day,
    subject,
    () => current_news(moved),
  )
}

// Gives none if that's no longer where they stand.
fn current_news(moved: Moved) -> Text? {
  match database.state().shift(moved.day).crew.places.get(moved.volunteer_id) {
    none if moved.was_taken_off != false => "The coordinator has taken you off this shift."
    some(:waiting) if moved.was_taken_off != true =>
      "Your mentor can no longer take you, so you're on the waiting list."
    else => none
  }
}
