// Tells a keeper that they've been asked to move, once they could.
import json { Json }
import time { Date }
import server/jobs
import server/saved_state { Tx }
import ../share/days { long_day }
import ../share/wording { place_name, run_name }
import ./mail_settings { Mailer }
import ./planning
import ./shift_mail
import ./state { database }

data Asked { volunteer_id: Text, day: Date, request_id: Text }

Asked is Json { is_saved = true }

data RequestMails {}

RequestMails is jobs.Queue {
  name = "request_mails"
  Value = Asked
}

pub fn queue(edit tx: Tx, volunteer_id: Str, day: Date, request_id: Str) {
  RequestMails {}.add(edit tx, volunteer_id, Asked { volunteer_id, day, request_id })
}

// Sends until the server stops. account_mail logs what's wrong with the settings.
pub fn send_queued() {
  (mailer, site_url) = (mail_settings.mailer(), mail_settings.site_url()) catch _ { return }
  RequestMails {}.run_calls(
    database,
    :one_peer,
    job => send(mailer, site_url, job.value),
    options: shift_mail.options,
  )
}

fn send(mailer: Mailer, site_url: Href, asked: Asked) {
  subject = "Could you move on {long_day(asked.day)}?"
  shift_mail.send(
    mailer,
    site_url,
    asked.volunteer_id,
    asked.day,
    subject,
    () => current_news(asked),
  )
}

// Gives none if the request has ended.
fn current_news(asked: Asked) -> Text? {
  (db, day, now) = (database.state(), asked.day, Clock.now())
  rank = try database.members().get(asked.volunteer_id)?.role
  plan = planning.plan_on(db, day, now)
  request = try planning.request_of(db, asked.volunteer_id, rank, day, now, plan)
  if request.id != asked.request_id { return none }

  (from, to) = (run_name(request.move.from), place_name(request.move.to))
  news = "{request.asker} asks you to move from {from} to {to}. Nothing changes unless you accept."
  phone = request.asker_phone else return news
  "{news} You can ring {request.asker} on {phone}."
}
