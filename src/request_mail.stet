// Tells a keeper that they've been asked to move, once they could.
import json { Json }
import time { Date }
import server/jobs
import server/saved_state { Tx }
import ../share/days { long_day }
import ../share/wording { place_name, run_name }
import ./planning { OwnRequest }
import ./shift_mail { Letter }
import ./state { database }

data Asked { volunteer_id: Text, day: Date, request_id: Text }

Asked is Json { is_saved = true }

data RequestMails {}

RequestMails is jobs.Queue {
  name = "request_mails"
  Value = Asked
}

pub fn queue(edit tx: Tx, volunteer_id: Str, day: Date, request_id: Str) {
  RequestMails {}.add(edit tx, volunteer_id, Asked { volunteer_id, day, request_id })
}

pub fn send_queued() { shift_mail.send_queued(RequestMails {}, current_letter) }

// Gives none if the request has ended.
fn current_letter(asked: Asked) -> Letter? {
  (db, day, now) = (database.state(), asked.day, Clock.now())
  rank = try database.members().get(asked.volunteer_id)?.role
  plan = planning.plan_on(db, day, now)
  request = try planning.request_of(db, asked.volunteer_id, rank, day, now, plan)
  if request.id != asked.request_id { return none }
  subject = "Could you move on {long_day(day)}?"
  Letter { reader_id: asked.volunteer_id, day, subject, news: news_of(request) }
}

fn news_of(request: OwnRequest) -> Text {
  (from, to) = (run_name(request.move.from), place_name(request.move.to))
  news = "{request.asker} asks you to move from {from} to {to}. Nothing changes unless you accept."
  phone = request.asker_phone else return news
  "{news} You can ring {request.asker} on {phone}."
}
