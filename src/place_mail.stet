// Tells a volunteer when someone else has changed their place, so that they don't come to the
// flight for nothing.
import json { Json }
import time { Date }
import server/jobs
import server/saved_state { Tx }
import ../share/days { long_day }
import ../share/place { Place }
import ./calendar
import ./shift_mail { Letter }
import ./state { database, is_sample, State }

// Jobs are saved in this form, which earlier releases wrote too. Read its last field by `outcome`.
data Displaced { volunteer_id: Text, day: Date, was_taken_off: Bool? = none }

Displaced is Json { is_saved = true }

// The first release's jobs don't say which it was, so they tell whichever is true when they're
// sent.
type Outcome = taken_off | left_waiting | unrecorded

fn Displaced.outcome(self) -> Outcome {
  match @was_taken_off {
    some(true) => :taken_off
    some(false) => :left_waiting
    none => :unrecorded
  }
}

data PlaceMails {}

PlaceMails is jobs.Queue {
  name = "place_mails"
  Value = Displaced
}

// This is part of every change, so no mutation can forget it.
pub fn queue(before: State, after: State, edit tx: Tx) {
  for day in before.shifts.all().from(calendar.next_shift(tx.now)).keys() {
    (old_crew, new_crew) = (before.shift(day).crew, after.shift(day).crew)
    for id, place in old_crew.places {
      if new_crew.places.get(id) != place and id != tx.user_id and not is_sample(id) {
        was_taken_off = not new_crew.places.has(id)
        PlaceMails {}.add(edit tx, id, Displaced { volunteer_id: id, day, was_taken_off })
      }
    }
  }
}

pub fn send_queued() { shift_mail.send_queued(PlaceMails {}, current_letter) }

fn current_letter(job: Displaced) -> Letter? {
  place = database.state().shift(job.day).crew.places.get(job.volunteer_id)
  news = try news_of(job.outcome(), place)
  Letter {
    reader_id: job.volunteer_id,
    day: job.day,
    subject: "Your place on {long_day(job.day)}",
    news,
  }
}

// Gives none if that's no longer where they stand.
fn news_of(outcome: Outcome, place: Place?) -> Text? {
  match (outcome, place) {
    (:taken_off | :unrecorded, none) => "The coordinator has taken you off this shift."
    (:left_waiting | :unrecorded, some(:waiting)) =>
      "Your mentor can no longer take you, so you're on the waiting list."
    else => none
  }
}
