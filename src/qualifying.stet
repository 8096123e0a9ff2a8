// The coordinator's granting and removing of qualifications.
import calls
import time { Date }
import server/backend { Staff, Tx }
import ../share/qualifications { Qualification, Qualifications }
import ./calendar
import ./crew { once_gone }
import ./state { Shift, State, Volunteer }

export mutation set(
  _: Staff,
  edit db: State,
  edit tx: Tx,
  id: Text,
  qualification: Qualification,
  is_held: Bool,
) {
  claim succeeds == (old db).volunteers.has(id)
  claim if succeeds {
    db.qualifications_of(id) == (old db).qualifications_of(id).changed(qualification, is_held)
  }

  claim db.volunteers.differs_only_at(old db.volunteers, id)
  claim if succeeds {
    every day: Date {
      if day >= calendar.next_shift(tx.now) {
        is_released(old db, db, id, db.qualifications_of(id), day)
      }
    }
  }

  spec first = calendar.next_shift(old tx.now)
  claim if succeeds {
    every day: Date { day < first or db.stays_qualified(old db, day) }
  }

  saved = db.volunteers.get(id) else fail calls.not_found("That volunteer is no longer listed.")
  qualifications = saved.qualifications.changed(qualification, is_held)
  db.volunteers.put(id, Volunteer { ..saved, qualifications })
  release_unqualified(edit db, id, qualifications, tx.now)
}

// Frees the coming places that depended on a qualification which this volunteer no longer has.
fn release_unqualified(edit db: State, id: Str, held: Qualifications, now: Moment) {
  claim db.has_same_history(old db, now)
  claim every day: Date {
    if day >= calendar.next_shift(now) { is_released(old db, db, id, held, day) }
  }

  days = db.coming_days(now)
  for at, day in days {
    invariant db.has_same_history(old db, now)
    invariant every it: Date {
      if days[..at].has(it) {
        is_released(old db, db, id, held, it)
      } else {
        identical(db.shifts.row(it), (old db).shifts.row(it))
      }
    }

    shift = db.shift(day)
    var crew = shift.crew
    if (crew.is_keeping(id) and not held.is_keeper) or (crew.is_led_by(id) and not held.is_lead) {
      crew.withdraw(id)
    } else if not held.is_mentor {
      crew.release_trainee(id)
    }

    if crew != shift.crew { db.shifts.put(day, Shift { ..shift, crew }) }
  }
}

// They've lost that day's place if it needed more than they hold, their trainee is waiting unless
// they're a mentor, and the rest of the shift is as it was.
spec fn is_released(before: State, after: State, id: Str, held: Qualifications, day: Date) -> Bool {
  loses_place = match before.place_of(id, day) {
    some(:lead) => not held.is_lead
    some(:keeper(_)) => not held.is_keeper
    else => false
  }

  after.shift(day).notice == before.shift(day).notice and every other: Text {
    place = before.place_of(other, day)
    after.place_of(other, day)
      == if other == id and loses_place {
        none
      } else if held.is_mentor {
        place
      } else {
        once_gone(id, place)
      }
  }
}
