// A keeper's saying that they'd rather stay where they are, which leaves them out of the plan.
import calls
import time { Date }
import server/backend { Tx }
import ../share/flight { Run }
import ./access
import ./calendar
import ./crew { Place }
import ./state { State, Stay }

// `run` is the one that the user's page showed them keeping.
export mutation set(edit db: State, edit tx: Tx, day: Date, run: Run, is_staying: Bool) {
  claim succeeds
    == (calendar.timing(day, tx.now) is :open
      and (old db).place_of(tx.user_id, day) == Place.keeper(run))
  claim if succeeds { db.is_staying(tx.user_id, day) == is_staying }
  claim db.stays.differs_only_at(old db.stays, (day, tx.user_id))

  if access.open_shift(db, day, tx.now).crew.places.get(tx.user_id) != Place.keeper(run) {
    fail calls.invalid("You aren't keeping {run.label().lower_ascii()} on this shift.")
  }

  if is_staying {
    db.stays.put((day, tx.user_id), Stay {})
  } else {
    db.stays.remove((day, tx.user_id))
  }
}

// This is part of every change, so a mark ends with its place however that's lost.
pub fn end_with_places(before: State, edit after: State, now: Moment) {
  for day in before.shifts.all().from(calendar.next_shift(now)).keys() {
    (old_crew, new_crew) = (before.shift(day).crew, after.shift(day).crew)
    for id, place in old_crew.places {
      if new_crew.places.get(id) != place { after.stays.remove((day, id)) }
    }
  }
}
