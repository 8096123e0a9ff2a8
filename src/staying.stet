// A keeper's saying that they'd rather stay where they are, which leaves them out of the plan.
import calls
import time { Date }
import server/backend { Tx }
import ../share/flight { Run }
import ../share/place { Place }
import ../share/wording { run_name }
import ./access
import ./calendar
import ./state { State, Stay }

// `run` is the one that the user's page showed them keeping.
export mutation set(edit db: State, edit tx: Tx, day: Date, run: Run, is_staying: Bool) {
  claim succeeds
    == (calendar.timing(day, tx.now) is :open
      and (old db).place_of(tx.user_id, day) == Place.keeper(run))
  claim if succeeds { db.is_staying(tx.user_id, day) == is_staying }
  claim db.stays.differs_only_at(old db.stays, (day, tx.user_id))

  if access.open_shift(db, day, tx.now).crew.places.get(tx.user_id) != Place.keeper(run) {
    fail calls.invalid("You aren't keeping {run_name(run)} on this shift.")
  }

  if is_staying {
    db.stays.put((day, tx.user_id), Stay {})
  } else {
    db.stays.remove((day, tx.user_id))
  }
}

// This is part of every change, so a mark ends with its place however that's lost.
pub fn end_with_places(before: State, edit after: State, now: Moment) {
  claim only_ends_with_places(before, old after, after, now)

  first = calendar.next_shift(now)
  for (day, id) in after.stays.all().from((first, "")).keys() {
    invariant only_ends_with_places(before, old after, after, now)

    // A proof can't follow `from` on dates, so this tests the day again.
    if day >= first and after.has_moved(before, id, day) { after.stays.remove((day, id)) }
  }
}

spec fn only_ends_with_places(before: State, marked: State, after: State, now: Moment) -> Bool {
  every key: (Date, Text) {
    identical(after.stays.row(key), marked.stays.row(key))
      or (after.stays.row(key) is none
        and key.0 >= calendar.next_shift(now)
        and marked.has_moved(before, key.1, key.0))
  }
}
