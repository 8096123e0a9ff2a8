// Taking a place on a shift, and giving it up.
import calls { Seen }
import time { Date }
import server/backend { Tx }
import ../share/flight { Lock }
import ../share/place { Place }
import ../share/wording { locks_name }
import ./access
import ./calendar
import ./crew { once_gone, Obstacle }
import ./roles { Role }
import ./roster { Member }
import ./state { Shift, State }

// This gives up any other place that the user has that day, so `seen` is the one that they were
// shown, and `warned_of` has the locks that they were told would have no keeper. Mutations run one
// at a time, so the second of two claims finds the place taken.
export mutation sign_up(
  edit db: State,
  edit tx: Tx,
  day: Date,
  place: Place,
  seen: Seen<Member?>,
  warned_of: List<Lock> = [],
) {
  spec crew_before = (old db).shift(day).crew
  claim succeeds
    == (calendar.timing(day, tx.now) is :open
      and (old db).may_take(tx.user_id, place)
      and crew_before.has_room_for(tx.user_id, place)
      and seen.value == roster.member(old db, crew_before, tx.user_id)
      and every lock: Lock {
        if roster.is_only_keeper(old db, tx.user_id, day, lock) {
          place.keeps(lock) or warned_of.has(lock)
        }
      })

  // However out of date their page is, no lock loses its last keeper unless they were warned of it.
  claim every lock: Lock {
    if roster.has_qualified_keeper(old db, day, lock) and not warned_of.has(lock) {
      roster.has_qualified_keeper(db, day, lock)
    }
  }

  claim if succeeds { db.shift(day).crew.places.get(tx.user_id) == place }
  claim if succeeds {
    every other: Text {
      held = (old db).place_of(other, day)
      other == tx.user_id
        or db.place_of(other, day)
          == if place is :keeper(_) { held } else { once_gone(tx.user_id, held) }
    }
  }

  claim db.shifts.differs_only_at(old db.shifts, day)

  shift = access.open_shift(db, day, tx.now)
  if access.place_refusal(db, tx.user_id, place) is some(reason) { fail calls.forbidden(reason) }
  seen.check_unchanged(roster.member(db, shift.crew, tx.user_id))

  var crew = shift.crew
  crew.take_place(tx.user_id, place) catch obstacle { fail calls.invalid(explain(obstacle)) }
  left_bare = roster.kept_alone(db, tx.user_id, day, tx.now).filter(lock => not place.keeps(lock))
  check_warned(left_bare, warned_of)
  db.shifts.put(day, Shift { ..shift, crew })
}

export mutation withdraw(edit db: State, edit tx: Tx, day: Date, seen: Seen<Member>) {
  spec current = roster.member(old db, (old db).shift(day).crew, seen.value.id)
  claim succeeds
    == (calendar.timing(day, tx.now) is :open
      and (seen.value.id == tx.user_id or tx.role >= Role.coordinator.rank())
      and (current is none or current == seen.value))
  claim if succeeds { has_left(old db, db, seen.value.id, day) }
  claim db.shifts.differs_only_at(old db.shifts, day)

  id = seen.value.id
  access.check_may_withdraw(tx, id)
  shift = access.open_shift(db, day, tx.now)
  member = roster.member(db, shift.crew, id) else return
  seen.check_unchanged(member)

  var crew = shift.crew
  crew.withdraw(id)
  db.shifts.put(day, Shift { ..shift, crew })
}

fn check_warned(left_bare: [Lock], warned_of: [Lock]) {
  claim succeeds == every lock in left_bare { warned_of.has(lock) }

  unwarned = left_bare.filter(lock => not warned_of.has(lock))
  if unwarned.is_empty() { return }
  named = locks_name(unwarned).unbroken()
  too = if unwarned.size < left_bare.size { " too" } else { "" }
  fail calls.invalid("You haven't moved, because {named} would have no keeper{too}.")
}

fn explain(obstacle: Obstacle) -> Text {
  match obstacle {
    :lead_taken => "Someone else has already taken the lead."
    :lock_full(lock) => "The last place at lock {lock} has been taken."
    :mentor_absent => "That mentor isn't keeping any locks on this shift."
    :mentor_busy => "That mentor already has a trainee on this shift."
  }
}

// For someone who is leaving the flight. The shifts that they've worked keep their name.
pub fn withdraw_from_coming_shifts(edit db: State, id: Str, now: Moment) {
  claim db.has_same_history(old db, now)
  claim every day: Date {
    if day >= calendar.next_shift(now) { has_left(old db, db, id, day) }
  }

  days = db.coming_days(now)
  for at, day in days {
    invariant db.has_same_history(old db, now)
    invariant every it: Date {
      if days[..at].has(it) {
        has_left(old db, db, id, it)
      } else {
        identical(db.shifts.row(it), (old db).shifts.row(it))
      }
    }

    shift = db.shift(day)
    var crew = shift.crew
    crew.withdraw(id)
    if shift.crew.places.has(id) { db.shifts.put(day, Shift { ..shift, crew }) }
  }
}

// For someone who has no account. They can't stay on a shift, since their qualifications go too.
pub fn remove_volunteer(edit db: State, id: Str, now: Moment) {
  spec first = calendar.next_shift(now)
  claim every day: Date { day < first or db.stays_qualified(old db, day) }
  claim db.has_same_history(old db, now)
  claim every day: Date { day < first or has_left(old db, db, id, day) }
  claim db.volunteers.differs_only_at(old db.volunteers, id)

  withdraw_from_coming_shifts(edit db, id, now)
  db.volunteers.remove(id)
}

// They're off that day's shift, their trainee is waiting, and the rest of it is as it was.
pub spec fn has_left(before: State, after: State, id: Str, day: Date) -> Bool {
  after.shift(day).notice == before.shift(day).notice and every other: Text {
    after.place_of(other, day)
      == if other == id { none } else { once_gone(id, before.place_of(other, day)) }
  }
}
