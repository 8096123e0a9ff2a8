// Who may see and do what. Queries and mutations get their rows from these functions, and don't
// test the user themselves.
import calls
import time { Date }
import server/backend { Tx }
import ./calendar
import ./crew { Place }
import ./roles
import ./state { Shift, State }

pub fn is_coordinator(rank: Int) -> Bool { roles.with_rank(rank) is :coordinator }

// Every volunteer may know every other's name. Only the sample's are ever removed after a shift.
pub fn name_of(db: State, id: Str) -> Text { db.volunteers.get(id)?.name else "Sample volunteer" }

// Returns a shift that may still be changed.
pub fn open_shift(db: State, day: Date, now: Moment) -> Shift {
  match calendar.timing(day, now) {
    :ended => fail calls.invalid("That shift has ended, so it can't be changed.")
    :too_far_ahead =>
      fail calls.invalid("That shift isn't open yet. Shifts open a fortnight ahead.")
    :open => db.shift(day)
  }
}

// Says why a volunteer isn't qualified for a place, or gives none if they are. The roster asks this
// too, so the page offers only what the server would allow.
pub fn place_refusal(db: State, id: Str, place: Place) -> Str? {
  held = db.qualifications_of(id)
  match place {
    :lead if not held.is_lead => "Only a qualified lead can take charge of a shift."
    :keeper(_) if not held.is_keeper => "Only a qualified keeper can claim locks."
    :trainee(_) | :waiting if held.is_keeper => "That place is for trainees, and you've qualified."
    :trainee(mentor_id) if not db.qualifications_of(mentor_id).is_mentor =>
      "A trainee can only join a qualified mentor."
    else => none
  }
}

pub fn check_may_withdraw(tx: Tx, id: Str) {
  if id != tx.user_id and not is_coordinator(tx.role) {
    fail calls.forbidden("You can only change your own place.")
  }
}
