// Who may see and do what. Queries and mutations get their rows from these functions, and don't
// test the user themselves.
import calls
import time { Date }
import server/backend { Tx, User }
import server/private_rows
import ../share/place { Place }
import ./calendar
import ./crew { Crew }
import ./roles
import ./state { Phone, Shift, State, Volunteer }

pub fn is_coordinator(rank: Int) -> Bool { roles.with_rank(rank) is :coordinator }

// Every volunteer may know every other's name. Only the sample's are ever removed after a shift.
pub fn name_of(db: State, id: Str) -> Text { db.volunteers.get(id)?.name else "Sample volunteer" }

pub fn own_record(db: State, user: User) -> Volunteer {
  db.volunteers.get(user.id) else panic("a record is saved with each new account")
}

// Returns a shift that may still be changed.
pub fn open_shift(db: State, day: Date, now: Moment) -> Shift {
  match calendar.timing(day, now) {
    :ended => fail calls.invalid("That shift has ended, so it can't be changed.")
    :too_far_ahead =>
      fail calls.invalid("That shift isn't open yet. Shifts open a fortnight ahead.")
    :open => db.shift(day)
  }
}

// Says why a volunteer isn't qualified for a place, or gives none if they are. The roster asks this
// too, so the page offers only what the server would allow.
pub fn place_refusal(db: State, id: Str, place: Place) -> Str? {
  claim (result is none) == db.may_take(id, place)

  held = db.qualifications_of(id)
  match place {
    :lead if not held.is_lead => "Only a qualified lead can take charge of a shift."
    :keeper(_) if not held.is_keeper => "Only a qualified keeper can claim locks."
    :trainee(_) | :waiting if held.is_keeper => "That place is for trainees, and you've qualified."
    :trainee(mentor_id) if not db.qualifications_of(mentor_id).is_mentor =>
      "A trainee can only join a qualified mentor."
    else => none
  }
}

pub fn check_may_withdraw(tx: Tx, id: Str) {
  if id != tx.user_id and not is_coordinator(tx.role) {
    fail calls.forbidden("You can only change your own place.")
  }
}

// Whoever is in charge of a shift may write its notice, and ask its keepers to move.
pub fn is_in_charge(shift: Shift, id: Str, rank: Int) -> Bool {
  shift.crew.is_led_by(id) or is_coordinator(rank)
}

// ## Phone numbers

// Who may see whose number on a shift's page, as NOTES.md has it.
pub spec fn may_see_phone(db: State, user: User, owner_id: Str, day: Date, now: Moment) -> Bool {
  are_lead_and_crew = db.place_of(user.id, day) is some(mine)
    and db.place_of(owner_id, day) is some(theirs)
    and (mine is :lead or theirs is :lead)
  owner_id == user.id
    or user.role >= roles.Role.coordinator.rank()
    or (are_lead_and_crew and day >= calendar.next_shift(now))
}

pub fn own_phone(db: State, user: User) -> Phone {
  claim result == (saved_phone(db, user.id) else "")

  read_phone(db, user.id, user.role, user.id) else ""
}

// The numbers that this user may see of a shift's people, by volunteer id.
pub fn phones_on(db: State, user: User, day: Date, now: Moment) -> Map<Text, Text> {
  claim are_shown_phones(result, db, user, day, now)

  crew = db.shift(day).crew
  coming_crew = if calendar.timing(day, now) is :ended { none } else { some(copy crew) }
  var phones = Map<Text, Text>()
  for id, _ in crew.places {
    invariant every it: Text {
      phones.get(it)
        == if crew.places.has(it) and not _rest.has(it) {
          read_phone(db, user.id, user.role, it, coming_crew)
        } else {
          none
        }
    }

    if read_phone(db, user.id, user.role, id, coming_crew) is some(phone) { phones[id] = phone }
  }

  phones
}

pub spec fn are_shown_phones(
  phones: Map<Text, Text>,
  db: State,
  user: User,
  day: Date,
  now: Moment,
) -> Bool {
  every id: Text {
    is_shown = db.place_of(id, day) is not none and may_see_phone(db, user, id, day, now)
    phones.get(id) == if is_shown { saved_phone(db, id) } else { none }
  }
}

// The number of whoever has asked this volunteer to move that day. Asking gives no right to see it,
// but any coming shift that the two share may.
pub fn askers_phone(db: State, id: Str, rank: Int, day: Date, now: Moment) -> Phone? {
  claim is_askers_phone(result, db, id, rank, day, now)

  asker_id = (try db.requests.get((day, id))).asker_id
  shared_day = db.coming_days(now).first_where(it => share_numbers(db.shift(it).crew, id, asker_id))
  read_phone(db, id, rank, asker_id, shared_day.map(it => db.shift(it).crew))
}

// It's the number that the asker has saved now, and is none just if they have none or it's private.
pub spec fn is_askers_phone(
  phone: Text?,
  db: State,
  id: Str,
  rank: Int,
  day: Date,
  now: Moment,
) -> Bool {
  request = db.requests.row((day, id)) else return phone is none
  share_a_shift = any it: Date {
    it >= calendar.next_shift(now)
      and db.place_of(id, it) is some(mine)
      and db.place_of(request.asker_id, it) is some(theirs)
      and (mine is :lead or theirs is :lead)
  }

  may_see = request.asker_id == id or rank >= roles.Role.coordinator.rank() or share_a_shift
  phone == if may_see { saved_phone(db, request.asker_id) } else { none }
}

spec fn saved_phone(db: State, id: Str) -> Text? {
  (try db.phones.row(id)).read(private_rows.read_as(id))
}

// Gives the owner's number if this user may see it. `coming_crew` is that of a shift which hasn't
// ended and which the two may share. Without one, only the owner or a coordinator is given it.
fn read_phone(db: State, id: Str, rank: Int, owner_id: Str, coming_crew: Crew? = none) -> Phone? {
  claim result is none or result == saved_phone(db, owner_id)
  claim if result is not none and owner_id != id and rank < roles.Role.coordinator.rank() {
    coming_crew is some(crew)
      and crew.places.get(id) is some(mine)
      and crew.places.get(owner_id) is some(theirs)
      and (mine is :lead or theirs is :lead)
  }

  may_see = owner_id == id
    or is_coordinator(rank)
    or (coming_crew is some(crew) and share_numbers(crew, id, owner_id))
  if not may_see { return none }
  stored = try db.phones.get(owner_id)
  copy try stored.read(private_rows.read_as(owner_id))
}

fn share_numbers(crew: Crew, one_id: Str, other_id: Str) -> Bool {
  (crew.is_led_by(one_id) and crew.places.has(other_id))
    or (crew.is_led_by(other_id) and crew.places.has(one_id))
}
