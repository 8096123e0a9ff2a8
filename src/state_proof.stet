// The terms in which claims speak of what's saved, and the lemmas that the rules need. None of this
// runs.
part of state

pub spec fn State.place_of(self, id: Str, day: Date) -> Place? {
  (try @shifts.row(day)).crew.places.get(id)
}

// Who may take which place, as NOTES.md has it.
pub spec fn State.may_take(self, id: Str, place: Place) -> Bool {
  held = @qualifications_of(id)
  match place {
    :lead => held.is_lead
    :keeper(_) => held.is_keeper
    :trainee(mentor_id) => not held.is_keeper and @qualifications_of(mentor_id).is_mentor
    :waiting => not held.is_keeper
  }
}

// A loop that edits shifts keeps this true, so that the rule about ended shifts can be proved.
pub spec fn State.has_same_history(self, earlier: State, now: Moment) -> Bool {
  every day: Date {
    day >= calendar.next_shift(now) or identical(@shifts.row(day), earlier.shifts.row(day))
  }
}

// Everyone on the shifts from this day on is qualified for their place.
pub spec fn State.is_qualified_from(self, first: Date) -> Bool {
  every day: Date { day < first or @is_qualified_on(day) }
}

pub spec fn State.is_qualified_on(self, day: Date) -> Bool {
  every id: Text { not @is_unqualified(id, day) }
}

pub spec fn State.is_unqualified(self, id: Str, day: Date) -> Bool {
  match @place_of(id, day) {
    some(:lead) => not @qualifications_of(id).is_lead
    some(:keeper(_)) => not @qualifications_of(id).is_keeper
    some(:trainee(mentor_id)) => not @qualifications_of(mentor_id).is_mentor
    else => false
  }
}

// Anyone who isn't qualified for their place that day had it before, and wasn't qualified then.
pub spec fn State.stays_qualified(self, before: State, day: Date) -> Bool {
  every id: Text {
    if @is_unqualified(id, day) {
      before.is_unqualified(id, day) and before.place_of(id, day) == @place_of(id, day)
    }
  }
}

// Requests and staying put have no bearing on the rules about places.
proof fn places_alike(before: State, one: State, other: State, user_id: Text) {
  require identical(one.shifts, other.shifts) and identical(one.volunteers, other.volunteers)
  claim every day: Date {
    one.stays_qualified(before, day) == other.stays_qualified(before, day)
  }

  claim every day: Date {
    one.keeps_trainees(before, day) == other.keeps_trainees(before, day)
  }

  claim every day: Date {
    crew = before.shift(day).crew
    one.leaves_others_alone(crew, day, user_id, true)
      == other.leaves_others_alone(crew, day, user_id, true)
  }
}

// It's true of a new server, each change keeps it true, and so does time's passing.
pub proof fn starts_and_stays_qualified(db: State, first: Date, later: Date) {
  claim State {}.is_qualified_from(first)
  claim if db.is_qualified_from(first) and first <= later { db.is_qualified_from(later) }
}
