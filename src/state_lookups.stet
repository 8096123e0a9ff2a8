// The everyday questions that are asked of what's saved.
part of state

pub fn State.qualifications_of(self, id: Str) -> Qualifications {
  claim if @volunteers.get(id) is some(saved) {
    result == saved.qualifications
  } else {
    not result.is_keeper
  }

  @volunteers.get(id)?.qualifications else Qualifications {}
}

// The people who haven't yet accepted an invitation of this coordinator's.
pub fn State.invitees_of(self, sender_id: Str) -> List<Text> {
  claim every id: Text { result.has(id) == (@senders.row(id) == sender_id) }

  @senders.all().keys().filter(id => @senders.get(id) == sender_id)
}

pub fn State.is_staying(self, id: Str, day: Date) -> Bool { @stays.has((day, id)) }

pub fn State.has_moved(self, before: State, id: Str, day: Date) -> Bool {
  @shift(day).crew.places.get(id) != before.shift(day).crew.places.get(id)
}

// A shift has no row until someone signs up for it.
pub fn State.shift(self, day: Date) -> Shift { @shifts.get(day) else Shift {} }

// The days of the saved shifts that haven't ended. A proof can't follow `from` on dates, so this
// reads every key, of which there's at most one a day.
pub fn State.coming_days(self, now: Moment) -> List<Date> {
  claim every day: Date {
    result.has(day) == (day >= calendar.next_shift(now) and @shifts.row(day) is not none)
  }

  claim result.all_distinct(day => day)

  first = calendar.next_shift(now)
  @shifts.all().keys().filter(day => day >= first)
}

// A trainee's place rests on their mentor's qualification.
pub fn State.is_qualified_for(self, id: Str, place: Place) -> Bool {
  match place {
    :lead => @qualifications_of(id).is_lead
    :keeper(_) => @qualifications_of(id).is_keeper
    :trainee(mentor_id) => @qualifications_of(mentor_id).is_mentor
    :waiting => true
  }
}
