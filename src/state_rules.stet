// The rules that every change has to pass.
part of state

fn is_open_coordinator(accounts: members.Members, id: Str) -> Bool {
  accounts.get(id) is some(account)
    and not account.disabled
    and account.role >= Role.coordinator.rank()
}

// Someone else's place can only change if they're a trainee who has lost their mentor, or if the
// coordinator takes them off. The coordinator can sign up nobody else but a sample volunteer.
fn State.leaves_others_alone(
  self,
  before: Crew,
  day: Date,
  user_id: Str,
  is_coordinator: Bool,
) -> Bool {
  after = @shift(day).crew
  adds_nobody_else = after.places.all((id, _) => {
    id == user_id or before.places.has(id) or (is_coordinator and is_sample(id))
  })

  adds_nobody_else and before.places.all((id, old_place) => {
    if id == user_id { return true }
    new_place = after.places.get(id) else return is_coordinator
    has_lost_mentor = old_place is :trainee(mentor_id) and not @is_mentoring(mentor_id, day)
    new_place == old_place or (has_lost_mentor and new_place is :waiting)
  })
}

// This holds for a coordinator's changes too. Only the sample's trainees go with their mentors.
fn State.keeps_trainees(self, before: State, day: Date) -> Bool {
  after = @shift(day).crew
  before.shift(day).crew.places.all((id, old_place) => {
    :trainee(mentor_id) = old_place else return true
    has_lost_mentor = before.is_mentoring(mentor_id, day) and not @is_mentoring(mentor_id, day)
    not has_lost_mentor or is_sample(id) or after.places.get(id) is some(:waiting)
  })
}

fn State.is_mentoring(self, id: Str, day: Date) -> Bool {
  @shift(day).crew.is_keeping(id) and @qualifications_of(id).is_mentor
}

fn State.adds_no_closed_account(self, before: State, accounts: members.Members, day: Date) -> Bool {
  old_places = before.shift(day).crew.places
  @shift(day).crew.places.all((id, _) => old_places.has(id) or accounts.get(id)?.disabled != true)
}

fn State.keeps_crew_qualified(self, before: State, day: Date) -> Bool {
  claim result == @stays_qualified(before, day)

  old_places = before.shift(day).crew.places
  @shift(day).crew.places.all((id, place) => {
    @is_qualified_for(id, place)
      or (old_places.get(id) == place and not before.is_qualified_for(id, place))
  })
}
