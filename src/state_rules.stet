// The rules that every change has to pass, which `State.rules` calls. Each `keeps_rule` is proved
// of every change too, while a `guard_rule` is only checked on saving. They repeat some of
// access.stet on purpose, so that a slip there is caught here.
part of state

// ## People

inline fn check_people(before: State, after: State, edit tx: saved_state.Tx, is_coordinator: Bool) {
  only_own_record = after.volunteers.all_changes(before.volunteers, (id, _, _) => id == tx.user_id)
  kept_records = tx.keeps_rule(
    "only the coordinator changes someone else's record",
    is_coordinator or only_own_record,
  )
  proved require kept_records

  names_allowed = after.volunteers.all_changes(before.volunteers, (id, old_record, record) => {
    is_added_at_start = old_record is none and id == tx.user_id and is_coordinator
    name = record?.name else return true
    is_sample(id) or is_added_at_start or names.refusal(before, tx.members, id, name) is none
  })

  tx.guard_rule(
    "nobody is given another's name, or one that can't be read",
    names_allowed,
    message: "Choose another name.",
  )

  same_qualifications = after.volunteers.all_changes(before.volunteers, (id, _, _) => {
    before.qualifications_of(id) == after.qualifications_of(id)
  })

  kept_qualifications = tx.keeps_rule(
    "only the coordinator grants qualifications",
    is_coordinator or same_qualifications,
  )
  proved require kept_qualifications

  only_own_phone = after.phones.all_changes(before.phones, (id, _, saved) => {
    id == tx.user_id and (saved is none or saved?.owner == id)
  })

  kept_phones = tx.keeps_rule("only its owner changes a phone number", only_own_phone)
  proved require kept_phones
}

// ## Invitations

inline fn check_invitations(
  before: State,
  after: State,
  edit tx: saved_state.Tx,
  is_coordinator: Bool,
) {
  only_own_invitations = after.senders.all_changes(before.senders, (id, _, sender_id) => {
    if sender_id is none {
      is_coordinator or id == tx.user_id
    } else {
      is_coordinator and sender_id == tx.user_id
    }
  })

  kept_senders =
    tx.keeps_rule("an invitation belongs to the coordinator who sent it", only_own_invitations)
  proved require kept_senders

  // Accounts aren't among the rows that are seen to change, so this looks at every sender. Only a
  // coordinator can demote or close one.
  senders_remain = not is_coordinator
    or after.senders.all().values().all(id => is_open_coordinator(tx.members, id))
  tx.guard_rule("an invitation ends when its sender is demoted or closed", senders_remain)
}

fn is_open_coordinator(accounts: members.Members, id: Str) -> Bool {
  accounts.get(id) is some(account)
    and not account.disabled
    and account.role >= Role.coordinator.rank()
}

// ## A shift and its notice

// `first` is the day of the first shift that hasn't ended.
inline fn check_shifts(
  before: State,
  after: State,
  edit tx: saved_state.Tx,
  is_coordinator: Bool,
  first: Date,
) {
  only_coming_shifts = after.shifts.all_changes(before.shifts, (day, _, _) => day >= first)
  kept_history = tx.keeps_rule("a shift that has ended never changes", only_coming_shifts)
  proved require kept_history

  only_leads_notice = after.shifts.all_changes(before.shifts, (day, _, _) => {
    before.shift(day).notice == after.shift(day).notice
      or before.shift(day).crew.is_led_by(tx.user_id)
  })

  kept_notices = tx.keeps_rule(
    "only the lead or the coordinator writes a notice",
    is_coordinator or only_leads_notice,
  )
  proved require kept_notices
}

// ## Who may change a place

inline fn check_place_changes(
  before: State,
  after: State,
  edit tx: saved_state.Tx,
  is_coordinator: Bool,
) {
  others_stay_put = after.shifts.all_changes(before.shifts, (day, _, _) => {
    after.leaves_others_alone(before.shift(day).crew, day, tx.user_id, is_coordinator)
  })

  kept_places =
    tx.keeps_rule("volunteers change only their own places", is_coordinator or others_stay_put)
  proved require kept_places
  kept_choices =
    tx.keeps_rule("the coordinator can only take others off", not is_coordinator or others_stay_put)
  proved require kept_choices

  trainees_wait =
    after.shifts.all_changes(before.shifts, (day, _, _) => after.keeps_trainees(before, day))
  kept_trainees = tx.keeps_rule("a trainee who loses their mentor is left waiting", trainees_wait)
  proved require kept_trainees
}

// Someone else's place can only change if they're a trainee who has lost their mentor, or if the
// coordinator takes them off. The coordinator can sign up nobody else but a sample volunteer.
pub fn State.leaves_others_alone(
  self,
  before: Crew,
  day: Date,
  user_id: Str,
  is_coordinator: Bool,
) -> Bool {
  after = @shift(day).crew
  adds_nobody_else = after.places.all((id, _) => {
    id == user_id or before.places.has(id) or (is_coordinator and is_sample(id))
  })

  adds_nobody_else and before.places.all((id, old_place) => {
    if id == user_id { return true }
    new_place = after.places.get(id) else return is_coordinator
    has_lost_mentor = old_place is :trainee(mentor_id) and not @is_mentoring(mentor_id, day)
    new_place == old_place or (has_lost_mentor and new_place is :waiting)
  })
}

// This holds for a coordinator's changes too. Only the sample's trainees go with their mentors.
fn State.keeps_trainees(self, before: State, day: Date) -> Bool {
  after = @shift(day).crew
  before.shift(day).crew.places.all((id, old_place) => {
    :trainee(mentor_id) = old_place else return true
    has_lost_mentor = before.is_mentoring(mentor_id, day) and not @is_mentoring(mentor_id, day)
    not has_lost_mentor or is_sample(id) or after.places.get(id) is some(:waiting)
  })
}

fn State.is_mentoring(self, id: Str, day: Date) -> Bool {
  @shift(day).crew.is_keeping(id) and @qualifications_of(id).is_mentor
}

// ## Who may hold a place

// These pass over places that were already wrong, as they may be on a shift that has reopened
// because the clock was set back. Otherwise nobody could change anything.
inline fn check_place_holders(before: State, after: State, edit tx: saved_state.Tx) {
  // A closed account is in the library's tables, which a proof can't read. That closing one frees
  // its places is claimed by people.set_disabled.
  none_closed = after.shifts.all_changes(before.shifts, (day, _, _) => {
    after.adds_no_closed_account(before, tx.members, day)
  })

  tx.guard_rule("a closed account is never given a place", none_closed)

  // This can be broken from either side: by a new place, or by a lost qualification.
  places_qualified =
    after.shifts.all_changes(before.shifts, (day, _, _) => after.keeps_crew_qualified(before, day))
  people_qualified = after.volunteers.all_changes(before.volunteers, (_, _, _) => {
    after.coming_days(tx.now).all(day => after.keeps_crew_qualified(before, day))
  })

  kept_qualified = tx.keeps_rule(
    "no change leaves someone in a coming place that they aren't qualified for",
    places_qualified and people_qualified,
  )
  proved require kept_qualified
}

fn State.adds_no_closed_account(self, before: State, accounts: members.Members, day: Date) -> Bool {
  old_places = before.shift(day).crew.places
  @shift(day).crew.places.all((id, _) => old_places.has(id) or accounts.get(id)?.disabled != true)
}

fn State.keeps_crew_qualified(self, before: State, day: Date) -> Bool {
  claim result == @stays_qualified(before, day)

  old_places = before.shift(day).crew.places
  @shift(day).crew.places.all((id, place) => {
    @is_qualified_for(id, place)
      or (old_places.get(id) == place and not before.is_qualified_for(id, place))
  })
}

// ## Staying put, and requests to move

inline fn check_stays_and_requests(
  before: State,
  after: State,
  edit tx: saved_state.Tx,
  is_coordinator: Bool,
  first: Date,
) {
  only_own_stay = after.stays.all_changes(before.stays, ((day, id), _, stay) => {
    day >= first and (id == tx.user_id or (stay is none and after.has_moved(before, id, day)))
  })

  kept_stays = tx.keeps_rule("only a keeper says whether they're staying put", only_own_stay)
  proved require kept_stays

  only_leads_ask = after.requests.all_changes(
    before.requests,
    ((day, id), old_request, request) => {
      new_request = request else return true
      may_ask = is_coordinator or before.shift(day).crew.is_led_by(tx.user_id)
      old_request?.id == new_request.id
        or (may_ask and new_request.asker_id == tx.user_id and not is_sample(id))
    },
  )

  kept_requests = tx.keeps_rule(
    "only the lead or the coordinator asks, in their own name, and never a sample",
    only_leads_ask,
  )
  proved require kept_requests
}
