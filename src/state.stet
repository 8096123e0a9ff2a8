// What the server saves, and the rules that it follows. Rows are held in memory, and each change is
// synced to a log on disk before the reply is sent.
import time { Date }
import server/members
import server/private_rows { Private }
import server/saved_state
import server/store
import ../share/flight { Run }
import ../share/place { Place }
import ../share/qualifications { Qualifications }
import ./asking
import ./calendar
import ./crew { Crew }
import ./names
import ./place_mail
import ./plan { Move }
import ./roles { Role }
import ./staying

// A form shows the message that follows each `where`.
pub type UserName = Text
  where not it.is_blank() and it.char_count() <= 100, "Enter a name of up to 100 characters."

pub type Phone = Text
  where it.size <= 24 and it.bytes.all(byte => byte is '0'..='9' | ' ' | '+' | '-' | '(' | ')'),
    "Enter a phone number, such as 07700 900123."

pub type Notice = Text where it.char_count() <= 400, "Keep the notice to 400 characters."

pub data Volunteer { name: UserName, qualifications: Qualifications = Qualifications {} }

// No account's id begins with this.
pub const sample_prefix = "sample-"

pub fn is_sample(id: Str) -> Bool { id.starts_with(sample_prefix) }

pub data Shift { crew: Crew = Crew {}, notice: Notice = "" } where crew.is_sound()

pub data Stay {}

// The id tells it from an earlier request for the same move. Its mail is queued as `was_ready` is
// set.
pub data Request { id: Text, from: Run, to: Place, asker_id: Text, was_ready: Bool = false }

pub fn Request.move(self, mover_id: Str) -> Move { Move { id: mover_id, from: @from, to: @to } }

pub data RequestIndexes { ends: store.Due }

pub RequestIndexes is store.Indexes<(Date, Text), Request> {
  fn add_keys(edit self, key: (Date, Text), _request: Request) { @ends.add(calendar.end_of(key.0)) }
}

pub type State {
  pub volunteers: store.Table<Text, Volunteer> = store.Table(),  // by account id
  pub shifts: store.Table<Date, Shift> = store.Table(),
  pub phones: store.Table<Text, Private<Phone>> = store.Table(),  // by account id

  // Who last sent each invitation that's still to be accepted, by the invitee's account id. One
  // from a release that didn't save this has no row.
  pub senders: store.Table<Text, Text> = store.Table(),

  // The keepers who are staying put, by the day and their id.
  pub stays: store.Table<(Date, Text), Stay> = store.Table(),

  // The open requests, by the day and the mover's id.
  pub requests: store.Table<(Date, Text), Request, store.InMemory, RequestIndexes> = store.Table(),
}

pub State is store.Tables

pub const database = saved_state.Database<State>.new()

// Users sign in with an email address that they've shown is theirs. Their session is in a cookie.
pub const store_options: saved_state.Options = saved_state.Options {
  members: members.Options {
    token_transport: :cookie,
    names: :confirmed_emails,
    // So that a coordinator who leaves can be removed by another.
    top_role: Role.coordinator.rank(),
  },
}

pub State is saved_state.Stored {
  keeps_members = true
  keeps_jobs = true
  staff_role = Role.coordinator.rank()  // The lowest rank for an export that takes `Staff`.

  fn add_to_change(before: State, edit after: State, edit tx: saved_state.Tx) {
    spec changed = after
    place_mail.queue(before, after, edit tx)
    staying.end_with_places(before, edit after, tx.now)
    asking.follow_plans(edit after, edit tx)
    proof places_alike(before, changed, after, tx.user_id)
  }

  // This runs after every change, whichever mutation, job or sign-up made it. If a rule is broken,
  // nothing is saved.
  fn rules(before: State, after: State, edit tx: saved_state.Tx) {
    State { volunteers, shifts, phones, senders, stays, requests } = after
    is_coordinator = tx.role >= Role.coordinator.rank()
    first = calendar.next_shift(tx.now)  // of the shifts that haven't ended

    only_own_record = volunteers.all_changes(before.volunteers, (id, _, _) => id == tx.user_id)
    kept_records = tx.keeps_rule(
      "only the coordinator changes someone else's record",
      is_coordinator or only_own_record,
    )
    proved require kept_records

    names_allowed = volunteers.all_changes(before.volunteers, (id, old_record, record) => {
      is_added_at_start = old_record is none and id == tx.user_id and is_coordinator
      name = record?.name else return true
      is_sample(id) or is_added_at_start or names.refusal(before, tx.members, id, name) is none
    })

    tx.guard_rule(
      "nobody is given another's name, or one that can't be read",
      names_allowed,
      message: "Choose another name.",
    )

    only_own_phone = phones.all_changes(before.phones, (id, _, saved) => {
      id == tx.user_id and (saved is none or saved?.owner == id)
    })

    kept_phones = tx.keeps_rule("only its owner changes a phone number", only_own_phone)
    proved require kept_phones

    same_qualifications = volunteers.all_changes(before.volunteers, (id, _, _) => {
      before.qualifications_of(id) == after.qualifications_of(id)
    })

    kept_qualifications = tx.keeps_rule(
      "only the coordinator grants qualifications",
      is_coordinator or same_qualifications,
    )
    proved require kept_qualifications

    only_own_invitations = senders.all_changes(before.senders, (id, _, sender_id) => {
      if sender_id is none {
        is_coordinator or id == tx.user_id
      } else {
        is_coordinator and sender_id == tx.user_id
      }
    })

    kept_senders =
      tx.keeps_rule("an invitation belongs to the coordinator who sent it", only_own_invitations)
    proved require kept_senders

    // Accounts aren't among the rows that are seen to change, so this looks at every sender. Only a
    // coordinator can demote or close one.
    senders_remain =
      not is_coordinator or senders.all().values().all(id => is_open_coordinator(tx.members, id))
    tx.guard_rule("an invitation ends when its sender is demoted or closed", senders_remain)

    only_coming_shifts = shifts.all_changes(before.shifts, (day, _, _) => day >= first)
    kept_history = tx.keeps_rule("a shift that has ended never changes", only_coming_shifts)
    proved require kept_history

    others_stay_put = shifts.all_changes(before.shifts, (day, _, _) => {
      after.leaves_others_alone(before.shift(day).crew, day, tx.user_id, is_coordinator)
    })

    kept_places =
      tx.keeps_rule("volunteers change only their own places", is_coordinator or others_stay_put)
    proved require kept_places
    kept_choices = tx.keeps_rule(
      "the coordinator can only take others off",
      not is_coordinator or others_stay_put,
    )
    proved require kept_choices

    trainees_wait =
      shifts.all_changes(before.shifts, (day, _, _) => after.keeps_trainees(before, day))
    kept_trainees = tx.keeps_rule("a trainee who loses their mentor is left waiting", trainees_wait)
    proved require kept_trainees

    only_leads_notice = shifts.all_changes(before.shifts, (day, _, _) => {
      before.shift(day).notice == after.shift(day).notice
        or before.shift(day).crew.is_led_by(tx.user_id)
    })

    kept_notices = tx.keeps_rule(
      "only the lead or the coordinator writes a notice",
      is_coordinator or only_leads_notice,
    )
    proved require kept_notices

    only_own_stay = stays.all_changes(before.stays, ((day, id), _, stay) => {
      day >= first and (id == tx.user_id or (stay is none and after.has_moved(before, id, day)))
    })

    kept_stays = tx.keeps_rule("only a keeper says whether they're staying put", only_own_stay)
    proved require kept_stays

    only_leads_ask = requests.all_changes(before.requests, ((day, id), old_request, request) => {
      new_request = request else return true
      may_ask = is_coordinator or before.shift(day).crew.is_led_by(tx.user_id)
      old_request?.id == new_request.id
        or (may_ask and new_request.asker_id == tx.user_id and not is_sample(id))
    })

    kept_requests = tx.keeps_rule(
      "only the lead or the coordinator asks, in their own name, and never a sample",
      only_leads_ask,
    )
    proved require kept_requests

    // The last two rules pass over places that were already wrong, as they may be on a shift that
    // has reopened because the clock was set back. Otherwise nobody could change anything.
    //
    // A closed account is in the library's tables, which a proof can't read. That closing one frees
    // its places is claimed by people.set_disabled.
    none_closed = shifts.all_changes(before.shifts, (day, _, _) => {
      after.adds_no_closed_account(before, tx.members, day)
    })

    tx.guard_rule("a closed account is never given a place", none_closed)

    // This can be broken from either side: by a new place, or by a lost qualification.
    places_qualified =
      shifts.all_changes(before.shifts, (day, _, _) => after.keeps_crew_qualified(before, day))
    people_qualified = volunteers.all_changes(before.volunteers, (_, _, _) => {
      after.coming_days(tx.now).all(day => after.keeps_crew_qualified(before, day))
    })

    kept_qualified = tx.keeps_rule(
      "no change leaves someone in a coming place that they aren't qualified for",
      places_qualified and people_qualified,
    )
    proved require kept_qualified

    // Only the rules' own tests skip proofs.
    if not tx.skips_proof {
      proved require if before.is_qualified_from(first) { after.is_qualified_from(first) }
    }
  }
}

fn is_open_coordinator(accounts: members.Members, id: Str) -> Bool {
  accounts.get(id) is some(account)
    and not account.disabled
    and account.role >= Role.coordinator.rank()
}

// Someone else's place can only change if they're a trainee who has lost their mentor, or if the
// coordinator takes them off. The coordinator can sign up nobody else but a sample volunteer.
fn State.leaves_others_alone(
  self,
  before: Crew,
  day: Date,
  user_id: Str,
  is_coordinator: Bool,
) -> Bool {
  after = @shift(day).crew
  adds_nobody_else = after.places.all((id, _) => {
    id == user_id or before.places.has(id) or (is_coordinator and is_sample(id))
  })

  adds_nobody_else and before.places.all((id, old_place) => {
    if id == user_id { return true }
    new_place = after.places.get(id) else return is_coordinator
    has_lost_mentor = old_place is :trainee(mentor_id) and not @is_mentoring(mentor_id, day)
    new_place == old_place or (has_lost_mentor and new_place is :waiting)
  })
}

// This holds for a coordinator's changes too. Only the sample's trainees go with their mentors.
fn State.keeps_trainees(self, before: State, day: Date) -> Bool {
  after = @shift(day).crew
  before.shift(day).crew.places.all((id, old_place) => {
    :trainee(mentor_id) = old_place else return true
    has_lost_mentor = before.is_mentoring(mentor_id, day) and not @is_mentoring(mentor_id, day)
    not has_lost_mentor or is_sample(id) or after.places.get(id) is some(:waiting)
  })
}

fn State.is_mentoring(self, id: Str, day: Date) -> Bool {
  @shift(day).crew.is_keeping(id) and @qualifications_of(id).is_mentor
}

fn State.adds_no_closed_account(self, before: State, accounts: members.Members, day: Date) -> Bool {
  old_places = before.shift(day).crew.places
  @shift(day).crew.places.all((id, _) => old_places.has(id) or accounts.get(id)?.disabled != true)
}

// Everyone on the shifts from this day on is qualified for their place.
pub spec fn State.is_qualified_from(self, first: Date) -> Bool {
  every day: Date { day < first or @is_qualified_on(day) }
}

pub spec fn State.is_qualified_on(self, day: Date) -> Bool {
  every id: Text { not @is_unqualified(id, day) }
}

pub spec fn State.is_unqualified(self, id: Str, day: Date) -> Bool {
  match @place_of(id, day) {
    some(:lead) => not @qualifications_of(id).is_lead
    some(:keeper(_)) => not @qualifications_of(id).is_keeper
    some(:trainee(mentor_id)) => not @qualifications_of(mentor_id).is_mentor
    else => false
  }
}

// Anyone who isn't qualified for their place that day had it before, and wasn't qualified then.
pub spec fn State.stays_qualified(self, before: State, day: Date) -> Bool {
  every id: Text {
    if @is_unqualified(id, day) {
      before.is_unqualified(id, day) and before.place_of(id, day) == @place_of(id, day)
    }
  }
}

// Requests and staying put have no bearing on the rules about places.
proof fn places_alike(before: State, one: State, other: State, user_id: Text) {
  require identical(one.shifts, other.shifts) and identical(one.volunteers, other.volunteers)
  claim every day: Date {
    one.stays_qualified(before, day) == other.stays_qualified(before, day)
  }

  claim every day: Date {
    one.keeps_trainees(before, day) == other.keeps_trainees(before, day)
  }

  claim every day: Date {
    crew = before.shift(day).crew
    one.leaves_others_alone(crew, day, user_id, true)
      == other.leaves_others_alone(crew, day, user_id, true)
  }
}

// It's true of a new server, each change keeps it true, and so does time's passing.
pub proof fn starts_and_stays_qualified(db: State, first: Date, later: Date) {
  claim State {}.is_qualified_from(first)
  claim if db.is_qualified_from(first) and first <= later { db.is_qualified_from(later) }
}

fn State.keeps_crew_qualified(self, before: State, day: Date) -> Bool {
  claim result == @stays_qualified(before, day)

  old_places = before.shift(day).crew.places
  @shift(day).crew.places.all((id, place) => {
    @is_qualified_for(id, place)
      or (old_places.get(id) == place and not before.is_qualified_for(id, place))
  })
}

// A trainee's place rests on their mentor's qualification.
pub fn State.is_qualified_for(self, id: Str, place: Place) -> Bool {
  match place {
    :lead => @qualifications_of(id).is_lead
    :keeper(_) => @qualifications_of(id).is_keeper
    :trainee(mentor_id) => @qualifications_of(mentor_id).is_mentor
    :waiting => true
  }
}

// Who may take which place, as NOTES.md has it.
pub spec fn State.may_take(self, id: Str, place: Place) -> Bool {
  held = @qualifications_of(id)
  match place {
    :lead => held.is_lead
    :keeper(_) => held.is_keeper
    :trainee(mentor_id) => not held.is_keeper and @qualifications_of(mentor_id).is_mentor
    :waiting => not held.is_keeper
  }
}

pub fn State.qualifications_of(self, id: Str) -> Qualifications {
  claim if @volunteers.get(id) is some(saved) {
    result == saved.qualifications
  } else {
    not result.is_keeper
  }

  @volunteers.get(id)?.qualifications else Qualifications {}
}

// The people who haven't yet accepted an invitation of this coordinator's.
pub fn State.invitees_of(self, sender_id: Str) -> List<Text> {
  claim every id: Text { result.has(id) == (@senders.row(id) == sender_id) }

  @senders.all().keys().filter(id => @senders.get(id) == sender_id)
}

pub fn State.is_staying(self, id: Str, day: Date) -> Bool { @stays.has((day, id)) }

pub fn State.has_moved(self, before: State, id: Str, day: Date) -> Bool {
  @shift(day).crew.places.get(id) != before.shift(day).crew.places.get(id)
}

// A shift has no row until someone signs up for it.
pub fn State.shift(self, day: Date) -> Shift { @shifts.get(day) else Shift {} }

// The days of the saved shifts that haven't ended. A proof can't follow `from` on dates, so this
// reads every key, of which there's at most one a day.
pub fn State.coming_days(self, now: Moment) -> List<Date> {
  claim every day: Date {
    result.has(day) == (day >= calendar.next_shift(now) and @shifts.row(day) is not none)
  }

  claim result.all_distinct(day => day)

  first = calendar.next_shift(now)
  @shifts.all().keys().filter(day => day >= first)
}

pub spec fn State.place_of(self, id: Str, day: Date) -> Place? {
  (try @shifts.row(day)).crew.places.get(id)
}

// A loop that edits shifts keeps this true, so that the rule about ended shifts can be proved.
pub spec fn State.has_same_history(self, earlier: State, now: Moment) -> Bool {
  every day: Date {
    day >= calendar.next_shift(now) or identical(@shifts.row(day), earlier.shifts.row(day))
  }
}
