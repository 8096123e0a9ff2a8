// What the server saves. Rows are held in memory, and each change is synced to a log on disk before
// the reply is sent.
import time { Date }
import server/members
import server/private_rows { Private }
import server/saved_state
import server/store
import ../share/flight { Run }
import ../share/place { Place }
import ../share/qualifications { Qualifications }
import ./asking
import ./calendar
import ./crew { Crew }
import ./names
import ./place_mail
import ./plan { Move }
import ./roles { Role }
import ./staying

part state_lookups, state_rules, state_proof

// A form shows the message that follows each `where`.
pub type UserName = Text
  where not it.is_blank() and it.char_count() <= 100, "Enter a name of up to 100 characters."

pub type Phone = Text
  where it.size <= 24 and it.bytes.all(byte => byte is '0'..='9' | ' ' | '+' | '-' | '(' | ')'),
    "Enter a phone number, such as 07700 900123."

pub type Notice = Text where it.char_count() <= 400, "Keep the notice to 400 characters."

pub data Volunteer { name: UserName, qualifications: Qualifications = Qualifications {} }

// No account's id begins with this.
pub const sample_prefix = "sample-"

pub fn is_sample(id: Str) -> Bool { id.starts_with(sample_prefix) }

pub data Shift { crew: Crew = Crew {}, notice: Notice = "" } where crew.is_sound()

pub data Stay {}

// The id tells it from an earlier request for the same move. Its mail is queued as `was_ready` is
// set.
pub data Request { id: Text, from: Run, to: Place, asker_id: Text, was_ready: Bool = false }

pub fn Request.move(self, mover_id: Str) -> Move { Move { id: mover_id, from: @from, to: @to } }

pub data RequestIndexes { ends: store.Due }

pub RequestIndexes is store.Indexes<(Date, Text), Request> {
  fn add_keys(edit self, key: (Date, Text), _request: Request) { @ends.add(calendar.end_of(key.0)) }
}

pub type State {
  pub volunteers: store.Table<Text, Volunteer> = store.Table(),  // by account id
  pub shifts: store.Table<Date, Shift> = store.Table(),
  pub phones: store.Table<Text, Private<Phone>> = store.Table(),  // by account id

  // Who last sent each invitation that's still to be accepted, by the invitee's account id. One
  // from a release that didn't save this has no row.
  pub senders: store.Table<Text, Text> = store.Table(),

  // The keepers who are staying put, by the day and their id.
  pub stays: store.Table<(Date, Text), Stay> = store.Table(),

  // The open requests, by the day and the mover's id.
  pub requests: store.Table<(Date, Text), Request, store.InMemory, RequestIndexes> = store.Table(),
}

pub State is store.Tables

pub const database = saved_state.Database<State>.new()

// Users sign in with an email address that they've shown is theirs. Their session is in a cookie.
pub const store_options: saved_state.Options = saved_state.Options {
  members: members.Options {
    token_transport: :cookie,
    names: :confirmed_emails,
    // So that a coordinator who leaves can be removed by another.
    top_role: Role.coordinator.rank(),
  },
}

pub State is saved_state.Stored {
  keeps_members = true
  keeps_jobs = true
  staff_role = Role.coordinator.rank()  // The lowest rank for an export that takes `Staff`.

  fn add_to_change(before: State, edit after: State, edit tx: saved_state.Tx) {
    spec changed = after
    place_mail.queue(before, after, edit tx)
    staying.end_with_places(before, edit after, tx.now)
    asking.follow_plans(edit after, edit tx)
    proof places_alike(before, changed, after, tx.user_id)
  }

  // This runs after every change, whichever mutation, job or sign-up made it. If a rule is broken,
  // nothing is saved.
  fn rules(before: State, after: State, edit tx: saved_state.Tx) {
    State { volunteers, shifts, phones, senders, stays, requests } = after
    is_coordinator = tx.role >= Role.coordinator.rank()
    first = calendar.next_shift(tx.now)  // of the shifts that haven't ended

    only_own_record = volunteers.all_changes(before.volunteers, (id, _, _) => id == tx.user_id)
    kept_records = tx.keeps_rule(
      "only the coordinator changes someone else's record",
      is_coordinator or only_own_record,
    )
    proved require kept_records

    names_allowed = volunteers.all_changes(before.volunteers, (id, old_record, record) => {
      is_added_at_start = old_record is none and id == tx.user_id and is_coordinator
      name = record?.name else return true
      is_sample(id) or is_added_at_start or names.refusal(before, tx.members, id, name) is none
    })

    tx.guard_rule(
      "nobody is given another's name, or one that can't be read",
      names_allowed,
      message: "Choose another name.",
    )

    only_own_phone = phones.all_changes(before.phones, (id, _, saved) => {
      id == tx.user_id and (saved is none or saved?.owner == id)
    })

    kept_phones = tx.keeps_rule("only its owner changes a phone number", only_own_phone)
    proved require kept_phones

    same_qualifications = volunteers.all_changes(before.volunteers, (id, _, _) => {
      before.qualifications_of(id) == after.qualifications_of(id)
    })

    kept_qualifications = tx.keeps_rule(
      "only the coordinator grants qualifications",
      is_coordinator or same_qualifications,
    )
    proved require kept_qualifications

    only_own_invitations = senders.all_changes(before.senders, (id, _, sender_id) => {
      if sender_id is none {
        is_coordinator or id == tx.user_id
      } else {
        is_coordinator and sender_id == tx.user_id
      }
    })

    kept_senders =
      tx.keeps_rule("an invitation belongs to the coordinator who sent it", only_own_invitations)
    proved require kept_senders

    // Accounts aren't among the rows that are seen to change, so this looks at every sender. Only a
    // coordinator can demote or close one.
    senders_remain =
      not is_coordinator or senders.all().values().all(id => is_open_coordinator(tx.members, id))
    tx.guard_rule("an invitation ends when its sender is demoted or closed", senders_remain)

    only_coming_shifts = shifts.all_changes(before.shifts, (day, _, _) => day >= first)
    kept_history = tx.keeps_rule("a shift that has ended never changes", only_coming_shifts)
    proved require kept_history

    others_stay_put = shifts.all_changes(before.shifts, (day, _, _) => {
      after.leaves_others_alone(before.shift(day).crew, day, tx.user_id, is_coordinator)
    })

    kept_places =
      tx.keeps_rule("volunteers change only their own places", is_coordinator or others_stay_put)
    proved require kept_places
    kept_choices = tx.keeps_rule(
      "the coordinator can only take others off",
      not is_coordinator or others_stay_put,
    )
    proved require kept_choices

    trainees_wait =
      shifts.all_changes(before.shifts, (day, _, _) => after.keeps_trainees(before, day))
    kept_trainees = tx.keeps_rule("a trainee who loses their mentor is left waiting", trainees_wait)
    proved require kept_trainees

    only_leads_notice = shifts.all_changes(before.shifts, (day, _, _) => {
      before.shift(day).notice == after.shift(day).notice
        or before.shift(day).crew.is_led_by(tx.user_id)
    })

    kept_notices = tx.keeps_rule(
      "only the lead or the coordinator writes a notice",
      is_coordinator or only_leads_notice,
    )
    proved require kept_notices

    only_own_stay = stays.all_changes(before.stays, ((day, id), _, stay) => {
      day >= first and (id == tx.user_id or (stay is none and after.has_moved(before, id, day)))
    })

    kept_stays = tx.keeps_rule("only a keeper says whether they're staying put", only_own_stay)
    proved require kept_stays

    only_leads_ask = requests.all_changes(before.requests, ((day, id), old_request, request) => {
      new_request = request else return true
      may_ask = is_coordinator or before.shift(day).crew.is_led_by(tx.user_id)
      old_request?.id == new_request.id
        or (may_ask and new_request.asker_id == tx.user_id and not is_sample(id))
    })

    kept_requests = tx.keeps_rule(
      "only the lead or the coordinator asks, in their own name, and never a sample",
      only_leads_ask,
    )
    proved require kept_requests

    // The last two rules pass over places that were already wrong, as they may be on a shift that
    // has reopened because the clock was set back. Otherwise nobody could change anything.
    //
    // A closed account is in the library's tables, which a proof can't read. That closing one frees
    // its places is claimed by people.set_disabled.
    none_closed = shifts.all_changes(before.shifts, (day, _, _) => {
      after.adds_no_closed_account(before, tx.members, day)
    })

    tx.guard_rule("a closed account is never given a place", none_closed)

    // This can be broken from either side: by a new place, or by a lost qualification.
    places_qualified =
      shifts.all_changes(before.shifts, (day, _, _) => after.keeps_crew_qualified(before, day))
    people_qualified = volunteers.all_changes(before.volunteers, (_, _, _) => {
      after.coming_days(tx.now).all(day => after.keeps_crew_qualified(before, day))
    })

    kept_qualified = tx.keeps_rule(
      "no change leaves someone in a coming place that they aren't qualified for",
      places_qualified and people_qualified,
    )
    proved require kept_qualified

    // Only the rules' own tests skip proofs.
    if not tx.skips_proof {
      proved require if before.is_qualified_from(first) { after.is_qualified_from(first) }
    }
  }
}
