// What the server saves. Rows are held in memory, and each change is synced to a log on disk before
// the reply is sent.
import time { Date }
import server/members
import server/private_rows { Private }
import server/saved_state
import server/store
import ../share/flight { Run }
import ../share/place { Place }
import ../share/qualifications { Qualifications }
import ./asking
import ./calendar
import ./crew { Crew }
import ./names
import ./place_mail
import ./plan { Move }
import ./roles { Role }
import ./staying

part state_lookups, state_rules, state_proof

// A form shows the message that follows each `where`.
pub type UserName = Text
  where not it.is_blank() and it.char_count() <= 100, "Enter a name of up to 100 characters."

pub type Phone = Text
  where it.size <= 24 and it.bytes.all(byte => byte is '0'..='9' | ' ' | '+' | '-' | '(' | ')'),
    "Enter a phone number, such as 07700 900123."

pub type Notice = Text where it.char_count() <= 400, "Keep the notice to 400 characters."

pub data Volunteer { name: UserName, qualifications: Qualifications = Qualifications {} }

// No account's id begins with this.
pub const sample_prefix = "sample-"

pub fn is_sample(id: Str) -> Bool { id.starts_with(sample_prefix) }

pub data Shift { crew: Crew = Crew {}, notice: Notice = "" } where crew.is_sound()

pub data Stay {}

// The id tells it from an earlier request for the same move. Its mail is queued as `was_ready` is
// set.
pub data Request { id: Text, from: Run, to: Place, asker_id: Text, was_ready: Bool = false }

pub fn Request.move(self, mover_id: Str) -> Move { Move { id: mover_id, from: @from, to: @to } }

pub data RequestIndexes { ends: store.Due }

pub RequestIndexes is store.Indexes<(Date, Text), Request> {
  fn add_keys(edit self, key: (Date, Text), _request: Request) { @ends.add(calendar.end_of(key.0)) }
}

pub type State {
  pub volunteers: store.Table<Text, Volunteer> = store.Table(),  // by account id
  pub shifts: store.Table<Date, Shift> = store.Table(),
  pub phones: store.Table<Text, Private<Phone>> = store.Table(),  // by account id

  // Who last sent each invitation that's still to be accepted, by the invitee's account id. One
  // from a release that didn't save this has no row.
  pub senders: store.Table<Text, Text> = store.Table(),

  // The keepers who are staying put, by the day and their id.
  pub stays: store.Table<(Date, Text), Stay> = store.Table(),

  // The open requests, by the day and the mover's id.
  pub requests: store.Table<(Date, Text), Request, store.InMemory, RequestIndexes> = store.Table(),
}

pub State is store.Tables

pub const database = saved_state.Database<State>.new()

// Users sign in with an email address that they've shown is theirs. Their session is in a cookie.
pub const store_options: saved_state.Options = saved_state.Options {
  members: members.Options {
    token_transport: :cookie,
    names: :confirmed_emails,
    // So that a coordinator who leaves can be removed by another.
    top_role: Role.coordinator.rank(),
  },
}

pub State is saved_state.Stored {
  keeps_members = true
  keeps_jobs = true
  staff_role = Role.coordinator.rank()  // The lowest rank for an export that takes `Staff`.

  fn add_to_change(before: State, edit after: State, edit tx: saved_state.Tx) {
    spec changed = after
    place_mail.queue(before, after, edit tx)
    staying.end_with_places(before, edit after, tx.now)
    asking.follow_plans(edit after, edit tx)
    proof places_alike(before, changed, after, tx.user_id)
  }

  // This runs after every change, whichever mutation, job or sign-up made it. If a rule is broken,
  // nothing is saved.
  fn rules(before: State, after: State, edit tx: saved_state.Tx) {
    // A new table won't compile until it's listed here, so give it a rule in state_rules.stet.
    State { volunteers: _, shifts: _, phones: _, senders: _, stays: _, requests: _ } = after
    is_coordinator = tx.role >= Role.coordinator.rank()
    first = calendar.next_shift(tx.now)  // of the shifts that haven't ended

    check_people(before, after, edit tx, is_coordinator)
    check_invitations(before, after, edit tx, is_coordinator)
    check_shifts(before, after, edit tx, is_coordinator, first)
    check_place_changes(before, after, edit tx, is_coordinator)
    check_place_holders(before, after, edit tx)
    check_stays_and_requests(before, after, edit tx, is_coordinator, first)

    // Only the rules' own tests skip proofs.
    if not tx.skips_proof {
      proved require if before.is_qualified_from(first) { after.is_qualified_from(first) }
    }
  }
}
