// The buttons that take and give up places. Each passes on what the person was looking at, so a
// screen that's out of date can't cost anyone a place unawares.
import calls
import widgets/dialog
import widgets/toasts
import ../../share/days { long_day }
import ../../share/flight { Lock, Run }
import ../../share/lock_words { label_of, unbroken }
import ../../src/crew { Place }
import ../../src/places
import ../../src/roster { Member, Roster }

// Gives "Claim locks 7–8", or "Move to locks 7–8" for someone who already has a place.
pub fn claim_label(shift: Roster, run: Run) -> Text {
  verb = if shift.mine is none { "Claim" } else { "Move to" }
  "{verb} {run.label().lower_ascii()}"
}

fn trainee_warning(member: Member) -> Text {
  if member.place is :keeper(_) and member.partner is some(trainee) {
    return "{trainee} will move to the waiting list."
  }

  ""
}

// Only a trainee's place needs `members`, for the mentor's name.
pub fn place_name(place: Place, members: [Member] = []) -> Text {
  match place {
    :lead => "the lead"
    :keeper(run) => run.label().lower_ascii()
    :trainee(id) => "training with {members.first_where(it => it.id == id)?.name else "a mentor"}"
    :waiting => "the waiting list"
  }
}

// What the shift would lose if this volunteer went from their place to the one that they want.
fn cost_of_moving(mine: Member, wanted: Place, left_bare: [Lock]) -> Text {
  if mine.place is :lead { return "The shift would have no lead." }
  gap = if left_bare.is_empty() { "" } else { "{label_of(left_bare)} would have no keeper." }
  if wanted is :keeper(_) { gap } else { "{gap} {trainee_warning(mine)}".trim() }
}

pub fn confirm_move(from: Place, to: Place, cost: Str = "", members: [Member] = []) -> Bool {
  await dialog.confirm(
    unbroken("Move from {place_name(from, members)} to {place_name(to, members)}?"),
    detail: unbroken(cost),
    accept: if to is :lead { "Lead" } else { "Move" },
  )
}

pub view PlaceButton(shift: Roster, place: Place, children: view(), ...button) {
  live decision = calls.deciding_on(shift.mine)

  <button
    on.click={
      (day, wanted, seen) = (shift.day, copy place, @decision.seen)
      left_bare = shift.kept_alone.filter(lock => not (wanted is :keeper(run) and run.has(lock)))
      if shift.mine is some(mine) and mine.place is not :waiting {
        cost = cost_of_moving(mine, wanted, left_bare)
        if not await confirm_move(mine.place, wanted, cost, shift.members) { return }
      }

      await Server.places.sign_up(day, wanted, seen, left_bare)
      toasts.show("Your place on {long_day(day)} is saved.", kind: :success)
    }
    ...
  >
    children()
  </button>
}

// For a volunteer's own place, or for the coordinator to take someone else off.
pub view WithdrawButton(shift: Roster, member: Member, children: view(), ...button) {
  live decision = calls.deciding_on(member)
  live question = if member.id == shift.mine?.id {
    "Withdraw from {long_day(shift.day)}?"
  } else {
    "Take {member.name} off {long_day(shift.day)}?"
  }

  <button
    on.click={
      seen = @decision.seen
      if await dialog.confirm(
        @question,
        detail: trainee_warning(member),
        accept: "Free the place",
        is_destructive: true,
      ) {
        await Server.places.withdraw(shift.day, seen)
      }
    }
    ...
  >
    children()
  </button>
}
