// The buttons that take and give up places. Each passes on what the person was looking at, so a
// screen that's out of date can't cost anyone a place unawares.
import calls { Seen }
import time { Date }
import widgets/dialog
import widgets/toasts
import ../../share/days { long_day }
import ../../share/flight { Lock, Run }
import ../../share/place { Place }
import ../../share/wording { run_name }
import ../../src/places
import ../../src/roster { Member, Roster }
import ./move_question { ask_to_move }

// Gives "Claim locks 7–8", or "Move to locks 7–8" for someone who already has a place.
pub fn claim_label(shift: Roster, run: Run) -> Text {
  verb = if shift.mine is none { "Claim" } else { "Move to" }
  "{verb} {run_name(run)}"
}

pub fn trainee_warning(member: Member) -> Text {
  if member.place is :keeper(_) and member.partner is some(trainee) {
    return "{trainee} will move to the waiting list."
  }

  ""
}

pub fn take_place(day: Date, place: Place, seen: Seen<Member?>, warned_of: List<Lock> = []) {
  await Server.places.sign_up(day, place, seen, warned_of)
  toasts.show("Your place on {long_day(day)} is saved.", kind: :success)
}

pub view PlaceButton(shift: Roster, place: Place, children: view(), ...button) {
  live decision = calls.deciding_on(shift.mine)

  <button
    on.click={
      if shift.mine is some(mine) and mine.place is not :waiting {
        ask_to_move(shift, mine, place, @decision.seen)
      } else {
        await take_place(shift.day, place, @decision.seen)
      }
    }
    ...
  >
    children()
  </button>
}

// For a volunteer's own place, or for the coordinator to take someone else off.
pub view WithdrawButton(shift: Roster, member: Member, children: view(), ...button) {
  live decision = calls.deciding_on(member)
  live question = if member.id == shift.mine?.id {
    "Withdraw from {long_day(shift.day)}?"
  } else {
    "Take {member.name} off {long_day(shift.day)}?"
  }

  <button
    on.click={
      seen = @decision.seen
      if await dialog.confirm(
        @question,
        detail: trainee_warning(member),
        accept: "Free the place",
        is_destructive: true,
      ) {
        await Server.places.withdraw(shift.day, seen)
      }
    }
    ...
  >
    children()
  </button>
}
