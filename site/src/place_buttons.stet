// The buttons that take and give up places. Each passes on what the person was looking at, so a
// screen that's out of date can't cost anyone a place unawares.
import calls { Seen }
import router
import widgets/dialog
import widgets/toasts
import ../../share/days { long_day }
import ../../share/flight { Lock, Run }
import ../../share/place { Place }
import ../../share/wording { locks_name, run_name }
import ../../src/places
import ../../src/roster { Member, Roster }
import ./move_question { MoveQuestion, Question }
import ./place_saving { save_place, Choice }

// Gives "Claim locks 7–8", or "Move to locks 7–8" for someone who already has a place.
pub fn claim_label(shift: Roster, run: Run) -> Text {
  verb = if shift.mine is none { "Claim" } else { "Move to" }
  "{verb} {run_name(run)}"
}

// A PlaceButton asks this, and the screen draws it with PlaceQuestion.
var question: Question? = none

pub view PlaceButton(shift: Roster, place: Place, children: view(), ...button) {
  live decision = calls.deciding_on(shift.mine)

  <button
    on.click={
      if shift.mine is some(mine) and mine.place is not :waiting {
        @question = question_for(shift, mine, place, @decision.seen)
      } else {
        await save_place(Choice { day: shift.day, wanted: place, seen: @decision.seen })
      }
    }
    ...
  >
    children()
  </button>
}

// The question stays open for as long as they stay on this page and its place can be taken.
pub view PlaceQuestion(shift: Roster) {
  task close_on_leaving {
    restart on router.url

    on_exit(() => @question = none)
    await until false
  }

  task close_if_too_late {
    run while @question is some(open)
      and (open.choice.day != shift.day or not shift.offers.has(open.choice.wanted))

    toasts.show(
      "This page changed before you could answer. That place can no longer be taken.",
      kind: :warning,
      duration: 0s,
    )
    @question = none
  }

  <MoveQuestion question={edit @question} on.move={await save_place(value)}/>
}

fn question_for(shift: Roster, mine: Member, wanted: Place, seen: Seen<Member?>) -> Question {
  left_bare = shift.kept_alone.filter(lock => not wanted.keeps(lock))
  choice = Choice { day: shift.day, wanted, seen, way: :signing_up(left_bare) }
  Question(choice, mine.place, shift.members, cost_of_moving(mine, wanted, left_bare))
}

// What the shift would lose if this volunteer went from their place to the one that they want.
fn cost_of_moving(mine: Member, wanted: Place, left_bare: [Lock]) -> Text {
  if mine.place is :lead { return "The shift would have no lead." }
  trainee = if wanted is :keeper(_) { "" } else { trainee_warning(mine) }
  if left_bare.is_empty() { return trainee }
  named = locks_name(left_bare, is_capitalised: true).unbroken()
  "{named} would have no keeper. {trainee}".trim()
}

fn trainee_warning(member: Member) -> Text {
  if member.place is :keeper(_) and member.partner is some(trainee) {
    return "{trainee} will move to the waiting list."
  }

  ""
}

// For a volunteer's own place, or for the coordinator to take someone else off.
pub view WithdrawButton(shift: Roster, member: Member, children: view(), ...button) {
  live decision = calls.deciding_on(member)
  live title = if member.id == shift.mine?.id {
    "Withdraw from {long_day(shift.day)}?"
  } else {
    "Take {member.name} off {long_day(shift.day)}?"
  }

  <button
    on.click={
      seen = @decision.seen
      if await dialog.confirm(
        @title,
        detail: trainee_warning(member),
        accept: "Free the place",
        is_destructive: true,
      ) {
        await Server.places.withdraw(shift.day, seen)
      }
    }
    ...
  >
    children()
  </button>
}
