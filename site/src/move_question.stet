// The question that's asked before a volunteer gives up one place for another. One from
// `dialog.confirm` would go with its button, which anyone's coming or going may take away, so the
// screen draws this one.
import calls { Seen }
import router
import time { Date }
import widgets/dialog
import widgets/toasts
import ../../share/flight { Lock }
import ../../share/place { Place }
import ../../share/wording { locks_name, place_name }
import ../../src/roster { Member, Roster }
import ./place_buttons { take_place, trainee_warning }

// What's being asked about, as the page had it when the button was pressed.
data Question {
  day: Date,
  title: Text,
  cost: Text,
  wanted: Place,
  left_bare: List<Lock>,
  seen: Seen<Member?>,
}

var question: Question? = none

pub fn ask_to_move(shift: Roster, mine: Member, wanted: Place, seen: Seen<Member?>) {
  left_bare = shift.kept_alone.filter(lock => not (wanted is :keeper(run) and run.has(lock)))
  title = move_title(mine.place, wanted, shift.members)
  cost = cost_of_moving(mine, wanted, left_bare)
  @question = Question { day: shift.day, title, cost, wanted, left_bare, seen }
}

pub view MoveQuestion(shift: Roster) {
  task close_on_leaving {
    restart on router.url

    on_exit(() => @question = none)
    await until false
  }

  task close_if_too_late {
    run while @question is some(open)
      and (open.day != shift.day or not shift.offers.has(open.wanted))

    toasts.show(
      "This page changed before you could answer. That place can no longer be taken.",
      kind: :warning,
      duration: 0s,
    )
    @question = none
  }

  if @question is some(open) {
    <dialog.AlertDialog
      aria-label={open.title}
      aria-describedby="move-cost"
      on.close={@question = none}
    >
      <h2>{open.title}</h2>
      if open.cost != "" { <p id="move-cost" class="muted">{open.cost}</p> }
      <footer>
        <button autofocus on.click={@question = none}>"Cancel"</button>
        <button
          class="primary"
          on.click={
            @question = none
            await take_place(open.day, open.wanted, open.seen, open.left_bare)
          }
        >
          {move_verb(open.wanted)}
        </button>
      </footer>
    </dialog.AlertDialog>
  }
}

pub fn move_title(from: Place, to: Place, members: [Member] = []) -> Text {
  "Move from {name_in_question(from, members)} to {name_in_question(to, members)}?"
}

fn name_in_question(place: Place, members: [Member]) -> Text {
  mentor = members.first_where(it => place.trains_with(it.id))
  place_name(place, mentor?.name).unbroken()
}

pub fn move_verb(to: Place) -> Str {
  if to is :lead { "Lead" } else { "Move" }
}

// What the shift would lose if this volunteer went from their place to the one that they want.
fn cost_of_moving(mine: Member, wanted: Place, left_bare: [Lock]) -> Text {
  if mine.place is :lead { return "The shift would have no lead." }
  gap: Text = if left_bare.is_empty() {
    ""
  } else {
    "{locks_name(left_bare, is_capitalised: true).unbroken()} would have no keeper."
  }

  if wanted is :keeper(_) { gap } else { "{gap} {trainee_warning(mine)}".trim() }
}
