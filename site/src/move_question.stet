// The question that's asked before a volunteer gives up one place for another. One from
// `dialog.confirm` would go with its button, which anyone's coming or going may take away, so the
// screen draws this one.
import calls { Seen }
import router
import time { Date }
import widgets/dialog
import widgets/toasts
import ../../share/flight { Lock }
import ../../share/lock_words { label_of, unbroken }
import ../../share/place { Place }
import ../../src/roster { Member, Roster }
import ./place_buttons { place_name, take_place, trainee_warning }

// What's being asked about, as the page had it when the button was pressed.
data Question {
  day: Date,
  title: Text,
  cost: Text,
  wanted: Place,
  left_bare: List<Lock>,
  seen: Seen<Member?>,
}

var question: Question? = none

pub fn ask_to_move(shift: Roster, mine: Member, wanted: Place, seen: Seen<Member?>) {
  left_bare = shift.kept_alone.filter(lock => not (wanted is :keeper(run) and run.has(lock)))
  title = move_title(mine.place, wanted, shift.members)
  cost = unbroken(cost_of_moving(mine, wanted, left_bare))
  @question = Question { day: shift.day, title, cost, wanted, left_bare, seen }
}

pub view MoveQuestion(shift: Roster) {
  task close_on_leaving {
    restart on router.url

    on_exit(() => @question = none)
    await until false
  }

  task close_if_too_late {
    run while @question is some(open)
      and (open.day != shift.day or not shift.offers.has(open.wanted))

    toasts.show(
      "This page changed before you could answer. That place can no longer be taken.",
      kind: :warning,
      duration: 0s,
    )
    @question = none
  }

  if @question is some(open) {
    <dialog.AlertDialog
      aria-label={open.title}
      aria-describedby="move-cost"
      on.close={@question = none}
    >
      <h2>{open.title}</h2>
      if open.cost != "" { <p id="move-cost" class="muted">{open.cost}</p> }
      <footer>
        <button autofocus on.click={@question = none}>"Cancel"</button>
        <button
          class="primary"
          on.click={
            @question = none
            await take_place(open.day, open.wanted, open.seen, open.left_bare)
          }
        >
          {move_verb(open.wanted)}
        </button>
      </footer>
    </dialog.AlertDialog>
  }
}

pub fn move_title(from: Place, to: Place, members: [Member] = []) -> Text {
  unbroken("Move from {place_name(from, members)} to {place_name(to, members)}?")
}

pub fn move_verb(to: Place) -> Str {
  if to is :lead { "Lead" } else { "Move" }
}

// What the shift would lose if this volunteer went from their place to the one that they want.
fn cost_of_moving(mine: Member, wanted: Place, left_bare: [Lock]) -> Text {
  if mine.place is :lead { return "The shift would have no lead." }
  gap = if left_bare.is_empty() { "" } else { "{label_of(left_bare)} would have no keeper." }
  if wanted is :keeper(_) { gap } else { "{gap} {trainee_warning(mine)}".trim() }
}
