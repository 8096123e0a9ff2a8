// The question that's asked before a volunteer gives up one place for another. A move begins in
// place_buttons.stet or request_notice.stet, and each of those says when its question closes.
import widgets/dialog
import ../../share/place { Place }
import ../../share/wording { place_name }
import ../../src/roster { Member }
import ./place_saving { Choice }

// What's being asked about, as the page had it when the button was pressed.
pub data Question { choice: Choice, title: Text, cost: Text }

// Only a trainee's place needs `members`, for the mentor's name.
pub fn Question.new(
  choice: Choice,
  from: Place,
  members: [Member] = [],
  cost: Str = "",
) -> Question {
  title = "Move from {name_in_title(from, members)} to {name_in_title(choice.wanted, members)}?"
  Question { choice, title, cost }
}

fn name_in_title(place: Place, members: [Member]) -> Text {
  mentor = members.first_where(it => place.trains_with(it.id))
  place_name(place, mentor?.name).unbroken()
}

// Anyone's coming or going may take away the button that asked, and a question from
// `dialog.confirm` would go with it. So keep `question`, and draw this, somewhere that outlasts the
// button.
pub view MoveQuestion(edit question: Question?, on.move: Choice) {
  if @question is some(open) {
    <dialog.AlertDialog
      aria-label={open.title}
      aria-describedby={if open.cost != "" { "move-cost" }}
      on.close={@question = none}
    >
      <h2>{open.title}</h2>
      if open.cost != "" { <p id="move-cost" class="muted">{open.cost}</p> }
      <footer>
        <button autofocus on.click={@question = none}>"Cancel"</button>
        <button
          class="primary"
          on.click={
            @question = none
            await on.move(open.choice)
          }
        >
          if open.choice.wanted is :lead { "Lead" } else { "Move" }
        </button>
      </footer>
    </dialog.AlertDialog>
  }
}
