// A shift's plan: who could move where, and the places that would be left for newcomers.
import calls { Seen }
import widgets/toasts
import ../../share/wording { place_name }
import ../../src/asking
import ../../src/plan { Move, Plan }
import ../../src/roster { Roster }
import ./unbroken { FromTo, Unbroken }

pub view PlanBoard(shift: Roster, plan: Plan) {
  <section class="plan stack">
    <h2>{promise(plan)}</h2>
    <ol>
      for move in plan.moves { <MoveRow shift={shift} move={move}/> }
    </ol>
    if not plan.newcomers.is_empty() {
      <ul>
        for i, place in plan.newcomers key i {
          <li>"A newcomer takes " <Unbroken phrase={place_name(place)}/></li>
        }
      </ul>
    }
    if shift.may_ask { <AskButton shift={shift} plan={plan}/> }
  </section>
}

view AskButton(shift: Roster, plan: Plan) {
  live real_moves = plan.moves.filter(move => not shift.sample_ids.has(move.id))

  if @real_moves.is_empty() {
    <p class="muted">"There's nobody to ask, since samples can't answer."</p>
  } else {
    <div>
      <button
        class.primary={@real_moves.any(move => not shift.asked_ids.has(move.id))}
        on.click={
          // allow(unchecked-edit): the plan is meant to follow the shift as they watch.
          asked = await Server.asking.ask(shift.day, Seen.of(shift.plan))
          if asked == 0 {
            toasts.show("They had been asked already.")
          } else {
            toasts.show(
              "You've asked {asked.with_noun("keeper", "keepers")} to move.",
              kind: :success,
            )
          }
        }
      >
        "Ask them to move"
      </button>
    </div>
  }
}

fn promise(plan: Plan) -> Text {
  moves = plan.moves.size.with_noun("move", "moves")
  if plan.newcomers.is_empty() { return "{moves} would complete the flight" }
  newcomers = plan.newcomers.size.with_noun("newcomer", "newcomers")
  "{moves} and {newcomers} would complete the flight"
}

view MoveRow(shift: Roster, move: Move) {
  mover = shift.members.first_where(it => it.id == move.id) else return
  company = mover.partner.map(trainee => ", with {trainee}") else ""

  <li>
    <strong>{mover.name}</strong> " "
    if shift.sample_ids.has(move.id) { <span class="sample">"Sample"</span> " " }
    <FromTo from={mover.place} to={move.to}/> {company}
    if shift.asked_ids.has(move.id) { " " <span class="badge primary">"Asked"</span> }
  </li>
}
