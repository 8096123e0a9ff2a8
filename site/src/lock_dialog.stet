// One lock: who is there, and the runs through it that this volunteer could claim.
import widgets/dialog
import ../../share/flight { lock_name, max_keepers_per_lock, runs, Lock }
import ../../share/wording { run_label }
import ../../src/roster { Roster }
import ./hill { keepers_at }
import ./place_buttons { claim_label, PlaceButton }

pub view LockDialog(shift: Roster, lock: Lock, on.close) {
  live offered = runs.filter(run => run.has(lock) and shift.offers.has(:keeper(run)))
  var place_at_first = shift.mine?.place

  task close_once_claimed {
    run while shift.mine?.place != @place_at_first

    on.close()
  }

  <dialog.Dialog aria-label="Lock {lock}" on.close={on.close()}>
    <div class="stack">
      <hgroup>
        <h2>"Lock {lock}, {lock_name(lock)}"</h2>
        <p>{keepers_at(shift, lock)}</p>
      </hgroup>
      if @offered.is_empty() {
        <p>{why_nothing_is_offered(shift, lock)}</p>
      } else {
        <ul class="list">
          for run in @offered key run_label(run) {
            <li>
              <div>
                {run.locks().map(it => Text(lock_name(it))).join(", ")}
                <small>
                  if run.first == run.last {
                    "No walking"
                  } else {
                    "{run.minutes()} min from end to end"
                  }
                </small>
              </div>
              <PlaceButton shift={shift} place={:keeper(run)}>
                {claim_label(shift, run)}
              </PlaceButton>
            </li>
          }
        </ul>
      }
      <button class="ghost" autofocus on.click={on.close()}>"Close"</button>
    </div>
  </dialog.Dialog>
}

fn why_nothing_is_offered(shift: Roster, lock: Lock) -> Text {
  if shift.timing is not :open { return "This shift isn't taking sign-ups." }
  if not shift.is_keeper { return "Only a qualified keeper can claim locks." }

  // A lock that has room is always offered by itself, unless that's the place that they have.
  keeper_count = shift.members.count(member => member.place is :keeper(run) and run.has(lock))
  if keeper_count < max_keepers_per_lock {
    return "You're keeping this lock, and no other run through it has room."
  }

  "This lock is full. It has room for {max_keepers_per_lock} keepers."
}
