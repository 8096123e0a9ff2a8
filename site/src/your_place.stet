// The column that says where this volunteer stands on a shift, and where they'd help most.
import ../../share/wording { run_label, run_name }
import ../../src/roster { Member, Roster }
import ./place_buttons { claim_label, PlaceButton, WithdrawButton }
import ./stay_button { StayButton }
import ./unbroken { Unbroken }

// Says "Keeping locks 3–5, with Jun Takeda". A name may be broken anywhere, unlike a run.
pub view Duty(member: Member) {
  match member.place {
    :lead => "Leading the shift"
    :keeper(run) => {
      "Keeping " <Unbroken phrase={run_name(run)}/>
      if member.partner is some(trainee) { ", with {trainee}" }
    }
    :trainee(_) => "Training with {member.partner else "a mentor"}"
    :waiting => "Waiting for a mentor"
  }
}

pub view YourPlace(shift: Roster) {
  live gaps = shift.cover.wanted_runs.filter(run => shift.offers.has(:keeper(run)))

  <section class="stack your-place">
    <h2>"Your place"</h2>
    if shift.mine is some(mine) {
      <p class="duty"><Duty member={mine}/></p>
    } else {
      <p>"You aren't on this shift."</p>
    }
    if shift.timing is :open {
      <p class="muted">{advice(shift)}</p>
      <div class="row">
        for i, run in @gaps key run_label(run) {
          <PlaceButton
            shift={shift}
            place={:keeper(run)}
            class.primary={i == 0 and shift.mine is none}
          >
            {claim_label(shift, run)}
          </PlaceButton>
        }
        if shift.offers.has(:lead) {
          <PlaceButton shift={shift} place={:lead}>"Take the lead"</PlaceButton>
        }
        if shift.mine is some(mine) {
          if mine.place is :keeper(run) and shift.request is none {
            <StayButton day={shift.day} run={run} is_staying={is_staying(shift)}/>
          }
          <WithdrawButton shift={shift} member={mine}>"Withdraw"</WithdrawButton>
        }
      </div>
    }
  </section>
}

fn advice(shift: Roster) -> Text {
  if shift.is_coordinator and not shift.is_keeper {
    return "To claim locks yourself, first grant yourself a qualification under People."
  }

  if not shift.is_keeper {
    return "Until the coordinator qualifies you as a keeper, you work alongside a mentor."
  }

  if is_staying(shift) { return "You're staying put, so no plan will move you." }
  if is_spare(shift) and not shift.cover.bare_locks.is_empty() {
    return "Someone else is keeping each of your locks too, so you could move to a gap."
  }

  "Choose any lock on the hill to see the runs that you could keep."
}

fn is_staying(shift: Roster) -> Bool { shift.staying_ids.any(id => id == shift.mine?.id) }

fn is_spare(shift: Roster) -> Bool {
  some(:keeper(my_run)) = shift.mine?.place else return false
  my_run.locks().all(lock => {
    shift.members.count(member => member.place is :keeper(run) and run.has(lock)) > 1
  })
}
