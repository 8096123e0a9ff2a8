// A request to move, as its owner sees it.
import calls { Seen }
import time { Date }
import widgets/dialog
import widgets/toasts
import ../../share/days { long_day }
import ../../src/asking
import ../../src/planning { OwnRequest }
import ../../src/roster { Member }
import ./move_question { move_title, move_verb }
import ./phone_link { PhoneLink }
import ./stay_button { StayButton }
import ./unbroken { FromTo }

// Draw this even when there's no request. A button's question goes with that button, so a task asks
// this one. It then outlasts a request that ends, and the server can say why it's refused.
pub view RequestNotice(day: Date, request: OwnRequest?, mine: Member?) {
  var pressed: (OwnRequest, Seen<Member?>)? = none

  task accept {
    run while @pressed is not none

    (shown, seen) = @pressed else return
    _ = await answer(day, shown, seen) catch e {
      toasts.show(e.message, kind: :error, duration: 20s)
    }

    @pressed = none
  }

  if request is some(open) {
    // allow(unchecked-edit): the question that follows is about the place that they have now.
    <OpenRequest day={day} request={open} on.accept={@pressed = (open, Seen.of(mine))}/>
  }
}

// A move that's ready costs the shift nothing, so the question has nothing to warn of.
fn answer(day: Date, request: OwnRequest, seen: Seen<Member?>) {
  title = move_title(:keeper(request.move.from), request.move.to)
  if not await dialog.confirm(title, accept: move_verb(request.move.to)) { return }
  await Server.asking.accept(day, request.id, seen)
  toasts.show("Your place on {long_day(day)} is saved.", kind: :success)
}

view OpenRequest(day: Date, request: OwnRequest, on.accept) {
  <aside class="request" aria-label="Request for {long_day(day)}">
    <div>
      <p>
        <strong>
          "{request.asker} asks you to move "
          <FromTo from={:keeper(request.move.from)} to={request.move.to}/>
        </strong>
        " on " <a href="/?day={day}">{long_day(day)}</a> "."
      </p>
      if request.waiting_for is some(names) { <p>"It's waiting for {names} to move."</p> }
      if request.asker_phone is some(phone) {
        <p>
          "You can ring {request.asker} on "
          <span class="phone"><PhoneLink phone={phone}/></span> "."
        </p>
      }
    </div>
    <div class="row">
      <button class="primary" disabled={request.waiting_for is not none} on.click={on.accept()}>
        "Move"
      </button>
      <StayButton day={day} run={request.move.from}/>
    </div>
  </aside>
}
