// A request to move, as its owner sees it.
import calls { Seen }
import router
import time { Date }
import widgets/toasts
import ../../share/days { long_day }
import ../../src/planning { OwnRequest }
import ../../src/roster { Member }
import ./move_question { MoveQuestion, Question }
import ./phone_link { PhoneLink }
import ./place_saving { save_place, Choice }
import ./stay_button { StayButton }
import ./unbroken { FromTo }

// Draw this even when there's no request. Its question then stays open if the request ends, and the
// server can say why the answer is refused.
pub view RequestNotice(day: Date, request: OwnRequest?, mine: Member?) {
  var question: Question? = none
  var accepted: Choice? = none

  task close_on_leaving {
    restart on router.url

    @question = none
  }

  // A task stops with its view. The page then reports a refusal by itself, so it's only said once.
  task accept {
    run while @accepted is not none

    choice = @accepted else return
    _ = await save_place(choice) catch e { toasts.show(e.message, kind: :error, duration: 20s) }
    @accepted = none
  }

  if request is some(open) {
    <OpenRequest
      day={day}
      request={open}
      on.accept={if @accepted is none { @question = question_for(day, open, mine) }}
    />
  }
  <MoveQuestion question={edit @question} on.move={@accepted = value}/>
}

// A move that's ready costs the shift nothing, so the question has nothing to warn of.
fn question_for(day: Date, request: OwnRequest, mine: Member?) -> Question {
  // allow(unchecked-edit): the question that follows is about the place that they have now.
  choice = Choice { day, wanted: request.move.to, seen: Seen.of(mine), way: :accepting(request.id) }
  Question(choice, :keeper(request.move.from))
}

view OpenRequest(day: Date, request: OwnRequest, on.accept) {
  <aside class="request" aria-label="Request for {long_day(day)}">
    <div>
      <p>
        <strong>
          "{request.asker} asks you to move "
          <FromTo from={:keeper(request.move.from)} to={request.move.to}/>
        </strong>
        " on " <a href="/?day={day}">{long_day(day)}</a> "."
      </p>
      if request.waiting_for is some(names) { <p>"It's waiting for {names} to move."</p> }
      if request.asker_phone is some(phone) {
        <p>
          "You can ring {request.asker} on "
          <span class="phone"><PhoneLink phone={phone}/></span> "."
        </p>
      }
    </div>
    <div class="row">
      <button class="primary" disabled={request.waiting_for is not none} on.click={on.accept()}>
        "Move"
      </button>
      <StayButton day={day} run={request.move.from}/>
    </div>
  </aside>
}
