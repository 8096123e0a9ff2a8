// Asking a plan's keepers to move. A request lasts for as long as its move is in the plan.
import calls { Seen }
import time { Date }
import server/backend { Tx }
import server/jobs
import server/saved_state
import ./access
import ./places
import ./plan { Plan }
import ./planning
import ./request_mail
import ./roster { Member }
import ./state { database, is_sample, Request, State }

// Gives the number of people who hadn't been asked already.
export mutation ask(edit db: State, edit tx: Tx, day: Date, seen: Seen<Plan?>) -> Int {
  // Nobody is moved by being asked.
  claim identical(db.shifts, old db.shifts)

  if not access.may_ask(access.open_shift(db, day, tx.now), tx.user_id, tx.role) {
    fail calls.forbidden("Only this shift's lead or the coordinator can ask people to move.")
  }

  plan = planning.plan_on(db, day, tx.now)
  seen.check_unchanged(plan, message: "Nobody was asked, because the plan has changed.")
  moves = (plan?.moves else []).filter(move => not is_sample(move.id))
  if moves.is_empty() { fail calls.invalid("There's nobody to ask.") }

  var asked = 0
  for move in moves {
    if db.requests.has((day, move.id)) { continue }
    db.requests.put((day, move.id), Request { id: tx.new_id(), move, asker_id: tx.user_id })
    asked += 1
  }

  asked
}

// `id` is the request's, and `seen` is the user's place, as for any other move.
export mutation accept(edit db: State, edit tx: Tx, day: Date, id: Text, seen: Seen<Member?>) {
  _ = access.open_shift(db, day, tx.now)
  found = planning.request_of(db, tx.user_id, day, planning.plan_on(db, day, tx.now))
  request = (if found?.id == id { found } else { none })
    else fail calls.invalid("That request has ended, since the plan has changed.")
  if request.waiting_for is some(names) {
    fail calls.invalid("That request is waiting for {names} to move first.")
  }

  places.sign_up(edit db, edit tx, day, request.move.to, seen)
}

// Ends the requests whose moves have dropped out, and mails those that are ready for the first
// time. This is part of every change, so no mutation can forget it.
pub fn follow_plans(edit db: State, edit tx: saved_state.Tx) {
  var plans = Map<Date, Plan?>()
  for (day, id) in db.requests.all().keys() {
    if not plans.has(day) { plans[day] = planning.plan_on(db, day, tx.now) }
    request = db.requests.get((day, id)) else continue
    if not (plans.get(day) is some(some(plan)) and plan.moves.has(request.move)) {
      db.requests.remove((day, id))
    } else if not request.was_ready and planning.lineup_on(db, day).allows(request.move) {
      db.requests.put((day, id), Request { ..request, was_ready: true })
      request_mail.queue(edit tx, day, request)
    }
  }
}

// Runs until the server stops. Without it, setting the clock back would bring requests back.
pub fn end_with_shifts() {
  jobs.when_due(database, db => db.requests.times(it => it.ends), end)
}

fn end(edit db: State, edit _tx: saved_state.Tx, key: (Date, Text)) { db.requests.remove(key) }
