// Asking a plan's keepers to move. A request lasts for as long as its move is in the plan.
import calls { Seen }
import time { Date }
import server/backend { Tx }
import server/jobs
import server/saved_state
import ./access
import ./places
import ./plan { Plan }
import ./planning
import ./request_mail
import ./roster { Member }
import ./state { database, is_sample, Request, State }

// Gives the number of people who hadn't been asked already.
export mutation ask(edit db: State, edit tx: Tx, day: Date, seen: Seen<Plan?>) -> Int {
  // Nobody is moved by being asked.
  claim identical(db.shifts, old db.shifts)
  claim if succeeds {
    access.is_in_charge((old db).shift(day), tx.user_id, tx.role)
  }

  claim only_asks(old db, db, day, tx.user_id)

  if not access.is_in_charge(access.open_shift(db, day, tx.now), tx.user_id, tx.role) {
    fail calls.forbidden("Only this shift's lead or the coordinator can ask people to move.")
  }

  plan = planning.plan_on(db, day, tx.now)
  seen.check_unchanged(plan, message: "Nobody was asked, because the plan has changed.")
  moves = (plan?.moves else []).filter(move => not is_sample(move.id))
  if moves.is_empty() { fail calls.invalid("There's nobody to ask.") }

  var asked = 0
  for move in moves {
    invariant only_asks(old db, db, day, tx.user_id)

    if db.requests.has((day, move.id)) { continue }
    request = Request { id: tx.new_id(), from: move.from, to: move.to, asker_id: tx.user_id }
    db.requests.put((day, move.id), request)
    asked += 1
  }

  asked
}

// The only difference is in new requests from this asker, to real people on that day.
spec fn only_asks(before: State, after: State, day: Date, asker_id: Str) -> Bool {
  every key: (Date, Text) {
    identical(after.requests.row(key), before.requests.row(key))
      or (before.requests.row(key) is none
        and key.0 == day
        and not is_sample(key.1)
        and after.requests.row(key)?.asker_id == asker_id)
  }
}

// `id` is the request's, and `seen` is the user's place, as for any other move.
export mutation accept(edit db: State, edit tx: Tx, day: Date, id: Text, seen: Seen<Member?>) {
  claim if succeeds {
    (old db).requests.row((day, tx.user_id)) is some(request)
      and request.id == id
      and db.place_of(tx.user_id, day) == request.to
  }

  // No kept lock is left bare, and nobody else's place changes, so no trainee is left waiting.
  claim if succeeds {
    every lock in 1..=9 {
      if roster.has_qualified_keeper(old db, day, lock) {
        roster.has_qualified_keeper(db, day, lock)
      }
    }
  }

  claim if succeeds {
    every other: Text {
      other == tx.user_id or db.place_of(other, day) == (old db).place_of(other, day)
    }
  }

  _ = access.open_shift(db, day, tx.now)
  plan = planning.plan_on(db, day, tx.now)
  found = planning.request_of(db, tx.user_id, tx.role, day, tx.now, plan)
  request = (if found?.id == id { found } else { none })
    else fail calls.invalid("That request has ended, since the plan has changed.")
  if request.waiting_for is some(names) {
    fail calls.invalid("That request is waiting for {names} to move first.")
  }

  spec lineup = planning.lineup_on(db, day)
  prove every lock in 1..=9 {
    roster.has_qualified_keeper(db, day, lock) == lineup.is_kept(lock)
  }

  places.sign_up(edit db, edit tx, day, request.move.to, seen)
  prove every other, place in lineup.crew.places {
    other == tx.user_id or db.shift(day).crew.places.get(other) == place
  }

  prove every lock in 1..=9 {
    if request.move.to.keeps(lock) { roster.has_qualified_keeper(db, day, lock) }
  }

  prove every lock in 1..=9 {
    every other, place in lineup.crew.places {
      if other != tx.user_id and place.keeps(lock) and not lineup.unqualified.has(other) {
        roster.has_qualified_keeper(db, day, lock)
      }
    }
  }
}

// Ends the requests whose moves have dropped out, and mails those that are ready for the first
// time. This is part of every change, so no mutation can forget it.
pub fn follow_plans(edit db: State, edit tx: saved_state.Tx) {
  claim adds_no_request(old db, db)

  var plans = Map<Date, Plan?>()
  for (day, id) in db.requests.all().keys() {
    invariant adds_no_request(old db, db)

    if not plans.has(day) { plans[day] = planning.plan_on(db, day, tx.now) }
    request = db.requests.get((day, id)) else continue
    if not (plans.get(day) is some(some(plan)) and plan.moves.has(request.move(id))) {
      db.requests.remove((day, id))
    } else if not request.was_ready and planning.lineup_on(db, day).allows(request.move(id)) {
      db.requests.put((day, id), Request { ..request, was_ready: true })
      request_mail.queue(edit tx, id, day, request.id)
    }
  }
}

// So a changed plan asks nobody by itself.
spec fn adds_no_request(before: State, after: State) -> Bool {
  every key: (Date, Text) {
    if after.requests.row(key) is some(request) {
      before.requests.row(key) is some(earlier)
        and (earlier.id, earlier.asker_id) == (request.id, request.asker_id)
    }
  }
}

// Runs until the server stops. Without it, setting the clock back would bring requests back.
pub fn end_with_shifts() {
  jobs.when_due(database, db => db.requests.times(it => it.ends), end)
}

fn end(edit db: State, edit _tx: saved_state.Tx, key: (Date, Text)) { db.requests.remove(key) }
