// The plan of a saved shift. It isn't saved itself, so it follows every change.
import time { Date }
import ./access
import ./calendar
import ./plan { Lineup, movers_are_free, Move, Plan }
import ./plan_search { best_plan }
import ./state { is_sample, State }

pub fn lineup_on(db: State, day: Date) -> Lineup {
  claim identical(result.crew, db.shift(day).crew)
  claim every id: Text {
    is_on = db.place_of(id, day) is not none
    result.unqualified.has(id) == db.is_unqualified(id, day)
      and result.qualified_leads.has(id) == (is_on and db.qualifications_of(id).is_lead)
      and result.staying.has(id) == (is_on and db.is_staying(id, day))
  }

  crew = db.shift(day).crew
  ids = crew.places.keys()
  Lineup {
    crew,
    unqualified: ids.filter(
      id => crew.places.get(id) is some(place) and not db.is_qualified_for(id, place)
    ),
    qualified_leads: ids.filter(id => db.qualifications_of(id).is_lead),
    staying: ids.filter(id => db.is_staying(id, day)),
    requests: ids.filter_map(id => db.requests.get((day, id))?.move(id)),
  }
}

pub fn plan_on(db: State, day: Date, now: Moment) -> Plan? {
  claim if calendar.timing(day, now) is :open { result == best_plan(lineup_on(db, day)) }
  claim if result is some(plan) {
    calendar.timing(day, now) is :open
      and lineup_on(db, day).is_covered_by(plan.moves, plan.newcomers)
      and every move in plan.moves { not db.is_staying(move.id, day) }
  } by {
    if result is some(plan) {
      movers_are_free(lineup_on(db, day), plan.moves, plan.newcomers)
    }
  }

  if calendar.timing(day, now) is not :open { return none }
  best_plan(lineup_on(db, day))
}

// An open request, as its owner sees it. `waiting_for` has people's names, until it's ready.
pub data OwnRequest { id: Text, asker: Text, asker_phone: Text?, move: Move, waiting_for: Text? }

// `id` and `rank` are its owner's, and `plan` is that day's. A request is only open while its move
// is in there.
pub fn request_of(
  db: State,
  id: Str,
  rank: Int,
  day: Date,
  now: Moment,
  plan: Plan?,
) -> OwnRequest? {
  claim if result is some(found) {
    db.requests.row((day, id)) is some(saved)
      and (found.id == saved.id and found.move == saved.move(id))
      and (found.waiting_for is none) == lineup_on(db, day).allows(found.move)
  }

  claim if result is some(found) {
    access.is_askers_phone(found.asker_phone, db, id, rank, day, now)
  }

  (request, current) = (try db.requests.get((day, id)), try plan)
  move = request.move(id)
  if not current.moves.has(move) { return none }
  lineup = lineup_on(db, day)
  names = lineup.awaited_moves(current, move).map(it => {
    "{access.name_of(db, it.id)}{if is_sample(it.id) { " (a sample)" } else { "" }}"
  })

  OwnRequest {
    id: request.id,
    asker: access.name_of(db, request.asker_id),
    asker_phone: access.askers_phone(db, id, rank, day, now),
    move,
    waiting_for: if lineup.allows(move) { none } else { names.join(" and ") },
  }
}
