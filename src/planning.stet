// The plan of a saved shift. It isn't saved itself, so it follows every change.
import time { Date }
import ./access
import ./calendar
import ./plan { Lineup, Move, Plan }
import ./plan_search { best_plan }
import ./state { is_sample, State }

pub fn lineup_on(db: State, day: Date) -> Lineup {
  crew = db.shift(day).crew
  ids = crew.places.keys()
  Lineup {
    crew,
    unqualified: ids.filter(
      id => crew.places.get(id) is some(place) and not db.is_qualified_for(id, place)
    ),
    qualified_leads: ids.filter(id => db.qualifications_of(id).is_lead),
    staying: ids.filter(id => db.is_staying(id, day)),
    requests: ids.filter_map(id => db.requests.get((day, id))?.move),
  }
}

pub fn plan_on(db: State, day: Date, now: Moment) -> Plan? {
  if calendar.timing(day, now) is not :open { return none }
  best_plan(lineup_on(db, day))
}

// An open request, as its owner sees it. `waiting_for` has people's names, until it's ready.
pub data OwnRequest { id: Text, asker: Text, move: Move, waiting_for: Text? }

// `plan` is that day's. A request is only open while its move is in there.
pub fn request_of(db: State, id: Str, day: Date, plan: Plan?) -> OwnRequest? {
  (request, current) = (try db.requests.get((day, id)), try plan)
  if not current.moves.has(request.move) { return none }
  lineup = lineup_on(db, day)
  names = lineup.awaited_moves(current, request.move).map(it => {
    "{access.name_of(db, it.id)}{if is_sample(it.id) { " (a sample)" } else { "" }}"
  })

  OwnRequest {
    id: request.id,
    asker: access.name_of(db, request.asker_id),
    move: request.move,
    waiting_for: if lineup.allows(request.move) { none } else { names.join(" and ") },
  }
}
