// The plan of a saved shift. It isn't saved itself, so it follows every change.
import time { Date }
import ./calendar
import ./plan { Lineup, Plan }
import ./plan_search { best_plan }
import ./state { State }

pub fn lineup_on(db: State, day: Date) -> Lineup {
  crew = db.shift(day).crew
  ids = crew.places.keys()
  Lineup {
    crew,
    unqualified: ids.filter(
      id => crew.places.get(id) is some(place) and not db.is_qualified_for(id, place)
    ),
    qualified_leads: ids.filter(id => db.qualifications_of(id).is_lead),
    staying: ids.filter(id => db.is_staying(id, day)),
    requests: ids.filter_map(id => db.requests.get((day, id))?.move),
  }
}

pub fn plan_on(db: State, day: Date, now: Moment) -> Plan? {
  if calendar.timing(day, now) is not :open { return none }
  best_plan(lineup_on(db, day))
}
