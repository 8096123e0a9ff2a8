// What every volunteer can read of the roster.
import time { Date }
import server/backend { Now, User }
import ../share/flight { runs, Lock }
import ../share/place { Place }
import ./access
import ./calendar { Timing }
import ./cover { Cover }
import ./crew { Crew }
import ./plan { Plan }
import ./planning { OwnRequest }
import ./state { is_sample, Notice, State }

// Someone on a shift. `partner` is the name of a trainee's mentor, or of a mentor's trainee.
pub data Member { key id: Text, name: Text, place: Place, partner: Text?, is_mentor: Bool }

pub data Roster {
  day: Date,
  timing: Timing,
  members: List<Member>,
  phones: Map<Text, Text>,  // those that this user may see, by volunteer id
  cover: Cover,
  plan: Plan?,
  asked_ids: List<Text>,  // those of its movers who have a request
  may_ask: Bool,
  sample_ids: List<Text>,  // the invented members, or none once the shift has ended
  staying_ids: List<Text>,
  mine: Member?,
  request: OwnRequest?,
  kept_alone: List<Lock>,  // those that would have no keeper without this user
  offers: List<Place>,     // the other places that this user could take now
  notice: Notice,
  may_write_notice: Bool,
  is_keeper: Bool,
  is_coordinator: Bool,
}

export query shift(user: User, db: State, now: Now, day: Date?) -> Roster {
  claim succeeds and result.day == (day else calendar.next_shift(now))
  claim succeeds and is_true_of(result.cover, db, result.day, now)
  claim succeeds and result.plan == planning.plan_on(db, result.day, now)
  claim succeeds and are_samples_on(result.sample_ids, db, result.day, now)
  claim succeeds and access.are_shown_phones(result.phones, db, user, result.day, now)
  claim succeeds and has_askers_phone(result.request, db, user, result.day, now)
  claim succeeds and result.timing == calendar.timing(result.day, now)

  // Everyone on the shift is listed, in the place that they have, and nobody else is.
  claim succeeds and result.mine?.place == db.place_of(user.id, result.day)
  claim succeeds and every it in result.members { db.place_of(it.id, result.day) == it.place }
  claim succeeds and every id, _ in db.shift(result.day).crew.places {
    any it in result.members { it.id == id }
  }

  claim succeeds and every place: Place {
    result.offers.has(place)
      == (calendar.timing(result.day, now) is :open
        and db.place_of(user.id, result.day) != place
        and db.may_take(user.id, place)
        and db.shift(result.day).crew.has_room_for(user.id, place))
  }

  claim succeeds and are_kept_alone(result.kept_alone, db, user.id, result.day, now)

  shown_day = day else calendar.next_shift(now)
  (saved, timing) = (db.shift(shown_day), calendar.timing(shown_day, now))
  crew = saved.crew
  plan = planning.plan_on(db, shown_day, now)
  Roster {
    day: shown_day,
    timing,
    members: crew.places.keys().filter_map(id => member(db, crew, id)),
    phones: access.phones_on(db, user, shown_day, now),
    cover: cover_on(db, shown_day, now),
    plan,
    asked_ids: (plan?.moves else [])
      .map(it => copy it.id)
      .filter(id => db.requests.has((shown_day, id))),
    may_ask: access.is_in_charge(saved, user.id, user.role),
    sample_ids: samples_on(db, shown_day, now),
    staying_ids: crew.places.keys().filter(id => db.is_staying(id, shown_day)),
    mine: member(db, crew, user.id),
    request: planning.request_of(db, user.id, user.role, shown_day, now, plan),
    kept_alone: kept_alone(db, user.id, shown_day, now),
    offers: if timing is :open { offers(db, crew, user.id) } else { [] },
    notice: saved.notice,
    may_write_notice: timing is :open and access.is_in_charge(saved, user.id, user.role),
    is_keeper: db.qualifications_of(user.id).is_keeper,
    is_coordinator: access.is_coordinator(user.role),
  }
}

// The brief's main rule, which holds of any shift that hasn't ended, whatever is saved.
pub spec fn is_true_of(cover: Cover, db: State, day: Date, now: Moment) -> Bool {
  places = db.shift(day).crew.places
  has_lead = any id, place in places { place is :lead and db.qualifications_of(id).is_lead }
  has_keepers = every lock in 1..=9 { has_qualified_keeper(db, day, lock) }
  cover == Cover(counted_crew(db, day, now))
    and (day < calendar.next_shift(now) or cover.is_covered == (has_lead and has_keepers))
}

pub spec fn has_qualified_keeper(db: State, day: Date, lock: Int) -> Bool {
  any id, place in db.shift(day).crew.places {
    place is :keeper(run) and run.first <= lock <= run.last and db.qualifications_of(id).is_keeper
  }
}

pub fn cover_on(db: State, day: Date, now: Moment) -> Cover {
  claim is_true_of(result, db, day, now)

  counted = counted_crew(db, day, now)
  prove every lock in 1..=9 {
    day < calendar.next_shift(now)
      or has_qualified_keeper(db, day, lock) == cover.has_keeper(counted, lock)
  }

  Cover(counted)
}

// The people who count towards cover. That's the whole crew, unless the shift has reopened with
// someone on it who has since lost their qualification.
pub fn counted_crew(db: State, day: Date, now: Moment) -> Crew {
  claim every id: Text {
    counts = day < calendar.next_shift(now) or not db.is_unqualified(id, day)
    result.places.get(id) == if counts { db.place_of(id, day) } else { none }
  }

  var crew = db.shift(day).crew
  if calendar.timing(day, now) is not :ended {
    crew.places.retain((id, place) => db.is_qualified_for(id, place))
  }

  crew
}

// They count towards cover, so whatever shows a shift's cover has to show these too.
pub fn samples_on(db: State, day: Date, now: Moment) -> List<Text> {
  claim are_samples_on(result, db, day, now)

  if calendar.timing(day, now) is :ended { return [] }
  db.shift(day).crew.places.keys().filter(id => is_sample(id))
}

pub spec fn are_samples_on(ids: [Text], db: State, day: Date, now: Moment) -> Bool {
  ids.all_distinct(id => id) and every id: Text {
    ids.has(id)
      == (day >= calendar.next_shift(now) and is_sample(id) and db.place_of(id, day) is not none)
  }
}

pub spec fn has_askers_phone(
  request: OwnRequest?,
  db: State,
  user: User,
  day: Date,
  now: Moment,
) -> Bool {
  open = request else return true
  access.is_askers_phone(open.asker_phone, db, user.id, user.role, day, now)
}

pub fn kept_alone(db: State, id: Str, day: Date, now: Moment) -> List<Lock> {
  claim are_kept_alone(result, db, id, day, now)

  counted = counted_crew(db, day, now)
  prove every it: Text {
    every lock: Lock {
      day < calendar.next_shift(now)
        or is_keeping(db, it, day, lock)
          == (counted.places.get(it) is some(place) and place.keeps(lock))
    }
  }

  counted.locks_kept_alone(id)
}

// On a shift that hasn't ended, these are just the locks where they're the one qualified keeper.
spec fn are_kept_alone(kept: [Lock], db: State, id: Str, day: Date, now: Moment) -> Bool {
  day < calendar.next_shift(now)
    or every lock: Lock { kept.has(lock) == is_only_keeper(db, id, day, lock) }
}

pub spec fn is_only_keeper(db: State, id: Str, day: Date, lock: Int) -> Bool {
  has_company = any other, _ in db.shift(day).crew.places {
    other != id and is_keeping(db, other, day, lock)
  }

  is_keeping(db, id, day, lock) and not has_company
}

spec fn is_keeping(db: State, id: Str, day: Date, lock: Int) -> Bool {
  db.place_of(id, day) is some(:keeper(run))
    and run.first <= lock <= run.last
    and db.qualifications_of(id).is_keeper
}

pub fn member(db: State, crew: Crew, id: Str) -> Member? {
  claim result?.place == crew.places.get(id)
  claim if result is some(found) { found.id == id }

  place = try crew.places.get(id)
  partner_id = if place is :trainee(mentor_id) { some(copy mentor_id) } else { crew.trainee_of(id) }
  Member {
    id,
    name: access.name_of(db, id),
    place,
    partner: partner_id.map(it => access.name_of(db, it)),
    is_mentor: db.qualifications_of(id).is_mentor,
  }
}

fn offers(db: State, crew: Crew, id: Str) -> List<Place> {
  claim every place: Place {
    result.has(place)
      == (crew.places.get(id) != place and db.may_take(id, place) and crew.has_room_for(id, place))
  }

  var places: List<Place> = [:lead, :waiting]
  places += runs.map(run => Place.keeper(run))
  places += crew.places.keys().map(mentor_id => Place.trainee(mentor_id))
  prove every mentor_id, _ in crew.places { places.has(Place.trainee(mentor_id)) }
  prove every place: Place {
    if crew.has_room_for(id, place) { places.has(place) }
  }

  places.filter(place => {
    crew.places.get(id) != place
      and access.place_refusal(db, id, place) is none
      and crew.obstacle(id, place) is none
  })
}
