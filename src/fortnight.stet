// The coming fortnight, at a glance.
import time { Date }
import server/backend { Now, User }
import ../share/flight { locks }
import ./calendar
import ./cover { Cover }
import ./plan { Plan }
import ./planning { OwnRequest }
import ./roster { Member }
import ./state { State }

pub data Outlook {
  key day: Date,
  is_today: Bool,
  cover: Cover,
  plan: Plan?,
  sample_ids: List<Text>,
  keeper_counts: List<Int>,  // for each lock, from the bottom up
  mine: Member?,
  request: OwnRequest?,
}

export query outlooks(user: User, db: State, now: Now) -> List<Outlook> {
  claim succeeds and result.map(it => it.day) == calendar.fortnight(now)
  claim succeeds and every it in result { roster.is_true_of(it.cover, db, it.day, now) }
  claim succeeds and every it in result { it.plan == planning.plan_on(db, it.day, now) }
  claim succeeds and every it in result { roster.are_samples_on(it.sample_ids, db, it.day, now) }
  claim succeeds
    and every it in result { roster.has_askers_phone(it.request, db, user, it.day, now) }

  today = calendar.today(now)
  calendar.fortnight(now).map(day => {
    counted = roster.counted_crew(db, day, now)
    plan = planning.plan_on(db, day, now)
    Outlook {
      day,
      is_today: day == today,
      cover: roster.cover_on(db, day, now),
      plan,
      sample_ids: roster.samples_on(db, day, now),
      keeper_counts: locks.map(lock => counted.keeper_count(lock)),
      mine: roster.member(db, db.shift(day).crew, user.id),
      request: planning.request_of(db, user.id, user.role, day, now, plan),
    }
  })
}
