// When the shifts are. There's one a day, from 9 am to 5 pm by the clock at the flight.
import time { Date }
import tzdata
import zone { Zone }

const closing_hour = 17
const fortnight_days = 14

pub type Timing = ended | open | too_far_ahead

pub fn today(now: Moment) -> Date { local_time(now).0 }

// The day of the first shift that hasn't ended.
pub fn next_shift(now: Moment) -> Date {
  (day, hour) = local_time(now)
  if hour < closing_hour { day } else { days_after(day, 1) }
}

pub fn fortnight(now: Moment) -> List<Date> {
  first = next_shift(now)
  first.through(days_after(first, fortnight_days - 1))
}

pub fn timing(day: Date, now: Moment) -> Timing {
  claim (result is :ended) == (day < next_shift(now))
  claim (result is :open) == (0 <= time.days_between(next_shift(now), day) < 14)

  first = next_shift(now)
  if day < first { return :ended }
  if time.days_between(first, day) < fortnight_days { :open } else { :too_far_ahead }
}

pub fn end_of(day: Date) -> Moment {
  closing = zone.LocalTime {
    date: day,
    time: time.TimeOfDay { hour: closing_hour, minute: 0, second: 0, ms: 0 },
  }

  :unique(moment) = british_time().to_moment(closing) else panic("the clocks only change at night")
  moment
}

fn british_time() -> Zone {
  tzdata.load("Europe/London") else panic("that zone is built in")
}

fn local_time(now: Moment) -> (Date, Int) {
  local = british_time().to_local(now)
  (local.date, local.time.hour)
}

fn days_after(day: Date, count: Int) -> Date {
  day.plus_days(count) else panic("the server's clock is past the year 9999")
}
