// Days, as the roster writes them.
import time { Date }

pub const shift_hours = "9 am to 5 pm"

const weekday_names: [Str; 7] = [
  "Monday", "Tuesday", "Wednesday", "Thursday", "Friday", "Saturday", "Sunday",
]

pub fn long_day(day: Date) -> Text {
  "{weekday_names[day.weekday() - 1]} {day.day} {time.month_names[day.month - 1]}"
}

pub fn short_day(day: Date) -> Text {
  "{weekday_names[day.weekday() - 1].first_bytes(3)} {day.day}"
}

expect long_day(Date { year: 2027, month: 3, day: 6 }) == "Saturday 6 March"
expect short_day(Date { year: 2027, month: 3, day: 7 }) == "Sun 7"
