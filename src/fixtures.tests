// Days, places and crews for any test. The helpers that need a server are in team.tests.
import time { Date }
import ../share/flight { runs, Lock, Run }
import ../share/place { Place }
import ./crew { Crew }
import ./plan { Lineup }

// A scene starts on Monday 1 March 2027, at 9 am.
pub fn march(day: Int) -> Date { Date.of(2027, 3, day) else panic("no such day") }

pub const saturday = march(6)

// How long it is from a scene's start until that day's shift ends, at 5 pm.
pub const until_monday_ends = 8h
pub const until_tuesday_ends = until_monday_ends + 24h
pub const until_saturday_ends = until_monday_ends + 24h * 5

// A test takes one of these to be given any of the flight's runs.
pub type RunIndex = Int where 0 <= it < runs.size

pub fn keeping(first: Lock, last: Lock) -> Place { :keeper(Run { first, last }) }

pub fn crew_of(places: [(Text, Place)]) -> Crew { Crew { places: Map.of(places, it => copy it) } }

// Nobody keeps locks 1–2, and Ed, who has a trainee, could be spared from lock 4.
pub fn one_spare() -> Lineup {
  Lineup {
    crew: crew_of([
      ("lee", :lead),
      ("ann", keeping(3, 5)),
      ("bo", keeping(6, 6)),
      ("cy", keeping(7, 8)),
      ("di", keeping(9, 9)),
      ("ed", keeping(4, 4)),
      ("tess", :trainee("ed")),
    ]),
  }
}
