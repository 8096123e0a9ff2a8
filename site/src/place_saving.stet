// Asks the server to give this volunteer a place, and says so once it has.
import calls { Seen }
import time { Date }
import widgets/toasts
import ../../share/days { long_day }
import ../../share/flight { Lock }
import ../../share/place { Place }
import ../../src/asking
import ../../src/places
import ../../src/roster { Member }

// `warned_of` has the locks that they were told would have no keeper.
pub type Way = signing_up(warned_of: List<Lock>) | accepting(request_id: Text)

// `seen` is the place that the page showed them in.
pub data Choice { day: Date, wanted: Place, seen: Seen<Member?>, way: Way = :signing_up([]) }

pub fn save_place(choice: Choice) {
  Choice { day, wanted, seen, way } = choice
  match way {
    :signing_up(warned_of) => await Server.places.sign_up(day, wanted, seen, warned_of)
    :accepting(request_id) => await Server.asking.accept(day, request_id, seen)
  }

  toasts.show("Your place on {long_day(day)} is saved.", kind: :success)
}
