// Volunteers for the scenes, and what they most often do.
import calls { ExportCall, Seen }
import test_tabs { BrowserTab }
import server/scenarios { TestClient }
import ../share/qualifications { Qualification }
import ./account { signed_in }
import ./calendar { march }
import ./crew { Place }
import ./people { invited }
import ./places
import ./qualifying
import ./roster { Member, Roster }

pub const saturday = march(6)

pub data Actor { id: Text, client: TestClient }

// Invites someone, who is a trainee unless they're given qualifications.
pub fn volunteer(name: Str, qualifications: [Qualification]) -> Actor {
  ((client, id), coordinator) = (invited(name), signed_in("admin"))
  for it in qualifications { coordinator.send(Server.qualifying.set(id, it, true)) }
  Actor { id, client }
}

pub fn Actor.roster(self, day: Int = 6) -> Roster { @client.send(Server.roster.shift(march(day))) }

// The call that would give this person a place, once they've been warned of every lock it may cost.
pub fn Actor.signing_up(self, place: Place, day: Int = 6) -> ExportCall<()> {
  shown = @roster(day)
  Server.places.sign_up(march(day), place, Seen.of(shown.mine), shown.kept_alone)
}

pub fn Actor.sign_up(self, place: Place, day: Int = 6) { @client.send(@signing_up(place, day)) }

// The call that would take this person off Saturday's shift.
pub fn Actor.withdrawal(self) -> ExportCall<()> {
  Server.places.withdraw(saturday, Seen.of(@roster().mine else panic("they aren't on it")))
}

// The call that someone who has no place on Saturday would make.
pub fn first_sign_up(place: Place) -> ExportCall<()> {
  no_place: Member? = none
  Server.places.sign_up(saturday, place, Seen.of(no_place))
}

pub fn Actor.place(self, day: Int = 6) -> Place? { @roster(day).mine?.place }

pub fn Actor.open(self, day: Int = 6) -> BrowserTab { @client.open_tab("/?day={march(day)}") }
