// The helpers that scenes share: people, what they do, ready-made crews, and what a page or an
// email says.
import calls { Edit, ExportCall, Seen }
import test_tabs { css, BrowserTab }
import server/scenarios {
  anonymous, as_user, becomes_true, checkpoint, last_as_reply, wait, Checkpoint, TestClient,
}
import ../share/flight { Lock, Run }
import ../share/place { Place }
import ../share/qualifications { Qualification }
import ./account
import ./asking
import ./fixtures { keeping, march, saturday }
import ./people
import ./phones
import ./places
import ./qualifying
import ./reset
import ./roles { Role }
import ./roster { Member, Roster }
import ./sample
import ./staying

// ## People

pub data Actor { id: Text, client: TestClient }

// The settings in `play` add a coordinator, who is `signed_in("admin")`. A client's `send` makes a
// call as the page would, and returns the result or fails. `post_call` returns the whole reply.
pub fn signed_in(name: Str) -> TestClient {
  signing_in = Server.account.sign_in("{name}@example.com", "a-password")
  as_user(name).with_login(anonymous().post_call(signing_in))
}

pub fn sign_in_by_form(tab: BrowserTab, name: Str, password: Str) {
  tab.type("Email", "{name}@example.com")
  tab.type("Password", password)
  tab.click("Sign in")
}

pub fn id_of(staff: TestClient, name: Str) -> Text {
  everyone = staff.send(Server.people.list())
  copy (everyone.first_where(it => it.email == "{name}@example.com") else panic("not listed")).id
}

pub fn coordinator() -> Actor {
  client = signed_in("admin")
  Actor { id: id_of(client, "admin"), client }
}

// Returns the code in the invitation's link. Their address begins with `mailbox`, or else their
// name.
pub fn invite(
  sender: TestClient,
  name: Str,
  role: Role = :volunteer,
  mailbox: Str? = none,
) -> ignorable Text {
  (to, since) = ((mailbox else name).lower_ascii(), checkpoint())
  sender.send(Server.people.invite(name, "{to}@example.com", role))
  mailed_code(to, since)
}

// Someone who has accepted the coordinator's invitation, and signed in.
pub fn invited(name: Str, role: Role = :volunteer) -> Actor {
  admin = signed_in("admin")
  anonymous().send(Server.reset.set_password(invite(admin, name, role), "a-password"))
  Actor { id: id_of(admin, name), client: signed_in(name) }
}

// They're a trainee unless they're given qualifications.
pub fn volunteer(name: Str, qualifications: [Qualification]) -> Actor {
  actor = invited(name)
  for it in qualifications { qualify(actor, it) }
  actor
}

pub fn qualify(actor: Actor, qualification: Qualification, is_held: Bool = true) {
  signed_in("admin").send(Server.qualifying.set(actor.id, qualification, is_held))
}

pub fn rename(actor: Actor, name: Str) {
  saved = actor.client.send(Server.account.me()).name
  _ = actor.client.send(Server.account.rename(Edit.of(saved, name)))
}

pub fn save_number(actor: Actor, number: Str) {
  saved = actor.client.send(Server.phones.mine())
  _ = actor.client.send(Server.phones.change(Edit.of(saved, number)))
}

pub fn load_sample() { signed_in("admin").send(Server.sample.load()) }

// ## Places

pub fn Actor.roster(self, day: Int = 6) -> Roster { @client.send(Server.roster.shift(march(day))) }

// The call that would give this person a place, once they've been warned of every lock it may cost.
pub fn Actor.signing_up(self, place: Place, day: Int = 6) -> ExportCall<()> {
  shown = @roster(day)
  Server.places.sign_up(march(day), place, Seen.of(shown.mine), shown.kept_alone)
}

pub fn Actor.sign_up(self, place: Place, day: Int = 6) { @client.send(@signing_up(place, day)) }

// The call that would take this person off Saturday's shift.
pub fn Actor.withdrawal(self) -> ExportCall<()> {
  Server.places.withdraw(saturday, Seen.of(@roster().mine else panic("they aren't on it")))
}

// The call that someone who has no place on Saturday would make.
pub fn first_sign_up(place: Place) -> ExportCall<()> {
  no_place: Member? = none
  Server.places.sign_up(saturday, place, Seen.of(no_place))
}

pub fn Actor.place(self, day: Int = 6) -> Place? { @roster(day).mine?.place }

pub fn Actor.open(self, day: Int = 6) -> BrowserTab { @client.open_tab("/?day={march(day)}") }

// ## Requests

// The call that this person's page would make now.
pub fn asking_by(asker: Actor, day: Int = 6) -> ExportCall<Int> {
  Server.asking.ask(march(day), Seen.of(asker.roster(day).plan))
}

pub fn ask_as(asker: Actor, day: Int = 6) -> ignorable Int {
  asker.client.send(asking_by(asker, day))
}

// The call that this person's page would make now.
pub fn acceptance(mover: Actor) -> ExportCall<()> {
  shift = mover.roster()
  id = shift.request?.id else panic("they have no request")
  Server.asking.accept(saturday, id, Seen.of(shift.mine))
}

pub fn accept_as(mover: Actor) { mover.client.send(acceptance(mover)) }

pub fn stay(actor: Actor, is_staying: Bool = true) {
  some(:keeper(run)) = actor.place() else panic("they aren't a keeper")
  actor.client.send(Server.staying.set(saturday, run, is_staying))
}

// For the tests of access, which can't find these calls' arguments. It takes up two days.
pub fn ask_move_and_stay(actor: Actor, spare_name: Str, day: Int) {
  qualify(actor, :lead)
  volunteer(spare_name, [:keeper]).sign_up(keeping(1, 1), day)
  actor.sign_up(:lead, day)
  ask_as(actor, day)

  later = day + 2
  actor.sign_up(keeping(1, 1), later)
  _ = signed_in("admin").send(asking_by(actor, later))
  shift = actor.roster(later)
  id = shift.request?.id else panic("they've been asked")
  actor.client.send(Server.asking.accept(shift.day, id, Seen.of(shift.mine)))
  actor.client.send(Server.staying.set(shift.day, Run { first: 1, last: 2 }, true))
}

// ## Saturday's crews

// A new volunteer with this place on Saturday. Unless it's said otherwise, they have every
// qualification.
pub fn placed(
  name: Str,
  place: Place,
  qualifications: [Qualification] = [:mentor, :lead],
) -> Actor {
  actor = volunteer(name, qualifications)
  actor.sign_up(place)
  actor
}

pub fn leader() -> Actor { placed("lee", :lead, [:lead]) }

pub fn keeper(name: Str, first: Lock, last: Lock) -> Actor {
  placed(name, keeping(first, last), [:keeper])
}

pub fn trainee_of(mentor: Actor) -> Actor {
  qualify(mentor, :mentor)
  placed("tess", :trainee(mentor.id), [])
}

pub data SpareMentor { lee: Actor, ann: Actor, ed: Actor, tess: Actor }

// Nobody keeps locks 1–2, and Ed could be spared from lock 4.
pub fn spare_mentor() -> SpareMentor {
  (lee, ann) = (leader(), keeper("ann", 3, 5))
  _ = (keeper("bo", 6, 6), keeper("cy", 7, 8), keeper("di", 9, 9))
  ed = keeper("ed", 4, 4)
  SpareMentor { lee, ann, tess: trainee_of(ed), ed }
}

// Every lock is kept, and Bo could lead if Ann took over his.
pub fn leaderless() -> (Actor, Actor) {
  (ann, bo) = (keeper("ann", 1, 1), keeper("bo", 2, 2))
  _ = (keeper("cy", 3, 5), keeper("di", 6, 6), keeper("ed", 7, 8), keeper("flo", 9, 9))
  qualify(bo, :lead)
  (ann, bo)
}

// Real volunteers stand as on the sample Saturday. Gives the lead, and the three who are spare.
pub fn by_the_cafe() -> (Actor, List<Actor>) {
  (lee, _, colin, edie) =
    (leader(), keeper("bea", 3, 4), keeper("colin", 4, 4), keeper("edie", 5, 5))
  (_, gwen) = (keeper("farid", 5, 6), keeper("gwen", 6, 6))
  (lee, [colin, edie, gwen])
}

// ## Reading pages and mail

// Gives the question as it's seen. Each dash in it has to be joined to the number that follows.
pub fn question(tab: BrowserTab) -> Text {
  text = tab.texts(css("[role=alertdialog] h2, [role=alertdialog] p")).join(" ")
  expect not text.replace("–\u{2060}", "").contains("–")
  text.trim().replace("\u{2060}", "")
}

// The notices and toasts, as they're seen.
pub fn messages(tab: BrowserTab) -> Text {
  tab.texts(css("#notices, [aria-label=Notifications]")).join(" ").replace("\u{2060}", "")
}

pub fn requests(tab: BrowserTab) -> List<Text> { tab.texts(css(".request p")) }

pub const dialog_button = css("[role=alertdialog] button", text: "Move")

pub fn shown_plan(tab: BrowserTab) -> List<Text> { tab.texts(css(".plan h2, .plan li")) }

pub fn in_strip(tab: BrowserTab) -> List<Text> {
  tab.texts(css("[aria-current=date] .need, [aria-current=date] .or-moves"))
}

// Returns the code that ends the link in the newest mail to them.
pub fn mailed_code(name: Str, since: Checkpoint) -> Text {
  to_them: Text = "MAIL {name}@example.com"
  expect becomes_true(20s, () => not since.outgoing_calls(to_them).is_empty())
  line = copy last_as_reply(since.outgoing_calls(to_them)).body.lines()[0]
  Text(line.cut('#').1 else panic("it has no link"))
}

// Gives a name for each request that was mailed, once all have had time to go.
pub fn mailed(since: Checkpoint) -> List<Text> {
  wait(15m)
  asking = since.outgoing_calls("MAIL").filter(it => it.contains("asks you to move"))
  asking.map(it => Text(it.header("to").cut('@').0)).sorted()
}
