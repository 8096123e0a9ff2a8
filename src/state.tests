// These tests break each rule in `State.rules` on purpose. The mutations never do, so nothing else
// would notice if a rule were weakened or removed.
import ../share/place { Place }
import ./fixtures { crew_of, keeping, march }

fn qualify(edit db: State, id: Str, qualifications: Qualifications) {
  db.volunteers.put(id, Volunteer { name: "Someone", qualifications })
}

// Mo is mentoring Tia on the 1st, which has ended, and on the 6th. Ann is a keeper.
fn sample_state() -> State {
  var db = State {}
  qualify(edit db, "ann", Qualifications { is_keeper: true })
  qualify(edit db, "mo", Qualifications { is_keeper: true, is_mentor: true })
  qualify(edit db, "tia", Qualifications {})
  for day in [1, 6] {
    db.shifts.put(march(day), Shift {
      crew: crew_of([("mo", keeping(3, 5)), ("tia", :trainee("mo"))]),
    })
  }

  db
}

// Sets a place or removes it, with no thought for who is asking.
fn force(edit db: State, id: Str, place: Place?, day: Int = 6) {
  var crew = db.shift(march(day)).crew
  if place is some(wanted) {
    crew.take_place(id, wanted) catch _ { panic("it's taken") }
  } else {
    crew.withdraw(id)
  }

  db.shifts.put(march(day), Shift { crew })
}

// A change by this user on 2 March. Cora is the coordinator.
fn change_by(user_id: Str) -> saved_state.Tx {
  role: Role = if user_id == "cora" { :coordinator } else { :volunteer }
  saved_state.fake_tx(user_id, march(2).start_of_day(), role.rank())
}

// Returns the name of the first rule that this edit breaks, if any.
fn rule_broken_by(take tx: saved_state.Tx, before: State, make_edit: fn(edit State)) -> Text? {
  var after = copy before
  make_edit(edit after)
  saved_state.run_rules(before, after, edit tx)
  tx.broken_rule.map(it => "{it.text()}")
}

fn is_allowed(user_id: Str, make_edit: fn(edit State), before: State = sample_state()) -> Bool {
  rule_broken_by(change_by(user_id), before, make_edit) is none
}

fn add_account(edit tx: saved_state.Tx, role: Role = :volunteer, is_closed: Bool = false) -> Text {
  bo = members.add_account(edit tx, "bo@example.com", members.no_password(), database)
  members.set_role(edit tx, bo.id, role.rank(), members.allowed_by_app(), database)
  if is_closed {
    members.disable(edit tx, bo.id, members.allowed_by_app(), database)
  }

  copy bo.id
}

test "only the coordinator changes someone else's record" {
  renamed = Volunteer { name: "Annie", qualifications: Qualifications { is_keeper: true } }
  expect is_allowed(each("ann", "cora"), db => db.volunteers.put("ann", renamed))
  expect not is_allowed("bo", db => db.volunteers.put("ann", renamed))
}

test "only the coordinator grants qualifications" {
  keeper = Qualifications { is_keeper: true }
  expect is_allowed("cora", db => qualify(edit db, "tia", keeper))
  id = each("tia", "newcomer")
  expect not is_allowed(id, db => qualify(edit db, id, keeper))
}

test "a shift that has ended never changes" {
  expect not is_allowed(each("tia", "cora"), db => force(edit db, "tia", none, day: 1))
  expect not is_allowed("cora", db => db.shifts.remove(march(1)))
}

test "volunteers change only their own places" {
  expect is_allowed("ann", db => force(edit db, "ann", keeping(1, 2)))
  other = each("tia", "cora")
  expect not is_allowed(other, db => force(edit db, "ann", keeping(1, 2)))
  expect not is_allowed(other, db => force(edit db, "mo", keeping(1, 2)))
}

test "a trainee is only moved by their mentor's going" {
  expect is_allowed(each("mo", "cora"), db => force(edit db, "mo", none))
  expect not is_allowed("ann", db => force(edit db, "mo", none))
  expect not is_allowed("mo", db => force(edit db, "tia", none))
  expect not is_allowed("mo", db => force(edit db, "tia", Place.waiting))
}

test "a trainee who loses their mentor is left waiting, and not dropped" {
  loss = each("place", "qualification", "record")
  expect is_allowed("cora", db => lose_mentor(edit db, loss))
  expect not is_allowed("cora", db => {
    lose_mentor(edit db, loss)
    force(edit db, "tia", none)
  })
}

fn lose_mentor(edit db: State, loss: Str) {
  if loss == "qualification" {
    qualify(edit db, "mo", Qualifications { is_keeper: true })
    return force(edit db, "tia", Place.waiting)
  }

  force(edit db, "mo", none)
  if loss == "record" { db.volunteers.remove("mo") }
}

test "the coordinator may take off a trainee whose mentor stays" {
  expect is_allowed("cora", db => force(edit db, "tia", none))
  expect not is_allowed("cora", db => force(edit db, "tia", Place.waiting))
}

test "nobody holds a coming place that they aren't qualified for" {
  expect not is_allowed("tia", db => force(edit db, "tia", keeping(1, 1)))
  expect not is_allowed("ann", db => force(edit db, "ann", Place.lead))
  expect not is_allowed("cora", db => qualify(edit db, "mo", Qualifications { is_keeper: true }))
  expect not is_allowed("cora", db => db.volunteers.remove("mo"))
  expect is_allowed("cora", db => {
    qualify(edit db, "mo", Qualifications {})
    force(edit db, "mo", none)
  })
}

test "someone who was already unqualified may stay or go, but not move to another such place" {
  var before = sample_state()
  force(edit before, "tia", keeping(1, 1))
  (place, is_accepted) =
    each<(Place?, Bool)>((keeping(1, 1), true), (none, true), (keeping(2, 2), false))
  expect is_allowed("tia", db => force(edit db, "tia", place), before) == is_accepted
}

test "only its owner changes a phone number" {
  phone: Phone = "111"
  expect is_allowed("ann", db => db.phones.put("ann", Private("ann", phone)))
  expect not is_allowed(each("mo", "cora"), db => db.phones.put("ann", Private("ann", phone)))
  expect not is_allowed("ann", db => db.phones.put("ann", Private("mo", phone)))
}

test "only the lead or the coordinator writes a notice" {
  with_notice = Shift { ..sample_state().shift(march(6)), notice: "Bring a windlass." }
  expect is_allowed("cora", db => db.shifts.put(march(6), with_notice))
  expect not is_allowed("mo", db => db.shifts.put(march(6), with_notice))
}

test "only a keeper says whether they're staying put, and only until the shift ends" {
  expect is_allowed("mo", db => db.stays.put((march(6), "mo"), Stay {}))
  expect not is_allowed(each("tia", "cora"), db => db.stays.put((march(6), "mo"), Stay {}))
  expect not is_allowed("mo", db => db.stays.put((march(1), "mo"), Stay {}))
}

test "the coordinator can only end a keeper's staying put by taking them off" {
  is_taken_off = each(true, false)
  var before = sample_state()
  before.stays.put((march(6), "mo"), Stay {})
  expect is_taken_off == is_allowed("cora", before: before, make_edit: db => {
    db.stays.remove((march(6), "mo"))
    if is_taken_off { force(edit db, "mo", none) }
  })
}

test "only the lead or the coordinator asks, in their own name, and never a sample" {
  (user_id, asker_id, id, is_accepted) = each<(Text, Text, Text, Bool)>(
    ("lee", "lee", "bo", true),
    ("cora", "cora", "bo", true),
    ("ann", "ann", "bo", false),
    ("cora", "lee", "bo", false),
    ("cora", "cora", "sample-bea", false),
  )
  var before = sample_state()
  for (who, place) in [("lee", Place.lead), (copy id, keeping(9, 9)), ("ann", keeping(8, 9))] {
    qualify(edit before, who, Qualifications { is_keeper: true, is_lead: true })
    force(edit before, who, place)
  }

  request = Request { id: "1", from: Run { first: 9, last: 9 }, to: keeping(1, 2), asker_id }
  expect is_allowed(user_id, db => db.requests.put((march(6), id), request), before) == is_accepted
}

// Returns the rule that's broken if Bo's account is closed, and Bo then holds a place on this day.
fn rule_broken_by_closed_account(role: Role, day: Int, is_new_place: Bool) -> Text? {
  var tx = change_by(if role is :coordinator { "cora" } else { "ann" }), before = sample_state()
  bo = add_account(edit tx, is_closed: true)
  if is_new_place {
    saved_state.act_as(edit tx, bo)
  } else {
    force(edit before, bo, Place.waiting, day)
  }

  rule_broken_by(tx, before, db => if is_new_place { force(edit db, bo, Place.waiting, day) })
}

test "a closed account is never given a place" {
  (role, day) = (each(Role.all), each(2, 6, 15))
  expect rule_broken_by_closed_account(role, day, true) == "a closed account is never given a place"
  expect rule_broken_by_closed_account(role, day, false) is none
}

test "an invitation belongs to the coordinator who sent it, until it's accepted or ended" {
  (user_id, sender_id, is_accepted) = each<(Text, Text?, Bool)>(
    ("cora", "cora", true),
    ("cora", none, true),
    ("tia", none, true),
    ("cora", "cass", false),
    ("ann", "ann", false),
    ("ann", none, false),
    ("tia", "tia", false),
  )
  var before = sample_state()
  before.senders.put("tia", "bob")
  broken = rule_broken_by(change_by(user_id), before, db => {
    if sender_id is some(id) { db.senders.put("tia", id) } else { db.senders.remove("tia") }
  })

  expect (broken == "an invitation belongs to the coordinator who sent it") != is_accepted
}

test "an invitation can't outlast its sender's role or account" {
  (role, is_closed) = (each(Role.all), each(true, false))
  var tx = change_by("cora"), before = sample_state()
  before.senders.put("tia", add_account(edit tx, role, is_closed))
  expect (rule_broken_by(tx, before, _ => {}) is none) == (role is :coordinator and not is_closed)
}

test "nobody is given another's name or an unreadable one, but whoever has one may keep it" {
  (name, was_theirs) = (each("SOME ONE", "Ann\nLee", "\u{200e}"), each(true, false))
  var tx = change_by("cora"), before = sample_state()
  qualify(edit before, add_account(edit tx), Qualifications {})
  if was_theirs { before.volunteers.put("tia", Volunteer { name }) }
  record = Volunteer { name, qualifications: Qualifications { is_keeper: true } }
  expect (rule_broken_by(tx, before, db => db.volunteers.put("tia", record)) is none) == was_theirs
}
