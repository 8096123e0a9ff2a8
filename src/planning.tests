// The plans that the page shows, and the crews that the tests of requests use too.
import test_tabs { css, BrowserTab }
import server/scenarios { move_clock, wait }
import ../share/flight { Lock }
import ../share/qualifications { Qualification }
import ./account { signed_in }
import ./crew { keeping, Place }
import ./main { play }
import ./qualifying
import ./sample { load_sample }
import ./team { volunteer, Actor }

with scenarios

pub fn leader() -> Actor {
  lee = volunteer("lee", [:lead])
  lee.sign_up(:lead)
  lee
}

pub fn keeper(name: Str, first: Lock, last: Lock) -> Actor {
  actor = volunteer(name, [:keeper])
  actor.sign_up(keeping(first, last))
  actor
}

pub fn qualify(actor: Actor, qualification: Qualification, is_held: Bool = true) {
  signed_in("admin").send(Server.qualifying.set(actor.id, qualification, is_held))
}

pub fn trainee_of(mentor: Actor) -> Actor {
  qualify(mentor, :mentor)
  tess = volunteer("tess", [])
  tess.sign_up(:trainee(mentor.id))
  tess
}

pub data SpareMentor { lee: Actor, ann: Actor, ed: Actor, tess: Actor }

// Nobody keeps locks 1–2, and Ed could be spared from lock 4.
pub fn spare_mentor() -> SpareMentor {
  (lee, ann) = (leader(), keeper("ann", 3, 5))
  _ = (keeper("bo", 6, 6), keeper("cy", 7, 8), keeper("di", 9, 9))
  ed = keeper("ed", 4, 4)
  SpareMentor { lee, ann, tess: trainee_of(ed), ed }
}

// Every lock is kept, and Bo could lead if Ann took over his.
pub fn leaderless() -> (Actor, Actor) {
  (ann, bo) = (keeper("ann", 1, 1), keeper("bo", 2, 2))
  _ = (keeper("cy", 3, 5), keeper("di", 6, 6), keeper("ed", 7, 8), keeper("flo", 9, 9))
  qualify(bo, :lead)
  (ann, bo)
}

pub fn shown_plan(tab: BrowserTab) -> List<Text> { tab.texts(css(".plan h2, .plan li")) }

pub fn in_strip(tab: BrowserTab) -> List<Text> {
  tab.texts(css("[aria-current=date] .need, [aria-current=date] .or-moves"))
}

test "the sample Saturday has a plan of three moves until it ends, and no other day has one"
    with test_tabs {
  play(() => {
    load_sample()
    tab = volunteer("ann", []).open()
    expect tab.texts(css(".verdict")) == ["Not covered"]
    expect in_strip(tab) == ["Needs 3", "or 3 moves"] and tab.count(css(".or-moves")) == 2
    expect shown_plan(tab) == [
      "3 moves would complete the flight",
      "Colin Tranter Sample from lock 4 to locks 1–2",
      "Edie Marsh Sample from lock 5 to lock 7",
      "Gwen Lister Sample from lock 6 to locks 8–9",
    ]
    expect tab.texts(css(".plan .unbroken"))
      == ["lock 4", "locks 1–2", "lock 5", "lock 7", "lock 6", "locks 8–9"]

    for day in 1..=4 {
      tab.visit("/?day=2027-03-0{day}")
      expect shown_plan(tab).is_empty()
    }

    move_clock(128h)
    expect shown_plan(signed_in("admin").open_tab("/?day=2027-03-06")).is_empty()
  })
}

test "a plan follows the shift, and lists the places that are left for newcomers" with test_tabs {
  play(() => {
    SpareMentor { lee, ann, ed, .. } = spare_mentor()
    tab = ed.open()
    expect in_strip(tab) == ["1 more: locks 1–2", "or 1 move"]
    expect shown_plan(tab)
      == ["1 move would complete the flight", "ed from lock 4 to locks 1–2, with tess"]

    for leaver in [lee, ann] { leaver.client.send(leaver.withdrawal()) }
    wait(5s)
    expect in_strip(tab) == ["Needs 3", "or 2 more and 1 move"]
    expect shown_plan(tab) == [
      "1 move and 2 newcomers would complete the flight",
      "ed from lock 4 to locks 3–5, with tess",
      "A newcomer takes locks 1–2",
      "A newcomer takes the lead",
    ]
  })
}

test "a plan makes a keeper the lead only while he's qualified and has no trainee" with test_tabs {
  gains_trainee = each(true, false)
  play(() => {
    (ann, bo) = leaderless()
    qualify(bo, :mentor)
    tab = ann.open()
    expect shown_plan(tab)[1..] == ["ann from lock 1 to locks 1–2", "bo from lock 2 to the lead"]
    if gains_trainee { _ = trainee_of(bo) } else { qualify(bo, :lead, is_held: false) }
    wait(5s)
    expect shown_plan(tab).is_empty() and in_strip(tab) == ["1 more: a lead"]
  })
}

test "on a reopened shift, someone unqualified takes up room, keeps no lock and isn't moved" {
  play(() => {
    SpareMentor { ann, ed, .. } = spare_mentor()
    _ = keeper("flo", 3, 3)
    move_clock(128h)
    qualify(ann, :keeper, is_held: false)
    move_clock(-1h)
    plan = ed.roster().plan else panic("Ed could keep lock 5 too, and relieve Bo")
    expect plan.moves.map(it => "{it.from.label()}") == ["Lock 4", "Lock 6"]
    expect plan.moves.map(it => copy it.to) == [keeping(4, 6), keeping(1, 2)]
  })
}

test "twelve keepers in the middle of the flight need two moves" {
  play(() => {
    lee = leader()
    for i in 0..12 { _ = keeper("keeper{i}", 3 + i / 2, 3 + i / 2) }
    plan = lee.roster().plan else panic("there are plenty to spare")
    expect plan.moves.size == 2 and plan.newcomers.is_empty()
  })
}
