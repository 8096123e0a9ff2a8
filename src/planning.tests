// The plans that the page shows.
import test_tabs { css }
import server/scenarios { move_clock, wait }
import ../share/wording { run_label }
import ./fixtures { keeping, until_saturday_ends }
import ./main { play }
import ./team {
  in_strip, keeper, leader, leaderless, load_sample, qualify, shown_plan, signed_in, spare_mentor,
  trainee_of, volunteer, SpareMentor,
}

with scenarios

test "the sample Saturday has a plan of three moves until it ends, and no other day has one"
    with test_tabs {
  play(() => {
    load_sample()
    tab = volunteer("ann", []).open()
    expect tab.texts(css(".verdict")) == ["Not covered"]
    expect in_strip(tab) == ["Needs 3", "or 3 moves"] and tab.count(css(".or-moves")) == 2
    expect shown_plan(tab) == [
      "3 moves would complete the flight",
      "Colin Tranter Sample from lock 4 to locks 1–2",
      "Edie Marsh Sample from lock 5 to lock 7",
      "Gwen Lister Sample from lock 6 to locks 8–9",
    ]
    expect tab.texts(css(".plan .unbroken"))
      == ["lock 4", "locks 1–2", "lock 5", "lock 7", "lock 6", "locks 8–9"]

    for day in 1..=4 {
      tab.visit("/?day=2027-03-0{day}")
      expect shown_plan(tab).is_empty()
    }

    move_clock(until_saturday_ends)
    expect shown_plan(signed_in("admin").open_tab("/?day=2027-03-06")).is_empty()
  })
}

test "a plan follows the shift, and lists the places that are left for newcomers" with test_tabs {
  play(() => {
    SpareMentor { lee, ann, ed, .. } = spare_mentor()
    tab = ed.open()
    expect in_strip(tab) == ["1 more: locks 1–2", "or 1 move"]
    expect shown_plan(tab)
      == ["1 move would complete the flight", "ed from lock 4 to locks 1–2, with tess"]

    for leaver in [lee, ann] { leaver.client.send(leaver.withdrawal()) }
    wait(5s)
    expect in_strip(tab) == ["Needs 3", "or 2 more and 1 move"]
    expect shown_plan(tab) == [
      "1 move and 2 newcomers would complete the flight",
      "ed from lock 4 to locks 3–5, with tess",
      "A newcomer takes locks 1–2",
      "A newcomer takes the lead",
    ]
  })
}

test "a plan makes a keeper the lead only while he's qualified and has no trainee" with test_tabs {
  gains_trainee = each(true, false)
  play(() => {
    (ann, bo) = leaderless()
    qualify(bo, :mentor)
    tab = ann.open()
    expect shown_plan(tab)[1..] == ["ann from lock 1 to locks 1–2", "bo from lock 2 to the lead"]
    if gains_trainee { _ = trainee_of(bo) } else { qualify(bo, :lead, is_held: false) }
    wait(5s)
    expect shown_plan(tab).is_empty() and in_strip(tab) == ["1 more: a lead"]
  })
}

test "on a reopened shift, someone unqualified takes up room, keeps no lock and isn't moved" {
  play(() => {
    SpareMentor { ann, ed, .. } = spare_mentor()
    _ = keeper("flo", 3, 3)
    move_clock(until_saturday_ends)
    qualify(ann, :keeper, is_held: false)
    move_clock(-1h)
    plan = ed.roster().plan else panic("Ed could keep lock 5 too, and relieve Bo")
    expect plan.moves.map(it => run_label(it.from)) == ["Lock 4", "Lock 6"]
    expect plan.moves.map(it => copy it.to) == [keeping(4, 6), keeping(1, 2)]
  })
}

test "twelve keepers in the middle of the flight need two moves" {
  play(() => {
    lee = leader()
    for i in 0..12 { _ = keeper("keeper{i}", 3 + i / 2, 3 + i / 2) }
    plan = lee.roster().plan else panic("there are plenty to spare")
    expect plan.moves.size == 2 and plan.newcomers.is_empty()
  })
}
