import calls { Seen }
import test_tabs { open_tab }
import server/scenarios { anonymous, checkpoint, move_clock, wait }
import ./fixtures { keeping, until_monday_ends }
import ./main { play }
import ./people
import ./places
import ./qualifying
import ./reset
import ./team { coordinator, id_of, invited, mailed_code, signed_in, volunteer, Actor }

test "a coordinator invites another, demotes them, and disables them" with scenarios, test_tabs {
  play(() => {
    (office, since) = (signed_in("admin").open_tab("/account"), checkpoint())
    office.click("People")
    office.type("Their name", "ann")
    office.type("Their email", "ann@example.com")
    office.type("Their role", "coordinator")
    office.click("Invite")
    anonymous().send(Server.reset.set_password(mailed_code("ann", since), "a-password"))

    ann = signed_in("ann")
    expect ann.send(Server.people.list()).size == 2
    office.click("Account of ann")
    office.click("Make a volunteer")
    office.click("Demote them")
    expect ann.send(Server.people.list()) fails e and e.kind is :forbidden
    office.click("Account of ann")
    office.click("Close account")
    office.click("Close it")
    expect ann.send(Server.people.list()) fails e and e.kind is :signed_out
    office.click("Account of ann")
    office.click("Reopen account")
    expect signed_in("ann").send(Server.account.me()).name == "ann"
  })
}

test "inviting someone again keeps their qualifications" with scenarios {
  play(() => {
    (coordinator, inviting) =
      (signed_in("admin"), Server.people.invite("ann", "ann@example.com", :volunteer))
    coordinator.send(inviting)
    coordinator.send(Server.qualifying.set(id_of(coordinator, "ann"), :keeper, true))
    wait(1h)
    coordinator.send(inviting)
    expect coordinator.send(Server.people.list())
      .any(it => it.status is :invited and it.qualifications.is_keeper)
  })
}

test "withdrawing an invitation is refused once it's accepted, and frees no place" with scenarios {
  play(() => {
    (ann, coordinator) = (volunteer("ann", [:keeper]), signed_in("admin"))
    ann.sign_up(keeping(1, 2))
    expect coordinator.send(Server.people.withdraw(ann.id)) fails e and e.code == "in_use"
    coordinator.send(Server.people.invite("bo", "bo@example.com", :volunteer))
    coordinator.send(Server.people.withdraw(id_of(coordinator, "bo")))
    expect ann.place() == keeping(1, 2) and coordinator.send(Server.people.list()).size == 2
  })
}

test "a volunteer can't invite anyone, give a role or close an account" with scenarios {
  play(() => {
    (ann, bo) = (invited("ann"), invited("bo"))
    inviting = Server.people.invite("cy", "cy@example.com", :volunteer)
    expect ann.client.send(inviting) fails e and e.kind is :forbidden
    expect ann.client.send(Server.people.set_role(ann.id, :coordinator)) fails e
      and e.kind is :forbidden
    expect ann.client.send(Server.people.set_disabled(bo.id, true)) fails e and e.kind is :forbidden
  })
}

test "a coordinator can disable another, even the first, but not themselves" with scenarios {
  play(() => {
    (ann, first) = (invited("ann", :coordinator), coordinator())
    ann.client.send(Server.people.set_disabled(first.id, true))
    expect first.client.send(Server.people.list()) fails e and e.kind is :signed_out
    expect ann.client.send(Server.people.set_disabled(ann.id, true)) fails e
      and e.kind is :forbidden
  })
}

test "closing a mentor's account frees their locks, and their trainee waits" with scenarios {
  play(() => {
    (mo, tia) = (volunteer("mo", [:mentor]), volunteer("tia", []))
    mo.sign_up(keeping(1, 2))
    tia.sign_up(:trainee(mo.id))
    signed_in("admin").send(Server.people.set_disabled(mo.id, true))
    expect tia.place() is some(:waiting) and tia.roster().cover.bare_locks.size == 9
  })
}

test "closing an account frees every kind of coming place, and no other" with scenarios {
  play(() => {
    (mo, tia, ann) =
      (volunteer("mo", [:mentor, :lead]), volunteer("tia", []), volunteer("ann", [:keeper]))
    for day in [1, 2, 14] { mo.sign_up(keeping(1, 2), day) }
    mo.sign_up(:lead, day: 6)
    for day in [1, 2] { tia.sign_up(:trainee(mo.id), day) }
    tia.sign_up(:waiting, day: 6)
    days = [1, 2, 6, 14]
    for day in days { ann.sign_up(keeping(1, 1), day) }
    wait(until_monday_ends)

    coordinator = signed_in("admin")
    coordinator.send(Server.people.set_disabled(tia.id, true))
    expect days.map(day => names_on(ann, day)) == ["mo tia ann", "mo ann", "mo ann", "mo ann"]
    coordinator.send(Server.people.set_disabled(mo.id, true))
    coordinator.send(Server.people.set_disabled(mo.id, false))
    expect days.map(day => names_on(ann, day)) == ["mo tia ann", "ann", "ann", "ann"]
  })
}

fn names_on(viewer: Actor, day: Int) -> Text {
  viewer.roster(day).members.map(it => copy it.name).join(" ")
}

// The last of the fortnight's shifts is then too far ahead to sign up for.
test "places are still freed after the clock has been set back" with scenarios {
  is_closing = each(true, false)
  play(() => {
    (mo, ann) = (volunteer("mo", [:keeper]), volunteer("ann", []))
    wait(until_monday_ends)
    mo.sign_up(keeping(1, 2), day: 15)
    move_clock(-1h)
    signed_in("admin").send(
      if is_closing {
        Server.people.set_disabled(mo.id, true)
      } else {
        Server.qualifying.set(mo.id, :keeper, false)
      }
    )
    expect ann.roster(day: 15).timing is :too_far_ahead and names_on(ann, 15) == ""
  })
}

test "if the clock goes back into a shift that a closed account worked, they can be taken off it"
    with scenarios {
  play(() => {
    (mo, ann, coordinator) = (volunteer("mo", [:keeper]), volunteer("ann", []), signed_in("admin"))
    mo.sign_up(keeping(1, 2), day: 1)
    wait(until_monday_ends)
    coordinator.send(Server.people.set_disabled(mo.id, true))
    move_clock(-1h)
    ann.sign_up(:waiting, day: 2)
    today = ann.roster(day: 1)
    signed_in("admin").send(Server.places.withdraw(today.day, Seen.of(today.members[0])))
    expect today.timing is :open and names_on(ann, 1) == ""
  })
}
