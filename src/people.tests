import test_tabs { open_tab }
import server/scenarios { TestClient, anonymous, checkpoint, wait }
import ./account { mailed_code, signed_in }
import ./crew { keeping }
import ./main { play }
import ./people
import ./reset
import ./roles { Role }
import ./team { volunteer }
import ./qualifying

// Returns someone whom the coordinator has invited, and their account's id.
pub fn invited(name: Str, role: Role = :volunteer) -> (TestClient, Text) {
  (admin, since) = (signed_in("admin"), checkpoint())
  admin.send(Server.people.invite(name, "{name}@example.com", role))
  anonymous().send(Server.reset.set_password(mailed_code(name, since), "a-password"))
  (signed_in(name), id_of(admin, name))
}

pub fn id_of(staff: TestClient, name: Str) -> Text {
  everyone = staff.send(Server.people.list())
  copy (everyone.first_where(it => it.email == "{name}@example.com") else panic("not listed")).id
}

test "a coordinator invites another, demotes them, and disables them" with scenarios, test_tabs {
  play(() => {
    (office, since) = (signed_in("admin").open_tab("/account"), checkpoint())
    office.click("People")
    office.type("Their name", "ann")
    office.type("Their email", "ann@example.com")
    office.type("Their role", "coordinator")
    office.click("Invite")
    anonymous().send(Server.reset.set_password(mailed_code("ann", since), "a-password"))

    ann = signed_in("ann")
    expect ann.send(Server.people.list()).size == 2
    office.click("Account of ann")
    office.click("Make a volunteer")
    expect ann.send(Server.people.list()) fails e and e.kind is :forbidden
    office.click("Account of ann")
    office.click("Close account")
    office.click("Close it")
    expect ann.send(Server.people.list()) fails e and e.kind is :signed_out
    office.click("Account of ann")
    office.click("Reopen account")
    expect signed_in("ann").send(Server.account.me()).name == "ann"
  })
}

test "inviting someone again keeps their qualifications" with scenarios {
  play(() => {
    (coordinator, inviting) =
      (signed_in("admin"), Server.people.invite("ann", "ann@example.com", :volunteer))
    coordinator.send(inviting)
    coordinator.send(Server.qualifying.set(id_of(coordinator, "ann"), :keeper, true))
    wait(1h)
    coordinator.send(inviting)
    expect coordinator.send(Server.people.list())
      .any(it => it.status is :invited and it.qualifications.is_keeper)
  })
}

test "a volunteer can't invite anyone, give a role or close an account" with scenarios {
  play(() => {
    ((ann, ann_id), (_, bo_id)) = (invited("ann"), invited("bo"))
    inviting = Server.people.invite("cy", "cy@example.com", :volunteer)
    expect ann.send(inviting) fails e and e.kind is :forbidden
    expect ann.send(Server.people.set_role(ann_id, :coordinator)) fails e and e.kind is :forbidden
    expect ann.send(Server.people.set_disabled(bo_id, true)) fails e and e.kind is :forbidden
  })
}

test "a coordinator can disable another, even the first, but not themselves" with scenarios {
  play(() => {
    ((ann, ann_id), first) = (invited("ann", :coordinator), signed_in("admin"))
    ann.send(Server.people.set_disabled(id_of(ann, "admin"), true))
    expect first.send(Server.people.list()) fails e and e.kind is :signed_out
    expect ann.send(Server.people.set_disabled(ann_id, true)) fails e and e.kind is :forbidden
  })
}

test "closing a mentor's account frees their locks, and their trainee waits" with scenarios {
  play(() => {
    (mo, tia) = (volunteer("mo", [:mentor]), volunteer("tia", []))
    mo.sign_up(keeping(1, 2))
    tia.sign_up(:trainee(mo.id))
    signed_in("admin").send(Server.people.set_disabled(mo.id, true))
    expect tia.place() is some(:waiting) and tia.roster().cover.bare_locks.size == 9
  })
}
