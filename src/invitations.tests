// What becomes of a coordinator's invitations when they're demoted or their account is closed.
import test_tabs { css, BrowserTab }
import server/scenarios { anonymous, checkpoint, kill, start, wait }
import ./account
import ./main { play }
import ./people
import ./reset
import ./roles { Role }
import ./team { id_of, invite, invited, signed_in }

with scenarios

fn link_works(code: Str) -> Bool {
  anonymous().post_call(Server.reset.set_password(code, "a-password")).status() == 200
}

fn forgot_password_sends_a_link(name: Str) -> Bool {
  wait(11m)  // An address is sent a link at most every ten minutes.
  (address, since) = ("{name.lower_ascii()}@example.com", checkpoint())
  anonymous().send(Server.reset.send_link(address))
  wait(1m)
  not since.outgoing_calls("MAIL {address}").is_empty()
}

fn listed(office: BrowserTab) -> List<Text> { office.texts(css("tbody strong")) }

test "a coordinator whose account is closed can't come back by their own invitation"
    with test_tabs {
  play(() => {
    bob = invited("bob", :coordinator).client
    (robins_code, sams_code) = (invite(bob, "Robin", :coordinator), invite(bob, "Sam"))
    office = signed_in("admin").open_tab("/people")
    office.click("Account of bob")
    office.click("Close account")
    expect office.texts(css("dialog p")) == [
      "They'll be signed out, and come off every coming shift. Their invitations to Robin (robin@example.com), Sam (sam@example.com) will end. You can send them again yourself.",
    ]
    office.click("Close it")
    expect not link_works(robins_code) and not link_works(sams_code)
    expect listed(office) == ["bob", "Coordinator"] and not office.has_text(css("body"), "changed")
    expect not forgot_password_sends_a_link("Robin") and not forgot_password_sends_a_link("Sam")

    office.click("Account of bob")
    office.click("Reopen account")
    expect not link_works(robins_code) and not link_works(sams_code)
    expect link_works(invite(signed_in("admin"), "Sam"))
  })
}

test "People shows each invitee's role" with test_tabs {
  play(() => {
    coordinator = signed_in("admin")
    _ = (invite(coordinator, "Robin", :coordinator), invite(coordinator, "Sam"))
    office = coordinator.open_tab("/people")
    expect office.has_text(css("tr", showing: "Robin"), "Invited as coordinator")
    expect office.has_text(css("tr", showing: "Sam"), "Invited as volunteer")
  })
}

test "demoting a coordinator ends just the invitations that are still theirs" with test_tabs {
  restarts = each(false, true)
  play(() => {
    (bob, coordinator) = (invited("bob", :coordinator).client, signed_in("admin"))
    (robins_code, _) = (invite(bob, "Robin"), invite(bob, "Sam"))
    expect link_works(invite(bob, "Tess"))
    sams_code = invite(coordinator, "Sam")
    if restarts {
      kill()
      start([])
    }

    office = coordinator.open_tab("/people")
    office.click("Account of bob")
    office.click("Make a volunteer")
    expect office.texts(css("dialog p")) == [
      "They'll no longer be a coordinator. Their invitation to Robin (robin@example.com) will end. You can send it again yourself.",
    ]
    office.click("Demote them")
    expect listed(office) == ["bob", "Coordinator", "Sam", "Tess"]
    expect not link_works(robins_code) and link_works(sams_code)
    expect signed_in("tess").send(Server.account.me()).name == "Tess"
  })
}

test "cancelling ends nothing, and the page says if invitations changed while it was asking"
    with test_tabs {
  (choice, answer) = each(("Make a volunteer", "Demote them"), ("Close account", "Close it"))
  accepts = each(true, false)
  play(() => {
    bob = invited("bob", :coordinator).client
    (robins_code, office) = (invite(bob, "Robin"), signed_in("admin").open_tab("/people"))
    for step in ["Account of bob", choice, "Cancel", "Account of bob", choice] {
      office.click(step)
    }

    if accepts { expect link_works(robins_code) } else { invite(bob, "Sam") }
    office.click(answer)
    ended = if accepts { "none" } else { "Robin (robin@example.com), Sam (sam@example.com)" }
    expect office.is_visible("Their invitations changed while you were deciding. Ended: {ended}.")
    expect listed(office).has("Robin") == accepts and not listed(office).has("Sam")
    expect bob.send(Server.people.list()) fails e and e.kind is :forbidden | :signed_out
  })
}

test "an invitee whose own account was closed goes with their sender too" {
  play(() => {
    (bob, owner) = (invited("bob", :coordinator), signed_in("admin"))
    invite(bob.client, "robin", :coordinator)
    robin_id = id_of(owner, "robin")
    bob.client.send(Server.people.set_disabled(robin_id, true))
    owner.send(Server.people.set_disabled(bob.id, true))
    expect owner.send(Server.people.list()).map(it => copy it.name) == ["Coordinator", "bob"]
  })
}

type Sender = bob | cy
type Invitee = robin | sam

type Step =
  | invites(Sender, Invitee, Role)
  | accepts(Invitee)
  | is_demoted(Sender)
  | is_closed(Sender)
  | is_restored(Sender)
  | restart

data Sent { invitee: Invitee, sender: Sender, code: Text, is_live: Bool = true }

test "a link works exactly while it's the latest, and its sender has stayed a coordinator" (
  steps: [Step; 10],
) {
  set_time_limit(5m)
  play(() => {
    (owner, ids) = (signed_in("admin"), Sender.all.map(it => invited(it.name, :coordinator).id))
    var sent = List<Sent>(), gone = Set<Sender>(), joined = Set<Invitee>()
    for step in steps {
      match step {
        :invites(sender, invitee, role) => if not gone.has(sender) and not joined.has(invitee) {
          for edit it in sent { it.is_live = it.is_live and it.invitee != invitee }
          code = invite(signed_in(sender.name), invitee.name, role)
          sent.push(Sent { invitee, sender, code })
        }
        :accepts(invitee) => for edit it in sent {
          if it.invitee != invitee or joined.has(invitee) { continue }
          expect link_works(it.code) == it.is_live
          if it.is_live { joined.add(invitee) }
          it.is_live = false
        }
        :is_demoted(sender) | :is_closed(sender) => {
          id = ids[Int(sender)]
          if step is :is_demoted(_) {
            owner.send(Server.people.set_role(id, :volunteer))
          } else {
            owner.send(Server.people.set_disabled(id, true))
          }

          gone.add(sender)
          for edit it in sent { it.is_live = it.is_live and it.sender != sender }
        }
        :is_restored(sender) => {
          owner.send(Server.people.set_disabled(ids[Int(sender)], false))
          owner.send(Server.people.set_role(ids[Int(sender)], :coordinator))
          gone.swap_remove(sender)
        }
        :restart => {
          kill()
          start([])
        }
      }

      everyone = owner.send(Server.people.list())
      for invitee in Invitee.all {
        status = everyone.first_where(it => it.name == invitee.name)?.status
        expect (status is some(:invited)) == sent.any(it => it.invitee == invitee and it.is_live)
        expect (status is some(:active)) == joined.has(invitee)
      }
    }

    for it in sent { expect link_works(it.code) == it.is_live }
  })
}
