// What becomes of a coordinator's invitations when they're demoted or their account is closed.
import test_tabs { css, BrowserTab }
import server/scenarios { anonymous, checkpoint, kill, start, wait, TestClient }
import ./account { mailed_code, signed_in }
import ./main { play }
import ./people { invited }
import ./reset
import ./roles { Role }

with scenarios

// Returns the code in the invitation's link.
fn invite(sender: TestClient, name: Str, role: Role = :volunteer) -> Text {
  since = checkpoint()
  sender.send(Server.people.invite(name, "{name.lower_ascii()}@example.com", role))
  mailed_code(name, since)
}

fn link_works(code: Str) -> Bool {
  anonymous().post_call(Server.reset.set_password(code, "a-password")).status() == 200
}

fn forgot_password_sends_a_link(name: Str) -> Bool {
  wait(11m)  // An address is sent a link at most every ten minutes.
  (address, since) = ("{name.lower_ascii()}@example.com", checkpoint())
  anonymous().send(Server.reset.send_link(address))
  wait(1m)
  not since.outgoing_calls("MAIL {address}").is_empty()
}

fn listed(office: BrowserTab) -> List<Text> { office.texts(css("tbody strong")) }

test "a coordinator whose account is closed can't come back by their own invitation"
    with test_tabs {
  play(() => {
    (bob, _) = invited("bob", :coordinator)
    (robins_code, sams_code) = (invite(bob, "Robin", :coordinator), invite(bob, "Sam"))
    office = signed_in("admin").open_tab("/people")
    office.click("Account of bob")
    office.click("Close account")
    office.click("Close it")
    expect not link_works(robins_code) and not link_works(sams_code)
    expect listed(office) == ["bob", "Coordinator"]
    expect not forgot_password_sends_a_link("Robin") and not forgot_password_sends_a_link("Sam")

    office.click("Account of bob")
    office.click("Reopen account")
    expect not link_works(robins_code) and not link_works(sams_code)
    expect link_works(invite(signed_in("admin"), "Sam"))
  })
}

test "People shows each invitee's role" with test_tabs {
  play(() => {
    coordinator = signed_in("admin")
    _ = (invite(coordinator, "Robin", :coordinator), invite(coordinator, "Sam"))
    office = coordinator.open_tab("/people")
    expect office.has_text(css("tr", showing: "Robin"), "Invited as coordinator")
    expect office.has_text(css("tr", showing: "Sam"), "Invited as volunteer")
  })
}

test "demoting a coordinator ends just the invitations that are still theirs" with test_tabs {
  restarts = each(false, true)
  play(() => {
    ((bob, _), coordinator) = (invited("bob", :coordinator), signed_in("admin"))
    (robins_code, _) = (invite(bob, "Robin"), invite(bob, "Sam"))
    expect link_works(invite(bob, "Tess"))
    sams_code = invite(coordinator, "Sam")
    if restarts {
      kill()
      start([])
    }

    office = coordinator.open_tab("/people")
    office.click("Account of bob")
    office.click("Make a volunteer")
    expect office.texts(css("dialog p"))
      == ["Their invitation to Robin will end. You can send it again yourself."]
    office.click("Demote them")
    expect listed(office) == ["bob", "Coordinator", "Sam", "Tess"]
    expect not link_works(robins_code) and link_works(sams_code)
    expect signed_in("tess").send(Server.account.me()).name == "Tess"
  })
}
