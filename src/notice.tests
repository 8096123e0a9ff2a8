import test_tabs
import server/scenarios { wait }
import ./fixtures { keeping, march, saturday, until_monday_ends }
import ./main { play }
import ./team { leader, signed_in, volunteer }

with scenarios

test "the lead writes a notice, which the crew can read but not change" with test_tabs {
  play(() => {
    (lee, lou) = (volunteer("lee", [:lead]), volunteer("lou", [:lead]))
    lee.sign_up(:lead)
    lou.sign_up(keeping(1, 2))
    tab = lee.open()
    tab.click("Edit notice")
    tab.type("Notice", "The top paddle at Curlew is stiff.")
    tab.click("Save notice")

    reader = lou.open()
    expect reader.is_visible("The top paddle at Curlew is stiff.")
      and not reader.is_visible("Edit notice")
    erasing = Server.notice.write(saturday, Edit.of(lou.roster().notice, ""))
    expect lou.client.send(erasing) fails e and e.kind is :forbidden
    expect signed_in("admin").send(erasing) == ""
  })
}

test "a notice has up to 400 characters, and stays when its lead withdraws" with test_tabs {
  play(() => {
    (lee, longest) = (leader(), "é".repeat(400))
    tab = lee.open()
    tab.click("Edit notice")
    tab.type("Notice", "{longest}é")
    tab.click("Save notice")
    expect tab.is_visible("Keep the notice to 400 characters.") and lee.roster().notice == ""
    tab.type("Notice", longest)
    tab.click("Save notice")

    tab.click("Withdraw")
    tab.click("Free the place")
    expect tab.is_visible(longest) and not tab.is_visible("Edit notice")
  })
}

test "an ended shift's notice can't be changed" {
  play(() => {
    wait(until_monday_ends)
    writing = Server.notice.write(march(1), Edit.of("", "Too late"))
    expect signed_in("admin").send(writing) fails e and e.message.contains("has ended")
  })
}
