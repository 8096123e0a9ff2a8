import test_tabs { css }
import server/scenarios { move_clock, wait }
import server/two_worlds
import ./fixtures { keeping, saturday, until_monday_ends }
import ./main { play }
import ./notice
import ./roster
import ./team { ask_move_and_stay, rename, save_number, signed_in, volunteer, Actor }

with scenarios

fn numbers_seen_by(actor: Actor) -> List<Text> { actor.roster(day: 1).phones.values() }

test "numbers pass only between the lead and the crew, until the shift ends" {
  play(() => {
    (lee, ann, bo) =
      (volunteer("lee", [:lead]), volunteer("ann", [:keeper]), volunteer("bo", [:keeper]))
    save_number(lee, "111111")
    save_number(ann, "222222")
    lee.sign_up(:lead, day: 1)
    ann.sign_up(keeping(1, 2), day: 1)
    expect numbers_seen_by(bo).is_empty()
    bo.sign_up(keeping(3, 5), day: 1)
    expect numbers_seen_by(bo) == ["111111"] and numbers_seen_by(lee) == ["111111", "222222"]
    expect signed_in("admin").send(Server.roster.shift(none)).phones.size == 2
    wait(until_monday_ends)
    expect numbers_seen_by(bo).is_empty() and numbers_seen_by(lee) == ["111111"]
  })
}

test "numbers stop passing when the lead stands down, and don't pass to another day's lead" {
  play(() => {
    (lee, lou, ann) =
      (volunteer("lee", [:lead]), volunteer("lou", [:lead]), volunteer("ann", [:keeper]))
    save_number(lee, "111111")
    save_number(ann, "222222")
    lee.sign_up(:lead, day: 1)
    lou.sign_up(:lead, day: 2)
    ann.sign_up(keeping(1, 2), day: 1)
    expect numbers_seen_by(ann) == ["111111", "222222"] and numbers_seen_by(lou).is_empty()
    lee.sign_up(keeping(3, 5), day: 1)
    expect numbers_seen_by(ann) == ["222222"] and numbers_seen_by(lee) == ["111111"]
  })
}

test "nothing tells a keeper another keeper's number" {
  set_time_limit(5m)
  two_worlds.run(play, worlds => {
    (ann, bo) = (volunteer("ann", [:keeper]), volunteer("bo", [:keeper]))
    _ = worlds.secretly(
      owner: ann.client,
      outsiders: [copy bo.client],
      () => ann.client.post_call(Server.phones.change(Edit.of("", "07700 900123"))),
    )
    ann.sign_up(keeping(1, 2))
    bo.sign_up(keeping(1, 2))
    rename(bo, "Bo")
    ask_move_and_stay(bo, "spare", 10)
    _ = bo.roster()
  })
}

test "once a shift has ended, nothing tells its lead or its crew the other's number" {
  set_time_limit(5m)
  is_leads_number = each(true, false)
  two_worlds.run(play, worlds => {
    (lee, ann) = (volunteer("lee", [:lead]), volunteer("ann", [:lead]))
    lee.sign_up(:lead, day: 1)
    ann.sign_up(keeping(1, 2), day: 1)
    move_clock(until_monday_ends)
    (owner, outsider) = if is_leads_number { (lee, ann) } else { (ann, lee) }
    _ = worlds.secretly(
      owner: owner.client,
      outsiders: [copy outsider.client],
      () => owner.client.post_call(Server.phones.change(Edit.of("", "07700 900123"))),
    )
    rename(outsider, "Someone")
    outsider.sign_up(:lead)
    _ = outsider.client.send(Server.notice.write(saturday, Edit.of("", "Meet at the café.")))
    ask_move_and_stay(outsider, "spare", 10)
    _ = outsider.roster(day: 1)
  })
}

test "a keeper gives their number, and the lead sees it beside their name" with test_tabs {
  play(() => {
    (lee, ann) = (volunteer("lee", [:lead]), volunteer("ann", [:keeper]))
    lee.sign_up(:lead)
    ann.sign_up(keeping(1, 2))
    tab = ann.client.open_tab("/account")
    expect tab.is_visible("Qualified as: keeper.")
    tab.type("Phone number", "ask at the café")
    tab.click("Save number")
    expect tab.is_visible("Enter a phone number, such as 07700 900123.")
    tab.type("Phone number", "07700 900456")
    tab.click("Save number")
    expect lee.open().texts(css(".crew li"))
      == ["lee Leading the shift", "ann Keeping locks 1–2 07700 900456"]
  })
}

test "a number's link rings that number, and what can't be rung has no link" with test_tabs {
  (typed, link) = each<(Text, Text?)>(
    ("+44 (0)7700 900-123", "tel:+447700900123"),
    ("07700 900123", "tel:07700900123"),
    ("900+123", none),
  )
  play(() => {
    ann = volunteer("ann", [:keeper])
    save_number(ann, typed)
    ann.sign_up(keeping(1, 2))
    tab = ann.open()
    expect tab.texts(css(".crew li")) == ["ann Keeping locks 1–2 {typed}"]
    links = css(".crew a")
    expect (if tab.count(links) == 0 { none } else { tab.attribute(links, "href") }) == link
  })
}

const no_number: Str = "Enter a phone number, such as 07700 900123."

test "a number with under six digits is refused, and the old one is kept" with test_tabs {
  play(() => {
    lee = volunteer("lee", [:lead])
    save_number(lee, "07700 900123")
    tab = lee.client.open_tab("/account")
    for typed in ["+", "()", "12 345"] {
      tab.type("Phone number", typed)
      tab.click("Save number")
      expect lee.client.send(Server.phones.mine()) == "07700 900123"
      expect tab.texts(css(".form-error")) == [no_number]
    }

    for typed in ["900123", "+44 (0)7700 900-123", ""] {
      tab.type("Phone number", typed)
      tab.click("Save number")
      expect lee.client.send(Server.phones.mine()) == typed and not tab.is_visible(no_number)
    }
  })
}

test "a short number that an earlier release saved is still a Phone" {
  expect Phone.of(each("+", "()", "12 345")) is not none
}
