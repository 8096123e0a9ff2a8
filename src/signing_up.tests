// Taking and giving up places, through the page.
import test_tabs { css, open_tab }
import server/scenarios { becomes_true, checkpoint, move_clock, wait }
import ../share/flight { lock_name, runs }
import ../share/place { Place }
import ./fixtures { keeping, march, until_monday_ends, RunIndex }
import ./main { play }
import ./team {
  coordinator, keeper, load_sample, mailed_code, sign_in_by_form, signed_in, stay, volunteer,
}

with scenarios

test "README.md's example works on any day, before or after its shift ends" with test_tabs {
  (days_later, hours_later) = (each(0..7), each(0h, until_monday_ends))
  play(() => {
    move_clock(24h * days_later + hours_later)
    (office, since) = (signed_in("admin").open_tab("/"), checkpoint())
    office.click("People")
    office.type("Their name", "Ann")
    office.type("Their email", "ann@example.com")
    office.click("Invite")
    office.click("Keeper: Ann")

    tab = open_tab("/reset#{mailed_code("ann", since)}", browser: "private")
    tab.type("Password", "windlass-and-paddle")
    tab.click("Set password")
    tab.click("Sign in with it")
    sign_in_by_form(tab, "ann", "windlass-and-paddle")
    expect tab.texts(css("h1")) == ["No lead, and no keeper at any lock"]
    tab.click("Claim locks 1–2")
    expect tab.texts(css("h1")) == ["No lead, and no keeper at locks 3–9"]
    expect tab.texts(css("[data-run='Locks 1–2'] .wide")) == ["Ann"]
  })
}

test "a keeper fills the gap from the hill, moves to the café, and withdraws" with test_tabs {
  play(() => {
    load_sample()
    tab = volunteer("ann", [:keeper]).open(day: 1)
    tab.click("Keeper wanted: Claim locks 7–8")
    expect tab.is_visible("Covered") and tab.texts(css(".duty")) == ["Keeping locks 7–8"]
    expect tab.texts(css(".crew .name"))
      == ["Marjorie Oakes", "Colin Tranter", "Alun Pryce", "Edie Marsh", "ann", "Ivor Bell"]
    expect tab.texts(css(".tag.mine .wide")) == ["ann"]

    tab.click("Lock 5, Teapot")
    expect tab.is_visible("This lock is full. It has room for 2 keepers.")
    tab.click("Close")
    tab.click("Lock 4, Kettle")
    expect tab.texts(css("dialog li button")) == ["Move to locks 3–4", "Move to lock 4"]
    expect tab.texts(css("dialog li small")) == ["2 min from end to end", "No walking"]
    tab.click("Move to lock 4")
    tab.click("Move")
    expect tab.is_visible("No keeper at locks 7–8") and not tab.is_visible("Close")
    expect tab.has_text(css(".your-place"), "you could move to a gap")

    tab.click("Withdraw")
    tab.click("Free the place")
    expect tab.is_visible("You aren't on this shift.")
    expect not tab.is_visible("Take off Ivor Bell")
  })
}

test "a trainee waits, joins a mentor, and waits again when the mentor goes to lead"
    with test_tabs {
  play(() => {
    (mo, tia) = (volunteer("mo", [:mentor, :lead]).open(), volunteer("tia", []).open())
    expect not tia.is_visible("Claim locks 1–2") and not tia.is_visible("Take the lead")
    tia.click("Join the waiting list")
    mo.click("Claim locks 1–2")
    expect not mo.has_text(css(".your-place"), "you could move to a gap")
    expect becomes_true(15s, () => tia.is_visible("Join mo"))
    tia.click("Join mo")
    expect tia.texts(css(".duty")) == ["Training with mo"] and not tia.is_visible("Waiting list")

    mo.reload()
    mo.click("Take the lead")
    expect mo.is_visible(
      "Locks\u{a0}1–\u{2060}2 would have no keeper. tia will move to the waiting list."
    )
    mo.click("Lead")
    expect becomes_true(15s, () => tia.texts(css(".waiting .name")) == ["tia"])
    expect tia.is_visible("No mentor is keeping locks on this shift.")
  })
}

test "of two people who both see the lead as free, the second is told that it's gone"
    with test_tabs {
  play(() => {
    (lee, lou) = (volunteer("lee", [:lead]).open(), volunteer("lou", [:lead]).open())
    lou.set_network(:late_request(2s))
    lou.click("Take the lead")
    lee.click("Take the lead")
    expect becomes_true(10s, () => lou.is_visible("Someone else has already taken the lead."))
    expect becomes_true(10s, () => lou.texts(css(".lead strong")) == ["lee"])
  })
}

test "a claim is saved with no complaint, whatever the network does" with test_tabs {
  play(() => {
    tab = volunteer("ann", [:keeper]).open()
    tab.set_network(each(:lost_request(1), :lost_reply(1), :repeat(5s)))
    tab.click("Claim lock 9")
    wait(45s)
    expect tab.texts(css(".duty")) == ["Keeping lock 9"]
    expect not tab.has_text(css("body"), "changed")
  })
}

test "a claim that arrives just after the shift has ended is refused" with test_tabs {
  play(() => {
    ann = volunteer("ann", [:keeper])
    wait(march(1).start_of_day() + 17h - 3s - Clock.now())
    tab = ann.open(day: 1)
    tab.set_network(:offline)
    tab.click("Claim lock 9")
    wait(4s)
    tab.set_network(:ok)
    expect becomes_true(15s, () => tab.is_visible("That shift has ended, so it can't be changed."))
    expect becomes_true(1m, () => not tab.is_visible("Keeper wanted"))
  })
}

test "the coordinator takes off a mentor who has rung in sick" with test_tabs {
  play(() => {
    load_sample()
    tab = signed_in("admin").open_tab("/")
    tab.click("Take off Alun Pryce")
    expect tab.is_visible("Jun Takeda will move to the waiting list.")
    tab.click("Free the place")
    expect tab.is_visible("No keeper at locks 3–4 and 7–8")
    expect tab.texts(css(".waiting .name")) == ["Jun Takeda", "Kit Sorrell"]
  })
}

test "only a mentor who is keeping locks and has no trainee is listed as free" with test_tabs {
  play(() => {
    load_sample()
    tia = volunteer("tia", [])
    expect tia.open(day: 1).texts(css(".training li"))
      == ["Jun Takeda Sample Training with Alun Pryce"]
    expect tia.open(day: 5).texts(css(".training li")) == [
      "Kit Sorrell Sample Training with Marjorie Oakes",
      "Alun Pryce can take a trainee Sample Keeping lock 9 Join",
    ]
  })
}

test "a keeper who is alone at a lock isn't told that it's full" with test_tabs {
  play(() => {
    ann = volunteer("ann", [:keeper])
    ann.sign_up(keeping(7, 7))
    for name in ["bo", "cy"] { volunteer(name, [:keeper]).sign_up(keeping(8, 9)) }
    tab = ann.open()
    tab.click("Lock 7, Lonely")
    expect tab.texts(css("dialog .stack > p"))
      == ["You're keeping this lock, and no other run through it has room."]
  })
}

test "someone who won't be moved, or can't claim locks, is told why" with test_tabs {
  play(() => {
    (ann, tess, advice) = (keeper("ann", 1, 2), volunteer("tess", []), css(".your-place .muted"))
    stay(ann)
    expect [copy ann, copy tess, coordinator()].flat_map(it => it.open().texts(advice)) == [
      "You're staying put, so no plan will move you.",
      "Until the coordinator qualifies you as a keeper, you work alongside a mentor.",
      "To claim locks yourself, first grant yourself a qualification under People.",
    ]

    (tess_tab, anns_tab) = (tess.open(), ann.open(day: 15))
    for tab in [tess_tab, anns_tab] { tab.click("Lock 4, Kettle") }
    expect tess_tab.is_visible("Only a qualified keeper can claim locks.")
    expect anns_tab.is_visible("This shift isn't taking sign-ups.")
  })
}

test "a shift that has ended doesn't say that a mentor can take a trainee" with test_tabs {
  play(() => {
    (mo, tia) = (volunteer("mo", [:mentor]), volunteer("tia", []))
    mo.sign_up(keeping(1, 2), day: 1)
    wait(until_monday_ends)
    tab = tia.open(day: 1)
    expect not tab.has_text(css("main"), "can take a trainee")
    expect tab.is_visible("Nobody is down to train on this shift.")
  })
}

// Newcomers are the judges, since the server is proved to offer them just the places with room.
test "the page doesn't misreport where a newcomer would be given a place" (
  own: RunIndex,
  crowded: RunIndex,
) with test_tabs {
  set_time_limit(5m)
  play(() => {
    (ann, keeper, trainee) =
      (volunteer("ann", [:mentor]), volunteer("kay", [:keeper]), volunteer("tia", []))
    ann.sign_up(:keeper(runs[own]), day: 1)
    for other in ["bo", "cy"].map(name => volunteer(name, [:mentor])) {
      place = Place.keeper(runs[crowded])
      if other.roster(day: 1).offers.has(place) { other.sign_up(place, day: 1) }
    }

    for has_ended in [false, true] {
      if has_ended { move_clock(until_monday_ends) }
      (tab, offers) = (ann.open(day: 1), keeper.roster(day: 1).offers)
      expect tab.texts(css(".training li")).count(it => it.contains("can take a trainee"))
        == trainee.roster(day: 1).offers.count(it => it is :trainee(_))

      for lock in runs[own].locks() + runs[crowded].locks() {
        tab.click("Lock {lock}, {lock_name(lock)}")
        if tab.has_text(css("dialog"), "is full") { expect not offers.has(keeping(lock, lock)) }
        tab.click("Close")
      }

      tab.close()
    }
  })
}
