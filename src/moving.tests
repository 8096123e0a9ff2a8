// The question that's asked before a volunteer gives up one place for another.
import test_tabs { css, BrowserTab }
import server/scenarios { becomes_true, move_clock, wait }
import ./account { signed_in }
import ./crew { keeping, Place }
import ./main { play }
import ./qualifying
import ./team { volunteer, Actor }

with scenarios

fn question(tab: BrowserTab) -> Text {
  tab.texts(css("[role=alertdialog] h2, [role=alertdialog] p")).join(" ").trim()
}

fn placed(name: Str, place: Place) -> Actor {
  actor = volunteer(name, if place is :keeper(_) | :lead { [:mentor, :lead] } else { [] })
  actor.sign_up(place)
  actor
}

test "on a phone, a keeper is asked before the + moves her, and a newcomer isn't" with test_tabs {
  play(() => {
    ann = placed("ann", keeping(1, 2))
    _ = (placed("bo", keeping(3, 5)), placed("cy", keeping(6, 6)), placed("di", keeping(9, 9)))
    tab = ann.open()
    tab.resize(390, 800)
    tab.click("Keeper wanted: Move to locks 7–8")
    expect ann.place() == keeping(1, 2)
    expect question(tab) == "Move from locks 1–2 to locks 7–8? Locks 1–2 would have no keeper."
    tab.click("Cancel")
    expect ann.place() == keeping(1, 2)
    tab.click("Keeper wanted: Move to locks 7–8")
    tab.click("Move")
    expect ann.place() == keeping(7, 8) and ann.roster().cover.bare_locks == [1, 2]

    ed = volunteer("ed", [:keeper])
    ed.open().click("Keeper wanted: Claim locks 1–2")
    expect ed.place() == keeping(1, 2)
  })
}

test "the question names only the locks that would lose their only keeper" with test_tabs {
  play(() => {
    (ann, _) = (placed("ann", keeping(3, 5)), placed("bo", keeping(5, 6)))
    tab = ann.open()
    tab.click("Lock 4, Kettle")
    tab.click("Move to locks 4–6")
    expect question(tab) == "Move from locks 3–5 to locks 4–6? Lock 3 would have no keeper."
    tab.click("Move")
    expect ann.place() == keeping(4, 6) and tab.count(css("dialog")) == 0
  })
}

test "one question covers the lead, the locks and the trainee" with test_tabs {
  play(() => {
    (lee, mo) = (placed("lee", :lead), placed("mo", keeping(1, 2)))
    (tess, lees_tab) = (placed("tess", :trainee(mo.id)), lee.open())
    lees_tab.click("Keeper wanted: Move to lock 9")
    expect question(lees_tab) == "Move from the lead to lock 9? The shift would have no lead."
    lees_tab.click("Move")

    tab = mo.open()
    tab.click("Take the lead")
    expect question(tab)
      == "Move from locks 1–2 to the lead? Locks 1–2 would have no keeper. tess will move to the waiting list."
    tab.click("Lead")
    expect [lee, mo, tess].map(it => it.place()) == [keeping(9, 9), Place.lead, Place.waiting]
  })
}

test "a trainee is asked before changing mentor, but not before leaving the waiting list"
    with test_tabs {
  play(() => {
    (mo, max) = (placed("mo", keeping(1, 2)), placed("max", keeping(3, 5)))
    tess = placed("tess", :waiting)
    tab = tess.open()
    tab.click("Join mo")
    expect tess.place() == Place.trainee(mo.id)
    tab.click("Join max")
    expect question(tab) == "Move from training with mo to training with max?"
    tab.click("Move")
    expect tess.place() == Place.trainee(max.id)
  })
}

// The new place may take away the button that was pressed, or the dialog that it's in.
test "a move is refused if her own place changed while the question was open" with test_tabs {
  (from_lock, new_place) = (each(true, false), each<Place?>(keeping(3, 3), keeping(7, 7), none))
  play(() => {
    ann = placed("ann", keeping(1, 2))
    tab = ann.open()
    if from_lock {
      tab.click("Lock 8, Curlew")
      tab.click("Move to lock 8")
    } else {
      tab.click("Keeper wanted: Move to locks 7–8")
    }

    if new_place is some(place) { ann.sign_up(place) } else { ann.client.send(ann.withdrawal()) }
    wait(5s)
    tab.click("Move")
    expect ann.place() == new_place and tab.has_text(css("body"), "changed")
  })
}
