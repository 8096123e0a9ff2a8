// The question that's asked before a volunteer gives up one place for another.
import test_tabs { css, BrowserTab }
import server/scenarios { move_clock, wait }
import ../share/flight { lock_name, locks, runs }
import ../share/place { Place }
import ./fixtures { keeping, until_monday_ends, RunIndex }
import ./main { play }
import ./roster { Roster }
import ./team { keeper, messages, placed, qualify, question, signed_in, volunteer, Actor }

with scenarios

test "on a phone, a keeper is asked before the + moves her, and a newcomer isn't" with test_tabs {
  play(() => {
    ann = placed("ann", keeping(1, 2))
    _ = (placed("bo", keeping(3, 5)), placed("cy", keeping(6, 6)), placed("di", keeping(9, 9)))
    tab = ann.open()
    tab.resize(390, 800)
    tab.click("Keeper wanted: Move to locks 7–8")
    expect ann.place() == keeping(1, 2)
    expect question(tab) == "Move from locks 1–2 to locks 7–8? Locks 1–2 would have no keeper."
    tab.click("Cancel")
    expect ann.place() == keeping(1, 2)
    tab.click("Keeper wanted: Move to locks 7–8")
    tab.click("Move")
    expect ann.place() == keeping(7, 8) and ann.roster().cover.bare_locks == [1, 2]

    ed = volunteer("ed", [:keeper])
    ed.open().click("Keeper wanted: Claim locks 1–2")
    expect ed.place() == keeping(1, 2)
  })
}

test "the question names only the locks that would lose their only keeper" with test_tabs {
  play(() => {
    (ann, _) = (placed("ann", keeping(3, 5)), placed("bo", keeping(5, 6)))
    tab = ann.open()
    tab.click("Lock 4, Kettle")
    tab.click("Move to locks 4–6")
    expect question(tab) == "Move from locks 3–5 to locks 4–6? Lock 3 would have no keeper."
    tab.click("Move")
    expect ann.place() == keeping(4, 6) and tab.count(css("dialog")) == 0
  })
}

test "one question covers the lead, the locks and the trainee" with test_tabs {
  play(() => {
    (lee, mo) = (placed("lee", :lead), placed("mo", keeping(1, 2)))
    (tess, lees_tab) = (placed("tess", :trainee(mo.id), []), lee.open())
    lees_tab.click("Keeper wanted: Move to lock 9")
    expect question(lees_tab) == "Move from the lead to lock 9? The shift would have no lead."
    lees_tab.click("Move")

    tab = mo.open()
    tab.click("Take the lead")
    expect question(tab)
      == "Move from locks 1–2 to the lead? Locks 1–2 would have no keeper. tess will move to the waiting list."
    tab.click("Lead")
    expect [lee, mo, tess].map(it => it.place()) == [keeping(9, 9), Place.lead, Place.waiting]
  })
}

test "a trainee is asked before changing mentor, but not before leaving the waiting list"
    with test_tabs {
  play(() => {
    (mo, max) = (placed("mo", keeping(1, 2)), placed("max", keeping(3, 5)))
    tess = placed("tess", :waiting, [])
    tab = tess.open()
    tab.click("Join mo")
    expect tess.place() == Place.trainee(mo.id)
    tab.click("Join max")
    expect question(tab) == "Move from training with mo to training with max?"
    tab.click("Move")
    expect tess.place() == Place.trainee(max.id)
  })
}

// The refusal's words depend on whether it's the page or the server that notices.
test "a move is refused if her own place changed while the question was open" with test_tabs {
  (from_lock, new_place) = (each(true, false), each<Place?>(keeping(3, 3), keeping(7, 7), none))
  play(() => {
    ann = placed("ann", keeping(1, 2))
    tab = ann.open()
    if from_lock {
      tab.click("Lock 8, Curlew")
      tab.click("Move to lock 8")
    } else {
      tab.click("Keeper wanted: Move to locks 7–8")
    }

    if new_place is some(place) { ann.sign_up(place) } else { ann.client.send(ann.withdrawal()) }
    wait(5s)
    tab.click("Move")
    if not from_lock and new_place == keeping(7, 7) {
      expect tab.has_text(css("body"), "That didn't go through, because this has changed")
    } else {
      expect tab.has_text(css("body"), "That wasn't saved, because this has changed")
    }

    expect ann.place() == new_place and tab.count(css("dialog")) == 0
  })
}

test "a move is refused if it would leave bare a lock that its question didn't name"
    with test_tabs {
  (is_to_lead, is_taken_off, has_heard) = (each(false, true), each(false, true), each(false, true))
  (button, destination, answer, wanted) = if is_to_lead {
    ("Take the lead", "the lead", "Lead", Place.lead)
  } else {
    ("Keeper wanted: Move to locks 7–8", "locks 7–8", "Move", keeping(7, 8))
  }

  play(() => {
    (ann, bo) = (placed("ann", keeping(3, 5)), placed("bo", keeping(3, 4)))
    tab = ann.open()
    tab.click(button)
    expect question(tab) == "Move from locks 3–5 to {destination}? Lock 5 would have no keeper."
    (if is_taken_off { signed_in("admin") } else { copy bo.client }).send(bo.withdrawal())
    if has_heard { wait(5s) }
    tab.click(answer)
    expect ann.place() == keeping(3, 5)
    expect messages(tab).contains("You haven't moved, because locks 3–4 would have no keeper too.")

    wait(1s)
    tab.click(button)
    expect question(tab) == "Move from locks 3–5 to {destination}? Locks 3–5 would have no keeper."
    tab.click(answer)
    expect ann.place() == wanted and not messages(tab).contains("You haven't moved")
  })
}

test "Escape moves nobody, and a refusal names each lock that the question didn't" with test_tabs {
  play(() => {
    (ann, others) = (keeper("ann", 3, 5), [keeper("bo", 3, 3), keeper("cy", 5, 5)])
    tab = ann.open()
    tab.click("Keeper wanted: Move to locks 7–8")
    expect question(tab) == "Move from locks 3–5 to locks 7–8? Lock 4 would have no keeper."
    tab.press("escape")
    expect tab.count(css("dialog")) == 0 and ann.place() == keeping(3, 5)

    tab.click("Keeper wanted: Move to locks 7–8")
    for it in others { it.client.send(it.withdrawal()) }
    tab.click("Move")
    expect ann.place() == keeping(3, 5)
    expect messages(tab)
      .contains("You haven't moved, because locks 3 and 5 would have no keeper too.")
  })
}

test "a move that has come to cost less goes ahead, without a second question" with test_tabs {
  play(() => {
    ann = placed("ann", keeping(1, 2))
    tab = ann.open()
    tab.click("Keeper wanted: Move to locks 7–8")
    expect question(tab) == "Move from locks 1–2 to locks 7–8? Locks 1–2 would have no keeper."
    _ = placed("bo", keeping(1, 2))
    wait(5s)
    tab.click("Move")
    expect ann.place() == keeping(7, 8) and tab.count(css("dialog")) == 0
  })
}

test "a question stays while others come, if there's still room" with test_tabs {
  (button, bos_place) = (
    each("Keeper wanted: Move to locks 7–8", "Move to locks 7–8"),
    each(keeping(8, 9), keeping(7, 7)),
  )

  play(() => {
    ann = placed("ann", keeping(1, 2))
    tab = ann.open()
    tab.click(button)
    _ = placed("bo", bos_place)
    wait(5s)
    expect not tab.is_visible(button)
    expect question(tab) == "Move from locks 1–2 to locks 7–8? Locks 1–2 would have no keeper."
    tab.click("Move")
    expect ann.place() == keeping(7, 8)
    expect messages(tab) == "Your place on Saturday 6 March is saved. ×"
  })
}

test "a question stays while others go" with test_tabs {
  play(() => {
    (ann, bo) = (placed("ann", keeping(1, 2)), placed("bo", keeping(3, 3)))
    tab = ann.open()
    tab.click("Keeper wanted: Move to locks 4–6")
    bo.client.send(bo.withdrawal())
    wait(5s)
    tab.click("Move")
    expect ann.place() == keeping(4, 6)
  })
}

test "a question closes, and she's told, once there's no room" with test_tabs {
  play(() => {
    ann = placed("ann", keeping(1, 2))
    tab = ann.open()
    tab.click("Keeper wanted: Move to locks 7–8")
    _ = (placed("bo", keeping(8, 8)), placed("cy", keeping(8, 8)))
    wait(5s)
    expect tab.count(css("dialog")) == 0 and ann.place() == keeping(1, 2)
    expect messages(tab).contains("This page changed before you could answer")
  })
}

test "a question doesn't follow her to another day, or come back with its screen" with test_tabs {
  earlier = each("/?day=2027-03-05", "/mine")
  play(() => {
    ann = placed("ann", keeping(1, 2))
    tab = ann.client.open_tab(earlier)
    tab.click(css("main a[href='/?day=2027-03-06']:not(.button)"))
    tab.click("Keeper wanted: Move to locks 7–8")
    tab.back()
    expect tab.count(css("dialog")) == 0 and messages(tab) == ""
    tab.forward()
    expect tab.count(css("dialog")) == 0 and ann.place() == keeping(1, 2)
    tab.click("Keeper wanted: Move to locks 7–8")
    tab.click("Move")
    expect ann.place() == keeping(7, 8)
  })
}

test "a question closes when the front page moves on to the next shift" with test_tabs {
  play(() => {
    ann = volunteer("ann", [:keeper])
    ann.sign_up(keeping(1, 2), day: 1)
    tab = ann.client.open_tab("/")
    tab.click("Keeper wanted: Move to locks 7–8")
    move_clock(until_monday_ends)
    wait(5s)
    expect tab.count(css("dialog")) == 0
    expect messages(tab).contains("This page changed before you could answer")
  })
}

test "a question from a lock's dialog or a mentor's row stays too" with test_tabs {
  play(() => {
    (ann, max) = (placed("ann", keeping(1, 2)), placed("max", keeping(3, 5)))
    tess = placed("tess", :trainee(ann.id), [])
    (anns_tab, tab) = (ann.open(), tess.open())
    anns_tab.click("Lock 7, Lonely")
    anns_tab.click("Move to locks 7–8")
    tab.click("Join max")
    _ = placed("bo", keeping(8, 9))
    wait(5s)
    anns_tab.click("Move")
    tab.click("Move")
    expect ann.place() == keeping(7, 8) and tess.place() == Place.trainee(max.id)
    expect anns_tab.count(css("dialog")) + tab.count(css("dialog")) == 0
  })
}

test "a move is saved once with no complaint, whatever the network does" with test_tabs {
  play(() => {
    tab = placed("ann", keeping(1, 2)).open()
    tab.click("Keeper wanted: Move to locks 7–8")
    tab.set_network(each(:lost_request(1), :lost_reply(1), :repeat(5s)))
    tab.click("Move")
    wait(45s)
    expect tab.texts(css(".duty")) == ["Keeping locks 7–8"] and messages(tab) == ""
  })
}

// Presses one of the page's buttons for this place. Some places have several.
fn press_for(tab: BrowserTab, shift: Roster, place: Place, choice: Int) {
  label = match place {
    :lead => "Take the lead"
    :keeper(run) =>
      "{if shift.mine is none { "Claim" } else { "Move to" }} {words_for(shift, place)}"
    :trainee(id) => "Join {name_on(shift, id)}"
    :waiting => "Join the waiting list"
  }

  shown = ["Lead wanted: {label}", "Keeper wanted: {label}", label].filter(it => tab.is_visible(it))
  if place is :keeper(run) and shown.is_empty() {
    tab.click("Lock {run.first}, {lock_name(run.first)}")
    return tab.click(label)
  }

  tab.click(shown[choice % shown.size])
}

fn name_on(shift: Roster, id: Str) -> Text {
  shift.members.first_where(it => it.id == id)?.name else panic("they're on it")
}

fn words_for(shift: Roster, place: Place) -> Text {
  match place {
    :lead => "the lead"
    :keeper(run) if run.first == run.last => "lock {run.first}"
    :keeper(run) => "locks {run.first}–{run.last}"
    :trainee(id) => "training with {name_on(shift, id)}"
    :waiting => "the waiting list"
  }
}

// Reads a sentence such as "Locks 3–4 and 6 would have no keeper."
fn locks_called_bare(text: Str) -> List<Int> {
  (start, some(_)) = text.cut_text(" would have no keeper.") else return []
  start.cut_text("? Lock").1.map(it => it.words().list().flat_map(word => {
    (first, last) = word.cut_text("–")
    locks
      .map(lock => Int(lock))
      .filter(
        lock => first.to_int() is some(low) and low <= lock <= ((last else first).to_int() else 0)
      )
  })) else []
}

// The judge is what the move then does. On a reopened shift, Bo has lost his qualification.
test "every move asks once, and the question says just what the move then costs" (
  others: [RunIndex; 2],
  choices: [u8; 3],
  is_trainee: Bool,
  is_reopened: Bool,
) with test_tabs {
  set_time_limit(5m)
  play(() => {
    (ann, tess) = (volunteer("ann", [:mentor, :lead]), volunteer("tess", []))
    for i, name in ["bo", "cy"] {
      other = volunteer(name, [:mentor])
      other.sign_up(:keeper(runs[others[i]]), day: 1)
      if is_reopened and name == "bo" {
        move_clock(until_monday_ends)
        qualify(other, :keeper, is_held: false)
        move_clock(-until_monday_ends)
      }
    }

    mover = if is_trainee { copy tess } else { copy ann }
    if is_trainee { tess.sign_up(:waiting, day: 1) }
    tab = mover.open(day: 1)
    for choice in choices.map(it => Int(it)) {
      if tess.roster(day: 1).offers.has(:trainee(ann.id)) {
        tess.sign_up(:trainee(ann.id), day: 1)
        tab.reload()
      }

      (before, tess_before) = (mover.roster(day: 1), tess.place(day: 1))
      offers = before.offers.filter(it => it is not :waiting)
      if offers.is_empty() { continue }
      wanted = offers[choice % offers.size]
      press_for(tab, before, wanted, choice)
      asked = question(tab)
      if before.mine?.place is some(held) and held is not :waiting {
        expect mover.place(day: 1) == held
        expect asked.starts_with(
          "Move from {words_for(before, held)} to {words_for(before, wanted)}?"
        )
        tab.click(if wanted is :lead { "Lead" } else { "Move" })
      }

      after = mover.roster(day: 1)
      expect after.mine?.place == wanted and tab.count(css("dialog")) == 0
      expect locks_called_bare(asked)
        == after.cover.bare_locks
          .filter(it => not before.cover.bare_locks.has(it))
          .map(it => Int(it))
      expect asked.contains("no lead") == (before.cover.has_lead and not after.cover.has_lead)
      expect asked.contains("tess will move to the waiting list")
        == (tess_before is some(:trainee(_)) and tess.place(day: 1) is some(:waiting))
    }
  })
}

// Gives up their place if there's no pick.
fn go_somewhere(actor: Actor, pick: u8?) {
  shift = actor.roster()
  if pick is some(index) {
    actor.sign_up(shift.offers[Int(index) % shift.offers.size])
  } else if shift.mine is not none {
    actor.client.send(actor.withdrawal())
  }
}

// Bo starts at one of Ann's locks. To learn what the move would cost by the time that she answers,
// the test has her make the same move on another day, among the same crew.
test "whoever comes or goes, a question stays while there's room, and costs no lock that it didn't name" (
  own: RunIndex,
  is_for_gap: Bool,
  choice: u8,
  picks: [u8?; 2],
  has_heard: Bool,
) with test_tabs {
  set_time_limit(5m)
  play(() => {
    (ann, last) = (placed("ann", :keeper(runs[own])), runs[own].last)
    others = [placed("bo", keeping(last, last)), volunteer("cy", [:lead])]
    (tab, shown) = (ann.open(), ann.roster())
    gaps = shown.cover.wanted_runs.map(run => Place.keeper(run))
    choices = if is_for_gap { gaps } else { shown.offers }
    wanted = choices[Int(choice) % choices.size]
    press_for(tab, shown, wanted, Int(choice))
    named = locks_called_bare(question(tab))
    for i, other in others { go_somewhere(other, picks[i]) }
    if has_heard { wait(5s) }

    for it in [copy ann, copy others[0], copy others[1]] {
      if it.place() is some(place) { it.sign_up(place, day: 7) }
    }

    before = ann.roster(day: 7)
    has_room = before.offers.has(wanted)
    if has_room { ann.sign_up(wanted, day: 7) }
    unnamed = ann.roster(day: 7).cover.bare_locks
      .filter(it => not before.cover.bare_locks.has(it) and not named.has(it))

    expect (question(tab) != "") == (has_room or not has_heard)
    if question(tab) == "" { return }
    tab.click(if wanted is :lead { "Lead" } else { "Move" })
    expect ann.place() == if has_room and unnamed.is_empty() { wanted } else { shown.mine?.place }
    expect messages(tab).contains("would have no keeper") == (not unnamed.is_empty())
    expect unnamed.all(lock => messages(tab).contains("lock {lock} would have no keeper"))
  })
}
