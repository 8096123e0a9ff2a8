// What the owner of a request sees, and what comes of their answer.
import test_tabs { css }
import server/scenarios { checkpoint, kill, last_as_reply, move_clock, start, wait }
import ../share/place { Place }
import ./fixtures { keeping, until_saturday_ends }
import ./main { play }
import ./people
import ./team {
  accept_as, acceptance, ask_as, by_the_cafe, coordinator, dialog_button, in_strip, keeper,
  leaderless, mailed, messages, question, requests, shown_plan, signed_in, spare_mentor, Actor,
  SpareMentor,
}

with scenarios

test "a request outlasts a restart and its asker, and the mentor's trainee goes along"
    with test_tabs {
  (path, asker_leaves) = (each("/mine", "/?day=2027-03-06"), each(true, false))
  play(() => {
    SpareMentor { lee, ann, ed, tess } = spare_mentor()
    for asker in [copy lee, coordinator()] { ask_as(asker) }
    if asker_leaves {
      coordinator().client.send(Server.people.set_disabled(lee.id, true))
    }

    kill()
    start([])
    expect requests(ann.client.open_tab(path)).is_empty()

    tab = ed.client.open_tab(path)
    expect requests(tab) == ["lee asks you to move from lock 4 to locks 1–2 on Saturday 6 March."]
    tab.click("Move")
    expect question(tab) == "Move from lock 4 to locks 1–2?" and ed.place() == keeping(4, 4)
    tab.click("Cancel")
    tab.click("Move")
    tab.click(dialog_button)
    expect requests(tab).is_empty() and tab.count(css("dialog")) == 0
    expect ed.place() == keeping(1, 2) and tess.place() == Place.trainee(ed.id)
    expect ed.roster().cover.is_covered != asker_leaves and ed.roster().plan is none
  })
}

test "a request waits for the move that frees it" with test_tabs {
  play(() => {
    (ann, bo) = leaderless()
    ask_as(coordinator())
    tab = bo.open()
    expect requests(tab) == [
      "Coordinator asks you to move from lock 2 to the lead on Saturday 6 March.",
      "It's waiting for ann to move.",
    ]
    expect tab.is_disabled("Move")
    expect accept_as(bo) fails e and e.message.contains("waiting for ann")

    accept_as(ann)
    wait(5s)
    tab.click("Move")
    expect question(tab) == "Move from lock 2 to the lead?"
    tab.click("Lead")
    expect bo.roster().cover.is_covered
  })
}

test "a keeper who is asked to lead is mailed once, and Escape leaves him and his request"
    with test_tabs {
  play(() => {
    ((ann, bo), since) = (leaderless(), checkpoint())
    ask_as(coordinator())
    accept_as(ann)
    expect mailed(since) == ["ann", "bo"]
    mail = last_as_reply(since.outgoing_calls("MAIL bo@"))
    expect mail.header("subject") == "Could you move on Saturday 6 March?"
    expect mail.body.starts_with(
      "Coordinator asks you to move from lock 2 to the lead. Nothing changes unless you accept."
    )

    tab = bo.open()
    tab.click("Move")
    tab.press("escape")
    expect tab.count(css("dialog")) == 0 and bo.place() == keeping(2, 2)
    expect requests(tab)
      == ["Coordinator asks you to move from lock 2 to the lead on Saturday 6 March."]
  })
}

test "in My shifts, accepting one day's request leaves the other's" with test_tabs {
  play(() => {
    SpareMentor { lee, ed, .. } = spare_mentor()
    for member in lee.roster().members {
      Actor { id: member.id, client: signed_in(member.name) }.sign_up(member.place, day: 7)
    }

    for day in [6, 7] { ask_as(lee, day) }
    tab = ed.client.open_tab("/mine")
    tab.click(css("[aria-label='Request for Sunday 7 March'] button", text: "Move"))
    tab.click(dialog_button)
    expect tab.is_visible("Your place on Sunday 7 March is saved.")
    expect ed.place(day: 7) == keeping(1, 2) and ed.place() == keeping(4, 4)
    expect requests(tab) == ["lee asks you to move from lock 4 to locks 1–2 on Saturday 6 March."]
  })
}

test "saying that he'd rather stay ends the request" with test_tabs {
  path = each("/mine", "/?day=2027-03-06")
  play(() => {
    SpareMentor { lee, ed, .. } = spare_mentor()
    ask_as(lee)
    tab = ed.client.open_tab(path)
    tab.click("I'd rather stay")
    expect requests(tab).is_empty() and ed.roster().staying_ids == [copy ed.id]
    expect ed.roster().plan is none
  })
}

test "an answer is refused if the request ended while the question was open" with test_tabs {
  path = each("/mine", "/?day=2027-03-06")
  play(() => {
    SpareMentor { lee, ann, ed, .. } = spare_mentor()
    ask_as(lee)
    tab = ed.client.open_tab(path)
    tab.click("Move")
    ann.client.send(ann.withdrawal())
    wait(5s)
    tab.click(dialog_button)
    expect tab.has_text(css("body"), "That request has ended, since the plan has changed.")
    expect ed.place() == keeping(4, 4) and requests(tab).is_empty()

    tab.visit("/?day=2027-03-06")
    expect in_strip(tab) == ["Needs 2", "or 1 more and 1 move"]
    expect shown_plan(tab)[1..]
      == ["ed from lock 4 to locks 3–5, with tess", "A newcomer takes locks 1–2"]
  })
}

test "an answer is refused if the request stopped being ready while the question was open"
    with test_tabs {
  play(() => {
    (ann, bo) = leaderless()
    gus = keeper("gus", 2, 2)
    ask_as(coordinator())
    tab = bo.open()
    tab.click("Move")
    gus.client.send(gus.withdrawal())
    wait(5s)
    tab.click("Lead")
    expect tab.has_text(css("body"), "That request is waiting for ann to move first.")
    expect bo.place() == keeping(2, 2) and ann.roster().request is none

    ann.sign_up(keeping(1, 2))
    wait(5s)
    tab.click("Move")
    tab.click("Lead")
    expect bo.place() == Place.lead
  })
}

test "a request's question closes on going back, even to the same shift" with test_tabs {
  play(() => {
    SpareMentor { lee, ed, .. } = spare_mentor()
    ask_as(lee)
    move_clock(until_saturday_ends - 1h)
    tab = ed.open()
    tab.click("Roster")
    tab.click("Move")
    tab.back()
    expect tab.count(css("dialog")) == 0 and requests(tab).size == 1
  })
}

test "a request doesn't ask again while its answer is on the way" with test_tabs {
  play(() => {
    SpareMentor { lee, ed, .. } = spare_mentor()
    ask_as(lee)
    tab = ed.open()
    tab.click("Move")
    tab.set_network(:late_request(5s))
    tab.click(dialog_button)
    tab.click("Move")
    expect tab.count(css("dialog")) == 0
    wait(15s)
    expect ed.place() == keeping(1, 2)
  })
}

test "an answer that comes as the shift ends is refused, and that's said once" with test_tabs {
  path = each("/mine", "/?day=2027-03-06")
  play(() => {
    SpareMentor { lee, ed, .. } = spare_mentor()
    ask_as(lee)
    tab = ed.client.open_tab(path)
    tab.click("Move")
    move_clock(until_saturday_ends)
    tab.click(dialog_button)
    expect messages(tab).split_text("That shift has ended").list().size == 2
    expect ed.place() == keeping(4, 4)
  })
}

test "an answer counts only for its owner's own request, on a shift that hasn't ended" {
  play(() => {
    SpareMentor { lee, ed, .. } = spare_mentor()
    ask_as(lee)
    earlier = acceptance(ed)
    expect coordinator().client.send(earlier) fails e and e.message.contains("has ended")
    flo = keeper("flo", 1, 2)
    flo.client.send(flo.withdrawal())
    ask_as(lee)
    expect ed.client.send(earlier) fails e and e.message.contains("request has ended")

    late = acceptance(ed)
    move_clock(until_saturday_ends)
    expect ed.roster().request is none
    expect ed.client.send(late) fails e and e.message.contains("shift has ended")
    expect ed.place() == keeping(4, 4)
  })
}

test "three keepers accept in any order, and nobody's request changes on the way" {
  (first, second, lead_stays) = (each(0..3), each(0..2), each(true, false))
  play(() => {
    (lee, spare) = by_the_cafe()
    ask_as(lee)
    var left = spare.map(it => (copy it, it.roster().request))
    if not lead_stays { lee.client.send(lee.withdrawal()) }
    for pick in [first, second, 0] {
      expect left.all(((it, request)) => it.roster().request == request)
      accept_as(left.remove(pick).0)
      expect not lee.roster().cover.bare_locks.any(lock => 3 <= lock <= 6)
    }

    expect lee.roster().cover.bare_locks.is_empty() and lee.roster().cover.has_lead == lead_stays
  })
}
