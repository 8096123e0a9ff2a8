// The asker's phone number, on a request and in its email.
import test_tabs { css }
import server/scenarios { checkpoint, kill, move_clock, set_peer, start, wait, Checkpoint }
import ./fixtures { keeping, march, until_monday_ends }
import ./fortnight
import ./main { play }
import ./people
import ./roles { Role }
import ./team {
  accept_as, ask_as, coordinator, dialog_button, keeper, leader, qualify, requests, save_number,
  spare_mentor, stay, volunteer, Actor, SpareMentor,
}

with scenarios

const lees_number: Str = "07700 900123"
const new_number: Str = "07700 900456"
const ed_is_asked: Str = "lee asks you to move from lock 4 to locks 1–2 on Saturday 6 March."
const ring_lee: Str = "You can ring lee on 07700 900123."
const dialling_link = css(".request .phone a")

// Lee has asked Ed to move.
fn asked_by_lee(number: Str = lees_number) -> SpareMentor {
  crew = spare_mentor()
  save_number(crew.lee, number)
  ask_as(crew.lee)
  crew
}

// The number that's sent with their request for Saturday, which is the same for both screens.
fn number_for(mover: Actor) -> Text? {
  request = mover.roster().request else panic("they have no request")
  outlooks = mover.client.send(Server.fortnight.outlooks())
  expect outlooks.first_where(it => it.day == march(6))?.request == request
  request.asker_phone
}

test "a request has a link that rings its asker, which outlasts a restart and goes with the move"
    with test_tabs {
  path = each("/mine", "/?day=2027-03-06")
  play(() => {
    ed = asked_by_lee().ed
    save_number(ed, new_number)
    expect requests(ed.client.open_tab(path)) == [ed_is_asked, ring_lee]

    kill()
    start([])
    tab = ed.client.open_tab(path)
    expect requests(tab) == [ed_is_asked, ring_lee]
    expect tab.texts(dialling_link) == [lees_number]
    expect tab.attribute(dialling_link, "href") == "tel:07700900123"
    tab.click("Move")
    tab.click(dialog_button)
    expect ed.place() == keeping(1, 2) and not tab.screen().contains("You can ring")
  })
}

test "an open page follows the asker's number as it's added, changed and cleared" with test_tabs {
  path = each("/mine", "/?day=2027-03-06")
  play(() => {
    SpareMentor { lee, ed, .. } = asked_by_lee(number: "")
    (tab, request) = (ed.client.open_tab(path), ed.roster().request)
    expect requests(tab) == [ed_is_asked]
    for (number, links) in [(new_number, 1), ("900+123", 0), ("+44 (0)7700 900-123", 1)] {
      save_number(lee, number)
      wait(5s)
      expect requests(tab) == [Text(ed_is_asked), "You can ring lee on {number}."]
      expect tab.count(dialling_link) == links and ed.roster().request?.id == request?.id
    }

    save_number(lee, "")
    wait(5s)
    expect requests(tab) == [ed_is_asked] and ed.roster().request == request
  })
}

// Bo can only move once Ann has taken over his lock. Gives Ann and Bo.
fn asked_in_turn() -> (Actor, Actor) {
  (lee, ann, bo) = (leader(), keeper("ann", 3, 5), keeper("bo", 6, 6))
  _ = (keeper("cy", 7, 8), keeper("di", 9, 9))
  stay(keeper("ed", 3, 4))
  save_number(lee, lees_number)
  ask_as(lee)
  (ann, bo)
}

test "a request that's waiting has the number too" with test_tabs {
  path = each("/mine", "/?day=2027-03-06")
  play(() => {
    (ann, bo) = asked_in_turn()
    expect requests(ann.client.open_tab(path))[1..] == [ring_lee]
    expect requests(bo.client.open_tab(path))[1..] == ["It's waiting for ann to move.", ring_lee]
  })
}

test "on a narrow phone, each request has its own asker's number, on one line" with test_tabs {
  mos_number = each("+44 7700 900789", "+44 (0) 7700 - 900 - 789", "+44000000000007700900789")
  play(() => {
    (lee, mo) = (leader(), volunteer("mo", [:lead]))
    keepers = [
      keeper("ann", 3, 5), keeper("bo", 6, 6), keeper("cy", 7, 8), keeper("di", 9, 9),
      keeper("ed", 4, 4),
    ]
    for it in keepers {
      it.sign_up(it.place() else panic("they're on Saturday"), day: 7)
    }

    mo.sign_up(:lead, day: 7)
    save_number(lee, lees_number)
    save_number(mo, mos_number)
    ask_as(lee)
    ask_as(mo, day: 7)

    tab = keepers[4].client.open_tab("/mine")
    tab.resize(320, 800)
    expect requests(tab) == [
      Text(ed_is_asked),
      ring_lee,
      "mo asks you to move from lock 4 to locks 1–2 on Sunday 7 March.",
      "You can ring mo on {mos_number}.",
    ]

    // A line is about 25 pixels high.
    expect tab.bounding_boxes(dialling_link).map(it => it.height < 30.0) == [true, true]
    expect not tab.overflows_horizontally(css("html, .request, .request p"))
  })
}

test "asking again leaves the first asker's number, which goes with the request" with test_tabs {
  play(() => {
    ed = asked_by_lee().ed
    save_number(coordinator(), new_number)
    ask_as(coordinator())
    tab = ed.open()
    expect requests(tab) == [ed_is_asked, ring_lee]
    tab.click("I'd rather stay")
    expect requests(tab).is_empty() and not tab.screen().contains("You can ring")
  })
}

// ## The email

const ed_is_told: Str =
  "lee asks you to move from lock 4 to locks 1–2. Nothing changes unless you accept."

// What each request's mail to this person says above its link, once all have had time to go.
fn news_for(name: Str, since: Checkpoint) -> List<Text> {
  wait(15m)
  mails = since.outgoing_calls("MAIL {name}@example.com").filter(it => it.contains("asks you"))
  mails.map(it => Text(it.body.cut_text("See the shift").0.trim()))
}

test "the one email has the asker's number, if any, and changing that sends no other" {
  (number, sentence) = each((lees_number, " {ring_lee}"), ("", ""))
  play(() => {
    since = checkpoint()
    SpareMentor { lee, ed, .. } = asked_by_lee(number)
    ask_as(coordinator())
    expect news_for("ed", since) == ["{ed_is_told}{sentence}"]

    (request, later) = (ed.roster().request, checkpoint())
    for changed in [new_number, "", number] { save_number(lee, changed) }
    wait(15m)
    expect later.outgoing_calls("MAIL").is_empty() and ed.roster().request == request
  })
}

test "a mail that's held up has the number as it stands when it goes" {
  (number, changed) = each((lees_number, new_number), (lees_number, ""), ("", new_number))
  play(() => {
    (lee, since) = (spare_mentor().lee, checkpoint())
    save_number(lee, number)
    set_peer("smtp", :down)
    ask_as(lee)
    wait(1m)
    save_number(lee, changed)
    set_peer("smtp", :ok)
    sentence = if changed == "" { "" } else { " You can ring lee on 07700 900456." }
    expect news_for("ed", since) == ["{ed_is_told}{sentence}"]
  })
}

test "each of two movers is mailed the number when it's their turn" {
  play(() => {
    since = checkpoint()
    (ann, _) = asked_in_turn()
    ending = "Nothing changes unless you accept. {ring_lee}"
    expect news_for("ann", since) == ["lee asks you to move from locks 3–5 to locks 4–6. {ending}"]
    expect news_for("bo", since).is_empty()
    accept_as(ann)
    expect news_for("bo", since) == ["lee asks you to move from lock 6 to locks 1–2. {ending}"]
  })
}

// ## Who may see the number

test "a coordinator who asks only gives their number while they lead" {
  play(() => {
    (SpareMentor { lee, ed, .. }, kim) = (spare_mentor(), volunteer("kim", [:lead]))
    coordinator().client.send(Server.people.set_role(kim.id, :coordinator))
    save_number(lee, lees_number)
    save_number(kim, new_number)
    since = checkpoint()
    ask_as(kim)
    expect number_for(ed) is none and news_for("ed", since) == [ed_is_told.replace("lee", "kim")]

    lee.client.send(lee.withdrawal())
    kim.sign_up(:lead)
    expect number_for(ed) == new_number
  })
}

type Leaving = withdraws | keeps_locks | loses_lead | is_closed

test "once the asker no longer leads, only a coordinator's request has their number" {
  leaving = each(Leaving.all)
  play(() => {
    (SpareMentor { lee, ed, .. }, office) = (asked_by_lee(), coordinator().client)
    match leaving {
      :withdraws => lee.client.send(lee.withdrawal())
      :keeps_locks => lee.sign_up(keeping(9, 9))
      :loses_lead => qualify(lee, :lead, is_held: false)
      :is_closed => office.send(Server.people.set_disabled(lee.id, true))
    }

    expect number_for(ed) is none
    office.send(Server.people.set_role(ed.id, :coordinator))
    expect number_for(ed) == lees_number
  })
}

test "a mail that goes after its asker has stood down only gives a coordinator the number" {
  (role, sentence) = each((Role.volunteer, ""), (Role.coordinator, " {ring_lee}"))
  play(() => {
    (SpareMentor { lee, ed, .. }, since) = (spare_mentor(), checkpoint())
    coordinator().client.send(Server.people.set_role(ed.id, role))
    save_number(lee, lees_number)
    set_peer("smtp", :down)
    ask_as(lee)
    lee.client.send(lee.withdrawal())
    set_peer("smtp", :ok)
    expect news_for("ed", since) == ["{ed_is_told}{sentence}"]
  })
}

test "being lead and crew on another shift gives the number, until that shift ends" {
  ed_leads = each(true, false)
  play(() => {
    SpareMentor { lee, ed, .. } = asked_by_lee()
    lee.client.send(lee.withdrawal())
    (lead, crew) = if ed_leads { (copy ed, lee) } else { (lee, copy ed) }
    crew.sign_up(keeping(1, 2), day: 1)
    lead.sign_up(keeping(3, 5), day: 1)
    expect number_for(ed) is none

    qualify(lead, :lead)
    lead.sign_up(:lead, day: 1)
    expect number_for(ed) == lees_number
    move_clock(until_monday_ends)
    expect number_for(ed) is none
  })
}
