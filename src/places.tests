// These call the server directly, as anyone could.
import json
import server/scenarios { anonymous, kill, start, wait }
import ./fixtures { keeping, saturday, until_monday_ends }
import ./main { play }
import ./team { first_sign_up, signed_in, volunteer }

with scenarios

test "a place needs its qualification" {
  play(() => {
    (ann, tia) = (volunteer("ann", [:keeper]), volunteer("tia", []))
    ann.sign_up(keeping(1, 2))
    expect tia.sign_up(keeping(3, 3)) fails e and e.message.contains("qualified keeper")
    expect ann.sign_up(:lead) fails e and e.message.contains("qualified lead")
    expect tia.sign_up(:trainee(ann.id)) fails e and e.message.contains("qualified mentor")
    expect ann.sign_up(:waiting) fails e and e.message.contains("for trainees")
    expect tia.roster().offers == [Place.waiting]
  })
}

test "only the coordinator can take someone else off, and a visitor can do nothing" {
  play(() => {
    (ann, lee) = (volunteer("ann", [:keeper]), volunteer("lee", [:lead]))
    ann.sign_up(keeping(1, 2))
    lee.sign_up(:lead)
    expect lee.client.send(ann.withdrawal()) fails e and e.kind is :forbidden
    expect anonymous().send(ann.withdrawal()) fails e and e.kind is :signed_out
    expect anonymous().send(first_sign_up(:waiting)) fails e and e.kind is :signed_out
    expect anonymous().send(Server.roster.shift(saturday)) fails e and e.kind is :signed_out
    signed_in("admin").send(ann.withdrawal())
    expect ann.place() is none and lee.place() is some(:lead)
  })
}

test "a mentor whose screen is out of date doesn't leave a trainee unawares" {
  play(() => {
    (mo, tia) = (volunteer("mo", [:mentor, :lead]), volunteer("tia", []))
    mo.sign_up(keeping(3, 5))
    before_tia_joined = mo.withdrawal()
    tia.sign_up(:trainee(mo.id))
    expect mo.client.send(before_tia_joined) fails e and e.code == "changed_elsewhere"
    expect mo.client.send(first_sign_up(:lead)) fails e and e.code == "changed_elsewhere"
    mo.client.send(mo.withdrawal())
    expect mo.place() is none and tia.place() is some(:waiting)
  })
}

test "only the fortnight's shifts can be changed" {
  play(() => {
    ann = volunteer("ann", [:keeper])
    for day in [1, 6, 14] { ann.sign_up(keeping(1, 2), day) }
    expect ann.sign_up(keeping(1, 2), day: 15) fails e and e.message.contains("isn't open yet")
    mine = ann.roster(day: 1)
    wait(until_monday_ends)
    expect ann.sign_up(keeping(3, 3), day: 1) fails e and e.message.contains("has ended")
    leaving = Server.places.withdraw(mine.day, Seen.of(mine.members[0]))
    expect ann.client.send(leaving) fails e and e.message.contains("has ended")
    expect ann.roster(day: 1).offers.is_empty()
    ann.sign_up(keeping(1, 2), day: 15)
  })
}

test "a place outlasts a crash, and sending its claim again does no harm" {
  play(() => {
    ann = volunteer("ann", [:keeper])
    same_call = ann.client.with_header("idempotency-key", "first-claim")
    same_call.send(first_sign_up(keeping(7, 8)))
    kill()
    start([])
    same_call.send(first_sign_up(keeping(7, 8)))
    expect ann.place() == keeping(7, 8)
  })
}

test "a run that's too long, too far or backwards is refused, though the page can't ask for one" {
  play(() => {
    ann = volunteer("ann", [:keeper])
    for (first, last) in [(3, 6), (7, 9), (2, 1)] {
      body = json.fill(
        `{"day":"2027-03-06","place":{"keeper":{"first":?,"last":?}},"seen":null}`,
        first,
        last,
      )
      expect ann.client.post("/_calls/places/sign_up", "{body}")
        .contains("A run is at most three locks")
    }
  })
}
