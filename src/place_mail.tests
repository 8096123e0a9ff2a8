import server/scenarios { checkpoint, last_as_reply, power_loss, set_peer, start, wait, Checkpoint }
import ./fixtures { keeping }
import ./main { play }
import ./people
import ./qualifying
import ./sample
import ./slow_relay { mail_after_delay, use_slow_relay }
import ./team { load_sample, signed_in, volunteer, Actor }

with scenarios

test "only someone whose place is changed by another is mailed" {
  play(() => {
    (mo, tia, ann) = (volunteer("mo", [:mentor]), volunteer("tia", []), volunteer("ann", [:keeper]))
    since = checkpoint()
    mo.sign_up(keeping(1, 2))
    ann.sign_up(keeping(3, 5))
    tia.sign_up(:trainee(mo.id))
    mo.client.send(mo.withdrawal())
    wait(1m)
    to_tia = since.outgoing_calls("MAIL tia@example.com")
    expect to_tia.size == 1 and last_as_reply(to_tia).contains("you're on the waiting list")
    expect last_as_reply(to_tia).contains("https://app.example/?day=2027-03-06")
    expect ["mo", "ann"].all(name => since.outgoing_calls("MAIL {name}@example.com").is_empty())

    signed_in("admin").send(ann.withdrawal())
    wait(1m)
    expect last_as_reply(since.outgoing_calls("MAIL ann@example.com")).contains("taken you off")
  })
}

// Mo is keeping locks on Saturday, with Tia as trainee, and Ann is keeping others.
fn saturday_crew() -> (Actor, Actor, Actor) {
  (mo, tia, ann) =
    (volunteer("mo", [:mentor, :lead]), volunteer("tia", []), volunteer("ann", [:keeper]))
  mo.sign_up(keeping(1, 2))
  ann.sign_up(keeping(3, 5))
  tia.sign_up(:trainee(mo.id))
  (mo, tia, ann)
}

// Gives a line such as "tia waiting on Saturday 6 March" for each mail, once all have had time to
// go.
fn mail_since(since: Checkpoint) -> List<Text> {
  wait(15m)
  var lines = List<Text>()
  for name in ["admin", "ann", "mo", "tia"] {
    for mail in since.outgoing_calls("MAIL {name}@example.com") {
      is_waiting = mail.contains("you're on the waiting list")
      expect is_waiting != mail.contains("taken you off")
      day = mail.header("subject").replace("Your place ", "")
      lines.push("{name} {if is_waiting { "waiting" } else { "off" }} {day}")
    }
  }

  expect lines.size == since.outgoing_calls("MAIL").size
  lines.sorted()
}

const tia_waiting: Str = "tia waiting on Saturday 6 March"
const tia_off: Str = "tia off on Saturday 6 March"

test "a lost qualification is mailed once for each place that it costs" {
  play(() => {
    (mo, _, _) = saturday_crew()
    mo.sign_up(:lead, day: 7)
    (coordinator, since) = (signed_in("admin"), checkpoint())
    coordinator.send(Server.qualifying.set(mo.id, :mentor, false))
    expect mail_since(since) == [tia_waiting]

    later = checkpoint()
    coordinator.send(Server.qualifying.set(mo.id, :keeper, false))
    expect mail_since(later) == ["mo off on Saturday 6 March", "mo off on Sunday 7 March"]
  })
}

test "a trainee is mailed when their mentor takes the lead, but not when they change locks" {
  play(() => {
    ((mo, _, _), since) = (saturday_crew(), checkpoint())
    mo.sign_up(keeping(7, 8))
    expect mail_since(since).is_empty()
    mo.sign_up(:lead)
    expect mail_since(since) == [tia_waiting]
  })
}

test "a closed account gets no mail, though its trainee does" {
  play(() => {
    ((mo, _, _), since) = (saturday_crew(), checkpoint())
    signed_in("admin").send(Server.people.set_disabled(mo.id, true))
    expect mail_since(since) == [tia_waiting]
  })
}

test "removing the sample mails just the real trainee that it leaves waiting" {
  play(() => {
    load_sample()
    volunteer("tia", []).sign_up(:trainee("sample-bea"))
    since = checkpoint()
    signed_in("admin").send(Server.sample.remove())
    expect mail_since(since) == [tia_waiting]
  })
}

type NextMove = stays | rejoins | withdraws | is_taken_off | is_closed

test "a mail that's held up is only sent if the trainee is still waiting" {
  next_move = each(NextMove.all)
  play(() => {
    ((mo, tia, _), coordinator, since) = (saturday_crew(), signed_in("admin"), checkpoint())
    set_peer("smtp", :down)
    mo.client.send(mo.withdrawal())
    match next_move {
      :stays => {}
      :rejoins => {
        mo.sign_up(keeping(7, 8))
        tia.sign_up(:trainee(mo.id))
      }
      :withdraws => tia.client.send(tia.withdrawal())
      :is_taken_off => coordinator.send(tia.withdrawal())
      :is_closed => coordinator.send(Server.people.set_disabled(tia.id, true))
    }

    set_peer("smtp", :ok)
    expected: List<Text> = match next_move {
      :stays => [tia_waiting]
      :is_taken_off => [tia_off]
      :rejoins | :withdraws | :is_closed => []
    }

    expect mail_since(since) == expected
  })
}

test "a mail that's held up isn't sent to someone who has signed up again" {
  play(() => {
    ((_, tia, ann), coordinator, since) = (saturday_crew(), signed_in("admin"), checkpoint())
    set_peer("smtp", :down)
    coordinator.send(tia.withdrawal())
    coordinator.send(ann.withdrawal())
    tia.sign_up(:waiting)
    ann.sign_up(keeping(9, 9))
    set_peer("smtp", :ok)
    expect mail_since(since).is_empty()
  })
}

test "a mail that's held up outlasts a power cut" {
  play(() => {
    ((mo, _, _), since) = (saturday_crew(), checkpoint())
    set_peer("smtp", :down)
    mo.client.send(mo.withdrawal())
    power_loss()
    start([])
    set_peer("smtp", :ok)
    expect mail_since(since) == [tia_waiting]
  })
}

type WhileWaiting = nothing | signs_up_again | account_closes

test "someone who is taken off isn't mailed if that changes while the relay is slow to greet" {
  meanwhile = each(WhileWaiting.all)
  play(() => {
    (ann, coordinator) = (volunteer("ann", [:keeper]), signed_in("admin"))
    ann.sign_up(keeping(1, 2))
    use_slow_relay()
    coordinator.send(ann.withdrawal())
    mails = mail_after_delay(:greeting, () => match meanwhile {
      :nothing => {}
      :signs_up_again => ann.sign_up(keeping(1, 2))
      :account_closes => coordinator.send(Server.people.set_disabled(ann.id, true))
    })

    expect mails.size == (if meanwhile is :nothing { 1 } else { 0 })
    expect mails.all(it => it.contains("The coordinator has taken you off this shift."))
  })
}

test "a trainee isn't mailed if she joins another mentor while the relay is slow to greet" {
  play(() => {
    ((mo, tia, _), max) = (saturday_crew(), volunteer("max", [:mentor]))
    max.sign_up(keeping(7, 8))
    use_slow_relay()
    mo.client.send(mo.withdrawal())
    expect mail_after_delay(:greeting, () => tia.sign_up(:trainee(max.id))).is_empty()
  })
}

test "a job that an earlier release saved tells just what's still true" {
  (last_field, tells_off, tells_waiting) = each<(Text, Bool, Bool)>(
    (`,"was_taken_off":true`, true, false),
    (`,"was_taken_off":false`, false, true),
    ("", true, true),
  )
  job = json.decode_saved<Displaced>(`{"volunteer_id":"tia","day":"2027-03-06"` + last_field + "}")
  expect (news_of(job.outcome(), none)?.contains("taken you off") == true) == tells_off
  expect (news_of(job.outcome(), Place.waiting)?.contains("waiting list") == true) == tells_waiting
  expect news_of(job.outcome(), keeping(1, 2)) is none
}
