import server/scenarios { checkpoint, last_as_reply, wait }
import ./account { signed_in }
import ./crew { keeping }
import ./main { play }
import ./team { volunteer }

test "only someone whose place is changed by another is mailed" with scenarios {
  play(() => {
    (mo, tia, ann) = (volunteer("mo", [:mentor]), volunteer("tia", []), volunteer("ann", [:keeper]))
    since = checkpoint()
    mo.sign_up(keeping(1, 2))
    ann.sign_up(keeping(3, 5))
    tia.sign_up(:trainee(mo.id))
    mo.client.send(mo.withdrawal())
    wait(1m)
    to_tia = since.outgoing_calls("MAIL tia@example.com")
    expect to_tia.size == 1 and last_as_reply(to_tia).contains("you're on the waiting list")
    expect last_as_reply(to_tia).contains("https://app.example/?day=2027-03-06")
    expect ["mo", "ann"].all(name => since.outgoing_calls("MAIL {name}@example.com").is_empty())

    signed_in("admin").send(ann.withdrawal())
    wait(1m)
    expect last_as_reply(since.outgoing_calls("MAIL ann@example.com")).contains("taken you off")
  })
}
