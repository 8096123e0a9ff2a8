import server/scenarios { checkpoint, last_as_reply, move_clock, power_loss, set_peer, start }
import ./fixtures { keeping, until_saturday_ends }
import ./main { play }
import ./team {
  accept_as, ask_as, by_the_cafe, coordinator, leaderless, mailed, spare_mentor, volunteer,
  SpareMentor,
}

with scenarios

test "a request is mailed once, however often they're asked, and its link just opens the shift" {
  play(() => {
    (crew, since) = (spare_mentor(), checkpoint())
    for asker in [copy crew.lee, coordinator()] { ask_as(asker) }
    expect mailed(since) == ["ed"]
    mail = last_as_reply(since.outgoing_calls("MAIL"))
    expect mail.header("subject") == "Could you move on Saturday 6 March?"
    expect mail.contains("lee asks you to move from lock 4 to locks 1–2.")
    expect mail.body.trim().ends_with("See the shift at https://app.example/?day=2027-03-06")
  })
}

test "requests that are all ready are all mailed at once" {
  play(() => {
    ((lee, _), since) = (by_the_cafe(), checkpoint())
    ask_as(lee)
    expect mailed(since) == ["colin", "edie", "gwen"]
  })
}

test "a request that waits is mailed when it's first ready, and not when it's ready again" {
  play(() => {
    ((ann, _), since) = (leaderless(), checkpoint())
    ask_as(coordinator())
    expect mailed(since) == ["ann"]
    accept_as(ann)
    expect mailed(since) == ["ann", "bo"]
    for place in [keeping(1, 1), keeping(1, 2)] { ann.sign_up(place) }
    expect mailed(since) == ["ann", "bo"]
  })
}

type Meanwhile = power_cut | drops_out | asked_again | shift_ends

test "a mail that's held up only goes if its own request is still open" {
  meanwhile = each(Meanwhile.all)
  play(() => {
    SpareMentor { lee, ed, .. } = spare_mentor()
    (flo, since) = (volunteer("flo", [:keeper]), checkpoint())
    set_peer("smtp", :down)
    ask_as(lee)
    match meanwhile {
      :power_cut => {
        power_loss()
        start([])
      }
      :drops_out | :asked_again => {
        flo.sign_up(keeping(1, 2))
        flo.client.send(flo.withdrawal())
      }
      :shift_ends => move_clock(until_saturday_ends)
    }

    if meanwhile is :asked_again { ask_as(lee) }
    set_peer("smtp", :ok)
    is_open = meanwhile is :power_cut | :asked_again
    expect (ed.roster().request is not none) == is_open
    expect mailed(since) == if is_open { ["ed"] } else { [] }
    if meanwhile is :drops_out {
      ask_as(lee)
      expect mailed(since) == ["ed"]
    }
  })
}
