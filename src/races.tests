// Calls that overlap. Each generated input spaces them differently, and runs the server's tasks in
// another order.
import calls { Edit, ExportCall }
import concurrency_check { Timing }
import tasks
import server/scenarios { anonymous, checkpoint, Reply, TestClient }
import ../share/flight { Run }
import ../share/place { Place }
import ./account
import ./fixtures { keeping, saturday }
import ./main { play }
import ./people
import ./phones
import ./qualifying
import ./reset
import ./roster
import ./staying
import ./team {
  acceptance, ask_as, asking_by, by_the_cafe, first_sign_up, invite, invited, keeper, mailed,
  placed, save_number, signed_in, spare_mentor, volunteer, SpareMentor,
}

with scenarios

// How long a caller hangs back. A change takes a few milliseconds to save.
type Pause = Int where 0 <= it <= 6

fn send_together<T: Owned>(sends: [(TestClient, ExportCall<T>)], pauses: [Pause]) -> List<Reply> {
  overlap(pauses[..sends.size], it => sends[it].0.post_call(sends[it].1))
}

fn overlap(pauses: [Pause], send: concurrent fn(Int) -> Reply) -> List<Reply> {
  tasks.map_index(pauses.size, i => {
    pace = Timing { gaps: [1ms * pauses[i]] }
    made = concurrency_check.call(i, pace, it => send(it))
    made.result else panic("nothing cancels it")
  })
}

table LastPlace | refusal: Str {
  lead          | "already taken the lead"
  lock          | "last place at lock 5"
  mentor        | "already has a trainee"
}

test "whoever is told that they got the last place has it, and the others keep what they had" (
  pauses: [Pause; 3],
) {
  set_time_limit(5m)
  (last, is_first_place) = (each(LastPlace.all), each(false, true))
  play(() => {
    mo = placed("mo", keeping(3, 5), [:mentor])
    wanted: Place = match last {
      :lead => :lead
      :lock => keeping(5, 6)
      :mentor => :trainee(mo.id)
    }

    rivals = ["ann", "bo", "cy"].map(name => {
      if last is :mentor { volunteer(name, []) } else { volunteer(name, [:lead]) }
    })

    if not is_first_place {
      for i, lock in [1, 7, 9] {
        rivals[i].sign_up(if last is :mentor { Place.waiting } else { keeping(lock, lock) })
      }
    }

    had = rivals.map(it => it.place())
    claims = rivals.map(it => (copy it.client, it.signing_up(wanted)))
    replies = send_together(claims, pauses)
    expect replies.count(reply => reply.status() == 200) == 1
    for i, reply in replies {
      if reply.status() == 200 {
        expect rivals[i].place() == wanted
      } else {
        expect reply.contains(last.refusal) and rivals[i].place() == had[i]
      }
    }

    expect mo.roster().members.size == if is_first_place { 2 } else { 4 }
  })
}

type Loss = withdraws | is_taken_off | is_unqualified | is_closed

test "a trainee who joins as their mentor goes is refused, kept or left waiting, but never dropped" (
  pauses: [Pause; 2],
) {
  set_time_limit(5m)
  loss = each(Loss.all)
  play(() => {
    (mo, tia, coordinator) = (volunteer("mo", [:mentor]), volunteer("tia", []), signed_in("admin"))
    mo.sign_up(keeping(3, 5))
    going = match loss {
      :withdraws => (copy mo.client, mo.withdrawal())
      :is_taken_off => (coordinator, mo.withdrawal())
      :is_unqualified => (coordinator, Server.qualifying.set(mo.id, :mentor, false))
      :is_closed => (coordinator, Server.people.set_disabled(mo.id, true))
    }

    replies = send_together([(copy tia.client, first_sign_up(:trainee(mo.id))), going], pauses)
    if replies[0].status() != 200 {
      expect replies[0].contains(
        if loss is :is_unqualified { "qualified mentor" } else { "isn't keeping" }
      )
      expect replies[1].status() == 200 and tia.place() is none
    } else if loss is :withdraws | :is_taken_off {
      expect replies[1].contains("changed_elsewhere") and tia.place() == Place.trainee(mo.id)
    } else {
      expect replies[1].status() == 200 and tia.place() is some(:waiting)
    }
  })
}

test "a keeper who signs up as their account or their qualification goes is left with no place" (
  pauses: [Pause; 2],
) {
  set_time_limit(5m)
  is_closing = each(true, false)
  play(() => {
    (ann, coordinator) = (volunteer("ann", [:keeper]), signed_in("admin"))
    going = if is_closing {
      Server.people.set_disabled(ann.id, true)
    } else {
      Server.qualifying.set(ann.id, :keeper, false)
    }

    replies =
      send_together([(ann.client, first_sign_up(keeping(1, 2))), (copy coordinator, going)], pauses)
    if replies[0].status() != 200 {
      expect replies[0].status() == if is_closing { 401 } else { 403 }
    }

    expect replies[1].status() == 200
    expect coordinator.send(Server.roster.shift(saturday)).members.is_empty()
  })
}

test "an invitation that's sent or accepted as its sender is removed is never left open" (
  pauses: [Pause; 3],
) {
  set_time_limit(5m)
  is_closing = each(true, false)
  play(() => {
    (bob, owner) = (invited("bob", :coordinator), signed_in("admin"))
    robins_code = invite(bob.client, "robin", :coordinator)
    removing = if is_closing {
      Server.people.set_disabled(bob.id, true)
    } else {
      Server.people.set_role(bob.id, :volunteer)
    }

    replies = send_together(
      [
        (copy owner, removing),
        (anonymous(), Server.reset.set_password(robins_code, "a-password")),
        (bob.client, Server.people.invite("sam", "sam@example.com", :coordinator)),
      ],
      pauses,
    )
    others = owner.send(Server.people.list()).filter(it => it.name == "robin" or it.name == "sam")
    expect replies[0].status() == 200
    if replies[1].status() == 200 {
      expect others.map(it => (copy it.name, it.status)) == [("robin", :active)]
    } else {
      expect others.is_empty()
    }
  })
}

test "of three people who ask for one name at once, exactly one gets it" (pauses: [Pause; 3]) {
  set_time_limit(5m)
  play(() => {
    rivals = ["ann", "bo", "cy"].map(name => {
      (volunteer(name, []).client, Server.account.rename(Edit.of(name, "Cat")))
    })

    replies = send_together(rivals, pauses)
    expect replies.count(it => it.status() == 200) == 1
      and replies.count(it => it.contains("adding an initial")) == 2
    expect signed_in("admin").send(Server.people.list()).count(it => it.name == "Cat") == 1
  })
}

test "of two people who ask at once, just one makes the request" (pauses: [Pause; 2]) {
  set_time_limit(5m)
  play(() => {
    (lee, since) = (spare_mentor().lee, checkpoint())
    call = asking_by(lee)
    replies = send_together([(lee.client, copy call), (signed_in("admin"), call)], pauses)
    expect replies.map(it => copy it.body).sorted() == ["0", "1"] and mailed(since) == ["ed"]
  })
}

test "a number that's changed as its owner asks is on the one request, which is mailed once" (
  pauses: [Pause; 2],
) {
  set_time_limit(5m)
  play(() => {
    (SpareMentor { lee, ed, .. }, since) = (spare_mentor(), checkpoint())
    save_number(lee, "111111")
    (ask, change) = (asking_by(lee), Server.phones.change(Edit.of("111111", "222222")))
    replies = overlap(pauses, it => if it == 0 {
      lee.client.post_call(ask)
    } else {
      lee.client.post_call(change)
    })

    expect replies.all(it => it.status() == 200) and mailed(since) == ["ed"]
    expect ed.roster().request?.asker_phone == "222222"
  })
}

test "three keepers who accept at once all move" (pauses: [Pause; 3]) {
  set_time_limit(5m)
  play(() => {
    (lee, spare) = by_the_cafe()
    ask_as(lee)
    replies = send_together(spare.map(it => (copy it.client, acceptance(it))), pauses)
    expect replies.all(it => it.status() == 200) and lee.roster().cover.is_covered
  })
}

// Neither has been warned of lock 4, which they share.
test "of a keeper who accepts and a neighbour who leaves at once, just the first moves" (
  pauses: [Pause; 2],
) {
  set_time_limit(5m)
  play(() => {
    SpareMentor { lee, ann, ed, .. } = spare_mentor()
    ask_as(lee)
    leaving = ann.signing_up(keeping(1, 2))
    replies = send_together([(copy ed.client, acceptance(ed)), (ann.client, leaving)], pauses)
    if replies[0].status() == 200 {
      expect ed.place() == keeping(1, 2)
      expect replies[1].contains("4 would have no keeper too") and ann.place() == keeping(3, 5)
    } else {
      expect replies[1].status() == 200 and ann.place() == keeping(1, 2)
      expect replies[0].contains("request has ended") and ed.place() == keeping(4, 4)
    }
  })
}

test "of two keepers who leave the same locks at once, one is refused" (pauses: [Pause; 2]) {
  set_time_limit(5m)
  play(() => {
    pair = [keeper("ann", 1, 2), keeper("bo", 1, 2)]
    replies = send_together(pair.map(it => (copy it.client, it.signing_up(keeping(7, 8)))), pauses)
    expect replies.count(it => it.status() == 200) == 1
    for i, reply in replies {
      expect pair[i].place() == if reply.status() == 200 { keeping(7, 8) } else { keeping(1, 2) }
      expect reply.status() == 200 or reply.contains("2 would have no keeper.")
    }
  })
}

test "a keeper who accepts and stays put at once does just one of those" (pauses: [Pause; 2]) {
  set_time_limit(5m)
  play(() => {
    SpareMentor { lee, ed, .. } = spare_mentor()
    ask_as(lee)
    stay_put = Server.staying.set(saturday, Run { first: 4, last: 4 }, true)
    replies = send_together([(copy ed.client, acceptance(ed)), (copy ed.client, stay_put)], pauses)
    has_moved = replies[0].status() == 200
    expect has_moved != (replies[1].status() == 200)
    expect ed.place() == (if has_moved { keeping(1, 2) } else { keeping(4, 4) })
    expect ed.roster().staying_ids.is_empty() == has_moved
  })
}
