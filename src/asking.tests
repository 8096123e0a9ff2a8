import random
import test_tabs
import server/scenarios { checkpoint, move_clock, wait }
import ../share/flight { runs }
import ../share/place { Place }
import ./fixtures { keeping, saturday, until_saturday_ends }
import ./main { play }
import ./places
import ./plan { Move }
import ./roster { Roster }
import ./team {
  accept_as, ask_as, asking_by, coordinator, keeper, load_sample, mailed, qualify, save_number,
  shown_plan, spare_mentor, stay, volunteer, SpareMentor,
}

with scenarios

test "the lead or a coordinator asks, which moves nobody and asks nobody twice" with test_tabs {
  play(() => {
    SpareMentor { lee, ann, ed, .. } = spare_mentor()
    expect not ann.open().is_visible("Ask them to move")
    expect ask_as(ann) fails e and e.kind is :forbidden

    (tab, office) = (lee.open(), coordinator().open())
    tab.click("Ask them to move")
    expect tab.is_visible("You've asked 1 keeper to move.")
    office.click("Ask them to move")
    expect office.is_visible("They had been asked already.")
    expect shown_plan(ann.open())[1..] == ["ed from lock 4 to locks 1–2, with tess Asked"]
    expect ed.place() == keeping(4, 4)
  })
}

test "samples are never asked" with test_tabs {
  play(() => {
    load_sample()
    tab = coordinator().open()
    expect tab.is_visible("There's nobody to ask, since samples can't answer.")
    expect ask_as(coordinator()) fails e and e.message == "There's nobody to ask."

    gwen = coordinator().roster().members.last() else panic("she signed up last")
    coordinator().client.send(Server.places.withdraw(saturday, Seen.of(gwen)))
    ann = keeper("ann", 6, 6)
    expect ask_as(coordinator()) == 1 and ann.roster().asked_ids == [copy ann.id]
  })
}

test "asking is refused from a page that shows another plan, and a new plan asks nobody" {
  play(() => {
    SpareMentor { lee, ann, ed, .. } = spare_mentor()
    stale = asking_by(lee)
    ask_as(lee)
    ann.client.send(ann.withdrawal())
    expect lee.client.send(stale) fails e and e.message.contains("the plan has changed")
    expect lee.roster().plan?.moves.size == 1 and lee.roster().asked_ids.is_empty()
  })
}

type Interruption = newcomer | staying_put | shift_ends

test "a request that has ended doesn't come back with its move" {
  interruption = each(Interruption.all)
  play(() => {
    SpareMentor { lee, ed, .. } = spare_mentor()
    ask_as(lee)
    plan = lee.roster().plan
    match interruption {
      :newcomer => {
        flo = keeper("flo", 1, 2)
        flo.client.send(flo.withdrawal())
      }
      :staying_put => for is_staying in [true, false] { stay(ed, is_staying) }
      :shift_ends => {
        move_clock(until_saturday_ends)
        wait(5s)
        move_clock(-1h)
      }
    }

    expect lee.roster().plan == plan and lee.roster().asked_ids.is_empty()
    expect ask_as(lee) == 1
  })
}

test "among equal plans, the one that has been asked for stays" {
  play(() => {
    (ann, bo) = (keeper("ann", 9, 9), keeper("bo", 8, 9))
    (cy, di) = (keeper("cy", 1, 2), keeper("di", 1, 2))
    for it in [copy ann, bo, copy cy] { stay(it) }
    ask_as(coordinator())
    asked_for = di.roster().plan
    stay(cy, false)
    expect di.roster().plan == asked_for and di.roster().asked_ids == [copy di.id]
  })
}

// A request, as NOTES.md describes it.
data Noted { move: Move, was_ready: Bool = false }

// This goes by the places that the roster lists, and not by the plan's own rules.
fn is_ready(shift: Roster, move: Move) -> Bool {
  others = shift.members.filter(it => it.id != move.id)
  List.filled_by(9, i => i + 1).all(lock => {
    company = others.count(it => it.place.keeps(lock))
    if move.to.keeps(lock) { company < 2 } else { company > 0 or not move.from.has(lock) }
  })
}

test "through a busy Saturday, requests, marks and mail are just as NOTES.md has them" (seed: u32) {
  set_time_limit(5m)
  play(() => {
    team = List.filled_by(6, i => volunteer("keeper{i}", [:lead]))
    (office, since) = (coordinator(), checkpoint())
    var rng = random.new(seed), noted = List<Noted>(), staying = Set<Text>(), mails = List<Text>()
    for step in 0..60 {
      (actor, before) = (team[rng.below(team.size)], office.roster())
      held = actor.place()
      if step % 3 == 0 {
        save_number(actor, if step % 2 == 0 { "07700 9000{step}" } else { "" })
      }

      match rng.below(10) {
        0 => if held is not none { actor.client.send(actor.withdrawal()) }
        1 => qualify(actor, :lead, is_held: rng.below(2) == 0)
        2 => if held is some(:keeper(_)) {
          stay(actor, not staying.has(actor.id))
          if not staying.swap_remove(actor.id) { staying.add(actor.id) }
        }
        3 | 4 => if before.plan is some(plan) {
          ask_as(office)
          expect office.roster().members == before.members
          noted += plan.moves
            .filter(move => not noted.any(it => it.move == move))
            .map(move => Noted { move })
        }
        5 | 6 => if noted.first_where(it => it.move.id == actor.id) is some(request) {
          if is_ready(before, request.move) {
            accept_as(actor)
            expect actor.place() == request.move.to
            expect office.roster().cover.bare_locks.all(it => before.cover.bare_locks.has(it))
          } else {
            expect accept_as(actor) fails e and e.message.contains("waiting for keeper")
          }
        }
        else => {
          place = Place.keeper(runs[rng.below(runs.size)])
          if actor.roster().offers.has(place) { actor.sign_up(place) }
        }
      }

      after = office.roster()
      moves = after.plan?.moves else []
      if actor.place() != held { _ = staying.swap_remove(actor.id) }
      noted.retain(it => moves.has(it.move))
      for edit it in noted {
        if it.was_ready or not is_ready(after, it.move) { continue }
        it.was_ready = true
        mails.push("keeper{team.find_where(member => member.id == it.move.id) else 9}")
      }

      expect Set.of(after.staying_ids) == staying and not moves.any(it => staying.has(it.id))
      expect after.asked_ids.sorted() == noted.map(it => copy it.move.id).sorted()
      wait(5s)
    }

    expect mailed(since) == mails.sorted()
  })
}
