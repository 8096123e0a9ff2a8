// Shifts that end, and then reopen because the server's clock is set back. By then, some of their
// people may have left or lost a qualification.
import calls { Seen }
import server/scenarios { move_clock, TestClient }
import ../share/place { Place }
import ../share/qualifications { Qualification }
import ./account
import ./fixtures { keeping, march, until_monday_ends, until_tuesday_ends }
import ./fortnight
import ./main { play }
import ./people
import ./places
import ./qualifying
import ./roster
import ./team { load_sample, rename, signed_in, volunteer, Actor }

with scenarios

test "the roster still takes changes when a shift reopens with two people who have gone" {
  is_closing = each(true, false)
  play(() => {
    (ann, bo, cy) =
      (volunteer("ann", [:keeper]), volunteer("bo", [:keeper]), volunteer("cy", [:keeper]))
    for leaver in [copy ann, copy bo] { leaver.sign_up(keeping(1, 2), day: 1) }
    move_clock(until_monday_ends)
    for id in [copy ann.id, copy bo.id] {
      signed_in("admin").send(
        if is_closing {
          Server.people.set_disabled(id, true)
        } else {
          Server.qualifying.set(id, :keeper, false)
        }
      )
    }

    move_clock(-1h)
    today = cy.roster(day: 1)
    expect today.timing is :open and today.members.size == 2

    rename(cy, "Cy")
    cy.sign_up(keeping(3, 5), day: 1)
    for member in today.members {
      signed_in("admin").send(Server.places.withdraw(today.day, Seen.of(member)))
    }

    expect cy.roster(day: 1).members.map(it => copy it.name) == ["Cy"]
  })
}

test "a reopened shift isn't covered by someone who has lost the qualification for their place" {
  loses_lead = each(true, false)
  play(() => {
    load_sample()
    ann = volunteer("ann", [])
    move_clock(until_tuesday_ends)
    signed_in("admin").send(
      if loses_lead {
        Server.qualifying.set("sample-dev", :lead, false)
      } else {
        Server.qualifying.set("sample-ivor", :keeper, false)
      }
    )
    expect ann.roster(day: 2).timing is :ended and ann.roster(day: 2).cover.is_covered

    move_clock(-1h)
    (cover, outlook) = (ann.roster(day: 2).cover, ann.client.send(Server.fortnight.outlooks())[0])
    expect not cover.is_covered and cover.people_needed == 1 and outlook.cover == cover
    expect cover.has_lead != loses_lead and cover.bare_locks.has(9) != loses_lead
    expect outlook.keeper_counts[8] == if loses_lead { 1 } else { 0 }
  })
}

type Day = Int where 1 <= it <= 2
type Loss = nothing | account | qualification(Qualification)

type Change = loses(Loss) | is_qualified | is_renamed | is_taken_off(Day) | takes_offer(Day, u8)

type Who = Int where 0 <= it <= 4

// A lead, two mentors and their trainees, on the 1st and the 2nd.
fn two_days_crew() -> List<Actor> {
  team = ["lee", "mo", "max"].map(name => volunteer(name, [:lead, :mentor]))
    + ["tia", "tom"].map(name => volunteer(name, []))
  places: [Place] = [
    :lead,
    keeping(1, 2),
    keeping(2, 2),
    :trainee(team[1].id),
    :trainee(team[2].id),
  ]
  for day in 1..=2 {
    for i, place in places { team[i].sign_up(place, day) }
  }

  team
}

fn apply_loss(coordinator: TestClient, id: Str, loss: Loss) {
  match loss {
    :nothing => {}
    :account => coordinator.send(Server.people.set_disabled(id, true))
    :qualification(it) => coordinator.send(Server.qualifying.set(id, it, false))
  }
}

// Each `send` fails the test if it's refused.
fn apply_change(coordinator: TestClient, actor: Actor, change: Change) {
  can_sign_in =
    coordinator.send(Server.people.list()).any(it => it.id == actor.id and it.status is :active)
  match change {
    :loses(loss) => apply_loss(coordinator, actor.id, loss)
    :is_qualified => coordinator.send(Server.qualifying.set(actor.id, :mentor, true))
    :is_renamed => if can_sign_in {
      rename(actor, "{actor.client.send(Server.account.me()).name} Jones")
    }
    :is_taken_off(day) => {
      shift = coordinator.send(Server.roster.shift(march(day)))
      member = shift.members.first_where(it => it.id == actor.id) else return
      coordinator.send(Server.places.withdraw(shift.day, Seen.of(member)))
    }
    :takes_offer(day, pick) => if can_sign_in {
      offers = actor.roster(day).offers
      if not offers.is_empty() { actor.sign_up(offers[Int(pick) % offers.size], day) }
    }
  }
}

test "whoever has gone from a reopened shift, every change that the page offers is accepted" (
  losses: [Loss; 5],
  changes: [(Who, Change); 8],
) {
  set_time_limit(5m)
  play(() => {
    (team, coordinator) = (two_days_crew(), signed_in("admin"))
    move_clock(until_tuesday_ends)
    for i, loss in losses { apply_loss(coordinator, team[i].id, loss) }
    move_clock(-until_tuesday_ends)
    for (who, change) in changes { apply_change(coordinator, team[who], change) }
  })
}
