// A long, busy Saturday, in which the roster is checked against the brief after every step.
import random
import server/scenarios
import ../share/qualifications { Qualification }
import ./main { play }
import ./people { Person }
import ./qualifying
import ./team { signed_in, volunteer, Actor }

// This goes by the coordinator's list, and doesn't assume that whoever has a place is qualified.
fn is_workable(members: [Member], everyone: [Person]) -> Bool {
  var is_led = false, kept = Set<Int>()
  for member in members {
    held = (everyone.first_where(it => it.id == member.id) else panic("not listed")).qualifications
    if member.place is :lead and held.is_lead { is_led = true }
    if member.place is :keeper(run) and held.is_keeper {
      for lock in run.first..=run.last { kept.add(lock) }
    }
  }

  is_led and kept.size == 9
}

fn try_place(actor: Actor, place: Place) {
  before = actor.roster()
  if before.offers.has(place) or before.mine?.place == place {
    actor.sign_up(place)
    expect actor.place() == place
  } else {
    expect actor.sign_up(place) fails e and e.kind is :invalid | :forbidden
    expect actor.roster().members == before.members
  }
}

test "just the offered places are accepted, and covered means led and kept by qualified people"
    with scenarios {
  set_time_limit(5m)
  play(() => {
    team = List.filled_by(8, i => volunteer("keeper{i}", [:mentor, :lead]))
      + List.filled_by(2, i => volunteer("trainee{i}", []))
    every_place = runs.map(run => Place.keeper(run))
      + team.map(it => Place.trainee(it.id))
      + [Place.lead, Place.waiting]
    coordinator = signed_in("admin")
    var rng = random.new(7), times_covered = 0
    for _ in 0..400 {
      actor = team[rng.below(team.size)]
      match rng.below(10) {
        0 => if actor.place() is not none { actor.client.send(actor.withdrawal()) }
        1 => {
          qualification = Qualification.all[rng.below(3)]
          coordinator.send(Server.qualifying.set(actor.id, qualification, rng.below(3) > 0))
        }
        2..=5 => try_place(actor, every_place[rng.below(every_place.size)])
        else => try_place(
          actor,
          actor.roster().cover.wanted_runs.first().map(run => Place.keeper(run)) else :lead,
        )
      }

      shown = actor.roster()
      expect shown.cover.is_covered
        == is_workable(shown.members, coordinator.send(Server.people.list()))
      if shown.cover.is_covered { times_covered += 1 }
    }

    expect 0 < times_covered < 400
  })
}
