import random
import ../share/wording { run_label }
import ./crew { Crew }
import ./fixtures { crew_of, keeping, one_spare }

fn in_words(plan: Plan?) -> List<Text> {
  found = plan else return []
  found.moves.map(it => "{it.id} to {label(it.to)}") + found.newcomers.map(it => label(it))
}

fn label(place: Place) -> Text {
  if place is :keeper(run) { run_label(run) } else { "lead" }
}

test "a spare keeper goes to the gap, and a shift with nobody to spare has no plan" {
  var lineup = one_spare()
  expect in_words(best_plan(lineup)) == ["ed to Locks 1–2"]
  lineup.crew.withdraw("ann")
  expect in_words(best_plan(lineup)) == ["ed to Locks 3–5", "Locks 1–2"]
  lineup.crew.withdraw("ed")
  expect best_plan(lineup) is none and best_plan(Lineup { crew: Crew {} }) is none
}

// The last keeper couldn't take all of Bo's run while he's on it, since lock 4 is full.
test "a keeper who can't be relieved doesn't move, though the places would add up" {
  var lineup = Lineup {
    crew: crew_of([
      ("ann", keeping(1, 2)), ("bo", keeping(3, 5)), ("cy", keeping(4, 4)), ("di", keeping(6, 6)),
      ("ed", keeping(7, 8)), ("flo", keeping(9, 9)), ("gus", keeping(9, 9)),
    ]),
    qualified_leads: ["bo"],
    staying: ["cy", "di", "flo"],
  }

  expect best_plan(lineup) is none
  lineup.staying = ["cy", "flo"]
  expect in_words(best_plan(lineup)).sorted() == ["bo to lead", "di to Locks 5–6", "gus to Lock 3"]
}

// Trying every choice of movers here would take for ever.
test "a full flight with no lead has no plan if nobody could take it" {
  var lineup = Lineup { crew: Crew {} }
  for i in 0..18 {
    lineup.crew.take_place("keeper{i}", keeping(i / 2 + 1, i / 2 + 1))
  }

  expect best_plan(lineup) is none
  lineup.qualified_leads = ["keeper17"]
  expect in_words(best_plan(lineup)) == ["keeper17 to lead"]
  lineup.unqualified = ["keeper16"]
  expect best_plan(lineup) is none
}

// ## A slow model, from NOTES.md's rules for plans

// Where the moves so far have led. `counted` is the qualified keepers at each lock.
data Position { moved: List<Text>, present: [Int; 9], counted: [Int; 9], is_lead_filled: Bool }

// Newcomers, then moves, then requests dropped. The least is the best.
type Score = (Int, Int, Int)

fn add_keeper(edit counts: [Int; 9], place: Place, change: Int) {
  :keeper(run) = place else return
  for lock in run.first..=run.last { counts[lock - 1] += change }
}

// Tries every run through the lowest bare lock.
fn fewest_keepers(present: [Int; 9], counted: [Int; 9]) -> Int? {
  lowest = counted.find(0) else return 0
  sizes = runs.filter(run => run.first <= lowest + 1 <= run.last).filter_map(run => {
    var more_present = present, more_counted = counted
    add_keeper(edit more_present, :keeper(run), 1)
    add_keeper(edit more_counted, :keeper(run), 1)
    if more_present.has(3) { return none }
    1 + (try fewest_keepers(more_present, more_counted))
  })

  copy try sizes.min()
}

fn make_move(lineup: Lineup, from: Position, id: Str, to: Place) -> Position? {
  held = try lineup.crew.places.get(id)
  is_fixed = from.moved.has(id) or lineup.staying.has(id) or lineup.unqualified.has(id)
  if held is not :keeper(_) or held == to or is_fixed { return none }
  if to is :lead {
    has_trainee = lineup.crew.places.values().has(:trainee(id))
    if from.is_lead_filled or has_trainee or not lineup.qualified_leads.has(id) { return none }
  }

  var present = from.present, counted = from.counted
  for (place, change) in [(copy held, -1), (copy to, 1)] {
    add_keeper(edit present, place, change)
    add_keeper(edit counted, place, change)
  }

  for i in 0..9 {
    if present[i] > 2 or (counted[i] == 0 and from.counted[i] > 0) { return none }
  }

  moved = (from.moved + [Text(id)]).sorted()
  Position { moved, present, counted, is_lead_filled: from.is_lead_filled or to is :lead }
}

// Makes every sequence of moves that there is, and gives the best score of any.
fn best_score(lineup: Lineup) -> Score? {
  var start = Position { moved: [], present: [0; 9], counted: [0; 9], is_lead_filled: false }
  for id, place in lineup.crew.places {
    add_keeper(edit start.present, place, 1)
    if not lineup.unqualified.has(id) { add_keeper(edit start.counted, place, 1) }
    if place is :lead and lineup.unqualified.has(id) { return none }
    if place is :lead { start.is_lead_filled = true }
  }

  places = [Place.lead] + runs.map(run => Place.keeper(run))
  var reached = Map.of([start], it => (copy it, lineup.requests.size)), scores = List<Score>()
  while not reached.is_empty() {
    var further = Map<Position, Int>()
    for position, dropped in reached {
      if fewest_keepers(position.present, position.counted) is some(keepers) {
        newcomers = keepers + (if position.is_lead_filled { 0 } else { 1 })
        scores.push((newcomers, position.moved.size, dropped))
      }

      for id, _ in lineup.crew.places {
        for to in places {
          next = make_move(lineup, position, id, to) else continue
          left = dropped - lineup.requests.count(it => it.id == id and it.to == to)
          further[next] = min(left, further.get(next) else left)
        }
      }
    }

    reached = further
  }

  copy try scores.min()
}

fn score_of(lineup: Lineup, plan: Plan) -> Score {
  (plan.newcomers.size, plan.moves.size, lineup.requests.count(it => not plan.moves.has(it)))
}

// Most keepers have one lock, which makes for longer plans. The model is slow, so once
// `max_movable` of them could move, the rest stay put.
fn random_lineup(edit rng: random.Rng, max_movable: Int) -> Lineup {
  var lineup = Lineup { crew: Crew {} }, movable = 0
  if rng.below(2) == 0 { lineup.crew.take_place("lee", :lead) }
  for i in 0..rng.below(max_movable + 8) {
    (id, lock) = ("keeper{i}", locks[rng.below(9)])
    place = if rng.below(3) == 0 { Place.keeper(runs[rng.below(17)]) } else { keeping(lock, lock) }
    _ = lineup.crew.take_place(id, place) catch _ { continue }
    if rng.below(3) == 0 { lineup.qualified_leads.push(id) }
    if rng.below(5) == 0 { lineup.crew.take_place("trainee{i}", :trainee(id)) }
    if movable == max_movable or rng.below(5) == 0 { lineup.staying.push(id) } else { movable += 1 }
  }

  lineup.unqualified = lineup.crew.places.keys().filter(_ => rng.below(25) == 0)
  useful = runs.filter(run => run.locks().any(lock => not lineup.is_kept(lock)))
  wished = useful.map(run => Place.keeper(run)) + [Place.lead]
  for id, place in lineup.crew.places {
    if place is :keeper(from) and rng.below(3) == 0 {
      lineup.requests.push(Move { id, from, to: wished[rng.below(wished.size)] })
    }
  }

  lineup
}

fn compare_with_model(seed: u32, max_movable: Int) {
  var rng = random.new(seed)
  lineup = random_lineup(edit rng, max_movable)
  (plan, best) = (best_plan(lineup), best_score(lineup))
  expect plan.map(it => score_of(lineup, it)) == if best?.1 == 0 { none } else { best }
}

test "no other plan needs fewer newcomers, has fewer moves or keeps more requests" (seed: u32) {
  set_time_limit(5m)
  compare_with_model(seed, 3)
}

test "nor does any where more keepers could move" {
  set_time_limit(5m)
  compare_with_model(u32(each(0..12)), 5)
}

test "a plan stays the same when the requests outside it end, and when it's asked for" (seed: u32) {
  set_time_limit(5m)
  var rng = random.new(seed)
  lineup = random_lineup(edit rng, 12)
  plan = best_plan(lineup) else return
  kept = lineup.requests.filter(it => plan.moves.has(it))
  expect best_plan(Lineup { ..lineup, requests: kept }) == plan
  expect best_plan(Lineup { ..lineup, requests: plan.moves }) == plan
}

test "a move that isn't ready waits for earlier moves, and one that's ready for none" (seed: u32) {
  set_time_limit(5m)
  var rng = random.new(seed)
  lineup = random_lineup(edit rng, 12)
  plan = best_plan(lineup) else return
  for i, move in plan.moves {
    awaited = lineup.awaited_moves(plan, move)
    expect awaited.is_empty() == lineup.allows(move) and awaited.all(it => plan.moves[..i].has(it))
  }
}
