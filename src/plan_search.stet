// Finds a shift's plan. It tries the goals from the best down, and for each one chooses who moves,
// and then where and in what order. Choosing the movers first is what makes it quick, since most
// choices can't work wherever those people go.
import ../share/flight { locks, runs }
import ./board { Board, Keeper }
import ./crew { Place }
import ./plan { Lineup, Move, Plan }

// Gives none if no moves would let fewer newcomers cover the shift.
pub fn best_plan(lineup: Lineup) -> Plan? {
  claim if result is some(plan) { lineup.is_covered_by(plan.moves, plan.newcomers) }

  plan = try cheapest_plan(lineup)
  if plan.moves.is_empty() { none } else { plan }
}

// This plan may have no moves. The order of the search doesn't depend on the requests, so a plan
// stays the same when its moves are asked for, or other requests end.
fn cheapest_plan(lineup: Lineup) -> Plan? {
  claim if result is some(plan) { lineup.is_covered_by(plan.moves, plan.newcomers) }

  board = Board(lineup)
  (keepers, wanted_now) = (movable_keepers(lineup, board), try board.wanted())
  asked_count = keepers.count(it => it.asked is not none)
  fewest = if board.has_lead or keepers.any(it => it.may_lead) { 0 } else { 1 }
  var dead_ends = Set<Stage>()
  for newcomers in fewest..=wanted_now.size {
    for moves in 0..=keepers.size {
      for requests in reverse 0..=min(moves, asked_count) {
        start = Stage { board, movers: [], goal: Goal { newcomers, requests } }
        plan = choose_movers(start, keepers, moves, edit dead_ends) else continue
        is_as_sought = plan.newcomers.size == newcomers and plan.moves.size == moves
        if is_as_sought and lineup.is_covered_by(plan.moves, plan.newcomers) { return plan }
        panic("the search broke a rule")
      }
    }
  }

  panic("the newcomers who are wanted now would do")
}

// The most newcomers that a plan may need, and the fewest requests that it may keep.
data Goal { newcomers: Int, requests: Int }

fn movable_keepers(lineup: Lineup, board: Board) -> List<Keeper> {
  var keepers = List<Keeper>()
  for id, place in lineup.crew.places {
    :keeper(run) = place else continue
    if lineup.unqualified.has(id) or lineup.staying.has(id) { continue }
    may_lead = lineup.qualified_leads.has(id)
      and lineup.crew.trainee_of(id) is none
      and not locks.any(lock => run.has(lock) and board.is_jammed(lock))
    asked = lineup.requests.first_where(it => it.id == id and it.from == run)?.to
    keepers.push(Keeper { id, run, may_lead, asked })
  }

  keepers
}

// Part of the way through a plan, with these keepers still to move.
data Stage { board: Board, movers: List<Keeper>, goal: Goal }

// Adds `count` of the others to the movers, in every way.
fn choose_movers(stage: Stage, others: [Keeper], count: Int, edit dead_ends: Set<Stage>) -> Plan? {
  claim terminates

  if count == 0 { return move_all(stage, edit dead_ends) }
  if count > others.size { return none }
  with_first = Stage { ..stage, movers: stage.movers[..] + others[..1] }

  // allow(deep-input): each call has one keeper fewer, and there are at most 18.
  choose_movers(with_first, others[1..], count - 1, edit dead_ends)
    else choose_movers(stage, others[1..], count, edit dead_ends)
}

const destinations: List<Place> = runs.map(run => Place.keeper(run)) + [Place.lead]

// Many orders of moves lead to the same stage, so those that have failed are remembered.
fn move_all(stage: Stage, edit dead_ends: Set<Stage>) -> Plan? {
  claim terminates
  decreases stage.movers.size

  Stage { board, movers, .. } = stage
  if not stage.is_within_reach() or dead_ends.has(stage) { return none }
  if movers.is_empty() {
    return Plan { moves: [], newcomers: board.wanted() else panic("moves fill no bare lock up") }
  }

  for i, mover in movers {
    for to in destinations {
      if not board.allows(mover, to) { continue }

      // allow(deep-input): each call has one mover fewer.
      var plan = move_all(stage.after(i, to), edit dead_ends) else continue
      plan.moves.insert(0, Move { id: mover.id, from: mover.run, to })
      return plan
    }
  }

  dead_ends.add(stage)
  none
}

fn Stage.after(self, i: Int, to: Place) -> Stage {
  Stage {
    board: @board.after(@movers[i], to),
    movers: @movers[..i] + @movers[i + 1..],
    goal: Goal { ..@goal, requests: @goal.requests - (if @movers[i].asked == to { 1 } else { 0 }) },
  }
}

fn Stage.is_within_reach(self) -> Bool {
  @movers.count(it => it.asked is not none) >= @goal.requests
    and (@board.has_lead or @goal.newcomers > 0 or @movers.any(it => it.may_lead))
    and @board.least_places(@movers) <= @movers.size + @goal.newcomers
}
