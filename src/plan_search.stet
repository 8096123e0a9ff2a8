// Finds a shift's plan. It tries the goals from the best down, and for each one chooses who moves,
// and then where and in what order. Choosing the movers first is what makes it quick, since most
// choices can't work wherever those people go.
import ../share/flight { locks, runs, Lock }
import ../share/place { Place }
import ./board { Board, Keeper }
import ./plan {
  counts_after, lead_after, lock_ends_kept, movers_are_free, shift_ends_led, Lineup, Move, Plan,
}

part plan_search_proof

// Gives none if no moves would let fewer newcomers cover the shift.
pub fn best_plan(lineup: Lineup) -> Plan? {
  claim if result is some(plan) { lineup.is_covered_by(plan.moves, plan.newcomers) }

  // No other plan needs fewer newcomers, or as few with fewer moves.
  claim if result is some(plan) { plan.moves.size > 0 and is_best(lineup, plan) }

  // Nor would any improve on a shift that's given none.
  claim if result is none {
    every other: Plan {
      if covers(lineup, other) {
        any still: Plan {
          still.moves.is_empty()
            and covers(lineup, still)
            and still.newcomers.size <= other.newcomers.size
        }
      }
    }
  }

  plan = try cheapest_plan(lineup)
  if plan.moves.is_empty() { none } else { plan }
}

// This plan may have no moves. The order of the search doesn't depend on the requests, so a plan
// stays the same when its moves are asked for, or other requests end.
fn cheapest_plan(lineup: Lineup) -> Plan? {
  claim if result is some(plan) { lineup.is_covered_by(plan.moves, plan.newcomers) }
  claim if result is some(plan) {
    is_best(lineup, plan)
  } else {
    all_cost_at_least(lineup, Int.max_value(), 0)
  }

  board = Board(lineup)
  keepers = movable_keepers(lineup, board)
  prove every other: Plan {
    if covers(lineup, other) { is_in_range(board, keepers, other) }
  } by {
    plan_is_in_range(lineup, board, keepers, other)
  }

  wanted_now = try board.wanted()
  asked_count = keepers.count(it => it.asked is not none)
  fewest = if board.has_lead or keepers.any(it => it.may_lead) { 0 } else { 1 }
  var dead_ends = Set<Stage>()
  for newcomers in fewest..=wanted_now.size {
    invariant are_hopeless(dead_ends) and all_cost_at_least(lineup, newcomers, 0)

    for moves in 0..=keepers.size {
      invariant are_hopeless(dead_ends) and all_cost_at_least(lineup, newcomers, moves)

      for requests in reverse 0..=min(moves, asked_count) {
        invariant requests >= 0 or all_cost_at_least(lineup, newcomers, moves + 1)

        start = Stage { board, movers: [], goal: Goal { newcomers, requests } }
        found = choose_movers(start, keepers, moves, edit dead_ends)
        prove every other: Plan {
          if found is none and requests == 0 and covers(lineup, other) {
            other.moves.size != moves or other.newcomers.size > newcomers
          }
        } by {
          plan_is_a_rival(lineup, start, keepers, other)
        }

        plan = found else continue
        is_as_sought = plan.newcomers.size == newcomers and plan.moves.size == moves
        if is_as_sought and lineup.is_covered_by(plan.moves, plan.newcomers) { return plan }
        panic("the search broke a rule")
      }
    }
  }

  panic("the newcomers who are wanted now would do")
}

// The most newcomers that a plan may need, and the fewest requests that it may keep.
data Goal { newcomers: Int, requests: Int }

fn movable_keepers(lineup: Lineup, board: Board) -> List<Keeper> {
  claim are_movable(result, lineup, board)

  var keepers = List<Keeper>()
  for id, place in lineup.crew.places {
    invariant every it in keepers { lineup.crew.places.has(it.id) and not _rest.has(it.id) }
    invariant every it: Text { _rest.has(it) or is_listed(keepers, lineup, board, it) }

    :keeper(run) = place else continue
    if lineup.unqualified.has(id) or lineup.staying.has(id) { continue }
    may_lead = lineup.qualified_leads.has(id)
      and lineup.crew.trainee_of(id) is none
      and not locks.any(lock => run.has(lock) and board.is_jammed(lock))
    asked = lineup.requests.first_where(it => it.id == id and it.from == run)?.to
    keepers.push(Keeper { id, run, may_lead, asked })
  }

  keepers
}

// Part of the way through a plan, with these keepers still to move.
data Stage { board: Board, movers: List<Keeper>, goal: Goal }

// Adds `count` of the others to the movers, in every way.
fn choose_movers(stage: Stage, others: [Keeper], count: Int, edit dead_ends: Set<Stage>) -> Plan? {
  proved require are_hopeless(dead_ends)
  claim terminates
  claim are_hopeless(dead_ends)
  claim if result is none {
    every rival: Rival { not stage.could_be_met_by(rival, others, count) }
  }

  if count == 0 { return move_all(stage, edit dead_ends) }
  if count > others.size { return none }
  with_first = Stage { ..stage, movers: stage.movers[..] + others[..1] }

  // allow(deep-input): each call has one keeper fewer, and there are at most 18.
  choose_movers(with_first, others[1..], count - 1, edit dead_ends)
    else choose_movers(stage, others[1..], count, edit dead_ends)
}

const destinations: List<Place> = runs.map(run => Place.keeper(run)) + [Place.lead]

// Many orders of moves lead to the same stage, so those that have failed are remembered.
fn move_all(stage: Stage, edit dead_ends: Set<Stage>) -> Plan? {
  proved require are_hopeless(dead_ends)
  claim terminates
  claim are_hopeless(dead_ends)
  claim if result is none { stage.is_hopeless() }
  decreases stage.movers.size

  Stage { board, movers, .. } = stage
  if not stage.is_within_reach() or dead_ends.has(stage) { return none }
  if movers.is_empty() {
    return Plan { moves: [], newcomers: board.wanted() else panic("moves fill no bare lock up") }
  }

  for i, mover in movers {
    invariant every rival: Rival {
      if stage.is_met_by(rival) {
        rival.moves.size > 0 and not movers[..i].has(rival.keepers[0])
      }
    }

    for at, to in destinations {
      invariant every rival: Rival {
        if stage.is_met_by(rival) and rival.keepers[0] == mover {
          not destinations[..at].has(rival.moves[0].to)
        }
      }

      prove every rival: Rival {
        if stage.is_met_by(rival) and rival.begins_with(mover, to) { board.allows(mover, to) }
      } by {
        first_move_is_allowed(stage, rival)
      }

      if not board.allows(mover, to) { continue }

      // allow(deep-input): each call has one mover fewer.
      var plan = move_all(stage.after(i, to), edit dead_ends) else continue
      plan.moves.insert(0, Move { id: mover.id, from: mover.run, to })
      return plan
    }
  }

  dead_ends.add(stage)
  none
}

fn Stage.after(self, i: Int, to: Place) -> Stage {
  claim result.movers.size == @movers.size - 1
  claim every rival: Rival {
    if @is_met_by(rival) and rival.begins_with(@movers[i], to) { result.is_met_by(rival.rest()) }
  } by {
    rest_meets_next(self, i, result, rival)
  }

  Stage {
    board: @board.after(@movers[i], to),
    movers: @movers[..i] + @movers[i + 1..],
    goal: Goal { ..@goal, requests: @goal.requests - (if @movers[i].asked == to { 1 } else { 0 }) },
  }
}

fn Stage.is_within_reach(self) -> Bool {
  claim every rival: Rival {
    if @is_met_by(rival) { result }
  } by {
    rival_would_do(self, rival)
  }

  @movers.count(it => it.asked is not none) >= @goal.requests
    and (@board.has_lead or @goal.newcomers > 0 or @movers.any(it => it.may_lead))
    and @board.least_places(@movers) <= @movers.size + @goal.newcomers
}

// ## The words of the claims

// A proof can't pass over running out of memory, so this says that the test returns.
spec fn covers(lineup: Lineup, plan: Plan) -> Bool {
  lineup.is_covered_by(plan.moves, plan.newcomers) returns _
    and lineup.is_covered_by(plan.moves, plan.newcomers)
}

spec fn is_best(lineup: Lineup, plan: Plan) -> Bool {
  all_cost_at_least(lineup, plan.newcomers.size, plan.moves.size)
}

spec fn all_cost_at_least(lineup: Lineup, newcomers: Int, moves: Int) -> Bool {
  every other: Plan {
    if covers(lineup, other) {
      other.newcomers.size > newcomers
        or (other.newcomers.size == newcomers and other.moves.size >= moves)
    }
  }
}
