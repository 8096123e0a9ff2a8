// Finds a shift's plan. It tries the goals from the best down, and for each one chooses who moves,
// and then where and in what order. Choosing the movers first is what makes it quick, since most
// choices can't work wherever those people go.
import ../share/flight {
  can_be_worked_together, lock_count, locks, max_keepers_per_lock, runs, Lock, Run,
}
import ./cover
import ./crew { Place }
import ./plan { Lineup, Move, Plan }

// Gives none if no moves would let fewer newcomers cover the shift. The order of the search doesn't
// depend on the requests, so a plan stays the same when its moves are asked for, or others end.
pub fn best_plan(lineup: Lineup) -> Plan? {
  claim if result is some(plan) { lineup.is_covered_by(plan.moves, plan.newcomers) }

  (board, keepers) = (Board(lineup), movable_keepers(lineup))
  wanted_now = try board.wanted()
  asked_count = keepers.count(it => it.asked is not none)
  fewest = if board.has_lead or keepers.any(it => it.may_lead) { 0 } else { 1 }
  var dead_ends = Set<Stage>()
  for newcomers in fewest..wanted_now.size {
    for moves in 1..=keepers.size {
      for requests in reverse 0..=min(moves, asked_count) {
        start = Stage { board, movers: [], goal: Goal { newcomers, requests } }
        plan = choose_movers(start, keepers, moves, edit dead_ends) else continue
        if not lineup.is_covered_by(plan.moves, plan.newcomers) { panic("the search broke a rule") }
        return plan
      }
    }
  }

  none
}

// The most newcomers that a plan may need, and the fewest requests that it may keep.
data Goal { newcomers: Int, requests: Int }

data Keeper { id: Text, run: Run, may_lead: Bool, asked: Place? }

fn movable_keepers(lineup: Lineup) -> List<Keeper> {
  var keepers = List<Keeper>()
  for id, place in lineup.crew.places {
    :keeper(run) = place else continue
    if lineup.unqualified.has(id) or lineup.staying.has(id) { continue }

    // Nobody can relieve a keeper who shares a lock with someone unqualified.
    is_tied = lineup.unqualified.any(other => {
      lineup.crew.places.get(other) is some(held) and run.locks().any(lock => held.keeps(lock))
    })

    may_lead = lineup.qualified_leads.has(id) and lineup.crew.trainee_of(id) is none and not is_tied
    asked = lineup.requests.first_where(it => it.id == id and it.from == run)?.to
    keepers.push(Keeper { id, run, may_lead, asked })
  }

  keepers
}

// Part of the way through a plan, with these keepers still to move.
data Stage { board: Board, movers: List<Keeper>, goal: Goal }

// Adds `count` of the others to the movers, in every way.
fn choose_movers(stage: Stage, others: [Keeper], count: Int, edit dead_ends: Set<Stage>) -> Plan? {
  claim terminates

  if count == 0 { return move_all(stage, edit dead_ends) }
  if count > others.size { return none }
  with_first = Stage { ..stage, movers: stage.movers[..] + others[..1] }

  // allow(deep-input): each call has one keeper fewer, and there are at most 18.
  choose_movers(with_first, others[1..], count - 1, edit dead_ends)
    else choose_movers(stage, others[1..], count, edit dead_ends)
}

const destinations: List<Place> = runs.map(run => Place.keeper(run)) + [Place.lead]

// Many orders of moves lead to the same stage, so those that have failed are remembered.
fn move_all(stage: Stage, edit dead_ends: Set<Stage>) -> Plan? {
  claim terminates
  decreases stage.movers.size

  Stage { board, movers, goal } = stage
  if not is_within_reach(board, movers, goal) or dead_ends.has(stage) { return none }
  if movers.is_empty() {
    newcomers = try board.wanted()
    return if newcomers.size <= goal.newcomers { Plan { moves: [], newcomers } } else { none }
  }

  for i, mover in movers {
    for to in destinations {
      if not board.allows(mover, to) { continue }

      // allow(deep-input): each call has one mover fewer.
      var plan = move_all(stage.after(i, to), edit dead_ends) else continue
      plan.moves.insert(0, Move { id: mover.id, from: mover.run, to })
      return plan
    }
  }

  dead_ends.add(stage)
  none
}

fn Stage.after(self, i: Int, to: Place) -> Stage {
  Stage {
    board: @board.after(@movers[i], to),
    movers: @movers[..i] + @movers[i + 1..],
    goal: Goal { ..@goal, requests: @goal.requests - (if @movers[i].asked == to { 1 } else { 0 }) },
  }
}

// The movers and the newcomers have to keep all that nobody else does. This counts locks of that
// kind which can't share a keeper, since they're too far apart or there's no room between them.
fn is_within_reach(board: Board, movers: [Keeper], goal: Goal) -> Bool {
  if movers.count(it => it.asked is not none) < goal.requests { return false }
  if not board.has_lead and goal.newcomers == 0 and not movers.any(it => it.may_lead) {
    return false
  }

  var wanted = if board.has_lead { 0 } else { 1 }
  var last: Lock? = none
  for lock in locks {
    leaving = movers.count(it => it.run.has(lock))
    if board.keepers[lock - 1] - leaving >= max_keepers_per_lock { last = none }
    if board.qualified[lock - 1] > leaving { continue }
    if last is some(lower) and can_be_worked_together(lower, lock) { continue }
    wanted += 1
    last = lock
  }

  wanted <= movers.size + goal.newcomers
}

// A lineup in numbers, which are quick to copy. The keepers are counted from the bottom lock up.
data Board {
  keepers: [Int; lock_count],
  qualified: [Int; lock_count],
  has_lead: Bool,
  is_lead_free: Bool,
}

fn Board.new(lineup: Lineup) -> Board {
  var board = Board {
    keepers: [0; lock_count],
    qualified: [0; lock_count],
    has_lead: lineup.is_led(),
    is_lead_free: not lineup.crew.places.any((_, place) => place is :lead),
  }

  for lock in locks {
    board.keepers[lock - 1] = lineup.crew.keeper_count(lock)
    board.qualified[lock - 1] =
      lineup.crew.places.count((id, place) => place.keeps(lock) and not lineup.unqualified.has(id))
  }

  board
}

fn Board.is_full(self, lock: Lock) -> Bool { @keepers[lock - 1] >= max_keepers_per_lock }

fn Board.allows(self, mover: Keeper, to: Place) -> Bool {
  may_go_there = if to is :keeper(run) {
    run != mover.run
  } else {
    mover.may_lead and @is_lead_free
  }

  may_go_there and locks.all(lock => match (mover.run.has(lock), to.keeps(lock)) {
    (true, false) => @qualified[lock - 1] > 1
    (false, true) => not @is_full(lock)
    else => true
  })
}

fn Board.after(self, mover: Keeper, to: Place) -> Board {
  var next = self
  for lock in locks {
    change = (if to.keeps(lock) { 1 } else { 0 }) - (if mover.run.has(lock) { 1 } else { 0 })
    next.keepers[lock - 1] += change
    next.qualified[lock - 1] += change
  }

  if to is :lead { (next.has_lead, next.is_lead_free) = (true, false) }
  next
}

// The fewest places that newcomers could take to cover the shift. There may be no such places on a
// reopened shift, until someone unqualified is taken off.
fn Board.wanted(self) -> List<Place>? {
  bare_locks = locks.filter(lock => @qualified[lock - 1] == 0)
  if bare_locks.any(lock => @is_full(lock)) or not (@has_lead or @is_lead_free) { return none }
  wanted_runs = cover.fewest_runs(bare_locks, locks.filter(lock => @is_full(lock)))
  var places = wanted_runs.map(run => Place.keeper(run))
  if not @has_lead { places.push(:lead) }
  places
}
