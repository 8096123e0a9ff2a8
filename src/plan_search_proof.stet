// Why the search misses no plan. Any plan is a rival for one of its goals, a rival's first move is
// among those that are tried, and the rest of it is then a rival for the next stage.
part of plan_search

// Any plan, with the keeper who makes each of its moves. The proof leaves requests out.
spec data Rival { lineup: Lineup, moves: [Move], newcomers: [Place], keepers: [Keeper] }

spec fn Rival.begins_with(self, mover: Keeper, to: Place) -> Bool {
  @moves.size > 0 and @keepers[0] == mover and @moves[0].to == to
}

spec fn Rival.rest(self) -> Rival {
  Rival {
    lineup: @lineup.after(@moves[0]),
    moves: @moves[1..],
    newcomers: @newcomers,
    keepers: @keepers[1..],
  }
}

spec fn makes(keeper: Keeper, move: Move) -> Bool {
  keeper.id == move.id and keeper.run == move.from and (move.to is not :lead or keeper.may_lead)
}

spec fn Rival.reaches(self, board: Board, goal: Goal) -> Bool {
  board.stands_for(@lineup)
    and max(@moves.size, @newcomers.size) <= Size.max_items()
    and @lineup.is_covered_by(@moves, @newcomers) returns _
    and @lineup.is_covered_by(@moves, @newcomers)
    and @newcomers.size <= goal.newcomers
    and goal.requests <= 0
    and @keepers.size == @moves.size
    and every i, move in @moves { makes(@keepers[i], move) }
}

// The rival's moves are by just this stage's movers.
spec fn Stage.is_met_by(self, rival: Rival) -> Bool {
  rival.reaches(@board, @goal) and is_permutation(@movers, rival.keepers)
}

// It would be, once `count` of the others were movers too.
spec fn Stage.could_be_met_by(self, rival: Rival, others: [Keeper], count: Int) -> Bool {
  added = others.filter(it => rival.keepers.has(it))
  rival.reaches(@board, @goal)
    and added.size == count
    and is_permutation(@movers + added, rival.keepers)
}

spec fn Stage.is_hopeless(self) -> Bool {
  every rival: Rival { not @is_met_by(rival) }
}

spec fn are_hopeless(stages: Set<Stage>) -> Bool {
  every stage in stages { stage.is_hopeless() }
}

// ## From one stage to the next

proof fn first_move_is_allowed(stage: Stage, rival: Rival) {
  require stage.is_met_by(rival) and rival.moves.size > 0
  claim stage.board.allows(rival.keepers[0], rival.moves[0].to)
  claim destinations.has(rival.moves[0].to)

  move = rival.moves[0]
  lead_after(rival.lineup, move)
  prove every lock: Lock {
    stage.board.agrees_at(rival.lineup, lock)
      and (move.to.keeps(lock) or not move.from.has(lock) or rival.lineup.qualified_count(lock) > 1)
      and (move.from.has(lock)
        or not move.to.keeps(lock)
        or rival.lineup.crew.keeper_count(lock) < 2)
  } by {
    counts_after(rival.lineup, move, lock)
  }
}

proof fn rest_meets_next(stage: Stage, i: Int, next: Stage, rival: Rival) {
  require stage.is_met_by(rival) and 0 <= i < stage.movers.size and rival.moves.size > 0

  spec mover = stage.movers[i]
  spec to = rival.moves[0].to

  require rival.keepers[0] == mover and next.movers == stage.movers[..i] + stage.movers[i + 1..]
  require next.goal.newcomers == stage.goal.newcomers and next.goal.requests <= 0
  require every lock: Lock { next.board.has_moved_at(stage.board, mover, to, lock) }
  require next.board.has_lead == (stage.board.has_lead or to is :lead)
  require next.board.is_lead_free == (stage.board.is_lead_free and to is not :lead)

  claim next.is_met_by(rival.rest())

  lead_after(rival.lineup, rival.moves[0])
  prove every lock: Lock { next.board.agrees_at(rival.rest().lineup, lock) } by {
    counts_after(rival.lineup, rival.moves[0], lock)
  }

  prove is_permutation(next.movers, rival.keepers[1..])
}

// So the test of what's within reach never rules out a rival.
proof fn rival_would_do(stage: Stage, rival: Rival) {
  require stage.is_met_by(rival)

  spec places = rival.moves.map(it => it.to) + rival.newcomers
  claim stage.board.would_do(stage.movers, places)
  claim places.size <= stage.movers.size + stage.goal.newcomers
  claim stage.board.has_lead or stage.goal.newcomers > 0 or stage.movers.any(it => it.may_lead)

  shift_ends_led(rival.lineup, rival.moves, rival.newcomers)
  prove every lock: Lock { stage.board.would_do_at(stage.movers, places, lock) } by {
    lock_ends_kept(rival.lineup, rival.moves, rival.newcomers, lock)
    prove stage.board.agrees_at(rival.lineup, lock)
    prove rival.keepers.count(it => it.run.has(lock)) == rival.moves.count(it => it.from.has(lock))
    prove stage.movers.count(it => it.run.has(lock)) == rival.keepers.count(it => it.run.has(lock))
    prove places.count(it => it.keeps(lock))
      == rival.moves.count(it => it.to.keeps(lock)) + rival.newcomers.count(it => it.keeps(lock))
  }
}

// ## From a plan to a rival

spec fn are_movable(keepers: [Keeper], lineup: Lineup, board: Board) -> Bool {
  keepers.all_distinct(it => it.id) and every id: Text { is_listed(keepers, lineup, board, id) }
}

spec fn is_listed(keepers: [Keeper], lineup: Lineup, board: Board, id: Str) -> Bool {
  some(:keeper(run)) = lineup.crew.places.get(id) else return true
  is_jammed = any lock: Lock { run.has(lock) and board.is_jammed(lock) }
  may_lead = lineup.qualified_leads.has(id) and not lineup.has_trainee(id) and not is_jammed
  lineup.unqualified.has(id) or lineup.staying.has(id) or any it in keepers {
    it.id == id and it.run == run and (it.may_lead or not may_lead)
  }
}

spec fn makers(keepers: [Keeper], moves: [Move]) -> [Keeper] {
  moves.map(move => maker(keepers, move))
}

spec fn maker(keepers: [Keeper], move: Move) -> Keeper {
  keepers.first_where(it => makes(it, move))
    else Keeper { id: move.id, run: move.from, may_lead: true, asked: none }
}

proof fn plan_has_makers(lineup: Lineup, board: Board, keepers: [Keeper], other: Plan) {
  require board.stands_for(lineup) and are_movable(keepers, lineup, board)
  require covers(lineup, other)

  spec found = makers(keepers, other.moves)
  claim every i, move in other.moves { makes(found[i], move) and keepers.has(found[i]) }
  claim is_permutation(keepers.filter(it => found.has(it)), found)

  movers_are_free(lineup, other.moves, other.newcomers)
  prove every move in other.moves {
    every lock: Lock {
      move.to is not :lead or not (move.from.has(lock) and board.is_jammed(lock))
    }
  } by {
    lock_ends_kept(lineup, other.moves, other.newcomers, lock)
    prove board.agrees_at(lineup, lock)
  }

  prove every move in other.moves {
    any it in keepers { makes(it, move) }
  } by {
    prove is_listed(keepers, lineup, board, move.id)
  }

  prove every i, move in other.moves { makes(found[i], move) and keepers.has(found[i]) }
  prove found.all_distinct(it => it.id)
}

proof fn plan_is_a_rival(lineup: Lineup, start: Stage, keepers: [Keeper], other: Plan) {
  require start.board.stands_for(lineup) and are_movable(keepers, lineup, start.board)
  require covers(lineup, other) and start.movers.is_empty()

  spec rival = Rival {
    lineup,
    moves: other.moves,
    newcomers: other.newcomers,
    keepers: makers(keepers, other.moves),
  }

  claim if other.newcomers.size <= start.goal.newcomers and start.goal.requests == 0 {
    start.could_be_met_by(rival, keepers, other.moves.size)
  }

  plan_has_makers(lineup, start.board, keepers, other)
}

// The goals that the search tries take in this plan.
spec fn is_in_range(board: Board, keepers: [Keeper], other: Plan) -> Bool {
  other.moves.size <= keepers.size
    and (board.has_lead or other.newcomers.size > 0 or keepers.any(it => it.may_lead))
    and (board.has_lead or board.is_lead_free)
    and every lock: Lock { board.qualified[lock - 1] > 0 or board.keepers[lock - 1] < 2 }
}

proof fn plan_is_in_range(lineup: Lineup, board: Board, keepers: [Keeper], other: Plan) {
  require board.stands_for(lineup) and are_movable(keepers, lineup, board)
  require covers(lineup, other)
  claim is_in_range(board, keepers, other)

  plan_has_makers(lineup, board, keepers, other)
  shift_ends_led(lineup, other.moves, other.newcomers)
  prove every lock: Lock { board.qualified[lock - 1] > 0 or board.keepers[lock - 1] < 2 } by {
    lock_ends_kept(lineup, other.moves, other.newcomers, lock)
  }
}
