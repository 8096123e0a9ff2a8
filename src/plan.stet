// What a plan is: moves that a shift's own keepers could make, and the places left for newcomers.
import ../share/flight { Lock, locks, max_keepers_per_lock, Run }
import ../share/place { Place }
import ./crew { Crew }

pub data Move { key id: Text, from: Run, to: Place }

pub data Plan { moves: List<Move>, newcomers: List<Place> }

// All that a shift's plan depends on.
pub data Lineup {
  crew: Crew,
  unqualified: List<Text> = [],  // for their places, as someone on a reopened shift may be
  qualified_leads: List<Text> = [],
  staying: List<Text> = [],
  requests: List<Move> = [],  // those that are open
}

pub fn Lineup.is_kept(self, lock: Int) -> Bool {
  @crew.places.any((id, place) => place.keeps(lock) and not @unqualified.has(id))
}

pub fn Lineup.qualified_count(self, lock: Int) -> Int {
  @crew.places.count((id, place) => place.keeps(lock) and not @unqualified.has(id))
}

pub fn Lineup.lead_count(self) -> Int { @crew.places.count((_, place) => place is :lead) }

pub fn Lineup.is_led(self) -> Bool {
  @crew.places.any((id, place) => place is :lead and not @unqualified.has(id))
}

fn Lineup.would_leave_bare(self, move: Move, lock: Int) -> Bool {
  move.from.has(lock) and not move.to.keeps(lock) and not @crew.places.any((id, place) => {
    id != move.id and place.keeps(lock) and not @unqualified.has(id)
  })
}

// Whether a plan could begin with this move.
pub fn Lineup.allows(self, move: Move) -> Bool {
  claim if result { @crew.has_room_for(move.id, move.to) }
  claim if result {
    every lock in 1..=9 {
      if @is_kept(lock) and not move.to.keeps(lock) {
        any id, place in @crew.places {
          id != move.id and place.keeps(lock) and not @unqualified.has(id)
        }
      }
    }
  }

  claim if result { @crew.places.has(move.id) and not @unqualified.has(move.id) }
  claim if result and move.to is not :keeper(_) {
    every _, place in @crew.places { place != Place.trainee(move.id) }
  }

  may_go_there = match move.to {
    :keeper(run) => run != move.from
    :lead => @qualified_leads.has(move.id) and @crew.trainee_of(move.id) is none
    else => false
  }

  may_go_there
    and @crew.places.get(move.id) == Place.keeper(move.from)
    and not @unqualified.has(move.id)
    and not @staying.has(move.id)
    and @crew.obstacle(move.id, move.to) is none
    and not locks.any(lock => @would_leave_bare(move, lock))
}

// The moves of a plan that this one is waiting for. For each lock in its way, that's the first
// that would make room there, or that would take the lock over.
pub fn Lineup.awaited_moves(self, plan: Plan, move: Move) -> List<Move> {
  awaited = locks.filter_map(lock => {
    if @would_leave_bare(move, lock) { return plan.moves.find_where(it => it.to.keeps(lock)) }
    if not (move.to.keeps(lock) and @crew.is_full_for(move.id, lock)) { return none }
    plan.moves.find_where(it => it.from.has(lock) and not it.to.keeps(lock))
  })

  plan.moves.filter(it => awaited.any(i => plan.moves[i] == it))
}

// Nobody moves twice, so the mover stays put from then on.
pub fn Lineup.after(self, move: Move) -> Lineup {
  var next = self
  next.crew.places[move.id] = move.to
  next.staying.push(move.id)
  next
}

// Whether the moves can be made in order, and the newcomers then cover the shift.
pub fn Lineup.is_covered_by(self, moves: [Move], newcomers: [Place]) -> Bool {
  claim terminates

  first = moves.first() else return @is_completed_by(newcomers)

  // allow(deep-input): nobody moves twice, and there are at most 18 keepers.
  @allows(first) and @after(first).is_covered_by(moves[1..], newcomers)
}

fn Lineup.is_completed_by(self, newcomers: [Place]) -> Bool {
  new_leads = newcomers.count(place => place is :lead)
  has_room = new_leads + @lead_count() <= 1 and locks.all(lock => {
    @crew.keeper_count(lock) + newcomers.count(place => place.keeps(lock)) <= max_keepers_per_lock
  })

  has_room
    and (@is_led() or new_leads > 0)
    and locks.all(lock => @is_kept(lock) or newcomers.any(place => place.keeps(lock)))
}

// ## What's true of every plan

// Each mover is a keeper who is free to move, and who moves once.
pub proof fn movers_are_free(lineup: Lineup, moves: [Move], newcomers: [Place]) {
  require lineup.is_covered_by(moves, newcomers)
  claim moves.all_distinct(move => move.id)
  claim every move in moves {
    lineup.crew.places.get(move.id) == Place.keeper(move.from)
      and not lineup.staying.has(move.id)
      and not lineup.unqualified.has(move.id)
  }

  claim every move in moves {
    move.to is :keeper(_)
      or (move.to is :lead
        and lineup.qualified_leads.has(move.id)
        and not lineup.has_trainee(move.id))
  }

  if moves.size > 0 {
    movers_are_free(lineup.after(moves[0]), moves[1..], newcomers)
  }
}

pub spec fn Lineup.has_trainee(self, id: Str) -> Bool {
  any _, place in @crew.places { place.trains_with(id) }
}

// A move changes the numbers at just the locks that it leaves and comes to.
pub proof fn counts_after(lineup: Lineup, move: Move, lock: Lock) {
  require lineup.allows(move)

  spec change = Int(move.to.keeps(lock)) - Int(move.from.has(lock))
  claim lineup.after(move).crew.keeper_count(lock) == lineup.crew.keeper_count(lock) + change
  claim lineup.after(move).qualified_count(lock) == lineup.qualified_count(lock) + change
  claim if change > 0 { lineup.crew.keeper_count(lock) < 2 }
  claim if change < 0 { lineup.qualified_count(lock) > 1 }
}

pub proof fn lead_after(lineup: Lineup, move: Move) {
  require lineup.allows(move)
  claim lineup.after(move).is_led() == (lineup.is_led() or move.to is :lead)
  claim lineup.after(move).lead_count() == lineup.lead_count() + Int(move.to is :lead)
  claim if move.to is :lead { lineup.lead_count() == 0 }
}

// In the end a lock is kept and isn't crowded. One that's jammed never changes on the way.
pub proof fn lock_ends_kept(lineup: Lineup, moves: [Move], newcomers: [Place], lock: Lock) {
  require lineup.is_covered_by(moves, newcomers)

  spec change = moves.count(it => it.to.keeps(lock))
    + newcomers.count(it => it.keeps(lock))
    - moves.count(it => it.from.has(lock))
  claim lineup.qualified_count(lock) + change >= 1 and lineup.crew.keeper_count(lock) + change <= 2
  claim if lineup.crew.keeper_count(lock) >= 2 and lineup.qualified_count(lock) <= 1 {
    lineup.qualified_count(lock) == 1
      and every move in moves { move.from.has(lock) == move.to.keeps(lock) }
  }

  if moves.size > 0 {
    counts_after(lineup, moves[0], lock)
    lock_ends_kept(lineup.after(moves[0]), moves[1..], newcomers, lock)
  } else {
    prove locks[lock - 1] == lock
  }
}

pub proof fn shift_ends_led(lineup: Lineup, moves: [Move], newcomers: [Place]) {
  require lineup.is_covered_by(moves, newcomers)
  claim if not lineup.is_led() {
    lineup.lead_count() == 0
      and (moves.any(it => it.to is :lead) or newcomers.any(it => it is :lead))
  }

  if moves.size > 0 {
    shift_ends_led(lineup.after(moves[0]), moves[1..], newcomers)
  }
}
