// A lineup in numbers, which the search for a plan can copy and test quickly.
import ../share/flight {
  can_be_worked_together, lock_count, locks, max_keepers_per_lock, Lock, Run,
}
import ../share/place { Place }
import ./cover
import ./plan { Lineup }

// Someone who could be moved. `asked` is where their open request would take them.
pub data Keeper { id: Text, run: Run, may_lead: Bool, asked: Place? }

// The keepers are counted from the bottom lock up.
pub data Board {
  keepers: [Int; lock_count],
  qualified: [Int; lock_count],
  has_lead: Bool,
  is_lead_free: Bool,
}

pub fn Board.new(lineup: Lineup) -> Board {
  claim result.stands_for(lineup)

  var board = Board {
    keepers: [0; lock_count],
    qualified: [0; lock_count],
    has_lead: lineup.is_led(),
    is_lead_free: lineup.lead_count() == 0,
  }

  for at, lock in locks {
    invariant every it in 1..=at { board.agrees_at(lineup, it) }

    board.keepers[lock - 1] = lineup.crew.keeper_count(lock)
    board.qualified[lock - 1] = lineup.qualified_count(lock)
  }

  board
}

fn Board.is_full(self, lock: Lock) -> Bool { @keepers[lock - 1] >= max_keepers_per_lock }

// Nobody can come to this lock or be spared from it, since someone unqualified fills it up.
pub fn Board.is_jammed(self, lock: Lock) -> Bool { @is_full(lock) and @qualified[lock - 1] <= 1 }

pub fn Board.allows(self, mover: Keeper, to: Place) -> Bool {
  may_go_there = if to is :keeper(run) {
    run != mover.run
  } else {
    mover.may_lead and @is_lead_free
  }

  may_go_there and locks.all(lock => match (mover.run.has(lock), to.keeps(lock)) {
    (true, false) => @qualified[lock - 1] > 1
    (false, true) => not @is_full(lock)
    else => true
  })
}

pub fn Board.after(self, mover: Keeper, to: Place) -> Board {
  claim every lock: Lock { result.has_moved_at(self, mover, to, lock) }
  claim result.has_lead == (@has_lead or to is :lead)
  claim result.is_lead_free == (@is_lead_free and to is not :lead)

  var next = self
  for at, lock in locks {
    invariant every it in 1..=at { next.has_moved_at(self, mover, to, it) }
    invariant every i in at..lock_count {
      next.keepers[i] == @keepers[i] and next.qualified[i] == @qualified[i]
    }

    change = (if to.keeps(lock) { 1 } else { 0 }) - (if mover.run.has(lock) { 1 } else { 0 })
    next.keepers[lock - 1] += change
    next.qualified[lock - 1] += change
  }

  if to is :lead { (next.has_lead, next.is_lead_free) = (true, false) }
  next
}

// The fewest places that newcomers could take to cover the shift. There may be no such places on a
// reopened shift, until someone unqualified is taken off.
pub fn Board.wanted(self) -> List<Place>? {
  claim if result is none {
    not (@has_lead or @is_lead_free)
      or any lock: Lock { @qualified[lock - 1] == 0 and @is_full(lock) }
  }

  bare_locks = locks.filter(lock => @qualified[lock - 1] == 0)
  if bare_locks.any(lock => @is_full(lock)) or not (@has_lead or @is_lead_free) { return none }
  wanted_runs = cover.fewest_runs(bare_locks, locks.filter(lock => @is_full(lock)))
  var places = wanted_runs.map(run => Place.keeper(run))
  if not @has_lead { places.push(:lead) }
  places
}

// The movers and the newcomers need at least this many places between them. It counts the locks
// that nobody else keeps and that can't share a keeper, being too far apart or past a full one.
pub fn Board.least_places(self, movers: [Keeper]) -> Int {
  claim every places: List<Place> {
    if @would_do(movers, places) { places.size >= result }
  }

  var wanted = if @has_lead { 0 } else { 1 }
  var last: Lock? = none
  for at, lock in locks {
    invariant last is none or (last else 0) <= at
    invariant every places: List<Place> {
      if @would_do(movers, places) { wanted <= places.count(it => is_spent(it, last, at)) }
    }

    leaving = movers.count(it => it.run.has(lock))
    if @keepers[lock - 1] - leaving >= max_keepers_per_lock { last = none }
    if @qualified[lock - 1] > leaving { continue }
    if last is some(lower) and can_be_worked_together(lower, lock) { continue }
    wanted += 1
    last = lock
  }

  wanted
}

// ## The words of the claims

pub spec fn Board.stands_for(self, lineup: Lineup) -> Bool {
  @has_lead == lineup.is_led()
    and @is_lead_free == (lineup.lead_count() == 0)
    and every lock: Lock { @agrees_at(lineup, lock) }
}

pub spec fn Board.agrees_at(self, lineup: Lineup, lock: Int) -> Bool {
  @keepers[lock - 1] == lineup.crew.keeper_count(lock)
    and @qualified[lock - 1] == lineup.qualified_count(lock)
}

pub spec fn Board.has_moved_at(self, before: Board, mover: Keeper, to: Place, lock: Int) -> Bool {
  change = Int(to.keeps(lock)) - Int(mover.run.has(lock))
  @keepers[lock - 1] == before.keepers[lock - 1] + change
    and @qualified[lock - 1] == before.qualified[lock - 1] + change
}

// With the movers gone, these places leave no gap, and none is at a lock that's still full.
pub spec fn Board.would_do(self, movers: [Keeper], places: [Place]) -> Bool {
  (@has_lead or places.any(it => it is :lead))
    and every lock: Lock { @would_do_at(movers, places, lock) }
}

pub spec fn Board.would_do_at(self, movers: [Keeper], places: [Place], lock: Lock) -> Bool {
  leaving = movers.count(it => it.run.has(lock))
  if places.any(it => it.keeps(lock)) {
    @keepers[lock - 1] - leaving < 2
  } else {
    @qualified[lock - 1] > leaving
  }
}

// This place can't keep the next lock that `least_places` counts, once it has got to lock `at`.
spec fn is_spent(place: Place, last: Lock?, at: Int) -> Bool {
  :keeper(run) = place else return true
  if last is some(lock) { run.first <= lock } else { run.last <= at }
}
