// Whether a crew can help a boat all the way through, and who is wanted if it can't.
import ../share/flight { lock_count, locks, max_keepers_per_lock, runs, Lock, Run }
import ./crew { Crew }

pub data Cover {
  is_covered: Bool,
  has_lead: Bool,
  bare_locks: List<Lock>,  // those with no keeper
  wanted_runs: List<Run>,  // the fewest that new keepers could take to leave no lock bare
  people_needed: Int,      // if nobody who has signed up moves
}

// This takes everyone in the crew to be qualified, so pass it `roster.counted_crew`.
pub fn Cover.new(crew: Crew) -> Cover {
  spec is_led = any _, place in crew.places { place is :lead }
  claim result.is_covered == (is_led and every lock in 1..=lock_count { has_keeper(crew, lock) })
  claim result.has_lead == is_led
  claim every lock: Lock { result.bare_locks.has(lock) == (not has_keeper(crew, lock)) }

  // Newcomers could take all of the wanted runs and leave no lock bare, and no fewer could.
  claim would_close_gaps(crew, result.wanted_runs) and are_apart(result.wanted_runs)
  claim every new_runs: List<Run> {
    if would_close_gaps(crew, new_runs) { new_runs.size >= result.wanted_runs.size }
  } by {
    no_fewer_would_do(crew, result.wanted_runs, new_runs)
  }

  claim result.people_needed == result.wanted_runs.size + (if is_led { 0 } else { 1 })
  claim (result.people_needed == 0) == result.is_covered

  has_lead = crew.places.any((_, place) => place is :lead)
  bare_locks = find_bare_locks(crew)
  wanted_runs = fewest_runs(bare_locks, find_full_locks(crew))
  prove if wanted_runs.size > 0 { bare_locks.has(wanted_runs[0].first) }
  prove if bare_locks.size > 0 {
    any run in wanted_runs { run.first <= bare_locks[0] }
  }

  Cover {
    is_covered: has_lead and bare_locks.is_empty(),
    has_lead,
    people_needed: wanted_runs.size + (if has_lead { 0 } else { 1 }),
    bare_locks,
    wanted_runs,
  }
}

fn find_bare_locks(crew: Crew) -> List<Lock> {
  claim every lock: Lock { result.has(lock) == (not has_keeper(crew, lock)) }
  claim result.is_empty() == every lock in 1..=lock_count { has_keeper(crew, lock) }
  claim go_uphill(result)

  prove every lock in 1..=lock_count { locks[lock - 1] == lock and locks.has(lock) }
  locks.filter(lock => not crew.places.any((_, place) => place.keeps(lock)))
}

fn find_full_locks(crew: Crew) -> List<Lock> {
  claim every lock: Lock { result.has(lock) == is_full(crew, lock) }

  prove every lock: Lock { (crew.keeper_count(lock) >= 2) == is_full(crew, lock) }
  locks.filter(lock => crew.keeper_count(lock) >= max_keepers_per_lock)
}

// Any part of a run is a run too, so it's best to reach as far as possible from the lowest bare
// lock. A run may cross a lock that has a keeper, but not one that's full.
pub fn fewest_runs(bare_locks: [Lock], full_locks: [Lock]) -> List<Run> {
  proved require go_uphill(bare_locks)
  claim are_apart(result)
  claim every run in result {
    bare_locks.has(run.first) and is_longest(run, bare_locks, full_locks)
  }

  claim every lock in bare_locks { is_in_one_of(result, lock) }

  var wanted = List<Run>()
  for at, lock in bare_locks {
    invariant every run in wanted {
      bare_locks[..at].has(run.first) and is_longest(run, bare_locks, full_locks)
    }

    if wanted.any(run => run.has(lock)) { continue }
    wanted.push(longest_run_from(lock, bare_locks, full_locks))
  }

  wanted
}

fn longest_run_from(lock: Lock, bare_locks: [Lock], full_locks: [Lock]) -> Run {
  claim result.first == lock and is_longest(result, bare_locks, full_locks)

  useful = runs.filter(run => {
    run.first == lock and bare_locks.has(run.last) and not full_locks.any(it => run.has(it))
  })

  // Any other run that gets from this lock to a bare one can be cut down to a useful one.
  prove every other: Run {
    every bare in bare_locks {
      if avoids(other, full_locks) and other.first <= lock <= bare <= other.last {
        any run in useful { run.last == bare }
      }
    }
  } by {
    flight.is_listed(Run { first: lock, last: bare })
  }

  copy (useful.max_by(run => run.last) else panic("a lock alone is a run"))
}

// ## The words of the claims

pub spec fn has_keeper(crew: Crew, lock: Int) -> Bool {
  any _, place in crew.places { place is :keeper(run) and run.first <= lock <= run.last }
}

spec fn is_full(crew: Crew, lock: Int) -> Bool {
  crew.places.count((_, place) => place is :keeper(run) and run.first <= lock <= run.last) >= 2
}

spec fn is_free(crew: Crew, run: Run) -> Bool {
  every lock: Lock {
    if run.first <= lock <= run.last { not is_full(crew, lock) }
  }
}

spec fn is_in_one_of(new_runs: [Run], lock: Int) -> Bool {
  any run in new_runs { run.first <= lock <= run.last }
}

spec fn would_close_gaps(crew: Crew, new_runs: [Run]) -> Bool {
  (every run in new_runs { is_free(crew, run) })
    and every lock in 1..=lock_count { has_keeper(crew, lock) or is_in_one_of(new_runs, lock) }
}

// So no newcomer takes the place that another was to have.
spec fn are_apart(new_runs: [Run]) -> Bool {
  every j in 0..new_runs.size {
    every i in 0..j { new_runs[i].last < new_runs[j].first }
  }
}

// ## Why the wanted runs are the fewest

spec fn go_uphill(some_locks: [Lock]) -> Bool {
  every j in 0..some_locks.size {
    every i in 0..j { some_locks[i] < some_locks[j] }
  }
}

spec fn avoids(run: Run, full_locks: [Lock]) -> Bool {
  every lock in full_locks { lock < run.first or run.last < lock }
}

// No other run that avoids the full locks gets from this one's first lock to a bare one beyond it.
spec fn is_longest(run: Run, bare_locks: [Lock], full_locks: [Lock]) -> Bool {
  avoids(run, full_locks) and every other: Run {
    every bare in bare_locks {
      if avoids(other, full_locks) and other.first <= run.first and bare <= other.last {
        bare <= run.last
      }
    }
  }
}

// Each wanted run begins at a bare lock, and no newcomer could keep two of those.
proof fn no_fewer_would_do(crew: Crew, wanted: [Run], new_runs: [Run]) {
  require would_close_gaps(crew, new_runs)
  require every run in wanted { not has_keeper(crew, run.first) }
  require every j in 0..wanted.size {
    every i in 0..j {
      every run in new_runs { wanted[i].first < run.first or run.last < wanted[j].first }
    }
  }

  claim new_runs.size >= wanted.size

  pigeonhole_in_range(wanted, it => keeper_for(new_runs, it.first), 0, new_runs.size)
}

spec fn keeper_for(new_runs: [Run], lock: Int) -> Int {
  new_runs.find_where(run => run.first <= lock <= run.last) else -1
}
