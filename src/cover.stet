// Whether a crew can help a boat all the way through, and who is wanted if it can't.
import ../share/flight { lock_count, locks, max_keepers_per_lock, runs, Lock, Run }
import ./crew { Crew }

pub data Cover {
  is_covered: Bool,
  has_lead: Bool,
  bare_locks: List<Lock>,  // those with no keeper
  wanted_runs: List<Run>,  // the fewest that new keepers could take to leave no lock bare
  people_needed: Int,      // if nobody who has signed up moves
}

// `State.rules` sees to it that whoever holds a place is qualified for it.
pub fn Cover.new(crew: Crew) -> Cover {
  spec is_led = any _, place in crew.places { place is :lead }
  claim result.is_covered == (is_led and every lock in 1..=lock_count { has_keeper(crew, lock) })
  claim result.has_lead == is_led
  claim every lock: Lock { result.bare_locks.has(lock) == (not has_keeper(crew, lock)) }

  has_lead = crew.places.any((_, place) => place is :lead)
  bare_locks = find_bare_locks(crew)
  full_locks = locks.filter(lock => crew.keeper_count(lock) >= max_keepers_per_lock)
  wanted_runs = fewest_runs(bare_locks, full_locks)
  Cover {
    is_covered: has_lead and bare_locks.is_empty(),
    has_lead,
    people_needed: wanted_runs.size + (if has_lead { 0 } else { 1 }),
    bare_locks,
    wanted_runs,
  }
}

spec fn has_keeper(crew: Crew, lock: Int) -> Bool {
  any _, place in crew.places { place is :keeper(run) and run.first <= lock <= run.last }
}

fn find_bare_locks(crew: Crew) -> List<Lock> {
  claim every lock: Lock { result.has(lock) == (not has_keeper(crew, lock)) }
  claim result.is_empty() == every lock in 1..=lock_count { has_keeper(crew, lock) }

  prove every lock in 1..=lock_count { locks[lock - 1] == lock and locks.has(lock) }
  locks.filter(lock => not crew.places.any((_, place) => place.keeps(lock)))
}

// Any part of a run is a run too, so it's best to reach as far as possible from the lowest bare
// lock. A run may cross a lock that has a keeper, but not one that's full.
fn fewest_runs(bare_locks: [Lock], full_locks: [Lock]) -> List<Run> {
  useful = runs.filter(run => bare_locks.has(run.last) and not full_locks.any(it => run.has(it)))
  var wanted = List<Run>()
  for lock in bare_locks {
    if wanted.any(run => run.has(lock)) { continue }
    wanted.push(useful.last_where(run => run.first == lock) else panic("a lock alone is a run"))
  }

  wanted
}
