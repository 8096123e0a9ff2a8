// The Tansy Hill Flight: its locks, the walks between them, and the runs that one keeper can work.

pub const lock_count = 9
pub const max_keepers_per_lock = 2
pub const max_run_locks = 3
pub const max_run_minutes = 6

// Locks are numbered from the bottom of the hill.
pub type Lock = Int where 1 <= it <= lock_count, "There's no such lock on this flight."

pub const locks: List<Lock> = [1, 2, 3, 4, 5, 6, 7, 8, 9]

pub table lock_name(lock: Lock) -> Str {
  1    => "Wharf"
  2    => "Tanyard"
  3    => "Orchard"
  4    => "Kettle"
  5    => "Teapot"
  6    => "Smithy"
  7    => "Lonely"
  8    => "Curlew"
  else => "Summit"
}

// How long it takes to walk up the towpath to a lock, from the first one.
table minutes_from_bottom(lock: Lock) -> Int {
  1    => 0
  2    => 6
  3    => 14
  4    => 16
  5    => 17
  6    => 19
  7    => 28
  8    => 32
  else => 35
}

pub fn walk_minutes(lower: Lock, upper: Lock) -> Int {
  minutes_from_bottom(upper) - minutes_from_bottom(lower)
}

pub fn can_be_worked_together(first: Lock, last: Lock) -> Bool {
  first <= last and last - first < max_run_locks and walk_minutes(first, last) <= max_run_minutes
}

// One lock, or a few neighbours that are close enough for one keeper.
pub data Run { first: Lock, last: Lock }
  where can_be_worked_together(first, last), "A run is at most three locks and six minutes' walk."

pub fn Run.has(self, lock: Int) -> Bool {
  claim result == (lock >= @first and lock <= @last)

  @first <= lock <= @last
}

pub fn Run.locks(self) -> List<Lock> { locks.filter(lock => @has(lock)) }
pub fn Run.minutes(self) -> Int { walk_minutes(@first, @last) }

// Every run that there is, from the bottom up, and the shorter first.
pub const runs: List<Run> = list_runs()

fn list_runs() -> List<Run> {
  var found = List<Run>()
  for first in locks {
    for last in locks {
      if can_be_worked_together(first, last) { found.push(Run { first, last }) }
    }
  }

  found
}

pub proof fn is_listed(run: Run) { claim runs.has(run) }
