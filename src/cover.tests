import ../share/wording { run_label }
import ./crew
import ./fixtures { crew_of, keeping }

fn full_crew() -> Crew {
  crew_of([
    ("lee", :lead),
    ("ann", keeping(1, 2)),
    ("bo", keeping(3, 5)),
    ("cy", keeping(6, 6)),
    ("di", keeping(7, 8)),
    ("ed", keeping(9, 9)),
  ])
}

test "six people can cover the flight, and any of them is missed" {
  var crew = full_crew()
  expect Cover(crew).is_covered and Cover(crew).people_needed == 0
  crew.withdraw(each("lee", "ann", "bo", "cy", "di", "ed"))
  expect not Cover(crew).is_covered and Cover(crew).people_needed == 1
}

test "six people by the café leave the flight unworkable" {
  cover = Cover(crew_of([
    ("lee", :lead),
    ("ann", keeping(3, 4)),
    ("bo", keeping(4, 4)),
    ("cy", keeping(5, 5)),
    ("di", keeping(5, 6)),
    ("ed", keeping(6, 6)),
  ]))
  expect not cover.is_covered and cover.bare_locks == [1, 2, 7, 8, 9]
  expect cover.wanted_runs.map(run => run_label(run)) == ["Locks 1–2", "Locks 7–8", "Lock 9"]
}

test "a trainee doesn't cover a lock" {
  var crew = full_crew()
  crew.take_place("tia", :trainee("ed"))
  crew.withdraw("ed")
  expect Cover(crew).bare_locks == [9]
}

test "one keeper can close two gaps across a kept lock, but not across a full one" {
  var crew = full_crew()
  crew.take_place("bo", keeping(4, 4))
  expect Cover(crew).wanted_runs == [Run { first: 3, last: 5 }]
  crew.take_place("flo", keeping(4, 4))
  expect Cover(crew).wanted_runs.map(run => run_label(run)) == ["Lock 3", "Lock 5"]
}

// Tries every run through the lowest bare lock.
fn fewest_by_search(bare_locks: [Lock], full_locks: [Lock]) -> Int {
  lowest = bare_locks.first() else return 0
  choices = runs.filter(run => run.has(lowest) and run.locks().all(it => not full_locks.has(it)))
  rests = choices.map(run => fewest_by_search(bare_locks.filter(it => not run.has(it)), full_locks))
  1 + (rests.min() else panic("a bare lock can be kept"))
}

test "however the keepers stand, the wanted runs are free, close every gap and are the fewest" {
  set_time_limit(120s)
  for pattern in 0..Int(3).pow(lock_count) {
    bare_locks = locks.filter(lock => pattern / Int(3).pow(lock - 1) % 3 == 0)
    full_locks = locks.filter(lock => pattern / Int(3).pow(lock - 1) % 3 == 2)
    wanted = fewest_runs(bare_locks, full_locks)
    expect bare_locks.all(lock => wanted.count(run => run.has(lock)) == 1)
    expect full_locks.all(lock => not wanted.any(run => run.has(lock)))
    expect wanted.size == fewest_by_search(bare_locks, full_locks)
  }
}
