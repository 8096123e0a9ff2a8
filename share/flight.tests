import ./wording { run_label }

test "any lock can be kept by itself" {
  expect runs.filter(run => run.first == run.last).map(run => run.first) == locks
}

// Locks 1–2 are just six minutes apart, 7–9 are seven, and 3–6 are close but one too many.
test "a run is at most three locks and six minutes' walk" {
  longer = runs.filter(run => run.first < run.last).map(run => "{run_label(run)}: {run.minutes()}")
  expect longer == [
    "Locks 1–2: 6", "Locks 3–4: 2", "Locks 3–5: 3", "Locks 4–5: 1",
    "Locks 4–6: 3", "Locks 5–6: 2", "Locks 7–8: 4", "Locks 8–9: 3",
  ]
}

expect Run { first: 3, last: 5 }.locks() == [3, 4, 5]
