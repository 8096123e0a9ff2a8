test "locks are named in stretches" {
  expect "{locks_name([7])}" == "lock 7"
  expect "{locks_name([3, 5])}" == "locks 3 and 5"
  expect "{locks_name([1, 2, 4, 7, 8, 9], is_capitalised: true)}" == "Locks 1–2, 4 and 7–9"
  expect run_label(Run { first: 7, last: 7 }) == "Lock 7"
}

test "each kind of place has its name" {
  places: [Place] = [:lead, :keeper(Run { first: 3, last: 5 }), :trainee("mo"), :waiting]
  expect places.map(it => "{place_name(it, mentor: "Mo")}")
    == ["the lead", "locks 3–5", "training with Mo", "the waiting list"]
}

test "a line can end between stretches or in someone's name, but not inside a run" {
  expect locks_name([3], is_capitalised: true).unbroken() == "Lock\u{a0}3"
  expect locks_name([1, 2, 7, 8]).unbroken() == "locks\u{a0}1–\u{2060}2 and 7–\u{2060}8"
  expect place_name(:trainee("jock"), mentor: "Jock Hall–Lee").unbroken()
    == "training with Jock Hall–Lee"
}
