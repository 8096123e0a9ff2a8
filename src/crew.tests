import ./fixtures { crew_of, keeping }

fn saturday() -> Crew {
  crew_of([
    ("lee", :lead),
    ("mo", keeping(3, 5)),
    ("tia", :trainee("mo")),
    ("max", keeping(5, 6)),
    ("tom", :trainee("max")),
  ])
}

test "a place that's full is refused, and the volunteer keeps the one that they had" {
  var crew = saturday()
  crew.take_place("ann", keeping(1, 2))
  before = copy crew
  expect crew.take_place("ann", :lead) fails Obstacle.lead_taken
  expect crew.take_place("ann", keeping(4, 6)) fails Obstacle.lock_full(5)
  expect crew.take_place("ann", :trainee("mo")) fails Obstacle.mentor_busy
  expect crew.take_place("ann", :trainee(each("lee", "ann", "nobody"))) fails Obstacle.mentor_absent
  expect crew == before
}

test "a mentor can move within a full lock's reach, and their trainee goes along" {
  var crew = saturday()
  crew.take_place("mo", keeping(5, 5))
  expect crew.places.get("mo") == keeping(5, 5) and crew.trainee_of("mo") == "tia"
}

test "when a mentor withdraws, their trainee waits and everyone else stays put" {
  var crew = saturday()
  crew.withdraw("mo")
  expect crew == crew_of([
    ("lee", :lead), ("tia", :waiting), ("max", keeping(5, 6)), ("tom", :trainee("max")),
  ])
}

test "a mentor who takes the lead leaves their trainee waiting" {
  var crew = saturday()
  crew.withdraw("lee")
  crew.take_place("mo", :lead)
  expect crew.places.get("tia") is some(:waiting)
}

test "a crew isn't sound with two leads, three at a lock, two trainees together or one alone" {
  var crew = saturday()
  expect crew.is_sound()
  crew.places["ann"] = each(Place.lead, keeping(5, 5), Place.trainee("mo"), Place.trainee("lee"))
  expect not crew.is_sound()
}
