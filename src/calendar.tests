import ./fixtures { march }

fn moment(text: Str) -> Moment { time.parse(text) else panic("not a time") }

test "a shift ends at 5 pm, in winter and in summer" {
  expect timing(march(1), moment("2027-03-01T16:59:59Z")) is :open
  expect timing(march(1), moment("2027-03-01T17:00:00Z")) is :ended
  expect timing(march(28), moment("2027-03-28T15:59:59Z")) is :open
  expect timing(march(28), moment("2027-03-28T16:00:00Z")) is :ended
  expect end_of(march(1)) == moment("2027-03-01T17:00:00Z")
  expect end_of(march(28)) == moment("2027-03-28T16:00:00Z")
  expect today(moment("2027-03-28T23:00:00Z")) == march(29)
}

test "the fortnight moves on when a shift ends, and just its days are open" {
  (noon, evening) = (moment("2027-03-02T12:00:00Z"), moment("2027-03-02T18:00:00Z"))
  expect fortnight(noon) == march(2).through(march(15))
  expect fortnight(evening) == march(3).through(march(16))
  now = each(noon, evening)
  expect march(1).through(march(31)).filter(day => timing(day, now) is :open) == fortnight(now)
}
