fn utc(text: Str) -> Moment { time.parse(text) else panic("a test has a bad time") }

test "milkings keep to the farm's clock when daylight saving ends" {
  expect next_after(twice_a_day, utc("2027-04-02T15:59:00Z")) == utc("2027-04-02T16:00:00Z")
  expect next_after(twice_a_day, utc("2027-04-02T16:00:00Z")) == utc("2027-04-03T02:00:00Z")
  expect next_after(twice_a_day, utc("2027-04-03T02:00:00Z")) == utc("2027-04-03T17:00:00Z")
}

test "a milking at any time of day comes round again, even when the clocks change" (
  clock_time: time.TimeOfDay,
) {
  var milking = utc(each("2027-04-01T00:00:00Z", "2027-09-23T00:00:00Z"))
  milking = next_after([clock_time], milking)
  for _ in 0..5 {
    next = next_after([clock_time], milking)
    expect 23h <= next - milking <= 25h
    milking = next
  }
}
