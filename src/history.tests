test "the hour of a change belongs to neither side, unless the change is on the hour" {
  var history = History<Int> {}
  history.change(1, hours.start_of(10))
  history.change(2, hours.start_of(12) + 20m)
  history.change(3, hours.start_of(14))
  expect List.filled_by(6, i => history.at(9 + i)) == [none, 1, 1, none, 2, 3]
  expect history.current() == 3
}

test "a backdated change replaces what was recorded after it" {
  var history = History<Int> {}
  history.change(1, hours.start_of(10))
  history.change(2, hours.start_of(20))
  history.change(3, hours.start_of(15))
  expect [14, 15, 20].map(hour => history.at(hour)) == [1, 3, 3]
}
