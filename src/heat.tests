fn hour_of(own: u16, expected: Int, group: Int) -> Pace { Pace { own, group, expected } }

// A month in which only these hours were restless.
fn found(restless: [Int], recent: Hour = 0) -> Restlessness? {
  month = List.filled_by(720, i => some(hour_of(if restless.has(i) { 900 } else { 300 }, 300, 300)))
  restlessness(month, 0, recent)
}

fn burst_at(hour: Hour) -> List<Int> { List.filled_by(4, i => hour + i) }

test "a restless hour has twice the expected steps, and 150 more than those and than her group's" {
  expect is_restless(hour_of(600, 300, 300)) and not is_restless(hour_of(599, 300, 300))
  expect is_restless(hour_of(200, 50, 20)) and not is_restless(hour_of(199, 50, 20))
  expect is_restless(hour_of(450, 100, 300)) and not is_restless(hour_of(449, 100, 300))
}

test "an episode takes four restless hours within eight" {
  expect found([10, 11, 12]) is none
  expect found([10, 11, 12, 18]) is none
  expect found([1, 10, 11, 12, 17, 18]) == Restlessness {
    since: 10,
    last_hour: 18,
    hours: 5,
    steps: 4500,
    expected_steps: 1500,
    days_since_last: none,
  }
}

test "an episode is reported only while it's recent" {
  expect found(burst_at(10), recent: 13) is not none
  expect found(burst_at(10), recent: 14) is none
}

test "bursts within two days are one episode" {
  expect found(burst_at(10) + burst_at(61))?.since == 10
  expect found(burst_at(10) + burst_at(62))?.since == 62
}

test "about three weeks is 18 to 24 days between beginnings, to the nearest day" {
  for (gap, expected) in [(419, false), (420, true), (504, true), (587, true), (588, false)] {
    expect found(burst_at(10) + burst_at(10 + gap))?.is_on_cycle() == expected
  }
}

test "the three weeks count from her last episode" {
  expect found(burst_at(0) + burst_at(240) + burst_at(504))?.days_since_last == 11
}
