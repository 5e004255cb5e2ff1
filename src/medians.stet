// Returns the middle value, or the higher of the middle two. Unlike a mean, it isn't pulled along
// by the few cows, or the few days, that are out of the ordinary.
pub fn median(values: [Int]) -> Int {
  require not values.is_empty()

  claim values.has(result)
  claim 2 * values.count(value => value < result) <= values.size
  claim 2 * values.count(value => value <= result) > values.size

  values.sorted()[values.size / 2]
}

// The median reaches a limit exactly when at least half of the values do.
pub proof fn reaches(values: [Int], limit: Int) {
  require not values.is_empty()

  claim (median(values) >= limit) == (2 * values.count(value => value >= limit) >= values.size)

  counts_around(values, median(values), limit)
}

// If no value trails its counterpart by more than some amount, then nor does the median.
pub proof fn stays_within(values: [Int], others: [Int], amount: Int) {
  require not values.is_empty() and others.size == values.size

  claim if every i, value in values { value + amount >= others[i] } {
    median(values) + amount >= median(others)
  }

  reaches(others, median(others))
}

proof fn counts_around(values: [Int], middle: Int, limit: Int) {
  claim if middle >= limit {
    values.count(value => value >= limit) + values.count(value => value < middle) >= values.size
  }

  claim if middle < limit {
    values.count(value => value >= limit) + values.count(value => value <= middle) <= values.size
  }
}

expect median([4]) == 4
expect median([9, 1, 500]) == 9
expect median([3, 1, 4, 2]) == 3
