// The steps that show that no burst of restless hours is missed, and that none is made up.
part of heat

spec fn is_rising(restless: [RestlessHour]) -> Bool {
  every i in 0..restless.size {
    every j in i..restless.size { restless[i].hour <= restless[j].hour }
  }
}

// Each item is a restless hour, and as many came before it as its place in the list says.
spec fn lists_restless(found: [RestlessHour], paces: [Pace?], first_hour: Hour) -> Bool {
  found.size == restless_count(paces) and every k in 0..found.size {
    0 <= found[k].hour - first_hour < paces.size
      and restless_count(paces[..found[k].hour - first_hour]) == k
      and was_restless(paces[found[k].hour - first_hour])
  }
}

// A burst in her hours is four neighbors in the list of restless ones.
proof fn burst_is_listed(found: [RestlessHour], paces: [Pace?], first_hour: Hour, index: Int) {
  require lists_restless(found, paces, first_hour) and ends_burst(paces, index)

  spec k = restless_count(paces[..index])
  claim 3 <= k < found.size
  claim found[k].hour == first_hour + index and found[k - 3].hour > first_hour + index - 8
}

spec fn ends_listed_burst(found: [RestlessHour], hour: Int) -> Bool {
  any k in 3..found.size { found[k].hour == hour and hour - found[k - 3].hour < 8 }
}

proof fn restless_are_marked(truth: [Pace?], marks: [Bool], from: Int, to: Int) {
  require 0 <= from <= to <= truth.size and marks.size == truth.size
  require every i in from..to { marks[i] or not was_restless(truth[i]) }

  claim restless_count(truth[..to]) - restless_count(truth[..from])
    <= marks[from..to].count(it => it)

  if from < to { restless_are_marked(truth, marks, from, to - 1) }
}
