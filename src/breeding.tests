import ./records { Record }

const now = Moment.epoch() + 10h

// It begins at the epoch, which the records' times count from.
const restless = Restlessness {
  since: 0,
  last_hour: 5,
  hours: 6,
  steps: 3600,
  expected_steps: 900,
  days_since_last: none,
}

fn records_of(entries: [(Kind, Duration)]) -> Records {
  var records = Records()
  for (kind, time) in entries { records.add(Record { kind, moment: Moment.epoch() + time }) }
  records
}

fn restless_with(entries: [(Kind, Duration)]) -> Signs { signs(restless, records_of(entries), now) }

test "she may be ready 18 to 24 or 36 to 48 days after a record, to the nearest day" {
  kind: Kind = each(:heat, :mated)
  for (days, is_ready) in [
    (17, false),
    (18, true),
    (24, true),
    (25, false),
    (35, false),
    (36, true),
    (48, true),
  ] {
    for gap in [24h * days - 12h, 24h * days + 12h - 1m] {
      found = restless_with([(kind, -gap)])
      expect found.last_time == LastTime { kind, days_before: days }
      expect found.may_be_ready() == is_ready
    }
  }

  expect restless_with([(kind, -24h * 48 - 12h)]) == restless_with([])
}

test "the days count from her latest heat or mating that's over 48 hours before the episode" {
  earlier = (Kind.mated, -24h * 21)
  expect restless_with([earlier, (:heat, -48h)]).last_time?.days_before == 21
  expect restless_with([earlier, (:heat, -48h - 1m)]).last_time?.days_before == 2
  expect restless_with([earlier, (:not_in_calf, -100h)]).last_time?.days_before == 21
  expect restless_with([earlier, (:heat, -24h * 21)]).last_time?.kind == :mated
}

test "her last episode still counts, whatever the days since a record" {
  again = Restlessness { ..restless, days_since_last: 21 }
  expect signs(again, records_of([(:heat, -24h * 10)]), now).may_be_ready()
}

expect not signs(none, records_of([(:mated, -24h * 21)]), now).may_be_ready()

test "her latest heat is a sign until it's 24 hours old" {
  records = records_of([(:heat, -1h), (:heat, 30m)])
  found = signs(none, records, Moment.epoch() + 24h + 30m - 1ms)
  expect found.seen == Moment.epoch() + 30m and found.may_be_ready()
  expect not signs(none, records, Moment.epoch() + 24h + 30m).has_unanswered()
}

test "a heat isn't lost when the clock is set back" {
  expect signs(none, records_of([(:heat, 11h)]), now).may_be_ready()
}

test "a mating answers an episode that had begun, unless she's restless 24 hours after it" {
  (mated, is_answered) = each((-1m, false), (0m, true), (6h, true), (9h, true))
  found = restless_with([(:mated, -24h * 21), (:mated, mated)])
  expect found.is_already_mated == is_answered
  expect found.has_unanswered() != is_answered and found.may_be_ready() != is_answered

  long = Restlessness { ..restless, last_hour: 30 }
  expect signs(long, records_of([(:mated, 6h + 1m)]), now + 24h).is_already_mated
  expect signs(long, records_of([(:mated, 6h)]), now + 24h).episode == long
}

test "a mating answers a heat of the same minute, but not a later one" {
  expect signs(none, records_of([(:mated, 1h), (:heat, 1h)]), now).is_already_mated

  found = restless_with([(:mated, -24h * 21), (:mated, 1h), (:heat, 1h + 1m)])
  expect found.episode is none and found.last_time is none
  expect found.may_be_ready() and not found.is_already_mated
}

expect not signs(none, records_of([(:mated, 1h)]), now).is_already_mated

test "she's in calf until a later mating or scan says otherwise, and a heat doesn't" {
  scan = (Kind.in_calf, -100h)
  for kind in Kind.all {
    for time in [-101h, -100h] { expect restless_with([scan, (kind, time)]).is_in_calf }
    expect restless_with([scan, (kind, -99h)]).is_in_calf == (kind is :heat | :in_calf)
  }
}

test "no sign makes a cow in calf ready to breed, and none is dropped for that" {
  again = Restlessness { ..restless, days_since_last: 21 }
  found = signs(again, records_of([(:mated, -24h * 42), (:in_calf, -100h), (:heat, 1h)]), now)
  expect not found.may_be_ready()
  expect found.episode == again and found.last_time?.days_before == 42 and found.seen is not none
}

test "she may be carrying until a scan that's later in the order finds her empty, heat or not" {
  kind: Kind = each(:mated, :in_calf)
  entries = [(kind, -24h * 900), (Kind.heat, -24h * 800)]
  expect may_be_carrying(records_of(entries))
  for (gap, is_carrying) in [(-1m, true), (0m, kind is :in_calf), (1m, false)] {
    expect may_be_carrying(records_of(entries + [(:not_in_calf, -24h * 900 + gap)])) == is_carrying
  }
}
