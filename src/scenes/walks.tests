// A walk that her group shared neither lists a cow nor hides her heat.
import server/scenarios
import /src/main { with_server }
import ./farm {
  expect_list, expect_vet, in_heat, keep_milkers, milking_soon, ready_again, record_ago, Sent,
}

with scenarios

test "nobody is sorted or named when the whole group has just walked for six hours" {
  with_server(milking_soon, () => {
    keep_milkers(10, (_, hour) => if hour.hours_ago <= 6 {
      Sent { ..hour, steps: 2000, grazing: 0, chewing: 0 }
    } else {
      hour
    })

    expect_list("0 of 10", [])
  })
}

test "a slow walk through the hours in which a cow chews most doesn't make her ill" {
  steps: u16 = each(300, 900, 1000)
  with_server(milking_soon, () => {
    keep_milkers(10, (cow, hour) => if hour.hours_ago <= 8 {
      Sent { ..hour, steps, grazing: 10, chewing: 0 }
    } else if cow == 1 and (hour.hours_ago - 1) % 24 < 8 {
      Sent { ..hour, chewing: 35 }
    } else {
      hour
    })

    expect_list("0 of 10", [])
  })
}

test "two slow walks three weeks apart don't make a short-legged cow ready to breed" {
  with_server(milking_soon, () => {
    keep_milkers(10, (cow, hour) => {
      steps: u16 = if hour.hours_ago is 1..=4 | 505..=508 { 900 } else { 50 }
      Sent { ..hour, steps: if cow == 1 { steps * 22 / 10 } else { steps } }
    })

    expect_list("0 of 10", [])
  })
}

test "two slow walks through the hours in which a cow lies down don't make her ready to breed" {
  with_server(milking_soon, () => {
    keep_milkers(10, (cow, hour) => {
      steps: u16 = if hour.hours_ago is 1..=4 | 505..=508 { 700 } else { 400 }
      if cow != 1 { return Sent { ..hour, steps } }
      is_lying = steps == 400 and (hour.hours_ago - 1) % 24 < 4
      Sent { ..hour, steps: if is_lying { 30 } else { steps * 13 / 10 } }
    })

    expect_list("0 of 10", [])
  })
}

test "a brisk walk brings back a heat that's over" {
  has_walked = each(false, true)
  with_server(milking_soon, () => {
    keep_milkers(10, (cow, hour) => match (cow, hour.hours_ago) {
      (_, ..=8) if has_walked => Sent { ..hour, steps: 2000 }
      (1, _) => in_heat(hour, [36, 540])
      else => hour
    })

    if not has_walked { return expect_list("0 of 10", []) }
    expect_list("1 of 10", [
      "sort 1 (milkers): May be ready to breed. Restless from Sun 28 Feb 10:00, 21 days after the last time: 3600 steps in 6 h (expected 900).",
    ])
  })
}

// ## A daily walk that has stopped

test "a cow who chews more than her usual isn't sorted when a daily walk stops" {
  with_server(milking_soon, () => {
    keep_milkers(10, (cow, hour) => match hour.hours_ago {
      145.. => none
      ..=8 if cow == 1 => Sent { ..hour, chewing: 5 }
      25.. if (hour.hours_ago - 1) % 24 < 8 => Sent { ..hour, steps: 900, grazing: 10, chewing: 0 }
      else => hour
    })

    expect_list("0 of 10", [])
  })
}

// Cow 1 takes 1.3 times the others' steps. They were walked for six hours of each of these days
// ago, and she takes `heat_steps` in the same hours of today and of the day three weeks ago.
fn keep_walked_herd(first_day: Int, last_day: Int, walk_steps: u16, heat_steps: u16) {
  keep_milkers(10, (cow, hour) => {
    day = (hour.hours_ago - 1) / 24
    is_walked = last_day <= day <= first_day and (hour.hours_ago - 1) % 24 < 6
    steps = if is_walked { walk_steps } else { hour.steps }
    usual = Sent { ..hour, steps: if cow == 1 { steps * 13 / 10 } else { steps } }
    if cow == 1 and not is_walked { in_heat(usual, [6, 510], heat_steps) } else { usual }
  })
}

test "a heat is found on both lists after her group's daily walks have stopped" {
  is_in_heat = each(true, false)
  with_server(milking_soon, () => {
    keep_walked_herd(19, 2, 700, heat_steps: if is_in_heat { 600 } else { 195 })
    if is_in_heat {
      expect_vet("9 of 10", ["no heat: 2 3 4 5 6 7 8 9 10"])
      expect_list("1 of 10", [
        "sort 1 (milkers): {ready_again}: 3600 steps in 6 h (expected 1170).",
      ])
    } else {
      expect_vet("10 of 10", ["no heat: 1 2 3 4 5 6 7 8 9 10"])
      expect_list("0 of 10", [])
    }
  })
}

test "a heat is found on the first day without a walk in a month" {
  walk_steps: u16 = each(700, 2000)
  with_server(milking_soon, () => {
    keep_walked_herd(29, 1, walk_steps, heat_steps: 600)
    expect_vet("9 of 10", ["no heat: 2 3 4 5 6 7 8 9 10"])
    record_ago(1, "mated", 510)
    expect_list("1 of 10", [
      "sort 1 (milkers): May be ready to breed. Restless from Mon 01 Mar 16:00, with no earlier episode seen: 3600 steps in 6 h (expected 1170). Mated 21 days before.",
    ])
  })
}
