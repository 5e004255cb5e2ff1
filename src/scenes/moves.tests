// What both lists make of a cow who has changed groups.
import server/scenarios
import /src/main { with_server }
import ./farm {
  expect_list, expect_vet, ill_today, in_heat, keep_milkers, milking_soon, move_ago, move_line,
  ready_again, record_ago, regroup, Sent,
}

with scenarios

test "a move between groups that are alike makes no difference to either list" {
  with_server(milking_soon, () => {
    keep_milkers(20, (cow, hour) => match (cow, hour.hours_ago) {
      (1, ..=24) => Sent { ..hour, chewing: 10 }
      (2, _) => in_heat(hour, [6, 510])
      else => hour
    })

    regroup(11, 20, "heifers")
    for cow in 1..=3 { move_ago(cow, "heifers", 12) }
    expect_vet("19 of 20", ["no heat: 1 3 4 5 6 7 8 9 10 11 12 13 14 15 16 17 18 19 20"])
    expect_list("2 of 20", [
      ill_today.replace("milkers", "heifers"),
      "sort 2 (heifers): {ready_again}: 3600 steps in 6 h (expected 900).",
    ])
  })
}

// ## Chewing

// Cows 1 to 6 are heifers who chew for 20 minutes an hour, and cows 7 to 12 are milkers who chew
// for 26. Cow 1 joined the milkers 48 hours ago, and `her_chewing` takes how long ago an hour was.
fn move_a_heifer(her_chewing: fn(Int) -> u8) {
  keep_milkers(12, (cow, hour) => Sent {
    ..hour,
    chewing: if cow == 1 { her_chewing(hour.hours_ago) } else if cow <= 6 { 20 } else { 26 },
  })

  regroup(1, 6, "heifers")
  move_ago(1, "milkers", 48)
}

test "a cow who joins keener chewers isn't sorted for doing her usual" {
  with_server(milking_soon, () => {
    move_a_heifer(_ => 20)
    expect_list("0 of 12", [])
  })
}

test "a cow who joins keener chewers is sorted at 60 minutes under her usual, and not at 59" {
  last_hour: u8 = each(15, 16)
  with_server(milking_soon, () => {
    move_a_heifer(ago => if ago == 1 { last_hour } else if ago <= 12 { 15 } else { 20 })
    if last_hour == 16 { return expect_list("0 of 12", []) }
    expect_list("1 of 12", [
      "sort 1 (milkers): May be ill. Chewed 420 min (expected 624) and grazed 480 min (expected 480) in 24 h of the day to Mon 01 Mar 22:00.",
    ])
  })
}

test "a cow who has left keener chewers is sorted if her chewing halves, and not otherwise" {
  (moved, chewing) = each((48, 10), (336, 10), (48, 20))
  with_server(milking_soon, () => {
    keep_milkers(20, (cow, hour) => match cow {
      1 if hour.hours_ago <= 24 => Sent { ..hour, chewing: u8(chewing) }
      2 if hour.hours_ago <= moved => hour
      2..=10 => Sent { ..hour, chewing: 26 }
      else => hour
    })

    regroup(11, 20, "heifers")
    for cow in 1..=2 { move_ago(cow, "heifers", moved) }
    if chewing == 20 { return expect_list("0 of 20", []) }
    expect_list("1 of 20", [ill_today.replace("milkers", "heifers")])
  })
}

test "a cow who joins lighter chewers gets no line until she's two hours under them too" {
  chewing: u8 = each(11, 10)
  with_server(milking_soon, () => {
    keep_milkers(20, (cow, hour) => match (cow, hour.hours_ago) {
      (1, ..=24) => Sent { ..hour, chewing }
      (11.., _) => Sent { ..hour, chewing: 15 }
      else => hour
    })

    regroup(11, 20, "heifers")
    move_ago(1, "heifers", 120)
    if chewing == 11 { return expect_list("0 of 20", []) }
    expect_list("1 of 20", [
      "sort 1 (heifers): May be ill. Chewed 240 min (expected 360) and grazed 480 min (expected 480) in 24 h of the day to Mon 01 Mar 22:00.",
    ])
  })
}

test "a light chewer whose chewing halves in a new group is named as unchecked" {
  with_server(milking_soon, () => {
    keep_milkers(10, (cow, hour) => match (cow, hour.hours_ago) {
      (1, ..=24) => Sent { ..hour, chewing: 10 }
      (1, _) | (2..=5, ..=48) => hour
      else => Sent { ..hour, chewing: 26 }
    })

    for cow in 1..=5 { move_ago(cow, "older", 48) }
    expect_list("0 of 10", ["{move_line}: 1"])
  })
}

// ## Steps

// Cows 1 to 10 take 300 steps, and cows 11 to 15 are lame and take 100. Cow 1 joins those, and
// takes 1,200 in a heat from each of these hours ago.
fn move_to_lame(moved: Int, heats: [Int]) {
  keep_milkers(15, (cow, hour) => {
    usual = Sent { ..hour, steps: if cow <= 10 { 300 } else { 100 } }
    if cow == 1 { in_heat(usual, heats, steps: 1200) } else { usual }
  })

  regroup(11, 15, "lame")
  move_ago(1, "lame", moved)
}

test "a cow's usual steps aren't a heat in a quieter mob, though she's unchecked at first" {
  (moved, unchecked): (Int, List<Str>) =
    each((12, ["{move_line}: 1"]), (68, ["{move_line}: 1"]), (69, []))
  with_server(milking_soon, () => {
    move_to_lame(moved, [])
    others = "2 3 4 5 6 7 8 9 10 11 12 13 14 15"
    if unchecked.is_empty() {
      expect_vet("15 of 15", ["no heat: 1 {others}"])
    } else {
      expect_vet("14 of 15", ["no heat: {others}", unchecked[0]])
    }

    if each(false, true) { record_ago(1, "mated", 516) }
    expect_list("0 of 15", unchecked)
  })
}

test "a cow who kept her own pace in a quieter mob is sorted when she really is in heat" {
  moved = each(12, 120, 336, 480)
  with_server(milking_soon, () => {
    move_to_lame(moved, [6, 510])
    expect_list("1 of 15", ["sort 1 (lame): {ready_again}: 7200 steps in 6 h (expected 1800)."])
  })
}

// ## A shared walk in her new group

// Cows 1 and 11 to 20 are on the hill, where they take 400 steps, until cow 1 joins the milkers.
// Those have just been walked for some hours. `her` takes the hour that her group had.
fn move_off_hill(moved: Int, walk_hours: Int, her: fn(Sent) -> Sent) {
  keep_milkers(20, (cow, hour) => {
    group = if cow > 10 or (cow == 1 and hour.hours_ago > moved) {
      Sent { ..hour, steps: 400 }
    } else if hour.hours_ago <= walk_hours {
      Sent { ..hour, steps: 500, grazing: 10, chewing: 10 }
    } else {
      hour
    }

    if cow == 1 { her(group) } else { group }
  })

  regroup(1, 1, "hill")
  regroup(11, 20, "hill")
  move_ago(1, "milkers", moved)
}

test "a shared walk doesn't make a cow ill who came from a group that walks further" {
  moved = each(12, 72, 336)
  with_server(milking_soon, () => {
    move_off_hill(moved, 8, hour => if hour.hours_ago > 8 and (hour.hours_ago - 1) % 24 < 8 {
      Sent { ..hour, chewing: 35 }
    } else {
      hour
    })

    expect_list("0 of 20", [])
  })
}

test "a shared walk gives no line to a short-legged cow who came from a group that walks further" {
  moved = each(12, 72, 336)
  with_server(milking_soon, () => {
    move_off_hill(moved, 4, hour => Sent {
      ..hour,
      steps: match hour.hours_ago {
        ..=4 => 650
        else => if (hour.hours_ago - 1) % 24 < 4 { 50 } else { hour.steps * 16 / 10 }
      },
    })

    record_ago(1, "mated", 508)
    expect_list("0 of 20", [])
  })
}

// ## Many cows at once

test "cows aren't restless for their usual steps when more of a quieter mob join them" {
  with_server(milking_soon, () => {
    keep_milkers(11, (cow, hour) => Sent { ..hour, steps: if cow <= 5 { 300 } else { 100 } })
    regroup(6, 11, "lame")
    for cow in 6..=11 { move_ago(cow, "milkers", 12) }
    record_ago(1, "mated", 516)
    expect_list("0 of 11", [])
  })
}
