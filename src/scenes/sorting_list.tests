// Who is sorted, watched or named as unchecked. records.tests and moves.tests have more.
import server/scenarios
import /src/hours
import /src/main { with_server }
import ./farm {
  change, collar_line, expect_list, group_line, in_heat, keep_milkers, milking_soon, routine_line,
  send, Sent, this_hour,
}

with scenarios

fn barely_chewing(hour: Sent, last_hours: Int) -> Sent {
  if hour.hours_ago <= last_hours { Sent { ..hour, chewing: 2 } } else { hour }
}

// ## Signs

test "the list gives the reason for each cow, and names those who weren't checked" {
  with_server(() => {
    expect send("farmer", "list") == "list at Mon 01 Mar 22:00: 0 of 0 cows to sort\nend"
    keep_milkers(6, (cow, hour) => match (cow, hour.hours_ago) {
      (6, _) | (_, 145..) => none
      (1, ..=24) => Sent { ..hour, grazing: 15, chewing: 10 }
      else => hour
    })

    expect send("farmer", "list").lines() == [
      "list at Mon 01 Mar 22:00: 1 of 6 cows to sort",
      "sort 1 (milkers): May be ill. Chewed 240 min (expected 480) and grazed 360 min (expected 480) in 24 h of the day to Mon 01 Mar 22:00.",
      "unchecked, too few hours from her collar: 6",
      "end",
    ]

    // Her collar's next wearer doesn't inherit her illness.
    change(["fit 1 6"])
    expect send("farmer", "list").lines()[1..3].map(line => line.first_bytes(9))
      == ["sort 1 (m", "unchecked"]
  })
}

test "a cow in heat is sorted after the sick ones, and one out of her cycle is only mentioned" {
  with_server(() => {
    keep_milkers(6, (cow, hour) => match cow {
      _ if hour.hours_ago > 24 * 24 => none
      1 => in_heat(hour, [8, 8 + 21 * 24], steps: 900)
      2 => in_heat(hour, [8], steps: 900)
      3 if hour.hours_ago <= 24 => Sent { ..hour, chewing: 10 }
      else => hour
    })

    lines = send("farmer", "list").lines().map(line => "{line}")
    expect lines[0].ends_with("2 of 6 cows to sort") and lines[1].starts_with("sort 3 ")
    expect lines[2..] == [
      "sort 1 (milkers): May be ready to breed. Restless from Mon 01 Mar 14:00, 21 days after the last time: 5400 steps in 6 h (expected 900).",
      "watch 2 (milkers): Restless from Mon 01 Mar 14:00, with no earlier episode seen: 5400 steps in 6 h (expected 900).",
      "end",
    ]
  })
}

type SignAgo = Int where 4 <= it <= 24
type CycleDays = Int where 18 <= it <= 24
type SickChewing = u8 where it <= 14
type HeatSteps = u16 where it >= 300
type HoursSince = Int where 0 <= it <= 30

// Cow 1 is sick, cow 2 is in heat, and cow 6's collar drops every second hour. The hours since the
// signs are either still on everyone's collars, or were spent on a walk.
test "from their uploads, a sick cow and one in heat get their lines before milking" (
  chewing: SickChewing,
  steps: HeatSteps,
  heat_ago: SignAgo,
  cycle: CycleDays,
  since: HoursSince,
  has_walked: Bool,
) {
  with_server(milking_soon, () => {
    keep_milkers(6, (cow, hour) => {
      ago = hour.hours_ago - since
      if ago <= 0 {
        return if has_walked { Sent { ..hour, steps: 2000 } } else { none }
      }

      is_in_heat = [heat_ago, heat_ago + 24 * cycle].any(start => start - 4 < ago <= start)
      match cow {
        1 if ago <= 24 => Sent { ..hour, chewing }
        2 if is_in_heat => Sent { ..hour, steps }
        6 if ago % 2 == 0 => none
        else => hour
      }
    })

    day_end = hours.describe(this_hour - since)
    heat_start = hours.describe(this_hour - since - heat_ago)
    var lines: List<Text> = [
      "sort 1 (milkers): May be ill. Chewed {24 * Int(chewing)} min (expected 480) and grazed 480 min (expected 480) in 24 h of the day to {day_end}.",
      "sort 2 (milkers): May be ready to breed. Restless from {heat_start}, {cycle} days after the last time: {4 * Int(steps)} steps in 4 h (expected 600).",
    ]

    // A walk's hours can't be compared, and cow 6 has few to spare.
    if has_walked and since >= 2 {
      lines.push("{group_line}: {if since > 12 { "1 2 3 4 5 6" } else { "6" }}")
    }

    expect_list("2 of 6", lines.map(line => line[..]))
  })
}

// ## Too few hours to compare

test "a sick cow who was put in a group of her own 20 hours ago is named as unchecked" {
  with_server(milking_soon, () => {
    keep_milkers(10, (cow, hour) => if cow == 1 { barely_chewing(hour, 26) } else { hour })
    change(["place 1 lame 2027-03-01T02:00"])
    expect_list("0 of 10", ["{group_line}: 1"])
  })
}

test "a cow is named as unchecked after 13 hours on her own" {
  with_server(milking_soon, () => {
    keep_milkers(10, (_, hour) => hour)
    change(["place 1 lame 2027-03-01T09:00"])
    expect_list("0 of 10", ["{group_line}: 1"])
  })
}

test "a cow isn't named after 12 hours on her own" {
  with_server(milking_soon, () => {
    keep_milkers(10, (_, hour) => hour)
    change(["place 1 lame 2027-03-01T10:00"])
    expect_list("0 of 10", [])
  })
}

test "a cow is sorted for a sign from before her move, and is named as unchecked too" {
  with_server(milking_soon, () => {
    keep_milkers(10, (cow, hour) => if cow == 1 { barely_chewing(hour, 46) } else { hour })
    change(["place 1 lame 2027-03-01T02:00"])
    expect_list("1 of 10", [
      "sort 1 (lame): May be ill. Chewed 48 min (expected 480) and grazed 480 min (expected 480) in 24 h of the day to Mon 01 Mar 02:00.",
      "{group_line}: 1",
    ])
  })
}

test "when one collar in a group of five goes silent, the other four cows are named" {
  with_server(milking_soon, () => {
    keep_milkers(5, (cow, hour) => match cow {
      1 => barely_chewing(hour, 20)
      5 if hour.hours_ago <= 20 => none
      else => hour
    })

    expect_list("0 of 5", ["{group_line}: 1 2 3 4"])
  })
}

test "nobody is named when the last 20 hours are still on every collar" {
  with_server(milking_soon, () => {
    keep_milkers(10, (_, hour) => if hour.hours_ago <= 20 { none } else { hour })
    expect_list("0 of 10", [])
  })
}

test "a cow on her own whose collar has gone silent is named once, for her collar" {
  with_server(milking_soon, () => {
    keep_milkers(10, (cow, hour) => if cow == 1 and hour.hours_ago <= 31 { none } else { hour })
    change(["place 1 lame 2027-02-27T10:00"])
    expect_list("0 of 10", ["{collar_line}: 1"])
  })
}

test "a cow who falls ill in a collar's first days is named while it learns, and is then cleared" {
  hours_heard = each(120, 144)
  with_server(milking_soon, () => {
    keep_milkers(10, (cow, hour) => match (cow, hour.hours_ago) {
      (1, ago) if ago > hours_heard => none
      (1, ..=96) => Sent { ..hour, chewing: 5 }
      else => hour
    })

    if hours_heard == 144 { return expect_list("0 of 10", []) }
    expect_list("0 of 10", ["unchecked, still learning her habits: 1"])
  })
}

test "cows with no collars are named in lower case, with the shorter tags first" {
  with_server(milking_soon, () => {
    keep_milkers(10, (_, hour) => hour)
    for tag in ["B2", "007", "a1", "11"] { change(["place {tag} milkers 2027-01-29T22:00"]) }
    expect_list("0 of 14", ["{collar_line}: 11 a1 b2 007"])
  })
}

// ## A group that's off its routine

test "a cow who chewed two hours less is named if her group was on a steep paddock for 12 hours" {
  (chewing, steep_hours) = each((16, 24), (21, 12), (21, 11))
  with_server(milking_soon, () => {
    keep_milkers(10, (cow, hour) => Sent {
      ..hour,
      steps: if hour.hours_ago <= steep_hours { 300 } else { 150 },
      chewing: if cow != 1 { 20 } else if hour.hours_ago <= 24 { u8(chewing) } else { 26 },
    })

    expect_list("0 of 10", if steep_hours >= 12 { ["{routine_line}: 1"] } else { [] })
  })
}

test "a sick cow is named when she pulls down the middle of a small mob that's off its routine" {
  usual: List<u8> = [20, 14, 16, 24, 26]
  with_server(milking_soon, () => {
    keep_milkers(5, (cow, hour) => if hour.hours_ago <= 24 {
      Sent { ..hour, steps: 300, chewing: if cow == 1 { 12 } else { usual[cow - 1] } }
    } else {
      Sent { ..hour, chewing: usual[cow - 1] }
    })

    expect_list("0 of 5", ["{routine_line}: 1"])
  })
}

test "when most of a group barely chew, those cows are named" {
  with_server(milking_soon, () => {
    keep_milkers(10, (cow, hour) => if cow <= 6 { barely_chewing(hour, 24) } else { hour })
    expect_list("0 of 10", ["{routine_line}: 1 2 3 4 5 6"])
  })
}

test "a keen chewer isn't sorted for only keeping up when her whole group rests and chews more" {
  with_server(milking_soon, () => {
    keep_milkers(10, (cow, hour) => if hour.hours_ago <= 12 {
      Sent { ..hour, steps: 20, grazing: 10, chewing: 45 }
    } else {
      Sent { ..hour, chewing: if cow == 1 { 35 } else { 20 } }
    })

    expect_list("0 of 10", [])
  })
}

test "when most of a group go quiet, those who take their usual steps are called restless" {
  with_server(milking_soon, () => {
    keep_milkers(10, (cow, hour) => Sent {
      ..hour,
      steps: if cow <= 6 and hour.hours_ago <= 24 { 100 } else { 300 },
    })

    reason = "Restless from Sun 28 Feb 22:00, with no earlier episode seen: 7200 steps in 24 h (expected 2400)."
    lines = [7, 8, 9, 10].map(cow => "watch {cow} (milkers): {reason}")
    expect_list("0 of 10", lines.map(line => line[..]))
  })
}
