// These tests, and those in scenes/, run the real main on a simulated network, disk and clock. Each
// begins just after 22:00 on Monday 1 March 2027, by the farm's clock.
import server/scenarios { checkpoint, send_sigterm, start, write_bytes }
import ./hours
import ./scenes/farm {
  change, collar_line, expect_list, expect_vet, farm_key, group_line, in_heat, keep_milkers,
  milking_soon, ready_again, record_ago, routine_line, send, Sent, sign_in, this_hour, token,
}

with scenarios

// Starts the server, and signs in on the connection that's named "farmer".
pub fn with_server(flags: [Str] = [], scenario: fn()) {
  settings: List<Str> = [
    "--listen=127.0.0.1:8090",
    "--collars=127.0.0.1:8091",
    "TOKENS=aroha:aroha-has-a-long-token",
    "COLLAR_KEY=the-key-in-every-collar",
  ]
  scenarios.run(main, settings: settings + flags, () => {
    sign_in("farmer")
    scenario()
  })
}

test "the list gives the reason for each cow, and names those who weren't checked" {
  with_server(() => {
    expect send("farmer", "list") == "list at Mon 01 Mar 22:00: 0 of 0 cows to sort\nend"
    keep_milkers(6, (cow, hour) => match (cow, hour.hours_ago) {
      (6, _) | (_, 145..) => none
      (1, ..=24) => Sent { ..hour, grazing: 15, chewing: 10 }
      else => hour
    })

    expect send("farmer", "list").lines() == [
      "list at Mon 01 Mar 22:00: 1 of 6 cows to sort",
      "sort 1 (milkers): May be ill. Chewed 240 min (expected 480) and grazed 360 min (expected 480) in 24 h of the day to Mon 01 Mar 22:00.",
      "unchecked, too few hours from her collar: 6",
      "end",
    ]

    // Her collar's next wearer doesn't inherit her illness.
    change(["fit 1 6"])
    expect send("farmer", "list").lines()[1..3].map(line => line.first_bytes(9))
      == ["sort 1 (m", "unchecked"]
  })
}

test "a cow in heat is sorted after the sick ones, and one out of her cycle is only mentioned" {
  with_server(() => {
    keep_milkers(6, (cow, hour) => match cow {
      _ if hour.hours_ago > 24 * 24 => none
      1 => in_heat(hour, [8, 8 + 21 * 24], steps: 900)
      2 => in_heat(hour, [8], steps: 900)
      3 if hour.hours_ago <= 24 => Sent { ..hour, chewing: 10 }
      else => hour
    })

    lines = send("farmer", "list").lines().map(line => "{line}")
    expect lines[0].ends_with("2 of 6 cows to sort") and lines[1].starts_with("sort 3 ")
    expect lines[2..] == [
      "sort 1 (milkers): May be ready to breed. Restless from Mon 01 Mar 14:00, 21 days after the last time: 5400 steps in 6 h (expected 900).",
      "watch 2 (milkers): Restless from Mon 01 Mar 14:00, with no earlier episode seen: 5400 steps in 6 h (expected 900).",
      "end",
    ]
  })
}

fn barely_chewing(hour: Sent, last_hours: Int) -> Sent {
  if hour.hours_ago <= last_hours { Sent { ..hour, chewing: 2 } } else { hour }
}

test "a sick cow who was put in a group of her own 20 hours ago is named as unchecked" {
  with_server(milking_soon, () => {
    keep_milkers(10, (cow, hour) => if cow == 1 { barely_chewing(hour, 26) } else { hour })
    change(["place 1 lame 2027-03-01T02:00"])
    expect_list("0 of 10", ["{group_line}: 1"])
  })
}

test "a cow is named as unchecked after 13 hours on her own" {
  with_server(milking_soon, () => {
    keep_milkers(10, (_, hour) => hour)
    change(["place 1 lame 2027-03-01T09:00"])
    expect_list("0 of 10", ["{group_line}: 1"])
  })
}

test "a cow isn't named after 12 hours on her own" {
  with_server(milking_soon, () => {
    keep_milkers(10, (_, hour) => hour)
    change(["place 1 lame 2027-03-01T10:00"])
    expect_list("0 of 10", [])
  })
}

test "a cow is sorted for a sign from before her move, and is named as unchecked too" {
  with_server(milking_soon, () => {
    keep_milkers(10, (cow, hour) => if cow == 1 { barely_chewing(hour, 46) } else { hour })
    change(["place 1 lame 2027-03-01T02:00"])
    expect_list("1 of 10", [
      "sort 1 (lame): May be ill. Chewed 48 min (expected 480) and grazed 480 min (expected 480) in 24 h of the day to Mon 01 Mar 02:00.",
      "{group_line}: 1",
    ])
  })
}

test "when one collar in a group of five goes silent, the other four cows are named" {
  with_server(milking_soon, () => {
    keep_milkers(5, (cow, hour) => match cow {
      1 => barely_chewing(hour, 20)
      5 if hour.hours_ago <= 20 => none
      else => hour
    })

    expect_list("0 of 5", ["{group_line}: 1 2 3 4"])
  })
}

test "nobody is named when the last 20 hours are still on every collar" {
  with_server(milking_soon, () => {
    keep_milkers(10, (_, hour) => if hour.hours_ago <= 20 { none } else { hour })
    expect_list("0 of 10", [])
  })
}

test "a cow on her own whose collar has gone silent is named once, for her collar" {
  with_server(milking_soon, () => {
    keep_milkers(10, (cow, hour) => if cow == 1 and hour.hours_ago <= 31 { none } else { hour })
    change(["place 1 lame 2027-02-27T10:00"])
    expect_list("0 of 10", ["{collar_line}: 1"])
  })
}

test "nobody is sorted or named when the whole group has just walked for six hours" {
  with_server(milking_soon, () => {
    keep_milkers(10, (_, hour) => if hour.hours_ago <= 6 {
      Sent { ..hour, steps: 2000, grazing: 0, chewing: 0 }
    } else {
      hour
    })

    expect_list("0 of 10", [])
  })
}

test "a slow walk through the hours in which a cow chews most doesn't make her ill" {
  steps: u16 = each(300, 900, 1000)
  with_server(milking_soon, () => {
    keep_milkers(10, (cow, hour) => if hour.hours_ago <= 8 {
      Sent { ..hour, steps, grazing: 10, chewing: 0 }
    } else if cow == 1 and (hour.hours_ago - 1) % 24 < 8 {
      Sent { ..hour, chewing: 35 }
    } else {
      hour
    })

    expect_list("0 of 10", [])
  })
}

test "two slow walks three weeks apart don't make a short-legged cow ready to breed" {
  with_server(milking_soon, () => {
    keep_milkers(10, (cow, hour) => {
      steps: u16 = if hour.hours_ago is 1..=4 | 505..=508 { 900 } else { 50 }
      Sent { ..hour, steps: if cow == 1 { steps * 22 / 10 } else { steps } }
    })

    expect_list("0 of 10", [])
  })
}

test "two slow walks through the hours in which a cow lies down don't make her ready to breed" {
  with_server(milking_soon, () => {
    keep_milkers(10, (cow, hour) => {
      steps: u16 = if hour.hours_ago is 1..=4 | 505..=508 { 700 } else { 400 }
      if cow != 1 { return Sent { ..hour, steps } }
      is_lying = steps == 400 and (hour.hours_ago - 1) % 24 < 4
      Sent { ..hour, steps: if is_lying { 30 } else { steps * 13 / 10 } }
    })

    expect_list("0 of 10", [])
  })
}

test "a cow who chewed two hours less is named if her group was on a steep paddock for 12 hours" {
  (chewing, steep_hours) = each((16, 24), (21, 12), (21, 11))
  with_server(milking_soon, () => {
    keep_milkers(10, (cow, hour) => Sent {
      ..hour,
      steps: if hour.hours_ago <= steep_hours { 300 } else { 150 },
      chewing: if cow != 1 { 20 } else if hour.hours_ago <= 24 { u8(chewing) } else { 26 },
    })

    expect_list("0 of 10", if steep_hours >= 12 { ["{routine_line}: 1"] } else { [] })
  })
}

test "a sick cow is named when she pulls down the middle of a small mob that's off its routine" {
  usual: List<u8> = [20, 14, 16, 24, 26]
  with_server(milking_soon, () => {
    keep_milkers(5, (cow, hour) => if hour.hours_ago <= 24 {
      Sent { ..hour, steps: 300, chewing: if cow == 1 { 12 } else { usual[cow - 1] } }
    } else {
      Sent { ..hour, chewing: usual[cow - 1] }
    })

    expect_list("0 of 5", ["{routine_line}: 1"])
  })
}

test "when most of a group barely chew, those cows are named" {
  with_server(milking_soon, () => {
    keep_milkers(10, (cow, hour) => if cow <= 6 { barely_chewing(hour, 24) } else { hour })
    expect_list("0 of 10", ["{routine_line}: 1 2 3 4 5 6"])
  })
}

test "a cow who chews more than her usual isn't sorted when a daily walk stops" {
  with_server(milking_soon, () => {
    keep_milkers(10, (cow, hour) => match hour.hours_ago {
      145.. => none
      ..=8 if cow == 1 => Sent { ..hour, chewing: 5 }
      25.. if (hour.hours_ago - 1) % 24 < 8 => Sent { ..hour, steps: 900, grazing: 10, chewing: 0 }
      else => hour
    })

    expect_list("0 of 10", [])
  })
}

test "a keen chewer isn't sorted for only keeping up when her whole group rests and chews more" {
  with_server(milking_soon, () => {
    keep_milkers(10, (cow, hour) => if hour.hours_ago <= 12 {
      Sent { ..hour, steps: 20, grazing: 10, chewing: 45 }
    } else {
      Sent { ..hour, chewing: if cow == 1 { 35 } else { 20 } }
    })

    expect_list("0 of 10", [])
  })
}

type SignAgo = Int where 4 <= it <= 24
type CycleDays = Int where 18 <= it <= 24
type SickChewing = u8 where it <= 14
type HeatSteps = u16 where it >= 300
type HoursSince = Int where 0 <= it <= 30

// Cow 1 is sick, cow 2 is in heat, and cow 6's collar drops every second hour. The hours since the
// signs are either still on everyone's collars, or were spent on a walk.
test "from their uploads, a sick cow and one in heat get their lines before milking" (
  chewing: SickChewing,
  steps: HeatSteps,
  heat_ago: SignAgo,
  cycle: CycleDays,
  since: HoursSince,
  has_walked: Bool,
) {
  with_server(milking_soon, () => {
    keep_milkers(6, (cow, hour) => {
      ago = hour.hours_ago - since
      if ago <= 0 {
        return if has_walked { Sent { ..hour, steps: 2000 } } else { none }
      }

      is_in_heat = [heat_ago, heat_ago + 24 * cycle].any(start => start - 4 < ago <= start)
      match cow {
        1 if ago <= 24 => Sent { ..hour, chewing }
        2 if is_in_heat => Sent { ..hour, steps }
        6 if ago % 2 == 0 => none
        else => hour
      }
    })

    day_end = hours.describe(this_hour - since)
    heat_start = hours.describe(this_hour - since - heat_ago)
    var lines: List<Text> = [
      "sort 1 (milkers): May be ill. Chewed {24 * Int(chewing)} min (expected 480) and grazed 480 min (expected 480) in 24 h of the day to {day_end}.",
      "sort 2 (milkers): May be ready to breed. Restless from {heat_start}, {cycle} days after the last time: {4 * Int(steps)} steps in 4 h (expected 600).",
    ]

    // A walk's hours can't be compared, and cow 6 has few to spare.
    if has_walked and since >= 2 {
      lines.push("{group_line}: {if since > 12 { "1 2 3 4 5 6" } else { "6" }}")
    }

    expect_list("2 of 6", lines.map(line => line[..]))
  })
}

// Cow 1 takes 1.3 times the others' steps. They were walked for six hours of each of these days
// ago, and she takes `heat_steps` in the same hours of today and of the day three weeks ago.
fn keep_walked_herd(first_day: Int, last_day: Int, walk_steps: u16, heat_steps: u16) {
  keep_milkers(10, (cow, hour) => {
    day = (hour.hours_ago - 1) / 24
    is_walked = last_day <= day <= first_day and (hour.hours_ago - 1) % 24 < 6
    steps = if is_walked { walk_steps } else { hour.steps }
    usual = Sent { ..hour, steps: if cow == 1 { steps * 13 / 10 } else { steps } }
    if cow == 1 and not is_walked { in_heat(usual, [6, 510], heat_steps) } else { usual }
  })
}

test "a heat is found on both lists after her group's daily walks have stopped" {
  is_in_heat = each(true, false)
  with_server(milking_soon, () => {
    keep_walked_herd(19, 2, 700, heat_steps: if is_in_heat { 600 } else { 195 })
    if is_in_heat {
      expect_vet("9 of 10", ["no heat: 2 3 4 5 6 7 8 9 10"])
      expect_list("1 of 10", [
        "sort 1 (milkers): {ready_again}: 3600 steps in 6 h (expected 1170).",
      ])
    } else {
      expect_vet("10 of 10", ["no heat: 1 2 3 4 5 6 7 8 9 10"])
      expect_list("0 of 10", [])
    }
  })
}

test "a heat is found on the first day without a walk in a month" {
  walk_steps: u16 = each(700, 2000)
  with_server(milking_soon, () => {
    keep_walked_herd(29, 1, walk_steps, heat_steps: 600)
    expect_vet("9 of 10", ["no heat: 2 3 4 5 6 7 8 9 10"])
    record_ago(1, "mated", 510)
    expect_list("1 of 10", [
      "sort 1 (milkers): May be ready to breed. Restless from Mon 01 Mar 16:00, with no earlier episode seen: 3600 steps in 6 h (expected 1170). Mated 21 days before.",
    ])
  })
}

test "nothing is run for a client without a right token" {
  with_server(() => {
    for (first_line, expected) in [
      ("token a-guess-that-is-long-enough", "error wrong token\n"),
      ("place 12 dry", "error begin with `token` and your token\n"),
    ] {
      reply = write_bytes(first_line, "{first_line}\nplace 12 dry\n", 1s)
      expect reply.bytes() == expected and reply.is_closed()
    }
  })
}

fn told_to_stranger(connection: Str, first_line: Str) -> Text {
  reply = write_bytes(connection, "{first_line}\nshow 1\nremove 1\n", 1s)
  expect reply.is_closed()
  reply.bytes().utf8_lossy()
}

test "a stranger is told the same whatever the herd, and changes nothing" {
  with_server(() => {
    guesses = ["token {token[1..]}", "token {token}x", "token {farm_key}", "token aroha", "token"]
    lines =
      ["list", "vet", "follow", "show 1", "remove 1", "fit 1 2"].map(line => "{line}") + guesses
    before = lines.map(line => told_to_stranger("early {line}", line))
    keep_milkers(6, (cow, hour) => if cow == 1 and hour.hours_ago <= 48 { hour } else { none })
    shown = send("farmer", "show 1")

    expect lines.map(line => told_to_stranger("late {line}", line)) == before
    expect before.all(reply => reply.starts_with("error ") and reply.lines().size == 1)
    expect send("farmer", "show 1") == shown
  })
}

test "it doesn't start without a collar key, or without tokens" {
  secret: Str = each("TOKENS=aroha:aroha-has-a-long-token", "COLLAR_KEY=the-key-in-every-collar")
  scenarios.run(main, autostart: false, settings: [secret], () => {
    since = checkpoint()
    start(["--listen=127.0.0.1:8090", "--collars=127.0.0.1:8091"])
    expect since.exit_codes() == [2]
  })
}

test "a line that isn't a command closes the connection" {
  with_server(() => {
    reply = write_bytes("farmer", "moo\nplace 12 dry\n", 1s)
    expect reply.bytes() == "error that isn't a command\n" and reply.is_closed()
  })
}

test "a follower's half-typed line doesn't hold up a shutdown for long" {
  with_server(() => {
    expect send("farmer", "follow").starts_with("ok")
    expect write_bytes("farmer", "sho", 1s).bytes().is_empty()
    since = checkpoint()
    send_sigterm()
    expect since.exit_codes() == [0] and checkpoint().at - since.at < 4000
  })
}

test "a shutdown doesn't wait for an idle client, or for a follower" {
  with_server(() => {
    sign_in("follower")
    expect send("follower", "follow").starts_with("ok")
    since = checkpoint()
    send_sigterm()
    expect since.exit_codes() == [0] and checkpoint().at - since.at < 1000
  })
}
