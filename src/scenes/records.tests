// Heats, matings and scans: keeping them, and what they do to the sorting list.
import tasks
import server/scenarios { move_clock, wait }
import /src/main { with_server }
import ./farm {
  change, collar_line, cut_power, expect_list, ill_today, in_heat, keep_milkers, keep_restless_cow,
  milking_soon, record_ago, send, Sent, sign_in, typed_time,
}

with scenarios

// ## Keeping records

const bad_time =
  "error write a time as 2027-03-01T05:30, and not in the hour when the clocks change"

// Returns the lines that come after her seven days.
fn shown_records(tag: Str) -> List<Text> {
  lines = send("farmer", "show {tag}").lines().map(line => "{line}")
  expect lines.last() == "end"
  lines[8..lines.size - 1]
}

test "a cow's records are shown oldest first, and stay hers through a collar's move and a restart" {
  with_server(() => {
    keep_milkers(10, (_, hour) => hour)
    expect send("farmer", "record 1 in-calf 2026-12-20T10:00")
      == "ok recorded 1 in-calf 2026-12-20T10:00"
    for kind in ["mated", "mated", "heat"] { change(["record 1 {kind} 2026-11-01T08:00"]) }

    expect send("farmer", "record 1 lame")
      == "error a record is heat, mated, in-calf or not-in-calf"
    expect send("farmer", "record 99 heat")
      == "error there's no such cow, so place her in a group first"
    expect send("farmer", "record 1 heat 2099-01-01T00:00") == "error that time hasn't come yet"
    expect send("farmer", "record 1 heat 2026-11-01T08:00 replace") == bad_time
    expect send("farmer", "strike 1 mated") == bad_time
    expect send("farmer", "strike 1 mated 2026-11-01T08:01") == "error there's no such record"
    expect send("farmer", "strike 99 mated 2026-11-01T08:00")
      .starts_with("error there's no such cow")

    change(["fit 1 2"])
    cut_power()
    expect shown_records("1")
      == ["heat 2026-11-01T08:00", "mated 2026-11-01T08:00", "in-calf 2026-12-20T10:00"]
    expect shown_records("2") == []

    expect send("farmer", "strike 1 heat 2026-11-01T08:00") == "ok struck 1 heat 2026-11-01T08:00"
    cut_power()
    expect shown_records("1") == ["mated 2026-11-01T08:00", "in-calf 2026-12-20T10:00"]
  })
}

test "a record is made now unless it has a time, and a cow who has left keeps and gets records" {
  with_server(() => {
    change(["place daisy milkers"])
    for _ in 0..2 {
      expect send("farmer", "record Daisy not-in-calf")
        == "ok recorded daisy not-in-calf 2027-03-01T22:00"
      wait(10s)
    }

    change(["remove daisy 2027-01-01T00:00 replace", "record daisy heat"])
    expect shown_records("daisy") == ["heat 2027-03-01T22:00", "not-in-calf 2027-03-01T22:00"]
    change(["strike daisy not-in-calf 2027-03-01T22:00"])
    expect shown_records("daisy") == ["heat 2027-03-01T22:00"]
  })
}

test "when four people enter a cow's records at once, all are kept and in order" {
  with_server(() => {
    change(["place 1 milkers"])
    kinds: List<Str> = ["heat", "mated", "not-in-calf", "in-calf"]
    for kind in kinds { sign_in(kind) }
    replies = simulate(only: [], () => tasks.map(kinds, kind => send(kind, "record 1 {kind}")))
    expect replies.all(reply => reply.starts_with("ok "))
    expect shown_records("1") == kinds.map(kind => "{kind} 2027-03-01T22:00")
  })
}

test "when three people strike one record at once, just one is told that it's struck" {
  with_server(() => {
    change(["place 1 milkers", "record 1 heat", "record 1 mated"])
    people: List<Str> = ["first", "second", "third"]
    for person in people { sign_in(person) }
    line = "strike 1 heat 2027-03-01T22:00"
    replies = simulate(only: [], () => tasks.map(people, person => send(person, line)))
    expect replies.count(reply => reply == "error there's no such record") == 2
    expect shown_records("1") == ["mated 2027-03-01T22:00"]
  })
}

// RULES.md gives this limit.
test "a record that was made in the hour that the clocks repeat can't be struck" {
  with_server(() => {
    change(["place 1 milkers"])
    move_clock(24h * 33 + 4h + 30m)
    expect send("farmer", "record 1 heat") == "ok recorded 1 heat 2027-04-04T02:30"
    expect send("farmer", "strike 1 heat 2027-04-04T02:30") == bad_time
  })
}

test "whatever fails, a record that got its ok is kept" {
  with_server(() => {
    change(["place 1 milkers"])
    line = "record 1 mated 2027-03-01T05:30"
    if not simulate(() => send("farmer", line)).starts_with("ok ") {
      sign_in("second try")
      expect send("second try", line).starts_with("ok ")
    }

    cut_power()
    expect shown_records("1") == ["mated 2027-03-01T05:30"]
  })
}

// ## On the list

const restless_today =
  "Restless from Mon 01 Mar 12:00, with no earlier episode seen: 3600 steps in 6 h (expected 900)."

const ready_today = "sort 1 (milkers): May be ready to breed. {restless_today}"

const in_calf = "Recorded in calf, so have her checked."

fn keep_sick_restless_cow() {
  keep_milkers(10, (cow, hour) => if cow == 1 and hour.hours_ago <= 24 {
    Sent { ..in_heat(hour, [10]), chewing: 10 }
  } else {
    hour
  })
}

test "a restless cow is sorted if she was mated one or two cycles before" {
  (ago, count, line): (Int, Int, Text) = each(
    (514, 1, "{ready_today} Mated 21 days before."),
    (430, 1, "{ready_today} Mated 18 days before."),
    (429, 0, "watch 1 (milkers): {restless_today} Mated 17 days before."),
    (1173, 1, "{ready_today} Mated 48 days before."),
    (1174, 0, "watch 1 (milkers): {restless_today}"),
  )
  with_server(milking_soon, () => {
    keep_restless_cow([10])
    record_ago(1, "mated", ago)
    expect_list("{count} of 10", [line])
  })
}

test "a cow with no collar is sorted for a heat that was seen in the last 24 hours" {
  ago = each(23, 24)
  with_server(milking_soon, () => {
    keep_milkers(10, (_, hour) => hour)
    change(["place 11 milkers"])
    record_ago(11, "heat", ago)
    unchecked = "{collar_line}: 11"
    if ago == 24 { return expect_list("0 of 11", [unchecked]) }
    expect_list("1 of 11", [
      "sort 11 (milkers): May be ready to breed. Seen in heat Sun 28 Feb 23:00.",
      unchecked,
    ])
  })
}

test "a seen heat goes by the minute, and doesn't list a cow who has left" {
  with_server(() => {
    for cow in 1..=2 {
      change(["place {cow} milkers", "record {cow} heat 2027-02-28T22:05"])
    }

    change(["remove 2"])
    expect send("farmer", "list").lines()[1..] == [
      "sort 1 (milkers): May be ready to breed. Seen in heat Sun 28 Feb 22:05.",
      "unchecked, too few hours from her collar: 1",
      "end",
    ]

    wait(5m)
    expect send("farmer", "list").starts_with("list at Mon 01 Mar 22:05: 0 of 1 cows to sort")
  })
}

// ## Already mated

test "a mating takes away the sentences of each sign that it answers, until it's struck" {
  with_server(() => {
    keep_restless_cow([10])
    for ago in [1018, 12] { record_ago(1, "heat", ago) }
    heading = "list at Mon 01 Mar 22:00: 1 of 10 cows to sort"
    line = "{ready_today} In heat 42 days before."
    expect send("farmer", "list") == "{heading}\n{line} Seen in heat Mon 01 Mar 10:00.\nend"

    record_ago(1, "mated", 11)
    expect send("farmer", "list") == "{heading}\n{line}\nend"

    record_ago(1, "mated", 10)
    expect send("farmer", "list")
      == "list at Mon 01 Mar 22:00: 0 of 10 cows to sort\nalready mated: 1\nend"

    change(["strike 1 mated {typed_time(10)}"])
    expect send("farmer", "list") == "{heading}\n{line}\nend"
  })
}

test "a cow who's restless 24 hours after her mating is listed again" {
  (ago, line): (Int, Str) = each(
    (28, "already mated: 1"),
    (
      29,
      "watch 1 (milkers): Restless from Sun 28 Feb 06:00, with no earlier episode seen: 7200 steps in 12 h (expected 1800).",
    ),
  )
  with_server(milking_soon, () => {
    keep_restless_cow([10, 40])
    record_ago(1, "mated", ago)
    expect_list("0 of 10", [line])
  })
}

test "cows who are already mated are named by number, just before the unchecked ones" {
  with_server(milking_soon, () => {
    keep_restless_cow([10])
    change(["place 11 milkers"])
    for cow in [11, 10, 9] { change(["record {cow} mated", "record {cow} heat"]) }
    expect_list("0 of 11", [
      "watch 1 (milkers): {restless_today}",
      "already mated: 9 10 11",
      "{collar_line}: 11",
    ])
  })
}

test "a sick cow is still sorted when she's already mated" {
  with_server(milking_soon, () => {
    keep_sick_restless_cow()
    record_ago(1, "mated", 2)
    expect_list("1 of 10", [ill_today, "already mated: 1"])
  })
}

// ## In calf

test "a cow in calf is watched and not sorted, until a later scan says that she isn't" {
  empty_ago: Int? = each(none, 100, 99)
  with_server(milking_soon, () => {
    keep_restless_cow([10, 514])
    record_ago(1, "in-calf", 100)
    if empty_ago is some(ago) { record_ago(1, "not-in-calf", ago) }
    again = "Restless from Mon 01 Mar 12:00, 21 days after the last time: 3600 steps in 6 h (expected 900)."
    if empty_ago == 99 {
      expect_list("1 of 10", ["sort 1 (milkers): May be ready to breed. {again}"])
    } else {
      expect_list("0 of 10", ["watch 1 (milkers): {again} {in_calf}"])
    }
  })
}

test "a sick cow in calf has her signs of heat on her sort line" {
  with_server(milking_soon, () => {
    keep_sick_restless_cow()
    record_ago(1, "in-calf", 100)
    record_ago(1, "heat", 2)
    expect_list("1 of 10", [
      "{ill_today} {restless_today} Seen in heat Mon 01 Mar 20:00. {in_calf}",
    ])
  })
}

test "being in calf is only mentioned with a sign of heat that's unanswered" {
  with_server(milking_soon, () => {
    keep_sick_restless_cow()
    record_ago(1, "mated", 2)
    for cow in 1..=3 { record_ago(cow, "in-calf", 1) }
    record_ago(2, "heat", 0)
    expect_list("1 of 10", [
      ill_today,
      "watch 2 (milkers): Seen in heat Mon 01 Mar 22:00. {in_calf}",
      "already mated: 1",
    ])
  })
}
