// Who is named for the vet.
import tasks
import server/scenarios { move_clock }
import /src/main { with_server }
import ./farm {
  change, collar_line, expect_list, expect_vet, group_line, keep_milkers, keep_restless_cow,
  milking_soon, record_ago, send, Sent, sign_in, typed_time, upload,
}

with scenarios

test "cows with no heat are named for the vet, which changes no list and isn't sent to a follower" {
  with_server(milking_soon, () => {
    expect_vet("0 of 0", [])
    keep_milkers(10, (_, hour) => hour)
    expect send("farmer", "list") == "list at Mon 01 Mar 22:00: 0 of 10 cows to sort\nend"
    expect_vet("10 of 10", ["no heat: 1 2 3 4 5 6 7 8 9 10"])
    expect_list("0 of 10", [])
  })
}

test "an episode keeps a cow from the vet if one of its hours began in the last 600" {
  with_server(() => {
    keep_milkers(10, (cow, hour) => match (cow, hour.hours_ago) {
      (1, 5..=10) | (2, 600..=605) | (3, 601..=606) | (4, 98..=100) => Sent { ..hour, steps: 600 }
      else => hour
    })

    expect_vet("8 of 10", ["no heat: 3 4 5 6 7 8 9 10"])
  })
}

test "a heat stays with the cow who had it when her collar moves" {
  with_server(() => {
    keep_restless_cow([100])
    change(["fit 1 2 {typed_time(50)}", "fit 2 1 {typed_time(50)}"])
    expect_vet("9 of 10", ["no heat: 2 3 4 5 6 7 8 9 10"])
  })
}

test "a walk that her group shared is no heat, and leaves her checked for the vet" {
  steps: u16 = each(600, 2000)
  with_server(() => {
    keep_milkers(5, (_, hour) => if hour.hours_ago is 101..=112 {
      Sent { ..hour, steps }
    } else {
      hour
    })

    expect_vet("5 of 5", ["no heat: 1 2 3 4 5"])
  })
}

test "a cow who has left isn't counted for the vet, and an empty line is left out" {
  with_server(() => {
    keep_milkers(10, (_, hour) => hour)
    for cow in 1..=9 { record_ago(cow, "heat", 100) }
    change(["remove 10"])
    expect_vet("0 of 9", [])
  })
}

test "the vet's 25 days run from the start of an hour until now" {
  with_server(() => {
    keep_milkers(5, (_, hour) => hour)
    record_ago(1, "heat", 600)
    move_clock(59m)
    change(["record 2 heat"])
    expect send("farmer", "vet").lines()[1] == "no heat: 3 4 5"
    move_clock(1m)
    expect send("farmer", "vet").lines()[1] == "no heat: 1 3 4 5"
    move_clock(-2m)
    expect send("farmer", "vet").lines()[1] == "no heat: 2 3 4 5"
  })
}

// ## Her records

test "a heat that was recorded in the last 600 hours keeps a cow from the vet, until it's struck" {
  with_server(() => {
    keep_milkers(10, (_, hour) => hour)
    record_ago(1, "heat", 600)
    record_ago(2, "heat", 601)
    change(["record 3 heat"])
    expect_vet("8 of 10", ["no heat: 2 4 5 6 7 8 9 10"])
    change(["strike 1 heat {typed_time(600)}"])
    expect_vet("9 of 10", ["no heat: 1 2 4 5 6 7 8 9 10"])
  })
}

test "a cow who was mated or scanned in calf isn't named for the vet, until she's found empty" {
  with_server(() => {
    keep_milkers(10, (_, hour) => hour)
    for cow in [1, 3] { record_ago(cow, "mated", 1000) }
    record_ago(2, "in-calf", 1000)
    record_ago(2, "heat", 900)
    record_ago(4, "mated", 500)
    for cow in [3, 4] { record_ago(cow, "not-in-calf", 100) }
    expect_vet("7 of 10", ["no heat: 3 5 6 7 8 9 10"])
  })
}

test "when people ask for the vet's list as a cow is mated, each list is from before or after" {
  with_server(() => {
    for cow in 1..=2 { change(["place {cow} milkers"]) }
    before = send("farmer", "vet")
    lines: List<Str> = ["vet", "record 1 mated", "vet"]
    for person in 0..3 { sign_in("person {person}") }
    replies = simulate(only: [], () => tasks.map_index(3, i => send("person {i}", lines[i])))
    expect_vet("0 of 2", ["{collar_line}: 2"])
    after = send("farmer", "vet")
    for reply in [replies[0], replies[2]] { expect reply == before or reply == after }
  })
}

// ## Who is named as unchecked

test "a cow with no collar is unchecked for the vet, unless her records settle it" {
  with_server(() => {
    for cow in 1..=3 { change(["place {cow} milkers"]) }
    record_ago(2, "heat", 100)
    record_ago(3, "in-calf", 1000)
    expect_vet("0 of 3", ["{collar_line}: 1"])
  })
}

test "a cow is unchecked for the vet just if her unheard hours could have held a heat" {
  with_server(() => {
    keep_milkers(10, (cow, hour) => match (cow, hour.hours_ago) {
      (1, 100..=103) | (2, 200..=202) | (3, 300) | (4, 600..) | (5, 601..) | (6, 400..=450) => none
      (7, 500 | 502 | 504 | 507) | (8, 500 | 502 | 504 | 508) => none
      (3, 301..=303) | (6, 5..=10) => Sent { ..hour, steps: 600 }
      else => hour
    })

    expect_vet("5 of 10", ["no heat: 2 5 8 9 10", "{collar_line}: 1 3 4 7"])
  })
}

test "the vet's list waits for the hours that are still on a cow's collar" {
  with_server(() => {
    keep_milkers(10, (cow, hour) => match (cow, hour.hours_ago) {
      (1, ..=3) | (2 | 3, ..=4) | (4, ..=30) | (5, ..=31) => none
      else => hour
    })

    waiting = "unchecked, waiting for her latest hours"
    expect_vet("6 of 10", ["no heat: 1 6 7 8 9 10", "{waiting}: 2 3 4", "{collar_line}: 5"])

    for (collar, steps) in [(2, 150), (3, 600)] {
      latest = List.filled_by(4, i => Sent { hours_ago: i + 1, steps: u16(steps) })
      expect upload(u32(collar), latest) == [0, 0, 0, 0]
    }

    expect_vet("7 of 10", ["no heat: 1 2 6 7 8 9 10", "{waiting}: 4", "{collar_line}: 5"])
  })
}

test "a cow is unchecked for the vet after 13 hours on her own, and not after 12" {
  with_server(() => {
    keep_milkers(7, (_, hour) => hour)
    change(["place 1 lame {typed_time(313)}", "place 2 lame {typed_time(312)}"])
    for cow in 1..=2 { change(["place {cow} milkers {typed_time(300)}"]) }
    expect_vet("6 of 7", ["no heat: 2 3 4 5 6 7", "{group_line}: 1"])
  })
}
