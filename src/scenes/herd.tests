// Placing cows, fitting collars and showing a cow.
import tasks
import server/scenarios { set_disk_fault, wait }
import /src/main { with_server }
import ./farm {
  change, cut_power, group_line, keep_milkers, move_ago, send, Sent, sign_in, typed_time, upload,
  whereabouts,
}

with scenarios

test "a cow is placed in a group now, or at an earlier time" {
  with_server(() => {
    expect send("farmer", "place 12 Milkers") == "ok 12 is in milkers from Mon 01 Mar 22:00"
    expect send("farmer", "place 12 dry 2027-02-27T06:30 replace")
      == "ok 12 is in dry from Sat 27 Feb 06:30"
    expect send("farmer", "place 12 dry 2027-03-01T22:30") == "error that time hasn't come yet"
    expect send("farmer", "place 12 dry yesterday").starts_with("error write a time as")
    expect send("farmer", "place 1/2 dry").starts_with("error a tag or a group is")
  })
}

test "collars go on and come off, and cows leave" {
  with_server(() => {
    expect send("farmer", "fit 7 12") == "error there's no such cow, so place her in a group first"
    expect send("farmer", "unfit 7") == "error no cow has worn that collar"
    expect send("farmer", "place 12 dry").starts_with("ok")
    expect send("farmer", "fit 4294967296 12").starts_with("error a collar is a number")
    expect send("farmer", "fit 7 12 2027-02-27T06:30")
      == "ok collar 7 is on 12 from Sat 27 Feb 06:30"
    expect send("farmer", "unfit 7") == "ok collar 7 is off from Mon 01 Mar 22:00"
    expect send("farmer", "remove 12") == "ok 12 is off the farm from Mon 01 Mar 22:00"
  })
}

fn shown_today(tag: Str) -> Text { send("farmer", "show {tag}").lines()[7] }

test "a cow's days are shown with the hours that were heard, each counted once" {
  with_server(() => {
    change(["place 12 milkers 2027-02-01T00:00", "fit 7 12 2027-02-01T00:00"])
    for _ in 0..2 {
      expect upload(7, [1, 22, 23].map(hours_ago => Sent { hours_ago })) == [0, 0, 0]
    }

    expect send("farmer", "show 12") == """
      cow 12 is in milkers, with collar 7
      Tue 23 Feb: nothing heard
      Wed 24 Feb: nothing heard
      Thu 25 Feb: nothing heard
      Fri 26 Feb: nothing heard
      Sat 27 Feb: nothing heard
      Sun 28 Feb: 300 steps, 20 min grazing and 20 min chewing in 1 h heard
      Mon 01 Mar: 600 steps, 40 min grazing and 40 min chewing in 2 h heard
      end
      """
    expect send("farmer", "show 13").starts_with("error there's no such cow")
    change(["remove 12"])
    expect send("farmer", "show 12").starts_with("cow 12 has left, with no collar\n")
  })
}

test "a change that can't be saved isn't confirmed" {
  with_server(() => {
    set_disk_fault(:full)
    expect send("farmer", "place 12 dry") == "error the server's storage failed, so try again"
  })
}

// ## A collar that moves

test "readings from before a move stay with the first cow, whichever is heard of first" {
  with_server(() => {
    change(["place daisy milkers", "place bella milkers", "fit 7 daisy 2027-02-01T00:00"])
    sent = [
      Sent { hours_ago: 3, steps: 1 },    // 19:00, on Daisy
      Sent { hours_ago: 2, steps: 10 },   // 20:00, on both
      Sent { hours_ago: 1, steps: 100 },  // 21:00, on Bella
    ]

    (move_delay, upload_delay) = each((0s, 0s), (0s, 1s), (1s, 0s))
    _ = tasks.all(
      () => {
        wait(move_delay)
        change(["fit 7 bella 2027-03-01T20:20"])
      },
      () => {
        wait(upload_delay)
        expect upload(7, sent) == [0, 0, 0]
      },
    )

    expect shown_today("daisy")
      == "Mon 01 Mar: 1 steps, 20 min grazing and 20 min chewing in 1 h heard"
    expect shown_today("bella")
      == "Mon 01 Mar: 100 steps, 20 min grazing and 20 min chewing in 1 h heard"
  })
}

test "a cow keeps her hours up to the one in which her collar came off, even after a power cut" {
  ending: Str = each("unfit 7", "remove daisy", "fit 7 bella", "fit 8 daisy")
  with_server(() => {
    for cow in ["daisy", "bella"] { change(["place {cow} milkers 2027-02-01T00:00"]) }
    change(["fit 7 daisy 2027-02-01T00:00", "{ending} 2027-03-01T21:00"])
    cut_power()
    expect upload(7, [Sent { hours_ago: 2, steps: 1 }, Sent { hours_ago: 1, steps: 10 }]) == [0, 0]
    expect shown_today("daisy").starts_with("Mon 01 Mar: 1 steps")
  })
}

test "when three people fit one collar at once, its hours count for just one cow" {
  with_server(() => {
    cows: List<Str> = ["daisy", "bella", "clover"]
    for cow in cows {
      change(["place {cow} milkers"])
      sign_in(cow)
    }

    expect upload(7, [Sent { hours_ago: 1 }]) == [0]
    replies =
      simulate(only: [], () => tasks.map(cows, cow => send(cow, "fit 7 {cow} 2027-03-01T20:00")))
    expect replies.all(reply => reply.starts_with("ok "))
    expect cows.count(cow => shown_today(cow).ends_with("in 1 h heard")) == 1
  })
}

// ## Late entries and corrections

const undo_refusal =
  "error that would undo a later place or fit, so end the line with replace if you mean it"

// Returns what's between the list's heading and its `end`.
fn list_lines() -> List<Text> {
  lines = send("farmer", "list").lines().map(line => "{line}")
  expect lines[0].starts_with("list at ") and lines.last() == "end"
  lines[1..lines.size - 1]
}

test "a late entry doesn't wipe out a later place or fit, unless it ends with replace" {
  with_server(() => {
    keep_milkers(10, (_, hour) => hour)
    change(["fit 1 2 2027-02-27T22:00", "fit 1 2 2027-02-27T22:00"])
    expect send("farmer", "fit 1 1 2027-01-30T22:00") == undo_refusal
    for line in ["unfit 1", "fit 3 2", "remove 2"] {
      expect send("farmer", "{line} 2027-02-27T21:00") == undo_refusal
    }

    expect whereabouts("2") == "cow 2 is in milkers, with collar 1"
    expect whereabouts("3") == "cow 3 is in milkers, with collar 3"

    change(["place 2 lame 2027-02-27T21:00"])
    expect send("farmer", "place 2 milkers 2027-02-27T20:00") == undo_refusal

    change(["fit 1 1 2027-01-30T22:00 replace"])
    expect whereabouts("1") == "cow 1 is in milkers, with collar 1"
    expect whereabouts("2") == "cow 2 is in lame, with no collar"
  })
}

test "when an old fitting and a newer one are entered at once, the newer one stands" {
  with_server(() => {
    keep_milkers(6, (_, _) => none)
    lines: List<Str> = ["fit 7 1 2027-02-01T00:00", "fit 7 2 2027-02-27T00:00"]
    for line in lines { sign_in(line) }
    replies = simulate(only: [], () => tasks.map(lines, line => send(line, line)))
    expect replies[1].starts_with("ok ")
    expect whereabouts("2") == "cow 2 is in milkers, with collar 7"
    expect whereabouts("1")
      == "cow 1 is in milkers, with {if replies[0] == undo_refusal { "collar 1" } else { "no collar" }}"
  })
}

test "a collar's move can't be corrected to a later time until both cows are fitted as they were" {
  with_server(() => {
    keep_milkers(10, (cow, hour) => match (cow, hour.hours_ago) {
      (1, 11..=48) => Sent { ..hour, chewing: 5 }
      else => hour
    })

    change(["fit 1 2 {typed_time(48)}"])
    before = send("farmer", "list")
    expect send("farmer", "fit 1 2 {typed_time(10)} replace")
      == "error she has had that collar since earlier, so first fit both cows as they were, at the mistaken time"
    expect send("farmer", "list") == before

    for cow in 1..=2 { change(["fit {cow} {cow} {typed_time(48)} replace"]) }
    change(["fit 1 2 {typed_time(10)}"])
    lines = send("farmer", "list").lines().map(line => "{line}")
    expect lines.size == 3 and lines[0].ends_with("1 of 10 cows to sort")
    expect lines[1].starts_with("sort 1 (milkers): May be ill. Chewed 120 min (expected 480)")

    for ago in [10, 12] { change(["fit 1 2 {typed_time(ago)} replace"]) }
  })
}

test "correcting a place to a later time takes no effect until she's put back as she was" {
  with_server(() => {
    keep_milkers(10, (_, hour) => hour)
    move_ago(1, "pen", 48)
    expect list_lines() == ["{group_line}: 1"]

    change(["place 1 pen {typed_time(10)} replace"])
    expect list_lines() == ["{group_line}: 1"]

    change(["place 1 milkers {typed_time(48)} replace", "place 1 pen {typed_time(10)}"])
    expect list_lines() == []
  })
}

test "undoing a remove with place leaves her collar off until it's fitted again" {
  with_server(() => {
    keep_milkers(10, (cow, hour) => match (cow, hour.hours_ago) {
      (1, ..=20) => Sent { ..hour, chewing: 5 }
      else => hour
    })

    change(["remove 1 {typed_time(24)}", "place 1 milkers {typed_time(24)} replace"])
    expect whereabouts("1") == "cow 1 is in milkers, with no collar"
    expect list_lines() == []

    change(["fit 1 1 {typed_time(24)}"])
    expect list_lines() == [
      "sort 1 (milkers): May be ill. Chewed 180 min (expected 480) and grazed 480 min (expected 480) in 24 h of the day to Mon 01 Mar 22:00.",
    ]
  })
}
