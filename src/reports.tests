import ./cows { Tag }
import ./records { Records }

fn cow(tag: Tag, chewed: Int?, days_since_last: Int? = none) -> Findings {
  Findings {
    tag,
    group: "milkers",
    day_end: 0,
    low_chewing: chewed.map(minutes => LowChewing {
      hours: 20,
      chewed: minutes,
      expected_chewing: 450,
      grazed: 300,
      expected_grazing: 400,
    }),
    restlessness: days_since_last.map(days => Restlessness {
      since: 0,
      last_hour: 4,
      hours: 5,
      steps: 5000,
      expected_steps: 1000,
      days_since_last: days,
    }),
    blind_spot: none,
    records: Records(),
  }
}

test "the worst chewers come first, then the cows to breed by number, and each is named once" {
  herd = [
    cow("10", none, 21),
    cow("2", 300, 5),
    cow("30", 100),
    cow("4", none),
    cow("5", none, 5),
    cow("9", none, 21),
  ]
  lines = sorting_list(herd, Moment.epoch()).lines().map(line => "{line.cut('(').0.trim()}")
  expect lines[1..] == ["sort 30", "sort 2", "sort 9", "sort 10", "watch 5", "end"]
}

test "a cow with both signs has both reasons" {
  list = sorting_list([cow("1", 300, 21)], Moment.epoch())
  expect list.contains("May be ill.") and list.contains("May be ready to breed.")
}
