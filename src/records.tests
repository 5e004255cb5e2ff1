type Minute = Int where 0 <= it <= 3

// The model is a grid with a box to tick for each kind in each minute.
test "records are the ticked boxes of a grid, in its order, however they were entered" (
  entries: List<(Kind, Minute, Bool)>,
) {
  words: List<Str> = ["heat", "mated", "not-in-calf", "in-calf"]
  var records = Records(), ticked = [[false; 4]; 4]
  for (kind, minute, is_struck) in entries {
    record = Record { kind, moment: Moment.epoch() + 1m * minute }
    column = words.find(kind.word) else panic("there are four kinds")
    if not is_struck {
      records.add(record)
    } else if ticked[minute][column] {
      records.strike(record)
    } else {
      expect records.strike(record) fails :unknown_record
    }

    ticked[minute][column] = not is_struck
  }

  var expected = List<Text>()
  for minute, row in ticked {
    for column, is_ticked in row {
      if is_ticked { expected.push("{words[column]} {60 * minute}") }
    }
  }

  expect records.oldest_first.map(it => "{it.kind.word} {it.moment.seconds()}") == expected
}
