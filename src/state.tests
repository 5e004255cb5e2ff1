type TestCow = daisy | bella | clover
type TestCollar = u32 where it < 3
type HalfHours = Int where 0 <= it <= 12

type Step =
  | fit(TestCollar, TestCow, HalfHours)
  | unfit(TestCollar, HalfHours)
  | remove(TestCow, HalfHours)

fn at(half_hours: Int) -> Moment { Moment.epoch() + 30m * half_hours }

fn tag_of(cow: TestCow) -> Tag { Tag.of(cow.name) else panic("these names are tags") }

// The model is a grid of who wore what in each hour, and a step overwrites the end of it.
test "collars are on the cows that a plain grid says, and never on two at once" (
  steps: List<Step>,
) {
  var state = State {}, grid = List.filled(8, Map<TestCow, Collar>())
  for cow in TestCow.all { state.place(tag_of(cow), "milkers", at(0)) }

  for step in steps {
    match step {
      :fit(collar, cow, time) => {
        state.fit(collar, tag_of(cow), at(time))
        for hour in time / 2..8 {
          grid[hour].retain((wearer, worn) => wearer != cow and worn != collar)
          if 2 * hour >= time { grid[hour][cow] = collar }
        }
      }
      :unfit(collar, time) => {
        state.unfit(collar, at(time)) catch :unknown_collar {}
        for hour in time / 2..8 { grid[hour].retain((_, worn) => worn != collar) }
      }
      :remove(cow, time) => {
        state.remove(tag_of(cow), at(time))
        for hour in time / 2..8 { grid[hour].retain((wearer, _) => wearer != cow) }
      }
    }

    for hour, row in grid {
      worn = TestCow.all.map(cow => state.cow(tag_of(cow)).collars.at(hour))
      expect worn == TestCow.all.map(cow => row.get(cow))
      expect worn.all(collar => collar is none or worn.count(other => other == collar) == 1)
    }
  }
}

test "a full herd takes no new cow, but its own can still move" {
  var state = State {}
  for number in 0..max_cows { state.place("{number}", "milkers", at(0)) }
  expect state.place("extra", "milkers", at(1)) fails :herd_full
  state.place("7", "dry", at(1))
  expect state.cow("7").groups.current() == "dry"
}

test "a month's diary doesn't carry years of earlier moves, which each hour would search" {
  var state = State {}
  for day in 0..1000 { state.place("daisy", "mob-{day % 2}", at(48 * day)) }
  diary = state.diary("daisy", 24 * 970, 24 * 1000)
  expect diary.groups.stays.size == 30
  expect [0, 23, 24, 719].map(index => diary.group_at(index))
    == ["mob-0", "mob-0", "mob-1", "mob-1"]
}

// Returns whether the store's rules allow this edit, once hour 0 has been saved for collar 7.
fn is_allowed(make_edit: fn(edit State)) -> Bool {
  var before = State {}
  _ = before.record(7, 0, Reading { steps: 1, grazing: 1, chewing: 1 })
  var after = copy before, tx = saved_state.fake_tx("", Moment.epoch())
  make_edit(edit after)
  saved_state.run_rules(before, after, edit tx)
  tx.broken_rule is none
}

test "the store refuses a change that would alter or remove a saved hour" {
  other = Reading { steps: 2, grazing: 2, chewing: 2 }
  expect is_allowed(state => { _ = state.record(7, 1, other) })
  expect not is_allowed(state => state.collar_days.put((7, 0), CollarDay { hours: [other; 24] }))
  expect not is_allowed(state => state.collar_days.put((7, 0), CollarDay {}))
  expect not is_allowed(state => state.collar_days.remove((7, 0)))
}
