type TestCow = daisy | bella | clover
type TestCollar = u32 where it < 3
type HalfHours = Int where 0 <= it <= 12

type Step =
  | fit(TestCollar, TestCow, HalfHours)
  | unfit(TestCollar, HalfHours)
  | remove(TestCow, HalfHours)

fn at(half_hours: Int) -> Moment { Moment.epoch() + 30m * half_hours }

fn tag_of(cow: TestCow) -> Tag { Tag.of(cow.name) else panic("these names are tags") }

// The model is a grid of who wore what in each hour, and a step overwrites the end of it.
test "collars are on the cows that a plain grid says, and never on two at once" (
  steps: List<Step>,
) {
  var state = State {}, grid = List.filled(8, Map<TestCow, Collar>())
  for cow in TestCow.all { state.place(tag_of(cow), "milkers", at(0)) }

  for step in steps {
    match step {
      :fit(collar, cow, time) => {
        // Such a fitting undoes nothing later, so it's accepted without `replace`.
        state.fit(collar, tag_of(cow), at(time), may_replace: true) catch :fitted_earlier {
          state.fit(collar, tag_of(cow), at(time))
        }

        for hour in time / 2..8 {
          grid[hour].retain((wearer, worn) => wearer != cow and worn != collar)
          if 2 * hour >= time { grid[hour][cow] = collar }
        }
      }
      :unfit(collar, time) => {
        state.unfit(collar, at(time), may_replace: true) catch :unknown_collar {}
        for hour in time / 2..8 { grid[hour].retain((_, worn) => worn != collar) }
      }
      :remove(cow, time) => {
        state.remove(tag_of(cow), at(time), may_replace: true)
        for hour in time / 2..8 { grid[hour].retain((wearer, _) => wearer != cow) }
      }
    }

    for hour, row in grid {
      worn = TestCow.all.map(cow => state.cow(tag_of(cow)).collars.at(hour))
      expect worn == TestCow.all.map(cow => row.get(cow))
      expect worn.all(collar => collar is none or worn.count(other => other == collar) == 1)
    }
  }
}

type Entry = step(Step) | place(TestCow, HalfHours)

fn State.enter(edit self, entry: Entry, may_replace: Bool) {
  match entry {
    :place(cow, time) => @place(tag_of(cow), "mob-{time % 3}", at(time), may_replace)
    :step(:fit(collar, cow, time)) => @fit(collar, tag_of(cow), at(time), may_replace)
    :step(:unfit(collar, time)) => @unfit(collar, at(time), may_replace) catch :unknown_collar {}
    :step(:remove(cow, time)) => @remove(tag_of(cow), at(time), may_replace)
  }
}

fn Entry.time(self) -> Int {
  match self {
    :place(_, time) | :step(:fit(_, _, time) | :unfit(_, time) | :remove(_, time)) => time
  }
}

fn State.test_cows(self) -> List<Cow> { TestCow.all.map(cow => @cow(tag_of(cow))) }

// Counts the placings and fittings that are on record for after this hour began.
fn State.entries_after(self, hour: Hour) -> Int {
  @test_cows().sum(cow => {
    cow.groups.stays.count(stay => stay.from > hour)
      + cow.collars.stays.count(stay => stay.from > hour)
  })
}

test "an entry is refused just if it would lose a later one, or is a correction to a later time" (
  entries: List<(Entry, Bool)>,
) {
  var state = State {}
  for cow in TestCow.all { state.place(tag_of(cow), "milkers", at(0)) }

  for (entry, is_meant) in entries {
    var replaced = copy state, careful = copy state
    hour = entry.time().ceil_div(2)
    if entry is :step(:fit(collar, cow, _))
        and state.cow(tag_of(cow)).collars.stays.last() is some(stay)
        and stay.until is none
        and stay.value == collar
        and stay.from < hour {
      expect replaced.enter(entry, may_replace: true) fails :fitted_earlier
      expect replaced.test_cows() == state.test_cows()
      careful.enter(entry, may_replace: false)
      state = if is_meant { replaced } else { careful }
      continue
    }

    replaced.enter(entry, may_replace: true)
    if replaced.entries_after(hour) < state.entries_after(hour) {
      expect careful.enter(entry, may_replace: false) fails :would_undo
      expect careful.test_cows() == state.test_cows()
    } else {
      careful.enter(entry, may_replace: false)
      expect careful.test_cows() == replaced.test_cows()
    }

    state = if is_meant { replaced } else { careful }
  }
}

type Minute = Int where 0 <= it <= 300

// Daisy had collar 7, and Bella had collar 8 or none, until 7 was moved to Bella at this minute.
fn collar_moved_at(minute: Int, had_collar: Bool) -> State {
  var state = State {}
  for cow in TestCow.all { state.place(tag_of(cow), "milkers", at(0)) }
  state.fit(7, "daisy", at(-8))
  if had_collar { state.fit(8, "bella", at(-8)) }
  state.fit(7, "bella", at(0) + 1m * minute)
  state
}

fn State.wearers_of_7(self) -> List<List<Bool>> {
  @test_cows().map(cow => List.filled_by(8, hour => cow.collars.at(hour) == 7))
}

test "a correction that gets its ok leaves the new cow just the hours from the right time" (
  mistaken: Minute,
  right: Minute,
  had_collar: Bool,
) {
  var state = collar_moved_at(mistaken, had_collar)
  state.fit(7, "bella", at(0) + 1m * right, may_replace: true) catch :fitted_earlier {
    expect right.ceil_div(60) > mistaken.ceil_div(60)
    expect state.test_cows() == collar_moved_at(mistaken, had_collar).test_cows()

    // This is what RULES.md says to do then.
    state.fit(7, "daisy", at(0) + 1m * mistaken, may_replace: true)
    if had_collar {
      state.fit(8, "bella", at(0) + 1m * mistaken, may_replace: true)
    }

    state.fit(7, "bella", at(0) + 1m * right)
  }

  expect state.wearers_of_7()[1] == collar_moved_at(right, had_collar).wearers_of_7()[1]

  // The hour of the mistaken time still counts for neither.
  for hour in 0..right / 60 {
    if hour != mistaken / 60 { expect state.cow("daisy").collars.at(hour) == 7 }
  }
}

test "which entry is later goes by their times rounded up to a whole hour" {
  var state = State {}
  state.place("daisy", "milkers", at(each(3, 4)))
  expect state.place("daisy", "dry", at(2)) fails :would_undo
  state.place("daisy", "dry", at(2) + 1m)
  expect state.cow("daisy").groups.current() == "dry"
}

test "an entry may undo a later unfit or remove" {
  var state = State {}
  state.place("daisy", "milkers", at(0))
  state.fit(7, "daisy", at(0))
  if each(true, false) { state.unfit(7, at(8)) } else { state.remove("daisy", at(8)) }
  state.place("daisy", "dry", at(2))
  state.fit(7, "daisy", at(2))
  expect state.cow("daisy").groups.at(9) == "dry" and state.cow("daisy").collars.at(9) == 7
}

test "a fitting that ended before it had a whole hour isn't on record, so it doesn't need replacing" {
  var state = State {}
  for cow in TestCow.all { state.place(tag_of(cow), "milkers", at(0)) }
  state.fit(7, "daisy", at(5))
  state.unfit(7, at(7))
  state.fit(7, "bella", at(0))
  expect state.cow("bella").collars.at(2) == 7
}

test "an unknown cow is still refused as that" {
  var state = State {}
  state.place("daisy", "milkers", at(0))
  state.fit(7, "daisy", at(8))
  expect state.fit(7, "bella", at(0), may_replace: each(true, false)) fails :unknown_cow
}

test "a full herd takes no new cow, but its own can still move" {
  var state = State {}
  for number in 0..max_cows { state.place("{number}", "milkers", at(0)) }
  expect state.place("extra", "milkers", at(1)) fails :herd_full
  state.place("7", "dry", at(1))
  expect state.cow("7").groups.current() == "dry"
}

test "a month's diary doesn't carry years of earlier moves, which each hour would search" {
  var state = State {}
  for day in 0..1000 { state.place("daisy", "mob-{day % 2}", at(48 * day)) }
  diary = state.diary("daisy", 24 * 970, 24 * 1000)
  expect diary.groups.stays.size == 30
  expect [0, 23, 24, 719].map(index => diary.group_at(index))
    == ["mob-0", "mob-0", "mob-1", "mob-1"]
}

// Returns whether the store's rules allow this edit, once hour 0 has been saved for collar 7.
fn is_allowed(make_edit: fn(edit State)) -> Bool {
  var before = State {}
  _ = before.save_reading(7, 0, Reading { steps: 1, grazing: 1, chewing: 1 })
  var after = copy before, tx = saved_state.fake_tx("", Moment.epoch())
  make_edit(edit after)
  saved_state.run_rules(before, after, edit tx)
  tx.broken_rule is none
}

test "the store refuses a change that would alter or remove a saved hour" {
  other = Reading { steps: 2, grazing: 2, chewing: 2 }
  expect is_allowed(state => { _ = state.save_reading(7, 1, other) })
  expect not is_allowed(state => state.collar_days.put((7, 0), CollarDay { hours: [other; 24] }))
  expect not is_allowed(state => state.collar_days.put((7, 0), CollarDay {}))
  expect not is_allowed(state => state.collar_days.remove((7, 0)))
}
