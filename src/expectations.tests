// These tests learn a cow's habits from a few days, and see what's then expected of her.

fn hour(steps: u16, group_steps: Int) -> Paired {
  Paired {
    own: Reading { steps, grazing: 20, chewing: 20 },
    group: GroupHour { steps: group_steps, grazing: 20, chewing: 20 },
  }
}

// She takes 100 more steps than her group in the first hour of each day, and 50 fewer otherwise.
fn usual_days(days: Size) -> List<Paired?> {
  List.filled_by(24 * days, i => some(hour(if i % 24 == 0 { 400 } else { 250 }, 300)))
}

fn expected_steps(past: [Paired?], group_steps: Int) -> List<Int?> {
  compare(habits.learn(past), [hour(0, group_steps), hour(0, group_steps)])
    .map(it => it?.expected.steps)
}

test "she's expected to keep her own pattern, plus whatever her group does differently" {
  expect expected_steps(usual_days(5), 300) == [400, 250]
  expect expected_steps(usual_days(5), 449) == [549, 399]
  expect expected_steps(usual_days(5), 10) == [110, 0]
}

test "on a slow walk she's expected to keep up, even at an hour when she usually trails" {
  expect expected_steps(usual_days(5), 450) == [550, 450]
  expect expected_steps(usual_days(5), 800) == [900, 800]
}

test "the steps that her group adds count for more if she takes more over a whole day" {
  // She lies as still as the rest in the first hour, and otherwise takes 2.2 times their steps.
  past = List.filled_by(24 * 5, i => some(if i % 24 == 0 { hour(0, 0) } else { hour(110, 50) }))
  expect expected_steps(past, 900) == [1980, 1980]
  expect expected_steps(past, 50) == [110, 110]
  expect expected_steps(past, 0) == [0, 60]
}

test "a group that never moves says nothing about her gait" {
  expect expected_steps(List.filled(24 * 5, some(hour(10, 0))), 900) == [910, 910]
}

test "an hour of the day is learned from five days, and missing ones don't count" {
  var past = usual_days(5)
  past[48] = none
  expect expected_steps(past, 300) == [none, 250]
  expect expected_steps(usual_days(5) + List<Paired?>.filled(24 * 20, none), 300) == [400, 250]
  expect expected_steps([], 300) == [none, none]
}

test "a restless day doesn't become a habit" {
  var past = usual_days(5)
  past[24] = hour(2000, 300)
  expect expected_steps(past, 300) == [400, 250]
}

// Takes her minutes and her group's on each day, which are the same in all of its hours.
fn own_usual(days: [(u8, Int)]) -> Int? {
  past = days.flat_map(((own, group)) => List.filled(24, some(Paired {
    own: Reading { steps: 0, grazing: 0, chewing: own },
    group: GroupHour { steps: 0, grazing: 0, chewing: group },
  })))

  compare(habits.learn(past), [hour(0, 0)])[0]?.usual_chewing
}

test "her own usual is the median of her own chewing, on the days that she's learned from" {
  days: List<(u8, Int)> = [(10, 10), (10, 10), (10, 30), (30, 30), (30, 30)]
  expect own_usual(days) == 10  // Her group's habit and her lead add up to 30.
  expect own_usual(days + List.filled(7, (u8(40), 40))) == 10
  expect own_usual(days + List.filled(8, (u8(40), 40))) == 30
}

test "nobody is expected to chew for more than the whole hour" {
  paired = Paired { ..hour(0, 0), group: GroupHour { steps: 0, grazing: 0, chewing: 50 } }
  habit = Habit {
    group_steps: 0,
    group_chewing: 50,
    own_steps: 0,
    own_chewing: 60,
    lead: Counts { steps: 0, grazing: -5, chewing: 40 },
  }

  expect compare_hour(paired, habit, 100).expected == Counts { steps: 0, grazing: 0, chewing: 60 }
}

// Her group usually takes 150 steps at this hour, and chews for 20 minutes.
fn expected_chewing(lead: Int, group_steps: Int, group_chewing: Int) -> Int {
  habit = Habit {
    group_steps: 150,
    group_chewing: 20,
    own_steps: 150,
    own_chewing: 20 + lead,
    lead: Counts { steps: 0, grazing: 0, chewing: lead },
  }

  group = GroupHour { steps: group_steps, grazing: 20, chewing: group_chewing }
  compare_hour(Paired { ..hour(0, 0), group }, habit, 100).expected.chewing
}

test "she needn't outchew a group that takes 150 more steps than usual, or chews under half" {
  expect expected_chewing(15, 299, 20) == 35 and expected_chewing(15, 300, 20) == 20
  expect expected_chewing(15, 150, 10) == 25 and expected_chewing(15, 150, 9) == 9
}

test "a cow who usually chews less than her group may do so on a slow walk too" {
  expect expected_chewing(-5, 900, 8) == 3
}
