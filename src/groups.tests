import ./history { History }
import ./hours

fn hour_with(steps: u16) -> Reading { Reading { steps, grazing: 20, chewing: 20 } }

// A diary of two hours, which are hours 0 and 1.
fn diary(group: Group, steps: [u16?]) -> Diary {
  var groups = History<Group>()
  groups.change(group, hours.start_of(0))
  Diary { tag: "cow", groups, first_hour: 0, readings: steps.map(n => n.map(n2 => hour_with(n2))) }
}

fn group_steps(cow: Diary, others: [Diary]) -> List<Int?> {
  herd = others + [cow]
  known = List.filled(herd.size, Known { habits: habits.learn([]) })
  pair(cow, List.filled_by(2, index => herd_hour(herd, known, index)))
    .map(hour => hour?.group.steps)
}

test "a cow is set beside the group that she was in at the time" {
  herd = List.filled(5, diary("dry", [100, 110])) + List.filled(5, diary("milkers", [400, 410]))
  var cow = diary("dry", [900, 900])
  cow.groups.change("milkers", hours.start_of(1))
  expect group_steps(cow, herd) == [100, 410]
}

test "cows that weren't heard don't drag their group down" {
  herd = List.filled(4, diary("dry", [300, 300])) + List.filled(20, diary("dry", [none, none]))
  expect group_steps(diary("dry", [320, none]), herd) == [300, none]
}

test "an hour with fewer than five cows heard is left out" {
  herd = List.filled(3, diary("dry", [300, 300])) + [diary("dry", [300, none])]
  expect group_steps(diary("dry", [320, 320]), herd) == [300, none]
}

test "an hour in which the group walked is left out, for that group only" {
  herd = List.filled(5, diary("dry", [999, 999])) + List.filled(5, diary("milkers", [999, 1000]))
  expect group_steps(diary("milkers", [5, 5]), herd) == [999, none]
  expect group_steps(diary("dry", [5, 5]), herd) == [999, 999]
}
