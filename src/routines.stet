// Learns what each group usually does, which a cow's own habits can't say once she has been moved.
import ./cows { Group }
import ./groups { GroupHour, HerdHour }
import ./habits
import ./medians { median }

// What a group usually does at one hour of the day. It's a guess while the group is new.
pub data RoutineHour { steps: Int, chewing: Int, is_guess: Bool = false }

// It has an item for each hour of the day, in the same order as a cow's habits.
pub type Routine = List<RoutineHour?>

pub type Routines = Map<Group, Routine>

pub fn learn(month: [HerdHour]) -> Routines {
  var routines = Routines()
  for hour_of_day in 0..24 {
    var seen = Map<Group, List<GroupHour>>()
    for index in hour_of_day..month.size by 24 {
      for group, hour in month[index] { seen.get_or_insert(group, []).push(hour) }
    }

    for group, days in seen {
      routines.get_or_insert_by(group, () => List.filled(24, none))[hour_of_day] = usual_of(days)
    }
  }

  routines
}

// These are the days that a cow who had always been in the group would be learned from. A new group
// may have been walked on most of its few days, so its calmest stands in for them.
fn usual_of(seen: [GroupHour]) -> RoutineHour? {
  days = habits.days_to_learn_from(seen[..seen.size - 1]) else {
    calmest = try seen.min_by(hour => hour.steps)
    return RoutineHour { steps: calmest.steps, chewing: calmest.chewing, is_guess: true }
  }

  RoutineHour {
    steps: median(days.map(hour => hour.steps)),
    chewing: median(days.map(hour => hour.chewing)),
  }
}
