// Says what to expect of a cow in each hour, which is what her group did plus her habit.
import ./groups { Counts, GroupHour, Paired }
import ./habits { Gait, Habit, Habits }
import ./readings { Reading }
import ./slow_walks { is_kept_from_chewing, is_on_slow_walk }
import ./stopped_walks

// What's expected of her follows her group. Her usual chewing is her own, and doesn't.
pub data Comparison {
  own: Reading,
  group: GroupHour,
  expected: Counts,
  usual_chewing: Int,
  own_level_chewing: Int,  // It's what is expected, unless she may have kept her level in a move.
}

// Just the steps of an hour, which are all that a sign of heat goes by.
pub data Pace { own: u16, group: Int, expected: Int }

pub fn Comparison.pace(self) -> Pace {
  Pace { own: @own.steps, group: @group.steps, expected: @expected.steps }
}

pub fn paces_of(compared: [Comparison?]) -> List<Pace?> { compared.map(hour => hour?.pace()) }

pub fn compare(her_habits: Habits, hours: [Paired?]) -> List<Comparison?> {
  // Only an hour that was heard is compared, and with the counts that were heard.
  claim result.size == hours.size
  claim every i, hour in result {
    if hour is some(compared) {
      hours[i] == Paired { own: compared.own, group: compared.group }
    }
  }

  claim every i, hour in result {
    if hour is some(compared)
        and hours[i] is some(paired)
        and chewed_as_she_could(her_habits, i, paired) {
      compared.own.chewing >= compared.expected.chewing
    }
  }

  claim every i, hour in result {
    if hour is some(compared) and hours[i] is some(paired) and only_kept_up(her_habits, i, paired) {
      compared.own.steps <= compared.expected.steps
    }
  }

  claim every i, hour in result {
    if hour is some(compared) {
      her_habits.day[i % 24]?.own_chewing == compared.usual_chewing
        and compared.own_level_chewing == compared.expected.chewing
    }
  }

  claim every minutes: Size {
    if her_habits.trails_by_at_most(minutes) {
      every hour in result {
        hour is not some(it) or it.expected.chewing >= min(it.group.chewing - minutes, 60)
      }
    }
  }

  List.filled_by(hours.size, index => compare_at(her_habits, index, try hours[index]))
}

pub fn compare_at(her_habits: Habits, index: Size, hour: Paired) -> Comparison? {
  compare_hour(hour, try her_habits.day[index % 24], her_habits.gait)
}

// Her lead can't take her past what fits in an hour, or below nothing.
pub fn compare_hour(paired: Paired, habit: Habit, gait: Gait) -> Comparison {
  Paired { own, group } = paired
  expected = Counts {
    steps: max(group.steps + steps_lead(group, habit, gait), 0),
    grazing: (group.grazing + habit.lead.grazing).clamp(0, 60),
    chewing: (group.chewing + chewing_lead(group, habit)).clamp(0, 60),
  }

  Comparison {
    own,
    group,
    expected,
    usual_chewing: habit.own_chewing,
    own_level_chewing: expected.chewing,
  }
}

// When her group goes further than usual, a cow with short legs takes more steps to keep up. On a
// walk she has to go the whole way, even if she likes to lie down at this hour.
fn steps_lead(group: GroupHour, habit: Habit, gait: Gait) -> Int {
  extra_steps = max(group.steps - habit.group_steps, 0)
  her_lead = stopped_walks.steps_lead_without_slow_walk(habit, group)
  by_habit = her_lead + extra_steps * (gait - 100) / 100
  if is_on_slow_walk(group, habit.group_steps) {
    max(by_habit, group.steps * (gait - 100) / 100)
  } else {
    by_habit
  }
}

// A cow who likes to chew at this hour can't while her group is being walked or kept from its cud,
// so then she only has to keep up with the rest. The hour is still compared, unlike one of a brisk
// walk, or a few days in a steep paddock would leave every cow unchecked.
fn chewing_lead(group: GroupHour, habit: Habit) -> Int {
  by_habit = stopped_walks.chewing_lead_without_slow_walk(habit, group)
  is_held_back = is_kept_from_chewing(group, habit.group_steps, habit.group_chewing)
  if is_held_back { min(by_habit, 0) } else { by_habit }
}

// ## Terms for the claims

// In this hour she chewed as much as her habit says, or else kept up with her group on a slow walk.
pub spec fn chewed_as_she_could(her_habits: Habits, index: Int, hour: Paired) -> Bool {
  habit = her_habits.day[index % 24] else return true
  hour.own.chewing >= hour.group.chewing + habit.lead.chewing
    or (hour.group.steps >= habit.group_steps + 150 and hour.own.chewing >= hour.group.chewing)
}

pub spec fn group_chewed_more(her_habits: Habits, index: Int, hour: Paired) -> Bool {
  her_habits.day[index % 24] is some(habit) and hour.group.chewing > habit.group_chewing
}

// In this hour she took no more than her usual lead, and what her gait needed for any extra steps
// that her group took. Or it was a slow walk, and she took no more than her gait needed for it. If
// a daily walk has stopped, her lead has to have shrunk in proportion.
pub spec fn only_kept_up(her_habits: Habits, index: Int, hour: Paired) -> Bool {
  habit = her_habits.day[index % 24] else return true
  if stopped_walks.has_slow_walk_stopped(habit, hour.group) {
    return hour.own.steps - hour.group.steps <= habit.lead_at_pace(hour.group.steps)
  }

  further = max(hour.group.steps - habit.group_steps, 0)
  100 * (hour.own.steps - hour.group.steps - habit.lead.steps) <= further * (her_habits.gait - 100)
    or (further >= 150 and 100 * hour.own.steps <= hour.group.steps * her_habits.gait)
}
