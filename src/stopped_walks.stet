// Allows for a daily walk that has stopped. Her habit at its hours was learned on the walk if it
// was a slow one, and couldn't be learned at all if it was brisk.
import ./diaries { min_hours_in_day }
import ./expectations { Comparison, Pace }
import ./groups { GroupHour, Paired }
import ./habits { Habit }
import ./medians { median }
import ./readings { Reading }
import ./slow_walks { is_calm }

// ## A slow walk
// Where her group has had no daily walk, her lead without one is just her usual lead.

// Her group's usual at this hour is a walk, going by its other days or its other hours, and today
// it had none.
pub fn has_slow_walk_stopped(habit: Habit, group: GroupHour) -> Bool {
  is_calm(group, habit.group_steps)
    and (habit.calm_lead is not none or habit.off_walk_lead is not none)
}

// Whether or not the walk has stopped, she may lead by as much as on the days that had none.
pub fn steps_lead_without_slow_walk(habit: Habit, group: GroupHour) -> Int {
  lead = if has_slow_walk_stopped(habit, group) {
    shrunken_lead(habit, group)
  } else {
    habit.lead.steps
  }

  max(lead, habit.calm_lead?.steps else lead)
}

// The steps that she needed to keep up with the walk go with it, but not those that she takes
// anyway.
fn shrunken_lead(habit: Habit, group: GroupHour) -> Int {
  by_pace = habit.lead_at_pace(group.steps)
  min(max(by_pace, habit.off_walk_lead else by_pace), habit.lead.steps)
}

// Once the walk has stopped, she may trail her group by as much as on the days that had none.
pub fn chewing_lead_without_slow_walk(habit: Habit, group: GroupHour) -> Int {
  if habit.calm_lead is some(calm) and is_calm(group, habit.group_steps) {
    min(habit.lead.chewing, calm.chewing)
  } else {
    habit.lead.chewing
  }
}

// ## A brisk walk
// Its hours are never compared, so a daily one leaves her with no habit at that time of day. Once
// it stops, something has to stand in for that habit, or a heat in those hours would go unseen.

// Returns her pace in each compared hour, and in each that she has no habit for because of such a
// walk.
pub fn paces_despite_brisk_walks(
  compared: [Comparison?],
  paired: [Paired?],
  readings: [Reading?],
) -> List<Pace?> {
  claim result.size == compared.size
  claim every i, hour in compared { hour is not some(it) or result[i] == it.pace() }
  claim every i, hour in result {
    compared[i] is not none or hour is none or paired[i] is not none
  }

  List.filled_by(compared.size, i => {
    compared[i]?.pace() else {
      hour = try paired[i]
      least_lead = try lead_if_brisk_walk_stopped(paired, readings, i, hour)
      stand_in(hour, compared[max(i - 24, 0)..i].filter_map(earlier => earlier?.pace()), least_lead)
    }
  })
}

// Her group's days on the walk were left out, so her own steps have to show that there was one.
// Returns the lead that she has reached on two other days at this hour, as one may have been a
// heat.
fn lead_if_brisk_walk_stopped(
  paired: [Paired?],
  readings: [Reading?],
  index: Size,
  hour: Paired,
) -> Int? {
  var walked = List<Int>(), leads = List<Int>()
  for earlier in index % 24..index by 24 {
    steps = Int(readings[earlier]?.steps else continue)
    if paired[earlier] is some(it) {
      leads.push(steps - it.group.steps)
    } else {
      walked.push(steps)
    }
  }

  if walked.size < habits.min_days or not is_calm(hour.group, median(walked)) { return none }
  if leads.size < 2 { 0 } else { max(leads.sorted()[leads.size - 2], 0) }
}

// She may outwalk her group by as much as in her liveliest hour of the day before, and by more in
// proportion if it now goes further. Hours that she spent lying down say nothing about that.
fn stand_in(hour: Paired, day_before: [Pace], least_lead: Int) -> Pace? {
  group = hour.group.steps
  was_up = day_before.any(it => 2 * it.expected >= group)
  if day_before.size < min_hours_in_day or not was_up { return none }
  liveliest = try day_before.max_by(it => it.expected - it.group)
  lead = liveliest.expected - liveliest.group
  scaled = lead * group / max(liveliest.group, 1)
  Pace { own: hour.own.steps, group, expected: group + max(least_lead, max(lead, scaled)) }
}
