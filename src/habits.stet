// Learns a cow's daily pattern, and uses it to say what to expect of her in each hour.
//
// The pattern is kept as her usual lead over her group at each hour of the day. So whatever the
// whole group does differently is subtracted, both from today and from the days that she's learned
// from. After a move her lead may no longer fit, which src/moves.stet allows for.
import ./groups { Counts, GroupHour, Paired }
import ./medians { median }
import ./readings { Reading }

pub const min_days = 5

// The latest days are left out where there are enough others, or a lingering illness would soon
// pass for a habit.
const days_held_back = 7

// A group that takes this many more steps than it usually does at that hour is on a slow walk.
pub const slow_walk_extra_steps = 150

// What she and her group usually do at one hour of the day, and her usual lead over it.
pub data Habit {
  group_steps: Int,
  group_chewing: Int,
  own_steps: Int,
  own_chewing: Int,
  lead: Counts,
  calm_lead: CalmLead? = none,
  off_walk_lead: Int? = none,  // In steps, over the hours of the day that are calm beside this one.
}

// Her lead on the days without a walk, at an hour when her group usually has one.
pub data CalmLead { steps: Int, chewing: Int }

// How many steps she takes for each 100 of her group's. A cow who takes fewer counts as 100, since
// she's never restless without outwalking her group anyway.
pub type Gait = Int where it >= 100

// An hour of the day is none until it has been seen on enough days. Every list of hours, and every
// index into one, has to begin at the same time of day.
pub data Habits { day: List<Habit?>, gait: Gait } where day.size == 24

// What's expected of her follows her group. Her usual chewing is her own, and doesn't.
pub data Comparison {
  own: Reading,
  group: GroupHour,
  expected: Counts,
  usual_chewing: Int,
  kept_chewing: Int? = none,  // After a move, it's what she'd chew if she had kept her own level.
}

// In every hour that was compared, she chewed at most this many minutes less than her group.
pub spec fn trailed_by_at_most(past: [Paired?], minutes: Int) -> Bool {
  every hour in past {
    hour is not some(it) or it.own.chewing + minutes >= it.group.chewing
  }
}

// She never chewed for more than this many minutes at this hour of the day.
pub spec fn chewed_at_most(past: [Paired?], hour_of_day: Int, minutes: Int) -> Bool {
  every i, hour in past {
    i % 24 != hour_of_day or hour is not some(it) or it.own.chewing <= minutes
  }
}

pub spec fn Habits.trails_by_at_most(self, minutes: Int) -> Bool {
  every hour in @day { hour is not some(habit) or habit.trails_by_at_most(minutes) }
}

spec fn Habit.trails_by_at_most(self, minutes: Int) -> Bool {
  @lead.chewing + minutes >= 0
    and @own_chewing + minutes >= @group_chewing
    and (@calm_lead is not some(calm) or calm.chewing + minutes >= 0)
}

pub fn learn(past: [Paired?]) -> Habits {
  // A gap never teaches it that she chews less than she really did.
  claim every minutes: Size {
    if trailed_by_at_most(past, minutes) { result.trails_by_at_most(minutes) }
  }

  // Nor is her own usual ever more than she has really chewed at that hour of the day.
  claim every hour_of_day, hour in result.day {
    every minutes: Int {
      if hour is some(habit) and chewed_at_most(past, hour_of_day, minutes) {
        habit.own_chewing <= minutes
      }
    }
  }

  Habits.of(List.filled_by(24, hour_of_day => habit_at(past, hour_of_day)))
}

pub fn Habits.of(day: [Habit?]) -> Habits {
  known = day.filter_map(habit => habit)
  Habits {
    day: day.map(hour => hour.map(habit => Habit {
      ..habit,
      off_walk_lead: off_walk_lead(known, habit.group_steps),
    })),
    gait: gait_over(known),
  }
}

fn off_walk_lead(day: [Habit], walk_steps: Int) -> Int? {
  var hours = 0, total = 0
  for habit in day {
    if habit.group_steps + slow_walk_extra_steps <= walk_steps {
      hours += 1
      total += habit.lead.steps
    }
  }

  if hours == 0 { none } else { total / hours }
}

// A cow who outwalks her group does so by less when it takes fewer steps than usual.
pub fn Habit.lead_at_pace(self, group_steps: Int) -> Int {
  if @lead.steps <= 0 or not (0 <= group_steps < @group_steps) { return @lead.steps }
  @lead.steps * group_steps / @group_steps
}

// Takes the days on which an hour of the day was seen, oldest first.
pub fn days_to_learn_from<T>(seen: [T]) -> [T]? {
  if seen.size < min_days { none } else { seen[..max(seen.size - days_held_back, min_days)] }
}

// It's taken over her whole day, since an hour of lying down has too few steps to tell.
fn gait_over(day: [Habit]) -> Gait {
  group_steps = day.sum(habit => habit.group_steps)
  lead_steps = day.sum(habit => habit.lead.steps)
  if group_steps <= 0 or lead_steps <= 0 { return 100 }
  100 + 100 * lead_steps / group_steps
}

fn habit_at(past: [Paired?], hour_of_day: Int) -> Habit? {
  claim every minutes: Size {
    if result is some(habit) and trailed_by_at_most(past, minutes) {
      habit.trails_by_at_most(minutes)
    }
  }

  claim every minutes: Int {
    if result is some(habit)
        and 0 <= hour_of_day < 24
        and chewed_at_most(past, hour_of_day, minutes) {
      habit.own_chewing <= minutes
    }
  }

  var seen = List<Paired>()
  seen.reserve(past.size.ceil_div(24))
  for index in hour_of_day..past.size by 24 {
    invariant every paired in seen { past.has(paired) }
    invariant every minutes: Int {
      if 0 <= hour_of_day < 24 and chewed_at_most(past, hour_of_day, minutes) {
        every paired in seen { paired.own.chewing <= minutes }
      }
    }

    if past[index] is some(paired) { seen.push(paired) }
  }

  days = break_tie(try days_to_learn_from(seen))
  group_steps = median(days.map(paired => paired.group.steps))
  prove every minutes: Size {
    if trailed_by_at_most(past, minutes) {
      median(days.map(paired => Int(paired.own.chewing))) + minutes
        >= median(days.map(paired => paired.group.chewing))
    }
  } by {
    medians.stays_within(
      days.map(paired => Int(paired.own.chewing)),
      days.map(paired => paired.group.chewing),
      minutes,
    )
  }

  Habit {
    group_steps,
    group_chewing: median(days.map(paired => paired.group.chewing)),
    own_steps: median(days.map(paired => Int(paired.own.steps))),
    own_chewing: median(days.map(paired => Int(paired.own.chewing))),
    lead: groups.middle_of(days.map(lead)),
    calm_lead: calm_lead(days, group_steps),
  }
}

// If just half of the days had a walk, the medians could come from different halves. So the last
// is left out.
fn break_tie(days: [Paired]) -> [Paired] {
  middle_steps = median(days.map(paired => paired.group.steps))
  is_tied = 2 * days.count(paired => is_calm(paired.group, middle_steps)) == days.size
  if is_tied { days[..days.size - 1] } else { days }
}

// A walk hides her habits, so if most days had one, only the others show them. This takes what the
// two calmest days agree on, since she may have been ill or in heat on one.
fn calm_lead(days: [Paired], usual_steps: Int) -> CalmLead? {
  claim if result is some(calm) {
    days.any(paired => paired.own.chewing - paired.group.chewing == calm.chewing)
  }

  calm_days = days.filter(paired => is_calm(paired.group, usual_steps))
  if calm_days.size < 2 { return none }
  calmest = calm_days.sorted_by(paired => paired.group.steps)
  (one, other) = (lead(calmest[0]), lead(calmest[1]))
  CalmLead { steps: min(one.steps, other.steps), chewing: max(one.chewing, other.chewing) }
}

// Returns whether her group took a slow walk's worth of steps fewer than it usually does.
pub fn is_calm(group: GroupHour, usual_steps: Int) -> Bool {
  group.steps + slow_walk_extra_steps <= usual_steps
}

fn lead(paired: Paired) -> Counts {
  Counts {
    steps: Int(paired.own.steps) - paired.group.steps,
    grazing: Int(paired.own.grazing) - paired.group.grazing,
    chewing: Int(paired.own.chewing) - paired.group.chewing,
  }
}

// In this hour she chewed as much as her habit says, or else kept up with her group on a slow walk.
pub spec fn Habits.chewed_as_she_could(self, index: Int, hour: Paired) -> Bool {
  habit = @day[index % 24] else return true
  hour.own.chewing >= hour.group.chewing + habit.lead.chewing
    or (hour.group.steps >= habit.group_steps + 150 and hour.own.chewing >= hour.group.chewing)
}

pub spec fn Habits.group_chewed_more(self, index: Int, hour: Paired) -> Bool {
  @day[index % 24] is some(habit) and hour.group.chewing > habit.group_chewing
}

// In this hour she took no more than her usual lead, and what her gait needed for any extra steps
// that her group took. Or it was a slow walk, and she took no more than her gait needed for it. If
// a daily walk has stopped, her lead has to have shrunk in proportion.
pub spec fn Habits.only_kept_up(self, index: Int, hour: Paired) -> Bool {
  habit = @day[index % 24] else return true
  if habit.has_lost_its_walk(hour.group) {
    return hour.own.steps - hour.group.steps <= habit.lead_at_pace(hour.group.steps)
  }

  further = max(hour.group.steps - habit.group_steps, 0)
  100 * (hour.own.steps - hour.group.steps - habit.lead.steps) <= further * (@gait - 100)
    or (further >= 150 and 100 * hour.own.steps <= hour.group.steps * @gait)
}

pub fn Habits.compare(self, hours: [Paired?]) -> List<Comparison?> {
  // Only an hour that was heard is compared, and with the counts that were heard.
  claim result.size == hours.size
  claim every i, hour in result {
    if hour is some(compared) {
      hours[i] == Paired { own: compared.own, group: compared.group }
    }
  }

  claim every i, hour in result {
    if hour is some(compared) and hours[i] is some(paired) and @chewed_as_she_could(i, paired) {
      compared.own.chewing >= compared.expected.chewing
    }
  }

  claim every i, hour in result {
    if hour is some(compared) and hours[i] is some(paired) and @only_kept_up(i, paired) {
      compared.own.steps <= compared.expected.steps
    }
  }

  claim every i, hour in result {
    if hour is some(compared) {
      @day[i % 24]?.own_chewing == compared.usual_chewing and compared.kept_chewing is none
    }
  }

  claim every minutes: Size {
    if @trails_by_at_most(minutes) {
      every hour in result {
        hour is not some(it) or it.expected.chewing >= min(it.group.chewing - minutes, 60)
      }
    }
  }

  List.filled_by(hours.size, index => @compare_at(index, try hours[index]))
}

pub fn Habits.compare_at(self, index: Size, hour: Paired) -> Comparison? {
  compare_hour(hour, try @day[index % 24], @gait)
}

// Her lead can't take her past what fits in an hour, or below nothing.
pub fn compare_hour(paired: Paired, habit: Habit, gait: Gait) -> Comparison {
  Paired { own, group } = paired
  expected = Counts {
    steps: max(group.steps + steps_lead(group, habit, gait), 0),
    grazing: (group.grazing + habit.lead.grazing).clamp(0, 60),
    chewing: (group.chewing + chewing_lead(group, habit)).clamp(0, 60),
  }

  Comparison { own, group, expected, usual_chewing: habit.own_chewing }
}

pub fn is_on_slow_walk(group: GroupHour, usual_steps: Int) -> Bool {
  group.steps >= usual_steps + slow_walk_extra_steps
}

// When her group goes further than usual, a cow with short legs takes more steps to keep up. On a
// walk she has to go the whole way, even if she likes to lie down at this hour.
fn steps_lead(group: GroupHour, habit: Habit, gait: Gait) -> Int {
  extra_steps = max(group.steps - habit.group_steps, 0)
  lead = if habit.has_lost_its_walk(group) {
    habit.lead_without_walk(group)
  } else {
    habit.lead.steps
  }

  her_lead = max(lead, habit.calm_lead?.steps else lead)
  by_habit = her_lead + extra_steps * (gait - 100) / 100
  if is_on_slow_walk(group, habit.group_steps) {
    max(by_habit, group.steps * (gait - 100) / 100)
  } else {
    by_habit
  }
}

// Her group's usual at this hour is a walk, going by its other days or its other hours, and today
// it had none.
fn Habit.has_lost_its_walk(self, group: GroupHour) -> Bool {
  is_calm(group, @group_steps) and (@calm_lead is not none or @off_walk_lead is not none)
}

// The steps that she needed to keep up with the walk go with it, but not those that she takes
// anyway.
fn Habit.lead_without_walk(self, group: GroupHour) -> Int {
  by_pace = @lead_at_pace(group.steps)
  min(max(by_pace, @off_walk_lead else by_pace), @lead.steps)
}

// A cow who likes to chew at this hour can't while her group is being walked or kept from its cud,
// so then she only has to keep up with the rest. The hour is still compared, unlike one of a brisk
// walk, or a few days in a steep paddock would leave every cow unchecked.
fn chewing_lead(group: GroupHour, habit: Habit) -> Int {
  by_habit = if habit.calm_lead is some(calm) and is_calm(group, habit.group_steps) {
    min(habit.lead.chewing, calm.chewing)
  } else {
    habit.lead.chewing
  }

  is_held_back = is_kept_from_chewing(group, habit.group_steps, habit.group_chewing)
  if is_held_back { min(by_habit, 0) } else { by_habit }
}

pub fn is_kept_from_chewing(group: GroupHour, usual_steps: Int, usual_chewing: Int) -> Bool {
  is_on_slow_walk(group, usual_steps) or 2 * group.chewing < usual_chewing
}
