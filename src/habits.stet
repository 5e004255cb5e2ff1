// Learns a cow's daily pattern.
//
// The pattern is kept as her usual lead over her group at each hour of the day. So whatever the
// whole group did differently is subtracted from the days that she's learned from. After a move her
// lead may no longer fit, which src/moves.stet allows for.
import ./groups { Counts, Paired }
import ./medians { median }
import ./slow_walks { is_calm, slow_walk_extra_steps }

pub const min_days = 5

// The latest days are left out where there are enough others, or a lingering illness would soon
// pass for a habit.
const days_held_back = 7

// What she and her group usually do at one hour of the day, and her usual lead over it. The last
// two fields are for when its usual is a slow walk, and src/stopped_walks.stet uses them.
pub data Habit {
  group_steps: Int,
  group_chewing: Int,
  own_steps: Int,
  own_chewing: Int,
  lead: Counts,
  calm_lead: CalmLead? = none,
  off_walk_lead: Int? = none,  // In steps, over the hours of the day that are calm beside this one.
}

// A cow who outwalks her group does so by less when it takes fewer steps than usual.
pub fn Habit.lead_at_pace(self, group_steps: Int) -> Int {
  if @lead.steps <= 0 or not (0 <= group_steps < @group_steps) { return @lead.steps }
  @lead.steps * group_steps / @group_steps
}

// Her lead on the days without a walk, at an hour when her group usually has one.
pub data CalmLead { steps: Int, chewing: Int }

// How many steps she takes for each 100 of her group's. A cow who takes fewer counts as 100, since
// she's never restless without outwalking her group anyway.
pub type Gait = Int where it >= 100

// An hour of the day is none until it has been seen on enough days. Every list of hours, and every
// index into one, has to begin at the same time of day.
pub data Habits { day: List<Habit?>, gait: Gait } where day.size == 24

// In every hour that was compared, she chewed at most this many minutes less than her group.
pub spec fn trailed_by_at_most(past: [Paired?], minutes: Int) -> Bool {
  every hour in past {
    hour is not some(it) or it.own.chewing + minutes >= it.group.chewing
  }
}

// She never chewed for more than this many minutes at this hour of the day.
pub spec fn chewed_at_most(past: [Paired?], hour_of_day: Int, minutes: Int) -> Bool {
  every i, hour in past {
    i % 24 != hour_of_day or hour is not some(it) or it.own.chewing <= minutes
  }
}

pub spec fn Habits.trails_by_at_most(self, minutes: Int) -> Bool {
  every hour in @day { hour is not some(habit) or habit.trails_by_at_most(minutes) }
}

spec fn Habit.trails_by_at_most(self, minutes: Int) -> Bool {
  @lead.chewing + minutes >= 0
    and @own_chewing + minutes >= @group_chewing
    and (@calm_lead is not some(calm) or calm.chewing + minutes >= 0)
}

pub fn learn(past: [Paired?]) -> Habits {
  // A gap never teaches it that she chews less than she really did.
  claim every minutes: Size {
    if trailed_by_at_most(past, minutes) { result.trails_by_at_most(minutes) }
  }

  // Nor is her own usual ever more than she has really chewed at that hour of the day.
  claim every hour_of_day, hour in result.day {
    every minutes: Int {
      if hour is some(habit) and chewed_at_most(past, hour_of_day, minutes) {
        habit.own_chewing <= minutes
      }
    }
  }

  Habits.of(List.filled_by(24, hour_of_day => habit_at(past, hour_of_day)))
}

pub fn Habits.of(day: [Habit?]) -> Habits {
  known = day.filter_map(habit => habit)
  Habits {
    day: day.map(hour => hour.map(habit => Habit {
      ..habit,
      off_walk_lead: off_walk_lead(known, habit.group_steps),
    })),
    gait: gait_over(known),
  }
}

fn off_walk_lead(day: [Habit], walk_steps: Int) -> Int? {
  var hours = 0, total = 0
  for habit in day {
    if habit.group_steps + slow_walk_extra_steps <= walk_steps {
      hours += 1
      total += habit.lead.steps
    }
  }

  if hours == 0 { none } else { total / hours }
}

// Takes the days on which an hour of the day was seen, oldest first.
pub fn days_to_learn_from<T>(seen: [T]) -> [T]? {
  if seen.size < min_days { none } else { seen[..max(seen.size - days_held_back, min_days)] }
}

// It's taken over her whole day, since an hour of lying down has too few steps to tell.
fn gait_over(day: [Habit]) -> Gait {
  group_steps = day.sum(habit => habit.group_steps)
  lead_steps = day.sum(habit => habit.lead.steps)
  if group_steps <= 0 or lead_steps <= 0 { return 100 }
  100 + 100 * lead_steps / group_steps
}

fn habit_at(past: [Paired?], hour_of_day: Int) -> Habit? {
  claim every minutes: Size {
    if result is some(habit) and trailed_by_at_most(past, minutes) {
      habit.trails_by_at_most(minutes)
    }
  }

  claim every minutes: Int {
    if result is some(habit)
        and 0 <= hour_of_day < 24
        and chewed_at_most(past, hour_of_day, minutes) {
      habit.own_chewing <= minutes
    }
  }

  var seen = List<Paired>()
  seen.reserve(past.size.ceil_div(24))
  for index in hour_of_day..past.size by 24 {
    invariant every paired in seen { past.has(paired) }
    invariant every minutes: Int {
      if 0 <= hour_of_day < 24 and chewed_at_most(past, hour_of_day, minutes) {
        every paired in seen { paired.own.chewing <= minutes }
      }
    }

    if past[index] is some(paired) { seen.push(paired) }
  }

  days = break_tie(try days_to_learn_from(seen))
  group_steps = median(days.map(paired => paired.group.steps))
  prove every minutes: Size {
    if trailed_by_at_most(past, minutes) {
      median(days.map(paired => Int(paired.own.chewing))) + minutes
        >= median(days.map(paired => paired.group.chewing))
    }
  } by {
    medians.stays_within(
      days.map(paired => Int(paired.own.chewing)),
      days.map(paired => paired.group.chewing),
      minutes,
    )
  }

  Habit {
    group_steps,
    group_chewing: median(days.map(paired => paired.group.chewing)),
    own_steps: median(days.map(paired => Int(paired.own.steps))),
    own_chewing: median(days.map(paired => Int(paired.own.chewing))),
    lead: groups.middle_of(days.map(lead)),
    calm_lead: calm_lead(days, group_steps),
  }
}

// If just half of the days had a walk, the medians could come from different halves. So the last
// is left out.
fn break_tie(days: [Paired]) -> [Paired] {
  middle_steps = median(days.map(paired => paired.group.steps))
  is_tied = 2 * days.count(paired => is_calm(paired.group, middle_steps)) == days.size
  if is_tied { days[..days.size - 1] } else { days }
}

// A walk hides her habits, so if most days had one, only the others show them. This takes what the
// two calmest days agree on, since she may have been ill or in heat on one.
fn calm_lead(days: [Paired], usual_steps: Int) -> CalmLead? {
  claim if result is some(calm) {
    days.any(paired => paired.own.chewing - paired.group.chewing == calm.chewing)
  }

  calm_days = days.filter(paired => is_calm(paired.group, usual_steps))
  if calm_days.size < 2 { return none }
  calmest = calm_days.sorted_by(paired => paired.group.steps)
  (one, other) = (lead(calmest[0]), lead(calmest[1]))
  CalmLead { steps: min(one.steps, other.steps), chewing: max(one.chewing, other.chewing) }
}

fn lead(paired: Paired) -> Counts {
  Counts {
    steps: Int(paired.own.steps) - paired.group.steps,
    grazing: Int(paired.own.grazing) - paired.group.grazing,
    chewing: Int(paired.own.chewing) - paired.group.chewing,
  }
}
