// Allows for a cow's move between groups that differ.
//
// Her habit is a lead over her group, so it takes it that she has taken up her new group's level.
// But she may have kept her own, and then her lead is her own usual less the new group's routine.
import bitset { BitSet }
import ./diaries { Diary }
import ./expectations { Comparison }
import ./groups { Counts, Paired }
import ./habits { Gait, Habit, Habits }
import ./heat
import ./routines { Routine, RoutineHour, Routines }
import ./slow_walks { is_kept_from_chewing, is_on_slow_walk }

// She may have been in heat on any one day.
const min_settling_days = 2

// Two groups' usual hours may differ by less than this just by chance.
const min_steps_apart = 50
const min_chewing_apart = 3

// Her hours, with and without the benefit of the doubt. There's no doubt, and so no `strict`,
// unless she has been in groups that differ.
pub data Month { fair: List<Comparison?>, strict: List<Comparison?>? = none }

// The part of a stay in one group that's in her diary, as indexes from `from` up to `until`.
data Stint { from: Size, until: Size, routine: read Routine }

// The least and the most that her steps, or her lead in them, can be taken to be.
data Steps { low: Int, high: Int }

// What else can be expected of her in one hour.
data Allowance {
  kept: Counts,  // It's what she'd do if she had kept her own level.
  steps: Steps,
  is_kept_from_chewing: Bool,  // This goes by the routine of the group that she's in.
  is_group_new: Bool,
}

// Her latest day begins at `day_start`, and nothing is learned from it.
pub fn compare(
  diary: Diary,
  paired: [Paired?],
  her_habits: Habits,
  routines: Routines,
  day_start: Size,
) -> Month {
  // A move only changes what's expected of her, and a cow who hasn't moved goes by her habits
  // alone.
  spec as_learned = expectations.compare(her_habits, paired)
  claim result.fair.size == paired.size
  claim every i, hour in result.fair { is_allowed_for(as_learned[i], hour) }
  claim if diary.groups.stays.size <= 1 { result.fair == as_learned }

  // Once she has moved, steps that her habits explain are still explained.
  claim every i, hour in result.fair {
    if i >= diary.first_move() and hour is some(it) and as_learned[i] is some(learned) {
      it.own.steps > learned.expected.steps or it.own.steps <= it.expected.steps
    }
  }

  by_habit = expectations.compare(her_habits, paired)
  stints = stints_in(diary, routines)
  if are_alike(stints) { return Month { fair: by_habit } }

  allowed = allowances(stints, paired, her_habits, day_start)
  moved_at = diary.first_move()
  Month {
    fair: List.filled_by(paired.size, i => fairly(try by_habit[i], allowed[i], i >= moved_at)),
    strict: List.filled_by(paired.size, i => strictly(try by_habit[i], allowed[i])),
  }
}

// It's the same hour, and her expected chewing has at most come down to her group's.
pub spec fn is_allowed_for(by_habit: Comparison?, hour: Comparison?) -> Bool {
  learned = by_habit else return hour is none
  hour is some(it)
    and (it.own, it.group, it.usual_chewing) == (learned.own, learned.group, learned.usual_chewing)
    and min(learned.expected.chewing, it.group.chewing) <= it.expected.chewing
    and it.expected.chewing <= learned.expected.chewing
}

// Leaves out any group that has no hours to compare with.
fn stints_in(diary: Diary, routines: Routines) -> List<Stint> {
  claim result.size <= diary.groups.stays.size

  size = diary.readings.size
  var stints = List<Stint>()
  for stay in diary.groups.stays {
    routine = routines.get(stay.value) else continue
    from = max(stay.from - diary.first_hour, 0)
    until = if stay.until is some(end) { min(end - diary.first_hour, size) } else { size }
    if from < until { stints.push(Stint { from, until, routine }) }
  }

  stints
}

fn are_alike(stints: [Stint]) -> Bool { stints.all(stint => stint.routine == stints[0].routine) }

// ## Her two levels

// Returns the habits that she'd have if she had done her own usual in a group with this routine.
fn at_own_level(her_habits: Habits, routine: Routine) -> Habits {
  day: List<Habit?> =
    List.filled_by(24, hour => keeping_own_level(try her_habits.day[hour], try routine[hour]))
  kept = Habits.of(day)

  // A cow with short legs still needs more steps on a walk, even if she trails this group
  // otherwise.
  Habits { ..kept, gait: max(kept.gait, her_habits.gait) }
}

fn keeping_own_level(habit: Habit, group: RoutineHour) -> Habit {
  Habit {
    ..habit,
    group_steps: group.steps,
    group_chewing: group.chewing,
    lead: Counts {
      ..habit.lead,
      steps: habit.own_steps - group.steps,
      chewing: habit.own_chewing - group.chewing,
    },
    calm_lead: none,
  }
}

// In an hour that's just its group's routine, a cow who kept her level is expected to do her usual.
pub proof fn own_level_is_her_usual(habit: Habit, routine: RoutineHour, hour: Paired, gait: Gait) {
  require hour.group.steps == routine.steps and hour.group.chewing == routine.chewing >= 0
  require habit.own_steps >= 0 and 0 <= habit.own_chewing <= 60

  spec expected = expectations.compare_hour(hour, keeping_own_level(habit, routine), gait).expected
  claim expected.steps == habit.own_steps and expected.chewing == habit.own_chewing
}

// Returns her habits in a group with this routine, if she has taken up its level. Whether it's on a
// walk then goes by what it usually does, and not by how far her old group went.
fn at_group_level(her_habits: Habits, routine: Routine) -> Habits {
  day: List<Habit?> =
    List.filled_by(24, hour => taking_up_level(try her_habits.day[hour], try routine[hour]))
  Habits { ..Habits.of(day), gait: her_habits.gait }
}

fn taking_up_level(habit: Habit, group: RoutineHour) -> Habit {
  group_steps = min(group.steps, habit.group_steps)
  Habit {
    ..habit,
    group_steps,
    lead: Counts { ..habit.lead, steps: habit.lead_at_pace(group_steps) },
  }
}

// ## What they allow her

fn allowances(
  stints: [Stint],
  paired: [Paired?],
  her_habits: Habits,
  day_start: Size,
) -> List<Allowance?> {
  claim result.size == paired.size

  var allowed = List<Allowance?>.filled(paired.size, none)
  for stint in stints {
    keeping = at_own_level(her_habits, stint.routine)
    taking_up = at_group_level(her_habits, stint.routine)
    for first in stint.from..min(stint.from + 24, stint.until) {
      lead = stint.lead_at(first, paired[..day_start])
      for index in first..stint.until by 24 {
        hour = paired[index] else continue
        allowed[index] = stint.allowance(index, hour, keeping, taking_up, lead)
      }
    }
  }

  allowed
}

// Returns the middle two of her leads in the hour at `first`, and in the same hour of each later
// day of this stint. A walk hides her own pace, so its hours are left out.
fn Stint.lead_at(self, first: Size, past: [Paired?]) -> Steps? {
  routine = try @routine[first % 24]
  var leads = List<Int>()
  for index in first..min(@until, past.size) by 24 {
    if past[index] is some(hour) and not is_on_slow_walk(hour.group, routine.steps) {
      leads.push(Int(hour.own.steps) - hour.group.steps)
    }
  }

  if leads.size < min_settling_days { return none }
  leads.sort()
  Steps { low: leads[(leads.size - 1) / 2], high: leads[leads.size / 2] }
}

// Her steps are expected to lie between the two levels, and her lead in this stint may say where.
fn Stint.allowance(
  self,
  index: Size,
  hour: Paired,
  keeping: Habits,
  taking_up: Habits,
  lead: Steps?,
) -> Allowance? {
  routine = try @routine[index % 24]
  kept = (try expectations.compare_at(keeping, index, hour)).expected
  taken_up = (try expectations.compare_at(taking_up, index, hour)).expected
  (low, high) = (min(kept.steps, taken_up.steps), max(kept.steps, taken_up.steps))
  steps = if lead is some(shown) and not is_on_slow_walk(hour.group, routine.steps) {
    Steps {
      low: (hour.group.steps + shown.low).clamp(low, high),
      high: (hour.group.steps + shown.high).clamp(low, high),
    }
  } else {
    Steps { low, high }
  }

  Allowance {
    kept,
    steps,
    is_kept_from_chewing: is_kept_from_chewing(hour.group, routine.steps, routine.chewing),
    is_group_new: routine.is_guess,
  }
}

// Gives her the benefit of any doubt.
fn fairly(hour: Comparison, allowance: Allowance?, is_after_move: Bool) -> Comparison {
  // After a move, the steps that her own level gives are never more than expected.
  claim if is_after_move and allowance is some(it) and hour.own.steps <= it.kept.steps {
    result.own.steps <= result.expected.steps
  }

  moved = allowance else return hour

  // However she has settled, she may yet go back to her own pace, or take up her group's.
  explained = max(moved.kept.steps, hour.expected.steps)
  is_explained = is_after_move and hour.own.steps < explained + heat.min_extra_steps
  steps = if is_explained { explained } else { moved.steps.high }

  // Nothing says yet whether a new group's day is an ordinary one, or a hard one for all its cows.
  expected = moved.expected(hour, steps)
  own_level_chewing = if moved.is_group_new { expected.chewing } else { moved.kept.chewing }
  Comparison { ..hour, expected, own_level_chewing }
}

// Gives her no benefit of the doubt.
fn strictly(hour: Comparison, allowance: Allowance?) -> Comparison {
  moved = allowance else return hour
  Comparison {
    ..hour,
    expected: moved.expected(hour, moved.steps.low),
    own_level_chewing: if moved.is_group_new { hour.usual_chewing } else { moved.kept.chewing },
  }
}

fn Allowance.expected(self, hour: Comparison, steps: Int) -> Counts {
  by_habit = hour.expected.chewing
  chewing = if @is_kept_from_chewing { min(by_habit, hour.group.chewing) } else { by_habit }
  Counts { ..hour.expected, steps, chewing }
}

// ## Newcomers

// Returns the hours of her diary that she spent in a group unlike the ones that her habits are
// from.
pub fn hours_as_newcomer(diary: Diary, her_habits: Habits, routines: Routines) -> BitSet {
  stints = stints_in(diary, routines)
  if are_alike(stints) { return BitSet() }
  var found = BitSet()
  for stint in stints {
    for index in stint.from..stint.until {
      if is_from_elsewhere(her_habits, index, stint.routine) { found.add(index) }
    }
  }

  found
}

// Returns whether her habit at this hour was learned beside a group that differs from this one.
fn is_from_elsewhere(her_habits: Habits, index: Size, routine: Routine) -> Bool {
  habit = her_habits.day[index % 24] else return false
  group = routine[index % 24] else return false
  (habit.group_steps - group.steps).abs() >= min_steps_apart
    or (habit.group_chewing - group.chewing).abs() >= min_chewing_apart
}
