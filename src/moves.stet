// Allows for a cow's move between groups that differ.
//
// Her habit is a lead over her group, so it takes it that she has taken up her new group's level.
// But she may have kept her own, and then her lead is her own usual less the new group's routine.
import ./diaries { Diary }
import ./groups { Counts, Paired }
import ./habits { Comparison, Habits }
import ./heat
import ./routines { Routine, Routines }

// A heat can last for most of a day, so fewer hours can't show what pace she keeps.
const min_settling_hours = 48

// A sign has to show in `compared`. One that only shows in `strictest` can't be told from her move.
// That's none unless she has been in groups that differ.
pub data Month { compared: List<Comparison?>, strictest: List<Comparison?>? = none }

// The hours of her diary, from `from` up to `until`, that she spent in one group.
data Stay { from: Size, until: Size, routine: read Routine }

// The steps that she took in one hour, and what's expected of her at either level.
data BothWays { steps: Int, kept: Counts, taken_up: Counts, is_on_walk: Bool, is_group_new: Bool }

// `percent_kept` is none until she has been in that group for long enough to tell.
data Allowance { ways: BothWays, percent_kept: Int?, is_after_move: Bool }

// Her latest day begins at `day_start`, and nothing is learned from it.
pub fn compare(
  diary: Diary,
  paired: [Paired?],
  her_habits: Habits,
  usual: Routines,
  day_start: Size,
) -> Month {
  by_habit = her_habits.compare(paired)
  stays = stays_in(diary, usual)
  if stays.all(stay => stay.routine == stays[0].routine) { return Month { compared: by_habit } }

  var allowances = List<Allowance?>.filled(paired.size, none)
  for moves, stay in stays {
    hours = ways_in(stay, paired, her_habits)
    percent = percent_kept(hours.first_items(max(day_start - stay.from, 0)))
    for offset, hour in hours {
      allowances[stay.from + offset] =
        hour.map(ways => Allowance { ways, percent_kept: percent, is_after_move: moves > 0 })
    }
  }

  Month {
    compared: List.filled_by(paired.size, i => fairly(try by_habit[i], allowances[i])),
    strictest: List.filled_by(paired.size, i => strictly(try by_habit[i], allowances[i])),
  }
}

// Leaves out any group that has no hours to compare with.
fn stays_in(diary: Diary, usual: Routines) -> List<Stay> {
  var stays = List<Stay>()
  for stay in diary.groups.stays {
    routine = usual.get(stay.value) else continue
    from = max(stay.from - diary.first_hour, 0)
    until = min(
      stay.until.map(end => end - diary.first_hour) else diary.readings.size,
      diary.readings.size,
    )
    if from < until { stays.push(Stay { from, until, routine }) }
  }

  stays
}

fn ways_in(stay: Stay, paired: [Paired?], her_habits: Habits) -> List<BothWays?> {
  kept = her_habits.keeping_her_level(stay.routine)
  List.filled_by(stay.until - stay.from, offset => {
    index = stay.from + offset
    hour = try paired[index]
    routine = try stay.routine[index % 24]
    BothWays {
      steps: hour.own.steps,
      kept: (try kept.compare_at(index, hour)).expected,
      taken_up: (try her_habits.compare_at(index, hour)).expected,
      is_on_walk: habits.is_on_slow_walk(hour.group, routine.steps),
      is_group_new: routine.is_guess,
    }
  })
}

// Returns how far her steps were from the new group's level toward her own, in percent. An hour
// can't count for more than one of the two, so a heat moves it little. A walk hides her pace.
fn percent_kept(stay: [BothWays?]) -> Int? {
  var hours = 0, shown = 0, between = 0
  for hour in stay {
    ways = hour else continue
    if ways.is_on_walk { continue }
    hours += 1
    shown += (ways.steps.clamp(ways.fewer_steps(), ways.more_steps()) - ways.taken_up.steps).abs()
    between += ways.more_steps() - ways.fewer_steps()
  }

  if hours < min_settling_hours { return none }
  if between == 0 { 0 } else { 100 * shown / between }
}

fn BothWays.fewer_steps(self) -> Int { min(@kept.steps, @taken_up.steps) }

fn BothWays.more_steps(self) -> Int { max(@kept.steps, @taken_up.steps) }

fn Allowance.settled_steps(self) -> Int? {
  @ways.taken_up.steps + (@ways.kept.steps - @ways.taken_up.steps) * (try @percent_kept) / 100
}

fn fairly(hour: Comparison, allowance: Allowance?) -> Comparison {
  moved = allowance else return hour
  settled = moved.settled_steps() else moved.ways.more_steps()

  // However she has settled, she may yet go back to her own pace, or take up her group's.
  explained = max(moved.ways.kept.steps, hour.expected.steps)
  is_explained = moved.is_after_move and hour.own.steps < explained + heat.min_extra_steps
  Comparison {
    ..hour,
    expected: Counts { ..hour.expected, steps: if is_explained { explained } else { settled } },

    // Nothing says yet whether a new group's day is an ordinary one, or a hard one for all its
    // cows.
    kept_chewing: if moved.ways.is_group_new { none } else { moved.ways.kept.chewing },
  }
}

fn strictly(hour: Comparison, allowance: Allowance?) -> Comparison {
  moved = allowance else return hour
  Comparison {
    ..hour,
    expected: Counts {
      ..hour.expected,
      steps: moved.settled_steps() else moved.ways.fewer_steps(),
    },
    kept_chewing: if moved.ways.is_group_new {
      hour.usual_chewing
    } else {
      moved.ways.kept.chewing
    },
  }
}
