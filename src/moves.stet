// Allows for a cow's move between groups that differ.
//
// Her habit is a lead over her group, so it takes it that she has taken up her new group's level.
// But she may have kept her own, and then her lead is her own usual less the new group's routine.
import ./diaries { Diary }
import ./groups { Paired }
import ./habits { Comparison, Habits }
import ./routines { Routine, Routines }

// A sign has to show in `compared`. One that only shows in `strictest` can't be told from her move.
// That's none unless she has been in groups that differ.
pub data Month { compared: List<Comparison?>, strictest: List<Comparison?>? = none }

// The hours of her diary, from `from` up to `until`, that she spent in one group.
data Stay { from: Size, until: Size, routine: read Routine }

// What else could be expected of her in one hour.
data Allowance {
  kept_chewing: Int,  // It's what she'd chew if she had kept her own level.
  is_group_new: Bool,
}

pub fn compare(diary: Diary, paired: [Paired?], her_habits: Habits, usual: Routines) -> Month {
  by_habit = her_habits.compare(paired)
  stays = stays_in(diary, usual)
  if stays.all(stay => stay.routine == stays[0].routine) { return Month { compared: by_habit } }

  var allowances = List<Allowance?>.filled(paired.size, none)
  for stay in stays {
    for offset, allowance in allow_for(stay, paired, her_habits) {
      allowances[stay.from + offset] = allowance
    }
  }

  Month {
    compared: List.filled_by(paired.size, i => fairly(try by_habit[i], allowances[i])),
    strictest: List.filled_by(paired.size, i => strictly(try by_habit[i], allowances[i])),
  }
}

// Leaves out any group that has no hours to compare with.
fn stays_in(diary: Diary, usual: Routines) -> List<Stay> {
  var stays = List<Stay>()
  for stay in diary.groups.stays {
    routine = usual.get(stay.value) else continue
    from = max(stay.from - diary.first_hour, 0)
    until = min(
      stay.until.map(end => end - diary.first_hour) else diary.readings.size,
      diary.readings.size,
    )
    if from < until { stays.push(Stay { from, until, routine }) }
  }

  stays
}

fn allow_for(stay: Stay, paired: [Paired?], her_habits: Habits) -> List<Allowance?> {
  kept = her_habits.keeping_her_level(stay.routine)
  List.filled_by(stay.until - stay.from, offset => {
    index = stay.from + offset
    hour = try paired[index]
    Allowance {
      kept_chewing: (try kept.compare_at(index, hour)).expected.chewing,
      is_group_new: (try stay.routine[index % 24]).is_guess,
    }
  })
}

// Nothing says yet whether a new group's day is an ordinary one, or a hard one for all of its cows.
fn fairly(hour: Comparison, allowance: Allowance?) -> Comparison {
  moved = allowance else return hour
  Comparison { ..hour, kept_chewing: if moved.is_group_new { none } else { moved.kept_chewing } }
}

fn strictly(hour: Comparison, allowance: Allowance?) -> Comparison {
  moved = allowance else return hour
  Comparison {
    ..hour,
    kept_chewing: if moved.is_group_new { hour.usual_chewing } else { moved.kept_chewing },
  }
}
