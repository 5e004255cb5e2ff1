// Works out what a cow is measured against, in the same way for both lists.
import ./diaries { Diary, diary_hours, latest_day_end }
import ./expectations { Comparison, Pace, paces_of }
import ./groups { HerdHour, Known, Paired }
import ./habits { Habits }
import ./heat
import ./illness
import ./moves
import ./routines { Routines }
import ./stopped_walks

// ## The herd

// What each group did in each hour of the diaries, and what it usually does.
pub data HerdMonth { hours: List<HerdHour>, routines: Routines }

// The diaries have to cover the same `diary_hours`.
//
// A group's hours allow for its cows' habits, and those are leads over its hours. So they're first
// learned roughly, from the hours as they are with no habits known.
pub fn herd_month(diaries: [Diary]) -> HerdMonth {
  rough = month_given(diaries, List.filled(diaries.size, Known { habits: habits.learn([]) }))
  month_given(diaries, diaries.map(diary => {
    her_habits = habits_before_latest_day(groups.pair(diary, rough.hours))
    hours_as_newcomer = moves.hours_as_newcomer(diary, her_habits, rough.routines)
    Known { habits: her_habits, hours_as_newcomer }
  }))
}

fn month_given(diaries: [Diary], known: [Known]) -> HerdMonth {
  hours = List.filled_by(diary_hours, index => groups.herd_hour(diaries, known, index))
  HerdMonth { routines: routines.learn(hours), hours }
}

fn habits_before_latest_day(paired: [Paired?]) -> Habits {
  habits.learn(paired[..latest_day_end(paired) - 24])
}

// ## One cow

// What she did, beside what was expected of her.
pub data Evidence {
  day: List<Comparison>,  // The compared hours of her latest day, which may show an illness.
  paces: List<Pace?>,     // Every hour of her diary, which may show a heat.
}

// A sign has to show in the `fair` evidence. A cow who has been in groups that differ has `strict`
// evidence too, and a sign that only shows there can't be told from her move.
pub data Yardstick {
  paired: List<Paired?>,
  day_start: Size,  // Her latest day begins at this hour of her diary.
  fair: Evidence,
  strict: Evidence?,
}

// Why a cow couldn't be checked in full.
pub type BlindSpot =
  | unheard
  | no_group_to_compare
  | still_learning
  | unclear_after_move
  | chewed_less_off_routine

pub fn for_cow(diary: Diary, herd: HerdMonth) -> Yardstick {
  // The lists' claims are about a yardstick, so these say what it's made from.
  spec with_group = groups.pair(diary, herd.hours)
  spec start = latest_day_end(with_group) - 24
  spec her =
    moves.compare(diary, with_group, habits.learn(with_group[..start]), herd.routines, start)
  claim result.paired == with_group and result.day_start == start
  claim result.fair.day == her.fair[start..start + 24].filter_map(hour => hour)
  claim result.fair.paces
    == stopped_walks.paces_despite_brisk_walks(her.fair, with_group, diary.readings)
  claim result.strict?.paces == her.strict.map(hours => paces_of(hours))

  paired = groups.pair(diary, herd.hours)
  day_start = latest_day_end(paired) - 24
  month = moves.compare(diary, paired, habits_before_latest_day(paired), herd.routines, day_start)
  paces = stopped_walks.paces_despite_brisk_walks(month.fair, paired, diary.readings)
  Yardstick {
    paired,
    day_start,
    fair: Evidence { day: day_from(month.fair, day_start), paces },
    strict: month.strict.map(hours => Evidence {
      day: day_from(hours, day_start),
      paces: paces_of(hours),
    }),
  }
}

fn day_from(month: [Comparison?], start: Size) -> List<Comparison> {
  month[start..start + 24].filter_map(hour => hour)
}

pub fn Yardstick.shows_illness_if_strict(self) -> Bool {
  @strict is some(strict) and illness.low_chewing(strict.day) is not none
}

// The episode has to reach this hour of her diary, or a later one.
pub fn Yardstick.shows_episode_if_strict(self, since: Int) -> Bool {
  claim result
    == (@strict is some(strict)
      and any i in 0..strict.paces.size { i >= since and heat.ends_burst(strict.paces, i) })

  @strict is some(strict) and heat.restlessness(strict.paces, 0, recent: since) is not none
}
