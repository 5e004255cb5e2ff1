// The rules that `assess` is proved to keep, in every call that returns. Each has its own steps.
part of sorting

import ./habits
import ./illness { under_group, under_usual }

// ## Given her yardstick

// She's called ill just when RULES.md says. So a cow who chewed as much as she usually does is
// never called ill, whatever her group did.
pub proof fn is_called_ill_by_the_rule(diary: Diary, group: Group, herd: HerdMonth) {
  require assess(diary, group, herd) returns _

  spec found = assess(diary, group, herd)
  spec day = yardsticks.for_cow(diary, herd).fair.day
  claim (found.low_chewing is not none)
    == (day.size >= 12 and illness.shortfall_in(day) >= 120 and under_usual(day) >= 60)
  claim under_usual(day) > 0 or found.low_chewing is none
}

// Four restless hours within eight are always found, if they reach her latest day.
pub proof fn recent_burst_is_found(diary: Diary, group: Group, herd: HerdMonth) {
  require assess(diary, group, herd) returns _

  spec found = assess(diary, group, herd)
  spec her = yardsticks.for_cow(diary, herd)
  claim every i in her.day_start..her.day_start + 24 {
    if heat.ends_burst(her.fair.paces, i) { found.restlessness is not none }
  }
}

// She's unchecked if there's too little to tell.
pub proof fn thin_day_is_unchecked(diary: Diary, group: Group, herd: HerdMonth) {
  require assess(diary, group, herd) returns _

  claim yardsticks.for_cow(diary, herd).fair.day.size >= 12
    or assess(diary, group, herd).blind_spot is not none
}

// A cow who chewed two hours less than usual is never given an all-clear if her group was off its
// routine for half of her day. Nobody else is named for that, and nor is one who's called ill.
pub proof fn doubt_is_never_an_all_clear(diary: Diary, group: Group, herd: HerdMonth) {
  require assess(diary, group, herd) returns _

  spec found = assess(diary, group, herd)
  spec day = yardsticks.for_cow(diary, herd).fair.day
  spec is_in_doubt = day.count(hour => hour.group.is_off_routine) >= 12 and under_usual(day) >= 120
  claim if is_in_doubt {
    found.low_chewing is not none or found.blind_spot is not none
  }

  claim if found.blind_spot is some(:chewed_less_off_routine) {
    is_in_doubt and found.low_chewing is none
  }
}

// ## Given her habits
// Neither a shared walk nor a gap gives her a sign, if she's herself in her other hours.

// Keeping her lead in chewing clears her, unless she was moved and is two hours under both her own
// usual and her group.
pub proof fn usual_lead_is_not_ill(diary: Diary, group: Group, herd: HerdMonth) {
  require assess(diary, group, herd) returns _

  spec her = yardsticks.for_cow(diary, herd)
  spec paired = her.paired
  spec start = her.day_start
  spec her_habits = habits.learn(paired[..start])
  spec day = her.fair.day
  spec kept_her_lead = every i in start..start + 24 {
    paired[i] is not some(hour) or expectations.chewed_as_she_could(her_habits, i, hour)
  }

  claim if kept_her_lead
      and (diary.groups.stays.size <= 1 or under_usual(day) < 120 or under_group(day) < 120) {
    assess(diary, group, herd).low_chewing is none
  }

  // No more than her lead is expected of her in any hour.
  prove if kept_her_lead {
    every hour in day { hour.own.chewing >= hour.expected.chewing }
  }

  illness.chewing_as_expected_clears_her(day)
}

// Only keeping up with her group is never a heat. In an hour from before her first move, or one
// that she has no habit for, that means taking no more steps than were expected.
pub proof fn keeping_up_is_not_restless(diary: Diary, group: Group, herd: HerdMonth) {
  require assess(diary, group, herd) returns _

  spec her = yardsticks.for_cow(diary, herd)
  spec paired = her.paired
  spec her_habits = habits.learn(paired[..her.day_start])
  spec paces = her.fair.paces
  claim if every i in 0..paired.size {
    not heat.outwalked(paces[i])
      or (i >= diary.first_move()
        and her_habits.day[i % 24] is not none
        and paired[i] is some(hour)
        and expectations.only_kept_up(her_habits, i, hour))
  } {
    assess(diary, group, herd).restlessness is none
  }

  // In an hour when she only kept up, she took no more steps than were expected.
  prove every i in 0..paired.size {
    if i >= diary.first_move()
        and her_habits.day[i % 24] is not none
        and paired[i] is some(hour)
        and expectations.only_kept_up(her_habits, i, hour) {
      not heat.outwalked(paces[i])
    }
  }
}

// ## Whatever was learned

// She isn't called ill if she chewed as much in each hour as she ever had at that hour.
pub proof fn her_best_chewing_is_not_ill(diary: Diary, group: Group, herd: HerdMonth) {
  require assess(diary, group, herd) returns _

  spec her = yardsticks.for_cow(diary, herd)
  spec paired = her.paired
  spec start = her.day_start
  spec chewed_her_best = every i in start..start + 24 {
    paired[i] is not some(hour) or habits.chewed_at_most(paired[..start], i % 24, hour.own.chewing)
  }

  claim if chewed_her_best { assess(diary, group, herd).low_chewing is none }

  // Her own usual is no more than her best.
  spec day = her.fair.day
  prove if chewed_her_best {
    every hour in day { hour.own.chewing >= hour.usual_chewing }
  }

  illness.chewing_her_usual_clears_her(day)
}

// The farmer hears of a cow who trailed her group in each hour of her latest day, and by ten
// minutes more than she ever had before. The one exception is a cow who only failed to keep up when
// her group chewed more, and was within an hour of her own usual.
pub proof fn trailing_all_day_is_reported(
  diary: Diary,
  group: Group,
  herd: HerdMonth,
  minutes: Size,
) {
  require assess(diary, group, herd) returns _

  spec found = assess(diary, group, herd)
  spec her = yardsticks.for_cow(diary, herd)
  spec paired = her.paired
  spec start = her.day_start
  spec her_habits = habits.learn(paired[..start])
  spec day = her.fair.day
  spec fell_behind = habits.trailed_by_at_most(paired[..start], minutes)
    and trailed_all_day(paired, start, minutes + 10)
  spec group_chewed_more = any i in start..start + 24 {
    paired[i] is some(hour) and expectations.group_chewed_more(her_habits, i, hour)
  }

  claim if fell_behind {
    found.low_chewing is not none
      or found.blind_spot is not none
      or (group_chewed_more and under_usual(day) < 60)
  }

  // Ten minutes in each of 12 hours make up both of the shortfalls that an illness needs.
  prove if fell_behind {
    every hour in day { hour.own.chewing + 10 <= hour.expected.chewing }
  }

  prove if fell_behind and not group_chewed_more {
    every hour in day { hour.own.chewing + 10 <= hour.usual_chewing }
  }
}

// A cow is never passed over in silence if her collar was heard for half of her newest day, but
// less than half of that day can be compared with her group.
pub proof fn unpaired_newest_day_is_unchecked(diary: Diary, group: Group, herd: HerdMonth) {
  require assess(diary, group, herd) returns _

  spec found = assess(diary, group, herd)
  spec her = yardsticks.for_cow(diary, herd)
  spec paired = her.paired
  claim every last in 23..diary.readings.size {
    if is_last_heard(diary, last)
        and diary.readings[last - 23..last + 1].count(hour => hour is not none) >= 12
        and paired[last - 23..last + 1].count(hour => hour is not none) < 12 {
      found.blind_spot is not none
    }
  }

  // If that day ended too long ago to count as her newest, her latest day has no hours at all.
  spec has_no_hours = every i in her.day_start..her.day_start + 24 { paired[i] is none }
  prove every last in 23..diary.readings.size {
    if is_last_heard(diary, last) and latest_day_end(diary.readings) != last + 1 { has_no_hours }
  }

  prove if has_no_hours { her.fair.day.is_empty() }
}

// In each hour of this day that her group has too, she chewed at least this many minutes less.
spec fn trailed_all_day(month: [Paired?], day_start: Size, minutes: Int) -> Bool {
  every i in day_start..day_start + 24 {
    month.get(i) is not some(some(hour))
      or hour.own.chewing + minutes <= min(hour.group.chewing, 60)
  }
}

spec fn is_last_heard(diary: Diary, index: Size) -> Bool {
  diary.readings.find_last_where(hour => hour is not none) == index
}
