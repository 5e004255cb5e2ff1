// Decides who needs a look.
import ./breeding { Signs }
import ./cows { Group, Tag }
import ./diaries { Diary, latest_day_end, min_hours_in_day }
import ./expectations { Comparison }
import ./groups { Paired }
import ./habits
import ./heat { Restlessness }
import ./hours { Hour }
import ./illness { LowChewing }
import ./readings { Reading }
import ./records { Records }
import ./yardsticks { BlindSpot, HerdMonth }

pub data Findings {
  tag: Tag,
  group: Group,
  day_end: Hour,  // Her latest day is the 24 hours before this.
  low_chewing: LowChewing?,
  restlessness: Restlessness?,
  blind_spot: BlindSpot?,
  records: Records,
}

pub fn Findings.signs_of_heat(self, now: Moment) -> Signs {
  breeding.signs(@restlessness, @records, now)
}

pub fn Findings.needs_sorting(self, now: Moment) -> Bool {
  @low_chewing is not none or @signs_of_heat(now).may_be_ready()
}

// The diaries have to cover the same `diary_hours`, which end now. Cows that have left the farm
// still count toward their old groups, but get no findings.
pub fn assess_herd(diaries: [Diary]) -> List<Findings> {
  // Every cow who is still on the farm is assessed, beside what the whole herd did.
  claim every diary in diaries {
    if diary.groups.current() is some(group) {
      result.has(assess(diary, group, yardsticks.herd_month(diaries)))
    }
  }

  herd = yardsticks.herd_month(diaries)
  diaries.filter_map(diary => assess(diary, try diary.groups.current(), herd))
}

fn assess(diary: Diary, group: Group, herd: HerdMonth) -> Findings {
  claim result.tag == diary.tag and result.group == group and result.records == diary.records

  // A cow is never passed over in silence if her collar was heard for half of her newest day, but
  // less than half of that day can be compared with her group.
  spec with_group = groups.pair(diary, herd.hours)
  claim every last in 23..diary.readings.size {
    if is_last_heard(diary, last)
        and diary.readings[last - 23..last + 1].count(hour => hour is not none) >= 12
        and with_group[last - 23..last + 1].count(hour => hour is not none) < 12 {
      result.blind_spot is not none
    }
  }

  spec day_start = latest_day_end(with_group) - 24
  spec her_habits = habits.learn(with_group[..day_start])
  spec her_steps = yardsticks.for_cow(diary, herd).fair.paces
  spec her_day = yardsticks.for_cow(diary, herd).fair.day
  spec chewed = her_day.sum(hour => Int(hour.own.chewing))
  spec under_usual = her_day.sum(hour => hour.usual_chewing) - chewed
  spec under_group = her_day.sum(hour => hour.group.chewing) - chewed

  // Neither a shared walk nor a gap gives her a sign, if she's herself in her other hours. But her
  // lead doesn't clear a moved cow who's two hours under both her own usual and her group.
  claim if (diary.groups.stays.size <= 1 or under_usual < 120 or under_group < 120)
      and every i in day_start..day_start + 24 {
        with_group[i] is not some(hour) or expectations.chewed_as_she_could(her_habits, i, hour)
      } {
    result.low_chewing is none
  }

  // An hour from before her first move, or one that she has no habit for, has its own yardstick.
  claim if every i in 0..with_group.size {
    not heat.outwalked(her_steps[i])
      or (i >= diary.first_move()
        and her_habits.day[i % 24] is not none
        and with_group[i] is some(hour)
        and expectations.only_kept_up(her_habits, i, hour))
  } {
    result.restlessness is none
  }

  // She's called ill just when README.md says, and is unchecked if there's too little to tell.
  claim (result.low_chewing is not none)
    == (her_day.size >= 12 and illness.shortfall_in(her_day) >= 120 and under_usual >= 60)
  claim her_day.size >= 12 or result.blind_spot is not none

  // A cow who chewed two hours less than usual is never given an all-clear if her group was off its
  // routine for half of her day. Nobody else is named for that, and nor is one who's called ill.
  spec is_in_doubt = her_day.count(hour => hour.group.is_off_routine) >= 12 and under_usual >= 120
  claim if is_in_doubt {
    result.low_chewing is not none or result.blind_spot is not none
  }

  claim if result.blind_spot is some(:chewed_less_off_routine) {
    is_in_doubt and result.low_chewing is none
  }

  // A cow who chewed as much as she usually does is never called ill, whatever her group did. So,
  // whatever was learned, nor is one who chewed as much in each hour as she ever had at that hour.
  claim under_usual > 0 or result.low_chewing is none
  claim if every i in day_start..day_start + 24 {
    with_group[i] is not some(hour)
      or habits.chewed_at_most(with_group[..day_start], i % 24, hour.own.chewing)
  } {
    result.low_chewing is none
  }

  // Whatever was learned, the farmer hears of a cow who trailed her group in each hour of her
  // latest day, and by ten minutes more than she ever had before. The one exception is a cow who
  // only failed to keep up when her group chewed more, and was within an hour of her own usual.
  spec group_chewed_more = any i in day_start..day_start + 24 {
    with_group[i] is some(hour) and expectations.group_chewed_more(her_habits, i, hour)
  }

  claim every minutes: Size {
    if habits.trailed_by_at_most(with_group[..day_start], minutes)
        and trailed_all_day(with_group, day_start, minutes + 10) {
      result.low_chewing is not none
        or result.blind_spot is not none
        or (group_chewed_more and under_usual < 60)
    }
  }

  // Four restless hours within eight are always found, if they reach her latest day.
  claim every i in day_start..day_start + 24 {
    if heat.ends_burst(her_steps, i) { result.restlessness is not none }
  }

  her = yardsticks.for_cow(diary, herd)
  paired = her.paired
  day = her.fair.day
  (start, end) = (her.day_start, her.day_start + 24)
  prove if every i in start..end {
    paired[i] is not some(hour) or expectations.chewed_as_she_could(her_habits, i, hour)
  } {
    every hour in day { hour.own.chewing >= hour.expected.chewing }
  }

  prove if diary.groups.stays.size <= 1 {
    every hour in day { hour.own_level_chewing == hour.expected.chewing }
  }

  prove if every i in start..end {
    paired[i] is not some(hour) or habits.chewed_at_most(paired[..start], i % 24, hour.own.chewing)
  } {
    every hour in day { hour.own.chewing >= hour.usual_chewing }
  }

  prove every minutes: Size {
    if habits.trailed_by_at_most(paired[..start], minutes)
        and trailed_all_day(paired, start, minutes + 10) {
      every hour in day { hour.own.chewing + 10 <= hour.expected.chewing }
    }
  }

  prove every minutes: Size {
    if habits.trailed_by_at_most(paired[..start], minutes)
        and trailed_all_day(paired, start, minutes + 10)
        and not group_chewed_more {
      every hour in day { hour.own.chewing + 10 <= hour.usual_chewing }
    }
  }

  prove every last in 23..diary.readings.size {
    if is_last_heard(diary, last) and latest_day_end(diary.readings) != last + 1 {
      every i in start..end { paired[i] is none }
    }
  }

  prove if every i in start..end { paired[i] is none } { day.is_empty() }

  low_chewing = illness.low_chewing(day)
  restlessness =
    heat.restlessness(her.fair.paces, diary.first_hour, recent: diary.first_hour + start)
  is_unclear = (low_chewing is none and her.shows_illness_if_strict())
    or (restlessness is none and her.shows_episode_if_strict(start))

  Findings {
    tag: diary.tag,
    group,
    day_end: diary.first_hour + end,
    low_chewing,
    restlessness,
    blind_spot: blind_spot(
      heard: diary.readings[start..end].count(hour => hour is not none),
      paired: paired[start..end].count(hour => hour is not none),
      compared: day.size,
    )
      else newest_day_blind_spot(diary.readings, paired)
      else doubt(day, is_unclear),
    records: diary.records,
  }
}

// In each hour of this day that her group has too, she chewed at least this many minutes less.
spec fn trailed_all_day(month: [Paired?], day_start: Size, minutes: Int) -> Bool {
  every i in day_start..day_start + 24 {
    month.get(i) is not some(some(hour))
      or hour.own.chewing + minutes <= min(hour.group.chewing, 60)
  }
}

spec fn is_last_heard(diary: Diary, index: Size) -> Bool {
  diary.readings.find_last_where(hour => hour is not none) == index
}

// Takes how many hours of her latest day got through each stage.
fn blind_spot(heard: Int, paired: Int, compared: Int) -> BlindSpot? {
  if compared >= min_hours_in_day { return none }
  if paired >= min_hours_in_day { return :still_learning }
  if heard >= min_hours_in_day { :no_group_to_compare } else { :unheard }
}

// Her latest day stops with the last hour that she shares with her group, so it can look complete
// while her collar goes on sending hours that nothing checks. Her newest day ends with those.
fn newest_day_blind_spot(readings: [Reading?], paired: [Paired?]) -> BlindSpot? {
  end = latest_day_end(readings)
  is_heard = readings[end - 24..end].count(hour => hour is not none) >= min_hours_in_day
  is_paired = paired[end - 24..end].count(hour => hour is not none) >= min_hours_in_day
  if is_heard and not is_paired { :no_group_to_compare } else { none }
}

// Her day was compared, but that didn't settle it.
fn doubt(day: [Comparison], is_unclear_after_move: Bool) -> BlindSpot? {
  if illness.is_in_doubt(day) { return :chewed_less_off_routine }
  if is_unclear_after_move { :unclear_after_move } else { none }
}
