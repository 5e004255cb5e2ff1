// Decides who needs a look.
part sorting_claims

import ./breeding { Signs }
import ./cows { Group, Tag }
import ./diaries { Diary, latest_day_end, min_hours_in_day }
import ./expectations { Comparison }
import ./groups { Paired }
import ./heat { Restlessness }
import ./hours { Hour }
import ./illness { LowChewing }
import ./readings { Reading }
import ./records { Records }
import ./yardsticks { BlindSpot, HerdMonth, Yardstick }

pub data Findings {
  tag: Tag,
  group: Group,
  day_end: Hour,  // Her latest day is the 24 hours before this.
  low_chewing: LowChewing?,
  restlessness: Restlessness?,
  blind_spot: BlindSpot?,
  records: Records,
}

pub fn Findings.signs_of_heat(self, now: Moment) -> Signs {
  breeding.signs(@restlessness, @records, now)
}

pub fn Findings.needs_sorting(self, now: Moment) -> Bool {
  @low_chewing is not none or @signs_of_heat(now).may_be_ready()
}

// The diaries have to cover the same `diary_hours`, which end now. Cows that have left the farm
// still count toward their old groups, but get no findings.
pub fn assess_herd(diaries: [Diary]) -> List<Findings> {
  // Every cow who is still on the farm is assessed, beside what the whole herd did.
  claim every diary in diaries {
    if diary.groups.current() is some(group) {
      result.has(assess(diary, group, yardsticks.herd_month(diaries)))
    }
  }

  herd = yardsticks.herd_month(diaries)
  diaries.filter_map(diary => assess(diary, try diary.groups.current(), herd))
}

// src/sorting_claims.stet has the rules that this is proved to keep.
fn assess(diary: Diary, group: Group, herd: HerdMonth) -> Findings {
  claim result.tag == diary.tag and result.group == group and result.records == diary.records

  her = yardsticks.for_cow(diary, herd)
  day_start = diary.first_hour + her.day_start
  low_chewing = illness.low_chewing(her.fair.day)
  restlessness = heat.restlessness(her.fair.paces, diary.first_hour, recent: day_start)
  is_unclear_after_move = (low_chewing is none and her.shows_illness_if_strict())
    or (restlessness is none and her.shows_episode_if_strict(her.day_start))

  Findings {
    tag: diary.tag,
    group,
    day_end: day_start + 24,
    low_chewing,
    restlessness,
    blind_spot: latest_day_blind_spot(diary.readings, her)
      else newest_day_blind_spot(diary.readings, her.paired)
      else doubt(her.fair.day, is_unclear_after_move),
    records: diary.records,
  }
}

// Says at which stage her latest day was left with too few hours, if it was.
fn latest_day_blind_spot(readings: [Reading?], her: Yardstick) -> BlindSpot? {
  if her.fair.day.size >= min_hours_in_day { return none }
  if has_enough_hours(her.paired, her.day_start) { return :still_learning }
  if has_enough_hours(readings, her.day_start) { :no_group_to_compare } else { :unheard }
}

// Her latest day stops with the last hour that she shares with her group, so it can look complete
// while her collar goes on sending hours that nothing checks. Her newest day ends with those.
fn newest_day_blind_spot(readings: [Reading?], paired: [Paired?]) -> BlindSpot? {
  start = latest_day_end(readings) - 24
  is_unpaired = has_enough_hours(readings, start) and not has_enough_hours(paired, start)
  if is_unpaired { :no_group_to_compare } else { none }
}

fn has_enough_hours<T>(month: [T?], day_start: Size) -> Bool {
  month[day_start..day_start + 24].count(hour => hour is not none) >= min_hours_in_day
}

// Her day was compared, but that didn't settle it.
fn doubt(day: [Comparison], is_unclear_after_move: Bool) -> BlindSpot? {
  if illness.is_in_doubt(day) { return :chewed_less_off_routine }
  if is_unclear_after_move { :unclear_after_move } else { none }
}
