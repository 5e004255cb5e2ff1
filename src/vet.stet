// Decides which cows aren't coming into heat, so that the vet can treat them.
import ./breeding
import ./cows { Tag }
import ./diaries { Diary, latest_day_end, min_hours_in_day }
import ./expectations { Pace }
import ./heat
import ./hours
import ./readings { Reading }
import ./yardsticks { BlindSpot, HerdMonth }

pub const days = 25

pub type Verdict =
  | may_be_carrying
  | had_heat
  | no_heat
  | unchecked(BlindSpot)
  | awaited  // She had no heat up to her last upload, but could have had one since.

pub data Assessment { tag: Tag, verdict: Verdict }

// Takes the same diaries as the sorting list does, and leaves out the cows that have left the farm.
pub fn assess_herd(diaries: [Diary], now: Moment) -> List<Assessment> {
  // Just the cows who are still on the farm are assessed, beside what the whole herd did.
  spec month = yardsticks.herd_month(diaries)
  claim result.size == diaries.count(diary => diary.groups.current() is not none)
  claim every diary in diaries {
    if diary.groups.current() is not none {
      result.has(Assessment { tag: diary.tag, verdict: assess(diary, month, now) })
    }
  }

  claim every cow in result {
    any diary in diaries {
      diary.tag == cow.tag
        and (cow.verdict is :may_be_carrying)
          == breeding.is_recorded_mated_or_in_calf(diary.records)
    }
  }

  herd = yardsticks.herd_month(diaries)
  diaries.filter_map(diary => {
    if diary.groups.current() is none { return none }
    Assessment { tag: diary.tag, verdict: assess(diary, herd, now) }
  })
}

fn assess(diary: Diary, herd: HerdMonth, now: Moment) -> Verdict {
  spec is_carrying = breeding.is_recorded_mated_or_in_calf(diary.records)
  claim (result is :may_be_carrying) == is_carrying

  // Otherwise she had a heat just when RULES.md says.
  spec first_hour = now.ms().floor_div(3_600_000) - 600
  spec first = first_hour - diary.first_hour
  spec yardstick = yardsticks.for_cow(diary, herd)
  spec month = yardstick.fair.paces
  spec has_record = any it in diary.records.oldest_first {
    it.kind is :heat | :mated and first_hour * 3_600_000 <= it.moment.ms() and it.moment <= now
  }

  spec has_episode = any i in 0..month.size { i >= first and heat.ends_burst(month, i) }
  claim (result is :had_heat) == (not is_carrying and (has_record or has_episode))

  // No cow is treated who could have had an episode in the hours that weren't heard.
  claim if result is :no_heat {
    every truth: List<Pace?>, i: Int {
      if heat.fills_in(truth, diary.readings, month) and i >= first {
        not heat.ends_burst(truth, i)
      }
    }
  }

  // Any other cow with no heat is treated, unless one of her days couldn't be compared, or she may
  // have had a heat that can't be told from a move.
  spec is_in_doubt = has_thin_day_from(first, month)
    or yardstick.shows_episode_if_strict(first)
    or heat.could_have_burst(diary.readings, month, first)
  claim (result is :no_heat) == not (is_carrying or has_record or has_episode or is_in_doubt)

  if breeding.may_be_carrying(diary.records) { return :may_be_carrying }

  since = hours.containing(now) - 24 * days
  if breeding.has_heat_between(diary.records, hours.start_of(since), now) { return :had_heat }

  her = yardsticks.for_cow(diary, herd)
  paces = her.fair.paces
  if heat.restlessness(paces, diary.first_hour, recent: since) is not none { return :had_heat }

  start = since - diary.first_hour
  if blind_spot(diary.readings, paces, start) is none {
    return if her.shows_episode_if_strict(start) {
      :unchecked(:unclear_after_move)
    } else {
      :no_heat
    }
  }

  end = latest_day_end(diary.readings)
  match blind_spot(diary.readings[..end], paces[..end], start) {
    some(spot) => :unchecked(spot)
    none => :awaited
  }
}

// Says why a heat could have been missed in her hours from `start` on. Hours that were heard only
// have to meet the sorting list's standard, or one long walk would leave every cow unchecked.
fn blind_spot(readings: [Reading?], paces: [Pace?], start: Size) -> BlindSpot? {
  claim (result is not none)
    == (heat.could_have_burst(readings, paces, start) or has_thin_day_from(start, paces))

  if heat.could_be_unheard(readings, paces, start) { return :unheard }
  has_thin_day = any end in start + 24..=paces.size {
    paces[end - 24..end].count(hour => hour is not none) < min_hours_in_day
  }

  if has_thin_day { :no_group_to_compare } else { none }
}

// In some 24 hours from `first` on, fewer than 12 were compared.
spec fn has_thin_day_from(first: Int, month: [Pace?]) -> Bool {
  any day in first..=month.size - 24 {
    0 <= day and month[day..day + 24].count(hour => hour is not none) < 12
  }
}
