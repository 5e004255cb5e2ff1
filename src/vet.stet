// Decides which cows aren't coming into heat, so that the vet can treat them.
import ./breeding
import ./cows { Tag }
import ./diaries { Diary }
import ./groups { HerdHour }
import ./habits { Comparison }
import ./heat
import ./hours
import ./illness
import ./readings { Reading }
import ./sorting { BlindSpot }

pub const days = 25

pub type Verdict =
  | may_be_carrying
  | had_heat
  | no_heat
  | unchecked(BlindSpot)
  | awaited  // She had no heat up to her last upload, but could have had one since.

pub data Assessment { tag: Tag, verdict: Verdict }

// Takes the same diaries as the sorting list does, and leaves out the cows that have left the farm.
pub fn assess_herd(diaries: [Diary], now: Moment) -> List<Assessment> {
  herd_hours = sorting.herd_month(diaries)
  diaries.filter_map(diary => {
    if diary.groups.current() is none { return none }
    Assessment { tag: diary.tag, verdict: assess(diary, herd_hours, now) }
  })
}

fn assess(diary: Diary, herd_hours: [HerdHour], now: Moment) -> Verdict {
  if breeding.may_be_carrying(diary.records) { return :may_be_carrying }

  since = hours.containing(now) - 24 * days
  if breeding.has_heat_between(diary.records, hours.start_of(since), now) { return :had_heat }

  paired = groups.pair(diary, herd_hours)
  compared = sorting.habits_before_latest_day(paired).compare(paired)
  if heat.restlessness(compared, diary.first_hour, recent: since) is not none { return :had_heat }

  start = since - diary.first_hour
  if blind_spot(diary.readings, compared, start) is none { return :no_heat }
  end = sorting.latest_day_end(diary.readings)
  match blind_spot(diary.readings[..end], compared[..end], start) {
    some(spot) => :unchecked(spot)
    none => :awaited
  }
}

// Says why a heat could have been missed in her hours from `start` on. Hours that were heard only
// have to meet the sorting list's standard, or one long walk would leave every cow unchecked.
fn blind_spot(readings: [Reading?], compared: [Comparison?], start: Size) -> BlindSpot? {
  if heat.could_be_unheard(readings, compared, start) { return :unheard }
  has_thin_day = any end in start + 24..=compared.size {
    compared[end - 24..end].count(hour => hour is not none) < illness.min_hours
  }

  if has_thin_day { :no_group_to_compare } else { none }
}
