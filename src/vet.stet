// Decides which cows aren't coming into heat, so that the vet can treat them.
import ./breeding
import ./cows { Tag }
import ./diaries { Diary }
import ./groups { HerdHour }
import ./heat
import ./hours
import ./sorting

pub const days = 25

pub type Verdict = may_be_carrying | had_heat | no_heat

pub data Assessment { tag: Tag, verdict: Verdict }

// Takes the same diaries as the sorting list does, and leaves out the cows that have left the farm.
pub fn assess_herd(diaries: [Diary], now: Moment) -> List<Assessment> {
  herd_hours = sorting.herd_month(diaries)
  diaries.filter_map(diary => {
    if diary.groups.current() is none { return none }
    Assessment { tag: diary.tag, verdict: assess(diary, herd_hours, now) }
  })
}

fn assess(diary: Diary, herd_hours: [HerdHour], now: Moment) -> Verdict {
  if breeding.may_be_carrying(diary.records) { return :may_be_carrying }

  since = hours.containing(now) - 24 * days
  if breeding.has_heat_between(diary.records, hours.start_of(since), now) { return :had_heat }

  paired = groups.pair(diary, herd_hours)
  compared = sorting.habits_before_latest_day(paired).compare(paired)
  if heat.restlessness(compared, diary.first_hour, recent: since) is not none { return :had_heat }
  :no_heat
}
