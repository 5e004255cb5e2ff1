// When the cows are milked.
import time
import zone
import ./hours { farm_zone }

// How long before a milking its list is sent.
pub const notice = 30m

// The same times each day, by the farm's clock.
pub type Schedule = List<time.TimeOfDay> where not it.is_empty()

pub const twice_a_day: Schedule = [
  time.TimeOfDay { hour: 5, minute: 0, second: 0, ms: 0 },
  time.TimeOfDay { hour: 15, minute: 0, second: 0, ms: 0 },
]

pub fn next_after(schedule: Schedule, now: Moment) -> Moment {
  today = farm_zone.to_local(now).date
  tomorrow = today.plus_days(1) else panic("the clock shows a real date")
  milkings =
    [today, tomorrow].flat_map(date => schedule.map(clock_time => on_day(date, clock_time)))
  milkings.filter(milking => milking > now).min()
    else panic("tomorrow's milkings are still to come")
}

// When daylight saving makes a time unclear, an early list is better than a late one.
fn on_day(date: time.Date, clock_time: time.TimeOfDay) -> Moment {
  match farm_zone.to_moment(zone.LocalTime { date, time: clock_time }) {
    :unique(moment) => moment
    :ambiguous(one, other) | :skipped(one, other) => min(one, other)
  }
}
