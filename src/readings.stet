// What a collar counted in one hour, and how its hours are filed.
import ./hours { Hour }

pub type Minutes = u8 where it <= 60

// A cow can't graze and chew her cud at the same time.
pub data Reading { steps: u16, grazing: Minutes, chewing: Minutes } where grazing + chewing <= 60

pub type Day = Int  // Whole days since 1970 began in UTC.

// An hour that was never uploaded is none, and not a reading of zeros.
pub data CollarDay { hours: [Reading?; 24] = [none; 24] }

// What became of one uploaded hour. Only an `early` one is worth sending again.
pub table Outcome | code: u8 {
  saved           | 0
  conflict        | 1  // A different reading was saved for this hour, and is kept.
  impossible      | 2  // It has more than 60 minutes of grazing and chewing.
  early           | 3  // The hour hasn't ended.
  too_old         | 4  // The collar's clock must have been reset.
}

const allowed_clock_drift = 5m
const max_age = 24h * 365

pub fn day_of(hour: Hour) -> Day { hour.floor_div(24) }

pub fn hour_of_day(hour: Hour) -> Size { hour.floor_mod(24) }

// Part of an hour would look like a quiet one, and couldn't be corrected later.
pub fn timing_fault(hour: Hour, now: Moment) -> Outcome? {
  if hour >= hours.containing(now + allowed_clock_drift) { return :early }
  if hour < hours.containing(now - max_age) { return :too_old }
  none
}

// A collar's clock may be five minutes fast, but no more.
expect timing_fault(9, hours.start_of(10) - 5m) is none
expect timing_fault(9, hours.start_of(10) - 5m - 1ms) == :early
