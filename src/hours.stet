// Collars count by the hour, so that's the unit of time here. People use the farm's wall clock.
import time
import tzdata
import zone

// Whole hours since 1970 began in UTC. New Zealand's hours begin at the same moments.
pub type Hour = Int

const ms_per_hour = 3_600_000

pub const farm_zone: zone.Zone = tzdata.load("Pacific/Auckland") else panic("tzdata has this zone")

// Returns the hour that this moment is in.
pub fn containing(moment: Moment) -> Hour { moment.ms().floor_div(ms_per_hour) }

// Returns the first hour that lies wholly after this moment, which may be its very start.
pub fn first_after(moment: Moment) -> Hour { moment.ms().ceil_div(ms_per_hour) }

pub fn start_of(hour: Hour) -> Moment { Moment.epoch() + 1h * hour }

pub fn describe(hour: Hour) -> Text { describe_moment(start_of(hour)) }

pub fn describe_day(hour: Hour) -> Text { farm_zone.format("%a %d %b", start_of(hour)) }

// Returns the first hour of the farm's day, this many days before the moment.
pub fn midnight_before(moment: Moment, days: Size) -> Hour {
  date = farm_zone.to_local(moment).date.plus_days(-days) else panic("the clock shows a real date")
  containing(farm_zone.start_of_day(date))
}

pub fn describe_moment(moment: Moment) -> Text { farm_zone.format("%a %d %b %H:%M", moment) }

// This goes by the farm's clock, which wasn't always a whole number of minutes from UTC.
pub fn start_of_minute(moment: Moment) -> Moment {
  (moment + farm_offset(moment)).round_down(1m) - farm_offset(moment)
}

// Writes a time as the farmer types it, to the minute.
pub fn write_local(moment: Moment) -> Text {
  "{time.format(moment + farm_offset(moment)).cut_last(':').0}"
}

fn farm_offset(moment: Moment) -> Duration { 1s * farm_zone.offset_at(moment).seconds }

// Reads a time on the farm's clock, such as 2027-03-01T05:30. Returns none for one that the clock
// skips or shows twice when daylight saving changes, as a guess could be an hour out.
pub fn parse_local(text: Str) -> Moment? {
  (date, clock_time) = text.cut('T')
  local = zone.LocalTime {
    date: try time.Date.parse(date),
    time: try time.TimeOfDay.parse(try clock_time),
  }

  if farm_zone.to_moment(local) is :unique(moment) { moment } else { none }
}

expect parse_local("2027-03-01T05:30") == time.parse("2027-02-28T16:30:00Z")
expect parse_local("2027-07-01T05:30") == time.parse("2027-06-30T17:30:00Z")
expect parse_local("2027-04-04T02:30") is none
expect parse_local("2027-09-26T02:30") is none
expect parse_local("2027-03-01") is none
