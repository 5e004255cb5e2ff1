// What a cow had in each hour: the group that she was in, or the collar that she wore.
import server/store
import ./hours { Hour }

// A stay covers the hours from `from` up to, but not including, `until`.
pub data Stay<T> { value: T, from: Hour, until: Hour? = none }

pub fn Stay.covers<T>(self, hour: Hour) -> Bool {
  @from <= hour and (if @until is some(end) { hour < end } else { true })
}

// A stay's start was rounded up to a whole hour, so the moment is too.
pub fn Stay.is_later_than<T>(self, moment: Moment) -> Bool { @from > hours.first_after(moment) }

pub spec fn ended_by(hour: Int, moment: Moment) -> Bool { (hour + 1) * 3_600_000 <= moment.ms() }
pub spec fn began_by(hour: Int, moment: Moment) -> Bool { hour * 3_600_000 < moment.ms() }

pub type History<T> { pub readonly stays: List<Stay<T>> = [] }

pub History<T: store.Row> is store.Row

pub fn History.new<T>() -> History<T> { History {} }

pub fn History.at<T: Copy>(self, hour: Hour) -> T? {
  @stays.first_where(stay => stay.covers(hour))?.value
}

// Unlike `at`, this doesn't rely on the stays not overlapping.
pub spec fn History.had<T: Copy + Equal>(self, value: T, hour: Hour) -> Bool {
  @stays.any(stay => stay.value == value and stay.covers(hour))
}

// Returns the value whose stay hasn't ended.
pub fn History.current<T: Copy>(self) -> T? {
  @stays.first_where(stay => stay.until is none)?.value
}

pub spec fn History.current_stay<T: Copy>(self) -> Stay<T>? {
  @stays.first_where(stay => stay.until is none)
}

pub spec fn History.is_same_from<T: Copy + Equal>(self, other: History<T>, first: Hour) -> Bool {
  @current() == other.current() and every hour: Hour {
    if hour >= first { @at(hour) == other.at(hour) }
  }
}

// No stay in it was over by this hour.
pub spec fn History.has_nothing_before<T: Copy>(self, first: Hour) -> Bool {
  every stay in @stays { stay.until is not some(end) or end > first }
}

// It still has each of the other's stays that began later than this moment, rounded up to an hour.
pub spec fn History.keeps_later<T: Copy + Equal>(self, other: History<T>, moment: Moment) -> Bool {
  every stay in other.stays { began_by(stay.from - 1, moment) or @stays.has(stay) }
}

// Leaves out the stays that were over by this hour, since `at` has to search them all.
pub fn History.since<T: Copy + Equal>(self, first: Hour) -> History<T> {
  claim result.is_same_from(self, first) and result.has_nothing_before(first)

  History { stays: @stays.filter(stay => stay.until is not some(end) or end > first) }
}

// Records a change, in place of whatever was recorded for the time after it. If it came partway
// through an hour, that hour belongs to neither the old value nor the new one.
pub fn History.change<T: Copy + Equal>(edit self, take value: T, moment: Moment) {
  claim every hour: Hour {
    if ended_by(hour, moment) { @at(hour) == (old self).at(hour) }
  }

  claim every hour: Hour {
    if began_by(hour, moment) and not ended_by(hour, moment) { @at(hour) is none }
  }

  claim every hour: Hour {
    if not began_by(hour, moment) { @at(hour) == value }
  }

  claim every other: T, hour: Hour {
    if @had(other, hour) {
      (old self).had(other, hour) or (other == value and not ended_by(hour, moment))
    }
  }

  @end(moment)
  @stays.push(Stay { value, from: hours.first_after(moment) })
}

// Forgets everything from the hour that this moment is in.
pub fn History.end<T: Copy + Equal>(edit self, moment: Moment) {
  claim every hour: Hour {
    @at(hour) == if ended_by(hour, moment) { (old self).at(hour) } else { none }
  }

  claim every value: T, hour: Hour {
    if @had(value, hour) { (old self).had(value, hour) }
  }

  @stays = @stays.filter_map(stay => stay.part_before(hours.containing(moment)))
}

// The same, for just one value.
pub fn History.end_value<T: Copy + Equal>(edit self, value: T, moment: Moment) {
  claim every hour: Hour {
    if ended_by(hour, moment) { @at(hour) == (old self).at(hour) } else { @at(hour) != value }
  }

  claim every other: T, hour: Hour {
    if @had(other, hour) {
      (old self).had(other, hour) and (other != value or ended_by(hour, moment))
    }
  }

  @stays = @stays.filter_map(stay => {
    if stay.value == value { stay.part_before(hours.containing(moment)) } else { stay }
  })
}

// Returns whether `change` or `end` would wipe out a later stay.
pub fn History.has_later<T>(self, moment: Moment) -> Bool {
  @stays.any(stay => stay.is_later_than(moment))
}

// The same, for `end_value`.
pub fn History.has_later_value<T: Equal>(self, value: T, moment: Moment) -> Bool {
  @stays.any(stay => stay.value == value and stay.is_later_than(moment))
}

// Returns whether this is its current value, from an earlier hour than `change` would begin at.
pub fn History.has_had_since_before<T: Copy + Equal>(self, value: T, moment: Moment) -> Bool {
  stay = @stays.first_where(stay => stay.until is none) else return false
  stay.value == value and stay.from < hours.first_after(moment)
}

pub fn History.ever_had<T: Equal>(self, value: T) -> Bool {
  @stays.any(stay => stay.value == value)
}

fn Stay.part_before<T: Copy>(self, end: Hour) -> Stay<T>? {
  if @from >= end { return none }
  Stay { ..self, until: min(@until else end, end) }
}
