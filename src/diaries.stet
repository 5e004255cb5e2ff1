// One cow's recent hours, whichever collars they came from, and all of her records.
import ./cows { Group, Tag }
import ./history { History }
import ./hours { Hour }
import ./readings { Reading }
import ./records { Records }

// This reaches back past the longest cycle, from the oldest episode that can still be recent.
pub const diary_hours = 30 * 24

// A cow who's milked once a day may only pass a receiver that often.
const max_silent_hours = 30

// Cows chew and walk in bouts, so nothing is concluded from a day with fewer hours than this.
pub const min_hours_in_day = 12

pub data Diary {
  tag: Tag,
  groups: History<Group>,
  first_hour: Hour,
  readings: List<Reading?>,  // One for each hour from the first, which is none if it wasn't heard.
  records: Records = Records(),
}

pub fn Diary.group_at(self, index: Size) -> Group? { @groups.at(@first_hour + index) }

// Returns the index of her first hour after a move, or 0 if she hasn't been moved.
pub fn Diary.first_move(self) -> Int {
  if @groups.stays.get(1) is some(second) { second.from - @first_hour } else { 0 }
}

// The latest hours are usually still on the collars, since the list is due before the cows come in.
// So her day ends where her hours do, unless that's too long ago to say anything about today.
pub fn latest_day_end<T>(month: [T?]) -> Int {
  // It's just after her last hour if that ended within 30 hours, and otherwise it's now.
  claim month.size - 30 <= result <= month.size
  claim every i in result..month.size { month[i] is none }
  claim if result < month.size { result > 0 and month[result - 1] is not none }
  claim if result == month.size and month.last() is some(none) {
    every i in max(month.size - 31, 0)..month.size { month[i] is none }
  }

  last = month.find_last_where(hour => hour is not none) else return month.size
  if month.size - (last + 1) > max_silent_hours { month.size } else { last + 1 }
}
