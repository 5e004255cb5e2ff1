// One cow's recent hours, whichever collars they came from, and all of her records.
import ./cows { Group, Tag }
import ./history { History }
import ./hours { Hour }
import ./readings { Reading }
import ./records { Records }

// Cows chew and walk in bouts, so nothing is concluded from a day with fewer hours than this.
pub const min_hours_in_day = 12

pub data Diary {
  tag: Tag,
  groups: History<Group>,
  first_hour: Hour,
  readings: List<Reading?>,  // One for each hour from the first, which is none if it wasn't heard.
  records: Records = Records(),
}

pub fn Diary.group_at(self, index: Size) -> Group? { @groups.at(@first_hour + index) }

// Returns the index of her first hour after a move, or 0 if she hasn't been moved.
pub fn Diary.first_move(self) -> Int {
  if @groups.stays.get(1) is some(second) { second.from - @first_hour } else { 0 }
}
