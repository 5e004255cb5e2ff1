// One cow's recent hours, whichever collars they came from, and all of her records.
import ./cows { Group, Tag }
import ./history { History }
import ./hours { Hour }
import ./readings { Reading }
import ./records { Records }

pub data Diary {
  tag: Tag,
  groups: History<Group>,
  first_hour: Hour,
  readings: List<Reading?>,  // One for each hour from the first, which is none if it wasn't heard.
  records: Records = Records(),
}

pub fn Diary.group_at(self, index: Size) -> Group? { @groups.at(@first_hour + index) }
