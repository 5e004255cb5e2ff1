// One cow's recent hours, whichever collars they came from.
import ./cows { Group, Tag }
import ./history { History }
import ./hours { Hour }
import ./readings { Reading }

pub data Diary {
  tag: Tag,
  groups: History<Group>,
  first_hour: Hour,
  readings: List<Reading?>,  // One for each hour from the first, which is none if it wasn't heard.
}

pub fn Diary.group_at(self, index: Size) -> Group? { @groups.at(@first_hour + index) }
