// Works out what each group did in each hour, and sets each cow's hours beside her group's.
import bitset { BitSet }
import ./cows { Group }
import ./diaries { Diary }
import ./habits { Habits }
import ./medians { median }
import ./readings { Reading }
import ./slow_walks { slow_walk_extra_steps }

const min_cows = 5

// Grazing takes a few hundred steps an hour, and walking along a race takes a few thousand.
const walking_steps = 1000

// Like a Reading, but these can also be differences, or medians from different cows.
pub data Counts { steps: Int, grazing: Int, chewing: Int }

pub fn counts_of(reading: Reading) -> Counts {
  Counts { steps: reading.steps, grazing: reading.grazing, chewing: reading.chewing }
}

pub fn middle_of(all: [Counts]) -> Counts {
  require not all.is_empty()

  claim all.any(counts => counts.chewing == result.chewing)

  Counts {
    steps: median(all.map(counts => counts.steps)),
    grazing: median(all.map(counts => counts.grazing)),
    chewing: median(all.map(counts => counts.chewing)),
  }
}

// How one of a cow's counts compares with what she usually does at that hour.
pub type Shift = much_less | about_usual | much_more

// One cow's part in her group's hour.
pub data Heard {
  own: Counts,
  without_lead: Counts,  // It's the same for every cow who keeps her usual lead over the group.
  walking: Shift = :about_usual,
  chewing: Shift = :about_usual,
  is_newcomer: Bool = false,  // Her lead is over a group that differs from this one.
}

// What's known of a cow before her group's hours are worked out.
pub data Known { habits: Habits, hours_as_newcomer: BitSet = BitSet() }

// Returns her part in her group's hour.
fn Known.hear(self, index: Size, reading: Reading) -> Heard {
  claim result.own
    == Counts { steps: reading.steps, grazing: reading.grazing, chewing: reading.chewing }

  own = counts_of(reading)
  is_newcomer = @hours_as_newcomer.has(index)
  habit = @habits.day[index % 24] else return Heard { own, without_lead: own, is_newcomer }
  without_lead = Counts {
    steps: max(own.steps - habit.lead.steps, 0),
    grazing: (own.grazing - habit.lead.grazing).clamp(0, 60),
    chewing: (own.chewing - habit.lead.chewing).clamp(0, 60),
  }

  Heard {
    own,
    without_lead,
    walking: walking_shift(own.steps, habit.group_steps + habit.lead.steps),
    chewing: chewing_shift(own.chewing, habit.group_chewing + habit.lead.chewing),
    is_newcomer,
  }
}

fn walking_shift(steps: Int, usual: Int) -> Shift {
  if steps + slow_walk_extra_steps <= usual { return :much_less }
  if steps >= usual + slow_walk_extra_steps { :much_more } else { :about_usual }
}

fn chewing_shift(minutes: Int, usual: Int) -> Shift {
  if 2 * minutes < usual { return :much_less }
  if minutes > 2 * usual { :much_more } else { :about_usual }
}

// What a group did in one hour.
pub data GroupHour { steps: Int, grazing: Int, chewing: Int, is_off_routine: Bool = false }

// Returns what a group did in an hour, given the cows in it that were heard. Their usual leads are
// taken off first, or the median would move whenever a different cow was in the middle.
//
// An hour in which the group was on a brisk walk is left out, as subtracting it wouldn't be fair. A
// cow with short legs takes more steps than the rest, and one who likes to chew at that hour can't.
pub fn typical(heard: [Heard]) -> GroupHour? {
  claim (result is none)
    == (heard.size < 5 or 2 * heard.count(cow => cow.own.steps >= 1000) >= heard.size)

  spec others = heard.filter(cow => not cow.is_newcomer)
  claim if result is some(hour) {
    hour.is_off_routine == half_were_off_routine(if others.size >= 5 { others } else { heard })
  }

  if heard.size < min_cows or is_half(heard, cow => cow.own.steps >= walking_steps) { return none }

  // Newcomers may have kept their own level, which would pass for a change in their new group's.
  newcomers = heard.count(cow => cow.is_newcomer)
  if newcomers == 0 or heard.size - newcomers < min_cows { return hour_of(heard) }
  hour_of(heard.filter(cow => not cow.is_newcomer))
}

spec fn half_were_off_routine(heard: [Heard]) -> Bool {
  2 * heard.count(cow => cow.walking is :much_less) >= heard.size
    or 2 * heard.count(cow => cow.walking is :much_more) >= heard.size
    or 2 * heard.count(cow => cow.chewing is :much_less) >= heard.size
    or 2 * heard.count(cow => cow.chewing is :much_more) >= heard.size
}

fn hour_of(heard: [Heard]) -> GroupHour {
  claim result.is_off_routine == half_were_off_routine(heard)

  // On a walk, or in the rest after one, the cows don't keep their leads.
  is_off_routine = has_left_routine(heard)
  Counts { steps, grazing, chewing } =
    middle_of(heard.map(cow => if is_off_routine { cow.own } else { cow.without_lead }))
  GroupHour { steps, grazing, chewing, is_off_routine }
}

fn has_left_routine(heard: [Heard]) -> Bool {
  is_half(heard, cow => cow.walking is :much_less)
    or is_half(heard, cow => cow.walking is :much_more)
    or is_half(heard, cow => cow.chewing is :much_less)
    or is_half(heard, cow => cow.chewing is :much_more)
}

fn is_half(heard: [Heard], test: fn(Heard) -> Bool) -> Bool { 2 * heard.count(test) >= heard.size }

// What each group did in one hour. A group is absent if that hour is left out for it.
pub type HerdHour = Map<Group, GroupHour>

spec fn heard_in(group: Group, diaries: [Diary], known: [Known], index: Size) -> [Heard] {
  diary = diaries.last() else return []
  earlier = heard_in(group, diaries[..diaries.size - 1], known, index)
  if diary.readings.get(index) is some(some(reading))
      and diary.group_at(index) == group
      and known.get(diaries.size - 1) is some(her) {
    earlier + [her.hear(index, reading)]
  } else {
    earlier
  }
}

// The diaries all have to cover the same hours. `known` has an item for each.
pub fn herd_hour(diaries: [Diary], known: [Known], index: Size) -> HerdHour {
  require known.size == diaries.size

  // A group's hour comes from all of the cows in it that were heard, and from no others.
  claim every group: Group {
    result.get(group) == typical(heard_in(group, diaries, known, index))
  }

  var heard = Map<Group, List<Heard>>()
  for cow, diary in diaries {
    invariant every group: Group {
      (heard.get(group) else []) == heard_in(group, diaries[..cow], known, index)
    }

    reading = diary.readings[index] else continue
    group = diary.group_at(index) else continue
    heard.get_or_insert(group, []).push(known[cow].hear(index, reading))
  }

  var herd = HerdHour()
  for group, cows in heard {
    invariant every name: Group {
      herd.get(name)
        == if heard.get(name) is some(all) and not _rest.has(name) { typical(all) } else { none }
    }

    if typical(cows) is some(hour) { herd[group] = hour }
  }

  herd
}

// One hour of a cow's, and the same hour of the group that she was in at the time.
pub data Paired { own: Reading, group: GroupHour }

pub fn pair(diary: Diary, herd_hours: [HerdHour]) -> List<Paired?> {
  require herd_hours.size == diary.readings.size

  // Nothing is made up for an hour that wasn't heard.
  claim result.size == diary.readings.size
  claim every i, hour in result {
    if hour is some(paired) { diary.readings[i] == paired.own }
  }

  // An hour is paired just when she was heard in it, and her group has it too.
  claim every i, hour in result {
    (hour is not none)
      == (diary.readings[i] is not none
        and diary.group_at(i) is some(group)
        and herd_hours[i].has(group))
  }

  // She's set beside the group that she was in at the time, and no other.
  claim every i, hour in result {
    if hour is some(paired) and diary.group_at(i) is some(group) {
      herd_hours[i].get(group) == paired.group
    }
  }

  List.filled_by(herd_hours.size, index => pair_hour(diary, index, herd_hours[index]))
}

fn pair_hour(diary: Diary, index: Size, herd: HerdHour) -> Paired? {
  Paired { own: try diary.readings[index], group: try herd.get(try diary.group_at(index)) }
}
