// Works out what each group did in each hour, and sets each cow's hours beside her group's.
import ./cows { Group }
import ./diaries { Diary }
import ./medians { median }
import ./readings { Reading }

const min_cows = 5

// Grazing takes a few hundred steps an hour, and walking along a race takes a few thousand.
const walking_steps = 1000

// Like a Reading, but these can also be differences, or medians from different cows.
pub data Counts { steps: Int, grazing: Int, chewing: Int }

pub fn counts_of(reading: Reading) -> Counts {
  Counts { steps: reading.steps, grazing: reading.grazing, chewing: reading.chewing }
}

pub fn middle_of(all: [Counts]) -> Counts {
  require not all.is_empty()

  claim all.any(counts => counts.chewing == result.chewing)

  Counts {
    steps: median(all.map(counts => counts.steps)),
    grazing: median(all.map(counts => counts.grazing)),
    chewing: median(all.map(counts => counts.chewing)),
  }
}

// Returns what a group did in an hour, given the cows in it that were heard.
//
// An hour in which the group was on a walk is left out, as subtracting it wouldn't be fair. A cow
// with short legs takes more steps than the rest, and one who likes to chew at that hour can't.
pub fn typical(heard: [Counts]) -> Counts? {
  claim (result is none)
    == (heard.size < 5 or 2 * heard.count(cow => cow.steps >= 1000) >= heard.size)

  if heard.size < min_cows { return none }
  middle = middle_of(heard)
  proof medians.reaches(heard.map(counts => counts.steps), walking_steps)
  if middle.steps >= walking_steps { none } else { middle }
}

// What each group did in one hour. A group is absent if that hour is left out for it.
pub type HerdHour = Map<Group, Counts>

spec fn heard_in(group: Group, diaries: [Diary], index: Size) -> [Counts] {
  diaries.filter_map(diary => {
    reading = try (try diary.readings.get(index))
    if diary.group_at(index) != group { return none }
    Counts { steps: reading.steps, grazing: reading.grazing, chewing: reading.chewing }
  })
}

// The diaries all have to cover the same hours.
pub fn herd_hour(diaries: [Diary], index: Size) -> HerdHour {
  // A group's hour comes from all of the cows in it that were heard, and from no others.
  claim every group: Group {
    result.get(group) == typical(heard_in(group, diaries, index))
  }

  var heard = Map<Group, List<Counts>>()
  for done, diary in diaries {
    invariant every group: Group {
      (heard.get(group) else []) == heard_in(group, diaries[..done], index)
    }

    reading = diary.readings[index] else continue
    group = diary.group_at(index) else continue
    heard.get_or_insert(group, []).push(counts_of(reading))
  }

  var herd = HerdHour()
  for group, cows in heard {
    if typical(cows) is some(counts) { herd[group] = counts }
  }

  herd
}

// One hour of a cow's, and the same hour of the group that she was in at the time.
pub data Paired { own: Reading, group: Counts }

pub fn pair(diary: Diary, herd_hours: [HerdHour]) -> List<Paired?> {
  require herd_hours.size == diary.readings.size

  // Nothing is made up for an hour that wasn't heard.
  claim result.size == diary.readings.size
  claim every i, hour in result {
    if hour is some(paired) { diary.readings[i] == paired.own }
  }

  // An hour is paired just when she was heard in it, and her group has it too.
  claim every i, hour in result {
    (hour is not none)
      == (diary.readings[i] is not none
        and diary.group_at(i) is some(group)
        and herd_hours[i].has(group))
  }

  List.filled_by(herd_hours.size, index => pair_hour(diary, index, herd_hours[index]))
}

fn pair_hour(diary: Diary, index: Size, herd: HerdHour) -> Paired? {
  Paired { own: try diary.readings[index], group: try herd.get(try diary.group_at(index)) }
}
