// A slow, plain model of steps 1 to 6 and 8 in README.md, of how the list uses the records, of
// the lines that they put on it, and of the vet's list. It mustn't call the code that it checks, so
// it has its own medians, numbers and words.
import ./diaries { Diary }
import ./hours
import ./readings { Reading }

data Numbers { steps: Int, grazing: Int, chewing: Int }

// An hour in which she was heard, and which her group has too. `at` counts from the diary's start.
data Shared { at: Int, own: Numbers, group: Numbers, is_off_routine: Bool }

data Checked {
  at: Int,
  own: Numbers,
  group: Numbers,
  is_off_routine: Bool,
  expected: Numbers,
  own_usual: Int,
}

fn middle(values: [Int]) -> Int { values.sorted()[values.size / 2] }

fn numbers(reading: Reading) -> Numbers {
  Numbers { steps: reading.steps, grazing: reading.grazing, chewing: reading.chewing }
}

// Step 1. `known` has each cow's rough habit at each hour of the day. Also returns whether the
// group was off its routine.
fn group_hour(herd: [Diary], known: [List<Habit?>], group: Str, at: Int) -> (Numbers, Bool)? {
  var heard = List<Numbers>(), without_leads = List<Numbers>(), tallies = [0; 4]
  for number, mate in herd {
    if mate.groups.at(mate.first_hour + at) != group { continue }
    own = numbers(mate.readings[at] else continue)
    heard.push(own)
    usual = known[number][at % 24] else {
      without_leads.push(own)
      continue
    }

    without_leads.push(Numbers {
      steps: max(own.steps - usual.lead.steps, 0),
      grazing: (own.grazing - usual.lead.grazing).clamp(0, 60),
      chewing: (own.chewing - usual.lead.chewing).clamp(0, 60),
    })

    extra_steps = own.steps - usual.lead.steps - usual.group_steps
    her_chewing = usual.lead.chewing + usual.group_chewing
    tallies[0] += Int(extra_steps >= 150)
    tallies[1] += Int(extra_steps <= -150)
    tallies[2] += Int(2 * own.chewing < her_chewing)
    tallies[3] += Int(own.chewing > 2 * her_chewing)
  }

  if heard.size < 5 or 2 * heard.count(it => it.steps >= 1000) >= heard.size { return none }
  is_off_routine = tallies.any(cows => 2 * cows >= heard.size)
  counted = if is_off_routine { heard } else { without_leads }
  medians = Numbers {
    steps: middle(counted.map(it => it.steps)),
    grazing: middle(counted.map(it => it.grazing)),
    chewing: middle(counted.map(it => it.chewing)),
  }

  (medians, is_off_routine)
}

fn shared_hours(herd: [Diary], known: [List<Habit?>], cow: Diary) -> List<Shared> {
  List.filled_by(720, at => at).filter_map(at => {
    own = numbers(try cow.readings[at])
    name = try cow.groups.at(cow.first_hour + at)
    (group, is_off_routine) = try group_hour(herd, known, name, at)
    Shared { at, own, group, is_off_routine }
  })
}

fn day_end(shared: [Shared]) -> Int {
  if shared.last() is some(last) and last.at >= 720 - 31 { last.at + 1 } else { 720 }
}

fn habits_from(shared: [Shared]) -> List<Habit?> {
  past = shared.filter(it => it.at < day_end(shared) - 24)
  List.filled_by(24, hour_of_day => habit(past, hour_of_day))
}

data Habit {
  lead: Numbers,
  group_steps: Int,
  group_chewing: Int,
  own_usual: Int,
  calmest: List<Shared>,
}

// Step 2
fn habit(past: [Shared], hour_of_day: Int) -> Habit? {
  var days = past.filter(it => it.at % 24 == hour_of_day)
  if days.size < 5 { return none }
  for _ in 0..7 {
    if days.size > 5 { _ = days.pop() }
  }

  paces = days.map(it => it.group.steps).sorted()
  if days.size % 2 == 0 and paces[days.size / 2] - paces[days.size / 2 - 1] >= 150 {
    _ = days.pop()
  }

  Habit {
    lead: Numbers {
      steps: middle(days.map(it => it.own.steps - it.group.steps)),
      grazing: middle(days.map(it => it.own.grazing - it.group.grazing)),
      chewing: middle(days.map(it => it.own.chewing - it.group.chewing)),
    },
    group_steps: middle(days.map(it => it.group.steps)),
    group_chewing: middle(days.map(it => it.group.chewing)),
    own_usual: middle(days.map(it => it.own.chewing)),
    calmest: days.sorted_by(it => it.group.steps)[..2],
  }
}

// Step 3
fn check(hour: Shared, habits: [Habit?]) -> Checked? {
  Shared { at, own, group, is_off_routine } = hour
  usual = try habits[at % 24]
  extra_steps = group.steps - usual.group_steps
  had_days_off = usual.calmest.all(it => usual.group_steps - it.group.steps >= 150)

  var steps = group.steps + usual.lead.steps
  calm_hours = habits.filter_map(it => it).filter(it => usual.group_steps - it.group_steps >= 150)
  if extra_steps <= -150 and usual.lead.steps > 0 and (had_days_off or not calm_hours.is_empty()) {
    var shrunk = usual.lead.steps * group.steps / usual.group_steps
    if not calm_hours.is_empty() {
      shrunk = max(shrunk, calm_hours.sum(it => it.lead.steps) / calm_hours.size)
    }

    steps = min(steps, group.steps + shrunk)
  }

  if had_days_off {
    least = usual.calmest.map(it => it.own.steps - it.group.steps).sorted()[0]
    steps = max(steps, group.steps + least)
  }

  group_day = habits.sum(it => it?.group_steps else 0)
  her_day = group_day + habits.sum(it => it?.lead.steps else 0)
  gait = if 0 < group_day < her_day { 100 * her_day / group_day } else { 100 }
  if extra_steps > 0 { steps += extra_steps * gait / 100 - extra_steps }
  if extra_steps >= 150 { steps = max(steps, group.steps * gait / 100) }

  var chewing = group.chewing + usual.lead.chewing
  if had_days_off and extra_steps <= -150 {
    most = usual.calmest.map(it => it.own.chewing - it.group.chewing).sorted()[1]
    chewing = min(chewing, group.chewing + most)
  }

  if extra_steps >= 150 or 2 * group.chewing < usual.group_chewing {
    chewing = min(chewing, group.chewing)
  }

  expected = Numbers {
    steps: max(steps, 0),
    grazing: (group.grazing + usual.lead.grazing).clamp(0, 60),
    chewing: chewing.clamp(0, 60),
  }

  Checked { at, own, group, is_off_routine, expected, own_usual: usual.own_usual }
}

// Adds the hours that she has no habit for, as a brisk daily walk used to take them.
fn with_lost_walks(cow: Diary, shared: [Shared], month: [Checked]) -> List<Checked> {
  added = shared.filter(hour => not month.any(it => it.at == hour.at)).filter_map(hour => {
    Shared { at, own, group, is_off_routine } = hour
    earlier = List
      .filled_by(at / 24, day => cow.readings[at - 24 * (day + 1)])
      .filter_map(it => it.map(reading => Int(reading.steps)))
    day_before = month.filter(it => at - 24 <= it.at < at)
    if earlier.size < 5 or middle(earlier) < group.steps + 150 or day_before.size < 12 {
      return none
    }

    most = try day_before.max_by(it => it.expected.steps - it.group.steps)
    lead = max(most.expected.steps - most.group.steps, 0)
    pace = max(most.group.steps, 1)
    expected = Numbers { ..own, steps: group.steps + lead * max(group.steps, pace) / pace }
    Checked { at, own, group, is_off_routine, expected, own_usual: 0 }
  })

  (month + added).sorted_by(it => it.at)
}

// Step 5. Returns the restless hours of each episode.
fn episodes_in(month: [Checked]) -> List<List<Checked>> {
  restless = month.filter(it => {
    it.own.steps >= 2 * it.expected.steps
      and it.own.steps >= it.expected.steps + 150
      and it.own.steps >= it.group.steps + 150
  })

  var episodes = List<List<Checked>>(), previous = -1000
  for hour in restless {
    is_one_of_four =
      (any first in hour.at - 7..=hour.at { restless.count(it => first <= it.at < first + 8) >= 4 })

    if not is_one_of_four { continue }
    if hour.at - previous > 48 { episodes.push([]) }
    episodes[episodes.size - 1].push(hour)
    previous = hour.at
  }

  episodes
}

// Step 4
fn is_ill(day: [Checked]) -> Bool {
  day.size >= 12
    and day.sum(it => it.expected.chewing - it.own.chewing) >= 120
    and day.sum(it => it.own_usual - it.own.chewing) >= 60
}

// A record. `at` counts minutes from the diary's start.
data Noted { at: Int, word: Text }

fn notes_of(cow: Diary) -> List<Noted> {
  cow.records.oldest_first.map(it => Noted {
    at: it.moment.seconds() / 60 - 60 * cow.first_hour,
    word: it.kind.word,
  })
}

fn latest(notes: [Noted], words: [Str]) -> Noted? {
  order: List<Str> = ["heat", "mated", "not-in-calf", "in-calf"]
  notes.filter(it => words.has(it.word)).max_by(it => (it.at, order.find(it.word) else -1))
}

// What her signs of heat add to her line.
data Heat { is_ready: Bool = false, is_already_mated: Bool = false, text: Text = "" }

// Step 6, and the records. The diary ends at the present minute.
fn heat_of(cow: Diary, month: [Checked], end: Int) -> Heat {
  notes = notes_of(cow)
  matings = notes.filter(it => it.word == "mated")
  var heat = Heat {}, signs = 0, answered = 0

  var episodes = episodes_in(month)
  if episodes.pop() is some(episode) and episode.any(it => it.at >= end - 24) {
    signs += 1
    began = 60 * episode[0].at
    if matings.any(mating => {
      began <= mating.at and not episode.any(it => 60 * it.at >= mating.at + 24 * 60)
    }) {
      answered += 1
    } else {
      var timing = "with no earlier episode seen"
      if episodes.last() is some(earlier) {
        days = (episode[0].at - earlier[0].at + 12) / 24
        timing = "{days} days after the last time"
        if 18 <= days <= 24 { heat.is_ready = true }
      }

      heat.text += " Restless from {hours.describe(cow.first_hour + episode[0].at)}, {timing}:"
        + " {episode.sum(it => it.own.steps)} steps in {episode.size} h"
        + " (expected {episode.sum(it => it.expected.steps)})."

      if latest(notes.filter(it => it.at < began - 48 * 60), ["heat", "mated"]) is some(last) {
        days = (began - last.at + 720) / 1440
        what: Str = if last.word == "heat" { "In heat" } else { "Mated" }
        if days <= 48 { heat.text += " {what} {days} days before." }
        if days is 18..=24 | 36..=48 { heat.is_ready = true }
      }
    }
  }

  if latest(notes, ["heat"]) is some(seen) and seen.at > (720 - 24) * 60 {
    signs += 1
    if matings.any(mating => seen.at <= mating.at) {
      answered += 1
    } else {
      heat.is_ready = true
      moment = hours.start_of(cow.first_hour) + 1m * seen.at
      heat.text += " Seen in heat {hours.describe_moment(moment)}."
    }
  }

  if latest(notes, ["mated", "not-in-calf", "in-calf"]) is some(last) and last.word == "in-calf" {
    heat.is_ready = false
    if answered < signs { heat.text += " Recorded in calf, so have her checked." }
  }

  heat.is_already_mated = signs > 0 and answered == signs
  heat
}

// A cow with no reasons has no line of her own.
data Line {
  tag: Text,
  group: Text,
  is_sorted: Bool = false,
  is_already_mated: Bool = false,
  shortfall: Int = 0,
  reasons: Text = "",
}

fn line_for(cow: Diary, shared: [Shared]) -> Line? {
  group = try cow.groups.current()
  end = day_end(shared)
  habits = habits_from(shared)
  month = shared.filter_map(it => check(it, habits))
  var line = Line { tag: cow.tag, group }

  day = month.filter(it => it.at >= end - 24)
  (chewed, expected) = (day.sum(it => it.own.chewing), day.sum(it => it.expected.chewing))
  if is_ill(day) {
    line.is_sorted = true
    line.shortfall = expected - chewed
    line.reasons += " May be ill. Chewed {chewed} min (expected {expected}) and grazed"
      + " {day.sum(it => it.own.grazing)} min (expected {day.sum(it => it.expected.grazing)})"
      + " in {day.size} h of the day to {hours.describe(cow.first_hour + end)}."
  }

  heat = heat_of(cow, with_lost_walks(cow, shared, month), end)
  if heat.is_ready {
    line.is_sorted = true
    line.reasons += " May be ready to breed."
  }

  line.reasons += heat.text
  line.is_already_mated = heat.is_already_mated
  line
}

fn rough_habits(herd: [Diary]) -> List<List<Habit?>> {
  unknown = List.filled(herd.size, List<Habit?>.filled(24, none))
  herd.map(cow => habits_from(shared_hours(herd, unknown, cow)))
}

// Step 8. Returns the cows who are named for it, unless step 7 has named them.
pub fn in_doubt(herd: [Diary]) -> List<Text> {
  known = rough_habits(herd)
  cows = herd.filter(cow => {
    shared = shared_hours(herd, known, cow)
    habits = habits_from(shared)
    day = shared.filter(it => it.at >= day_end(shared) - 24).filter_map(it => check(it, habits))
    cow.groups.current() is not none
      and not is_ill(day)
      and day.count(it => it.is_off_routine) >= 12
      and day.sum(it => it.own_usual - it.own.chewing) >= 120
  })

  cows.map(cow => "{cow.tag}")
}

// Returns the `sort`, `watch` and `already mated` lines. The diaries have to be in the order of
// their tags.
pub fn sign_lines(herd: [Diary]) -> List<Text> {
  known = rough_habits(herd)
  cows = herd.filter_map(cow => line_for(cow, shared_hours(herd, known, cow)))
  lines = cows.filter(it => not it.reasons.is_empty()).sorted_by(it => -it.shortfall)
  mated = cows.filter(it => it.is_already_mated).map(it => it.tag)
  var all = lines.filter(it => it.is_sorted).map(it => "sort {it.tag} ({it.group}):{it.reasons}")
    + lines.filter(it => not it.is_sorted).map(it => "watch {it.tag} ({it.group}):{it.reasons}")
  if not mated.is_empty() { all.push("already mated: {mated.join(" ")}") }
  all
}

// ## The vet's list
// Its 25 days begin with hour 120 of the diary.

// Whether she'd have had a heat by `end`, if she had galloped through each hour that wasn't heard.
fn may_be_unheard(cow: Diary, month: [Checked], end: Int) -> Bool {
  still = Numbers { steps: 0, grazing: 0, chewing: 0 }
  gallop = Numbers { ..still, steps: 9999 }
  made_up = List.filled_by(end, at => at).filter(at => cow.readings[at] is none).map(at => Checked {
    at,
    own: gallop,
    group: still,
    is_off_routine: false,
    expected: still,
    own_usual: 0,
  })

  has_episode((month.filter(it => it.at < end) + made_up).sorted_by(it => it.at))
}

fn has_episode(month: [Checked]) -> Bool {
  episodes_in(month).any(episode => episode.any(it => it.at >= 120))
}

fn has_thin_day(month: [Checked], end: Int) -> Bool {
  any first in 120..=end - 24 { month.count(it => first <= it.at < first + 24) < 12 }
}

const vet_headings: List<Text> = [
  "no heat",
  "unchecked, waiting for her latest hours",
  "unchecked, too few hours from her collar",
  "unchecked, too few hours from her group to compare with",
]

// Returns which of those lines she's on.
fn vet_line(cow: Diary, shared: [Shared]) -> Int? {
  notes = notes_of(cow)
  if latest(notes, ["mated", "not-in-calf", "in-calf"]) is some(last)
      and last.word != "not-in-calf" {
    return none
  }

  if notes.any(it => it.word is "heat" | "mated" and 120 * 60 <= it.at <= 720 * 60) { return none }
  habits = habits_from(shared)
  month = with_lost_walks(cow, shared, shared.filter_map(it => check(it, habits)))
  if has_episode(month) { return none }

  var uploaded = 720
  for at in 720 - 31..720 {
    if cow.readings[at] is not none { uploaded = at + 1 }
  }

  if may_be_unheard(cow, month, uploaded) { return 2 }
  if has_thin_day(month, uploaded) { return 3 }
  if may_be_unheard(cow, month, 720) or has_thin_day(month, 720) { 1 } else { 0 }
}

// The diaries have to be in the order of their tags.
pub fn vet_lines(herd: [Diary]) -> List<Text> {
  known = rough_habits(herd)
  on_farm = herd.filter(cow => cow.groups.current() is not none)
  var named = List.filled(4, List<Text>())
  for cow in on_farm {
    if vet_line(cow, shared_hours(herd, known, cow)) is some(line) { named[line].push(cow.tag) }
  }

  now = hours.describe(herd[0].first_hour + 720)
  var lines: List<Text> = [
    "vet list at {now}: {named[0].size} of {on_farm.size} cows with no heat in 25 days",
  ]
  for line, tags in named {
    if not tags.is_empty() { lines.push("{vet_headings[line]}: {tags.join(" ")}") }
  }

  lines + ["end"]
}
