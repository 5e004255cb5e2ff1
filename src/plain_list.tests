// A slow, plain model of both lists, as RULES.md gives them. It mustn't call the code that it
// checks, so it has its own medians, numbers and words. A herd's diaries have to be in the order of
// their tags.
import ./diaries { Diary }
import ./hours
import ./readings { Reading }

data Numbers { steps: Int, grazing: Int, chewing: Int }

// An hour in which she was heard, and which her group has too. `at` counts from the diary's start.
data Shared { at: Int, own: Numbers, group: Numbers, is_off_routine: Bool }

data Checked {
  at: Int,
  own: Numbers,
  group: Numbers,
  is_off_routine: Bool,
  expected: Numbers,
  own_usual: Int,
  own_level: Int? = none,  // Her chewing, if she had kept her own level through a move.
}

fn middle(values: [Int]) -> Int { values.sorted()[values.size / 2] }

fn numbers(reading: Reading) -> Numbers {
  Numbers { steps: reading.steps, grazing: reading.grazing, chewing: reading.chewing }
}

// A cow's rough habit at each hour of the day, and whether she was a newcomer in each of the month.
data Rough { habits: List<Habit?>, is_newcomer: List<Bool> }

// Step 1. Also returns whether the group was off its routine.
fn group_hour(herd: [Diary], known: [Rough], group: Str, at: Int) -> (Numbers, Bool)? {
  var all = List<(Int, Numbers)>()
  for number, mate in herd {
    if mate.groups.at(mate.first_hour + at) != group { continue }
    all.push((number, numbers(mate.readings[at] else continue)))
  }

  if all.size < 5 or 2 * all.count(it => it.1.steps >= 1000) >= all.size { return none }
  if all.count(it => not known[it.0].is_newcomer[at]) >= 5 {
    all.retain(it => not known[it.0].is_newcomer[at])
  }

  var heard = List<Numbers>(), without_leads = List<Numbers>()
  var walked_more = 0, walked_less = 0, chewed_less = 0, chewed_more = 0
  for (number, own) in all {
    heard.push(own)
    usual = known[number].habits[at % 24] else {
      without_leads.push(own)
      continue
    }

    without_leads.push(Numbers {
      steps: max(own.steps - usual.lead.steps, 0),
      grazing: (own.grazing - usual.lead.grazing).clamp(0, 60),
      chewing: (own.chewing - usual.lead.chewing).clamp(0, 60),
    })

    extra_steps = own.steps - usual.lead.steps - usual.group_steps
    her_chewing = usual.lead.chewing + usual.group_chewing
    walked_more += Int(extra_steps >= 150)
    walked_less += Int(extra_steps <= -150)
    chewed_less += Int(2 * own.chewing < her_chewing)
    chewed_more += Int(own.chewing > 2 * her_chewing)
  }

  is_off_routine =
    [walked_more, walked_less, chewed_less, chewed_more].any(cows => 2 * cows >= heard.size)
  counted = if is_off_routine { heard } else { without_leads }
  medians = Numbers {
    steps: middle(counted.map(it => it.steps)),
    grazing: middle(counted.map(it => it.grazing)),
    chewing: middle(counted.map(it => it.chewing)),
  }

  (medians, is_off_routine)
}

fn shared_hours(herd: [Diary], known: [Rough], cow: Diary) -> List<Shared> {
  List.filled_by(720, at => at).filter_map(at => {
    own = numbers(try cow.readings[at])
    name = try cow.groups.at(cow.first_hour + at)
    (group, is_off_routine) = try group_hour(herd, known, name, at)
    Shared { at, own, group, is_off_routine }
  })
}

fn day_end(shared: [Shared]) -> Int {
  if shared.last() is some(last) and last.at >= 720 - 31 { last.at + 1 } else { 720 }
}

fn habits_from(shared: [Shared]) -> List<Habit?> {
  past = shared.filter(it => it.at < day_end(shared) - 24)
  List.filled_by(24, hour_of_day => habit(past, hour_of_day))
}

data Habit {
  lead: Numbers,
  group_steps: Int,
  group_chewing: Int,
  own_steps: Int,
  own_usual: Int,
  calmest: List<Shared>,  // It's empty unless both had 150 fewer steps than usual.
}

// Step 2
fn habit(past: [Shared], hour_of_day: Int) -> Habit? {
  var days = past.filter(it => it.at % 24 == hour_of_day)
  if days.size < 5 { return none }
  for _ in 0..7 {
    if days.size > 5 { _ = days.pop() }
  }

  paces = days.map(it => it.group.steps).sorted()
  if days.size % 2 == 0 and paces[days.size / 2] - paces[days.size / 2 - 1] >= 150 {
    _ = days.pop()
  }

  group_steps = middle(days.map(it => it.group.steps))
  calmest = days.sorted_by(it => it.group.steps)
  Habit {
    lead: Numbers {
      steps: middle(days.map(it => it.own.steps - it.group.steps)),
      grazing: middle(days.map(it => it.own.grazing - it.group.grazing)),
      chewing: middle(days.map(it => it.own.chewing - it.group.chewing)),
    },
    group_steps,
    group_chewing: middle(days.map(it => it.group.chewing)),
    own_steps: middle(days.map(it => it.own.steps)),
    own_usual: middle(days.map(it => it.own.chewing)),
    calmest: calmest[..if group_steps - calmest[1].group.steps >= 150 { 2 } else { 0 }],
  }
}

fn gait_of(habits: [Habit?]) -> Int {
  group_day = habits.sum(it => it?.group_steps else 0)
  her_day = group_day + habits.sum(it => it?.lead.steps else 0)
  if 0 < group_day < her_day { 100 * her_day / group_day } else { 100 }
}

// Step 3
fn check(hour: Shared, habits: [Habit?], gait: Int) -> Checked? {
  Shared { at, own, group, is_off_routine } = hour
  usual = try habits[at % 24]
  extra_steps = group.steps - usual.group_steps
  had_days_off = not usual.calmest.is_empty()

  var steps = group.steps + usual.lead.steps
  calm_hours = habits.filter_map(it => it).filter(it => usual.group_steps - it.group_steps >= 150)
  if extra_steps <= -150 and usual.lead.steps > 0 and (had_days_off or not calm_hours.is_empty()) {
    var shrunk = usual.lead.steps * group.steps / usual.group_steps
    if not calm_hours.is_empty() {
      shrunk = max(shrunk, calm_hours.sum(it => it.lead.steps) / calm_hours.size)
    }

    steps = min(steps, group.steps + shrunk)
  }

  if had_days_off {
    least = usual.calmest.map(it => it.own.steps - it.group.steps).sorted()[0]
    steps = max(steps, group.steps + least)
  }

  if extra_steps > 0 { steps += extra_steps * gait / 100 - extra_steps }
  if extra_steps >= 150 { steps = max(steps, group.steps * gait / 100) }

  var chewing = group.chewing + usual.lead.chewing
  if had_days_off and extra_steps <= -150 {
    most = usual.calmest.map(it => it.own.chewing - it.group.chewing).sorted()[1]
    chewing = min(chewing, group.chewing + most)
  }

  if extra_steps >= 150 or 2 * group.chewing < usual.group_chewing {
    chewing = min(chewing, group.chewing)
  }

  expected = Numbers {
    steps: max(steps, 0),
    grazing: (group.grazing + usual.lead.grazing).clamp(0, 60),
    chewing: chewing.clamp(0, 60),
  }

  Checked { at, own, group, is_off_routine, expected, own_usual: usual.own_usual }
}

// ## After a move

data Usually { steps: Int, chewing: Int, is_new: Bool }

type Routines = Map<Text, List<Usually?>>

fn routines_of(herd: [Diary], known: [Rough]) -> Routines {
  var routines = Routines()
  for name in Set.of(herd.flat_map(cow => cow.groups.stays.map(it => "{it.value}"))) {
    routine = List.filled_by(24, hour_of_day => {
      var days = List
        .filled_by(30, day => group_hour(herd, known, name, 24 * day + hour_of_day))
        .filter_map(it => it.map(hour => hour.0))
      calmest = days.min_by(it => it.steps) else return none
      if days.size < 6 {
        return Usually { steps: calmest.steps, chewing: calmest.chewing, is_new: true }
      }

      days.truncate(max(days.size - 8, 5))
      steps = middle(days.map(it => it.steps))
      Usually { steps, chewing: middle(days.map(it => it.chewing)), is_new: false }
    })

    if routine.any(it => it is not none) { routines[name] = routine }
  }

  routines
}

fn routine_at(cow: Diary, routines: Routines, at: Int) -> read List<Usually?>? {
  routines.get(try cow.groups.at(cow.first_hour + at))
}

fn has_been_in_groups_that_differ(cow: Diary, routines: Routines) -> Bool {
  first = List.filled_by(720, at => at).find_where(at => routine_at(cow, routines, at) is not none)
  any at in 0..720 {
    routine_at(cow, routines, at) is some(it) and routine_at(cow, routines, first else 0) != it
  }
}

// Returns her habits at her own level and at her group's.
fn two_levels(habits: [Habit?], routine: [Usually?]) -> (List<Habit?>, List<Habit?>) {
  var own = List<Habit?>.filled(24, none), groups = List<Habit?>.filled(24, none)
  for i in 0..24 {
    her = habits[i] else continue
    it = routine[i] else continue
    lead = Numbers {
      ..her.lead,
      steps: her.own_steps - it.steps,
      chewing: her.own_usual - it.chewing,
    }

    own[i] = Habit { ..her, lead, group_steps: it.steps, group_chewing: it.chewing, calmest: [] }
    groups[i] = her
    if it.steps < her.group_steps {
      steps = min(her.lead.steps * it.steps / her.group_steps, her.lead.steps)
      groups[i] = Habit { ..her, group_steps: it.steps, lead: Numbers { ..her.lead, steps } }
    }
  }

  (own, groups)
}

// Returns her month as it's judged, and as it would be by the lower of her levels.
fn checked_months(
  cow: Diary,
  shared: [Shared],
  routines: Routines,
) -> (List<Checked>, List<Checked>) {
  habits = habits_from(shared)
  gait = gait_of(habits)
  plain = shared.filter_map(it => check(it, habits, gait))
  if not has_been_in_groups_that_differ(cow, routines) { return (plain, plain) }

  var fair = List<Checked>(), strict = List<Checked>()
  for moves, stay in cow.groups.stays {
    routine = routines.get(stay.value) else continue
    (own_habits, group_habits) = two_levels(habits, routine)
    own_gait = max(gait_of(own_habits), gait)
    there = plain.filter(it => stay.covers(cow.first_hour + it.at))
    for hour in there {
      Checked { at, own, group, is_off_routine, .. } = hour
      usual = routine[at % 24] else panic("her group has this hour")
      both = Shared { at, own, group, is_off_routine }
      kept = check(both, own_habits, own_gait)?.expected else panic("she has a habit")
      taken = check(both, group_habits, gait)?.expected else panic("she has a habit")
      (least, most) = (min(kept.steps, taken.steps), max(kept.steps, taken.steps))
      is_walk = group.steps - usual.steps >= 150
      leads = there
        .filter(it => it.at % 24 == at % 24 and it.at < day_end(shared) - 24)
        .filter(it => it.group.steps - usual.steps < 150)
        .map(it => it.own.steps - it.group.steps)

      var low = least, high = most
      if leads.size >= 2 and not is_walk {
        low = (group.steps - middle(leads.map(it => -it))).clamp(least, most)
        high = (group.steps + middle(leads)).clamp(least, most)
      }

      explained = max(kept.steps, hour.expected.steps)
      if moves > 0 and own.steps - explained < 150 { high = explained }

      var expected = copy hour.expected
      if is_walk or 2 * group.chewing < usual.chewing {
        expected.chewing = min(expected.chewing, group.chewing)
      }

      fair.push(Checked {
        ..hour,
        expected: Numbers { ..expected, steps: high },
        own_level: if usual.is_new { none } else { kept.chewing },
      })

      strict.push(Checked {
        ..hour,
        expected: Numbers { ..expected, steps: low },
        own_level: if usual.is_new { hour.own_usual } else { kept.chewing },
      })
    }
  }

  (fair, strict)
}

// ## A cow's month

// Adds the hours that she has no habit for, as a brisk daily walk used to take them.
fn with_lost_walks(cow: Diary, shared: [Shared], month: [Checked]) -> List<Checked> {
  added = shared.filter(hour => not month.any(it => it.at == hour.at)).filter_map(hour => {
    Shared { at, own, group, is_off_routine } = hour
    calm = shared.filter(it => it.at < at and it.at % 24 == at % 24)
    earlier = List
      .filled_by(at / 24, day => at - 24 * (day + 1))
      .filter(then => not calm.any(it => it.at == then))
      .filter_map(then => cow.readings[then].map(reading => Int(reading.steps)))
    day_before = month.filter(it => at - 24 <= it.at < at)
    if earlier.size < 5 or middle(earlier) < group.steps + 150 or day_before.size < 12 {
      return none
    }

    if day_before.all(it => 2 * it.expected.steps < group.steps) { return none }
    most = try day_before.max_by(it => it.expected.steps - it.group.steps)
    lead = max(most.expected.steps - most.group.steps, 0)
    pace = max(most.group.steps, 1)
    on_two_days = calm.map(it => it.own.steps - it.group.steps).sorted().reversed().get(1) else 0
    steps = group.steps + max(lead * max(group.steps, pace) / pace, on_two_days)
    expected = Numbers { ..own, steps }
    Checked { at, own, group, is_off_routine, expected, own_usual: 0 }
  })

  (month + added).sorted_by(it => it.at)
}

fn nothing_known(herd: [Diary]) -> List<Rough> {
  rough = Rough { habits: List.filled(24, none), is_newcomer: List.filled(720, false) }
  List.filled(herd.size, rough)
}

fn rough_habits(herd: [Diary]) -> List<Rough> {
  unknown = nothing_known(herd)
  routines = routines_of(herd, unknown)
  herd.map(cow => {
    habits = habits_from(shared_hours(herd, unknown, cow))
    has_moved = has_been_in_groups_that_differ(cow, routines)
    is_newcomer = List.filled_by(720, at => {
      has_moved
        and habits[at % 24] is some(her)
        and routine_at(cow, routines, at) is some(routine)
        and routine[at % 24] is some(it)
        and ((her.group_steps - it.steps).abs() >= 50
          or (her.group_chewing - it.chewing).abs() >= 3)
    })

    Rough { habits, is_newcomer }
  })
}

// All that the lists go by. The strict hours are by the lower of her levels after a move.
data Cow {
  diary: Diary,
  group: Text,
  shared: List<Shared>,
  day_start: Int,
  day: List<Checked>,
  month: List<Checked>,
  strict_day: List<Checked>,
  strict_month: List<Checked>,
}

fn cows_on_farm(herd: [Diary]) -> List<Cow> {
  known = rough_habits(herd)
  routines = routines_of(herd, known)
  herd.filter_map(diary => {
    group = try diary.groups.current()
    shared = shared_hours(herd, known, diary)
    day_start = day_end(shared) - 24
    (fair, strict) = checked_months(diary, shared, routines)
    Cow {
      diary,
      group,
      shared,
      day_start,
      day: fair.filter(it => it.at >= day_start),
      month: with_lost_walks(diary, shared, fair),
      strict_day: strict.filter(it => it.at >= day_start),
      strict_month: strict,
    }
  })
}

// ## Signs

// Step 5. Returns the restless hours of each episode.
fn episodes_in(month: [Checked]) -> List<List<Checked>> {
  restless = month.filter(it => {
    it.own.steps >= 2 * it.expected.steps
      and it.own.steps >= it.expected.steps + 150
      and it.own.steps >= it.group.steps + 150
  })

  var episodes = List<List<Checked>>(), previous = -1000
  for hour in restless {
    is_one_of_four =
      (any first in hour.at - 7..=hour.at { restless.count(it => first <= it.at < first + 8) >= 4 })

    if not is_one_of_four { continue }
    if hour.at - previous > 48 { episodes.push([]) }
    episodes[episodes.size - 1].push(hour)
    previous = hour.at
  }

  episodes
}

fn has_episode(month: [Checked], since: Int) -> Bool {
  episodes_in(month).any(episode => episode.any(it => it.at >= since))
}

fn chewing_expected(day: [Checked]) -> Int {
  totals = [
    day.sum(it => it.own_usual),
    day.sum(it => it.group.chewing),
    day.sum(it => it.own_level else it.expected.chewing),
  ]
  max(day.sum(it => it.expected.chewing), totals.sorted()[0])
}

// Step 4
fn is_ill(day: [Checked]) -> Bool {
  day.size >= 12
    and chewing_expected(day) - day.sum(it => it.own.chewing) >= 120
    and day.sum(it => it.own_usual - it.own.chewing) >= 60
}

// A record. `at` counts minutes from the diary's start.
data Noted { at: Int, word: Text }

fn notes_of(cow: Diary) -> List<Noted> {
  cow.records.oldest_first.map(it => Noted {
    at: it.moment.seconds() / 60 - 60 * cow.first_hour,
    word: it.kind.word,
  })
}

fn latest(notes: [Noted], words: [Str]) -> Noted? {
  order: List<Str> = ["heat", "mated", "not-in-calf", "in-calf"]
  notes.filter(it => words.has(it.word)).max_by(it => (it.at, order.find(it.word) else -1))
}

// What her signs of heat add to her line.
data Heat { is_ready: Bool = false, is_already_mated: Bool = false, text: Text = "" }

// Step 6, and the records. The diary ends at the present minute.
fn heat_of(cow: Diary, month: [Checked], end: Int) -> Heat {
  notes = notes_of(cow)
  matings = notes.filter(it => it.word == "mated")
  var heat = Heat {}, signs = 0, answered = 0

  var episodes = episodes_in(month)
  if episodes.pop() is some(episode) and episode.any(it => it.at >= end - 24) {
    signs += 1
    began = 60 * episode[0].at
    if matings.any(mating => {
      began <= mating.at and not episode.any(it => 60 * it.at >= mating.at + 24 * 60)
    }) {
      answered += 1
    } else {
      var timing = "with no earlier episode seen"
      if episodes.last() is some(earlier) {
        days = (episode[0].at - earlier[0].at + 12) / 24
        timing = "{days} days after the last time"
        if 18 <= days <= 24 { heat.is_ready = true }
      }

      heat.text += " Restless from {hours.describe(cow.first_hour + episode[0].at)}, {timing}:"
        + " {episode.sum(it => it.own.steps)} steps in {episode.size} h"
        + " (expected {episode.sum(it => it.expected.steps)})."

      if latest(notes.filter(it => it.at < began - 48 * 60), ["heat", "mated"]) is some(last) {
        days = (began - last.at + 720) / 1440
        what: Str = if last.word == "heat" { "In heat" } else { "Mated" }
        if days <= 48 { heat.text += " {what} {days} days before." }
        if days is 18..=24 | 36..=48 { heat.is_ready = true }
      }
    }
  }

  if latest(notes, ["heat"]) is some(seen) and seen.at > (720 - 24) * 60 {
    signs += 1
    if matings.any(mating => seen.at <= mating.at) {
      answered += 1
    } else {
      heat.is_ready = true
      moment = hours.start_of(cow.first_hour) + 1m * seen.at
      heat.text += " Seen in heat {hours.describe_moment(moment)}."
    }
  }

  if latest(notes, ["mated", "not-in-calf", "in-calf"]) is some(last) and last.word == "in-calf" {
    heat.is_ready = false
    if answered < signs { heat.text += " Recorded in calf, so have her checked." }
  }

  heat.is_already_mated = signs > 0 and answered == signs
  heat
}

// A cow with no reasons has no line of her own.
data Line {
  tag: Text,
  group: Text,
  is_sorted: Bool = false,
  is_already_mated: Bool = false,
  shortfall: Int = 0,
  reasons: Text = "",
}

fn line_for(cow: Cow) -> Line {
  Cow { diary, group, day, .. } = cow
  end = cow.day_start + 24
  var line = Line { tag: diary.tag, group }

  (chewed, expected) = (day.sum(it => it.own.chewing), chewing_expected(day))
  if is_ill(day) {
    line.is_sorted = true
    line.shortfall = expected - chewed
    line.reasons += " May be ill. Chewed {chewed} min (expected {expected}) and grazed"
      + " {day.sum(it => it.own.grazing)} min (expected {day.sum(it => it.expected.grazing)})"
      + " in {day.size} h of the day to {hours.describe(diary.first_hour + end)}."
  }

  heat = heat_of(diary, cow.month, end)
  if heat.is_ready {
    line.is_sorted = true
    line.reasons += " May be ready to breed."
  }

  line.reasons += heat.text
  line.is_already_mated = heat.is_already_mated
  line
}

// Returns the `sort`, `watch` and `already mated` lines.
pub fn sign_lines(herd: [Diary]) -> List<Text> {
  cows = cows_on_farm(herd).map(cow => line_for(cow))
  lines = cows.filter(it => not it.reasons.is_empty()).sorted_by(it => -it.shortfall)
  mated = cows.filter(it => it.is_already_mated).map(it => it.tag)
  var all = lines.filter(it => it.is_sorted).map(it => "sort {it.tag} ({it.group}):{it.reasons}")
    + lines.filter(it => not it.is_sorted).map(it => "watch {it.tag} ({it.group}):{it.reasons}")
  if not mated.is_empty() { all.push("already mated: {mated.join(" ")}") }
  all
}

// ## Who is named as unchecked

table Reason  | words: Str {
  unheard     | "too few hours from her collar"
  alone       | "too few hours from her group to compare with"
  learning    | "still learning her habits"
  moved       | "can't tell a sign from her change of group"
  off_routine | "chewed less while her group was off its routine"
}

fn heard_in_day(cow: Cow, start: Int) -> Int {
  cow.diary.readings[start..start + 24].count(it => it is not none)
}

fn shared_in_day(cow: Cow, start: Int) -> Int {
  cow.shared.count(it => start <= it.at < start + 24)
}

fn reason_for(cow: Cow) -> Reason? {
  // Step 7, for her latest day and then for her newest
  if heard_in_day(cow, cow.day_start) < 12 { return :unheard }
  if shared_in_day(cow, cow.day_start) < 12 { return :alone }
  if cow.day.size < 12 { return :learning }

  last_heard = cow.diary.readings.find_last_where(it => it is not none) else panic("she was heard")
  newest = last_heard - 23
  if heard_in_day(cow, newest) >= 12 and shared_in_day(cow, newest) < 12 { return :alone }

  // Step 8
  if not is_ill(cow.day)
      and cow.day.count(it => it.is_off_routine) >= 12
      and cow.day.sum(it => it.own_usual - it.own.chewing) >= 120 {
    return :off_routine
  }

  // After a move
  may_be_ill = is_ill(cow.strict_day) and not is_ill(cow.day)
  may_be_restless =
    has_episode(cow.strict_month, cow.day_start) and not has_episode(cow.month, cow.day_start)
  if may_be_ill or may_be_restless { :moved } else { none }
}

pub fn unchecked_lines(herd: [Diary]) -> List<Text> {
  cows = cows_on_farm(herd).map(cow => ("{cow.diary.tag}", reason_for(cow)))
  Reason.all.filter_map(reason => {
    naming("unchecked, {reason.words}", cows.filter(it => it.1 == reason).map(it => it.0))
  })
}

fn naming(heading: Str, tags: [Text]) -> Text? {
  if tags.is_empty() { none } else { "{heading}: {tags.join(" ")}" }
}

// Returns the same herd, without the readings from hours that a cow's group doesn't have.
pub fn with_shared_hours_only(herd: [Diary]) -> List<Diary> {
  herd.map(cow => {
    var readings = List<Reading?>.filled(720, none)
    for hour in shared_hours(herd, nothing_known(herd), cow) {
      readings[hour.at] = cow.readings[hour.at]
    }

    Diary { ..cow, readings }
  })
}

// ## The vet's list

const first_vet_hour = 720 - 25 * 24

// Whether she'd have had a heat by `end`, if she had galloped through each hour that wasn't heard.
fn may_be_unheard(cow: Diary, month: [Checked], end: Int) -> Bool {
  still = Numbers { steps: 0, grazing: 0, chewing: 0 }
  gallop = Numbers { ..still, steps: 9999 }
  made_up = List.filled_by(end, at => at).filter(at => cow.readings[at] is none).map(at => Checked {
    at,
    own: gallop,
    group: still,
    is_off_routine: false,
    expected: still,
    own_usual: 0,
  })

  has_episode((month.filter(it => it.at < end) + made_up).sorted_by(it => it.at), first_vet_hour)
}

fn has_thin_day(month: [Checked], end: Int) -> Bool {
  any first in first_vet_hour..=end - 24 { month.count(it => first <= it.at < first + 24) < 12 }
}

table VetLine | heading: Str {
  no_heat     | "no heat"
  waiting     | "unchecked, waiting for her latest hours"
  unheard     | "unchecked, too few hours from her collar"
  alone       | "unchecked, too few hours from her group to compare with"
  moved       | "unchecked, can't tell a sign from her change of group"
}

fn vet_line(cow: Cow) -> VetLine? {
  Cow { diary, month, .. } = cow
  notes = notes_of(diary)
  if latest(notes, ["mated", "not-in-calf", "in-calf"]) is some(last)
      and last.word != "not-in-calf" {
    return none
  }

  has_record =
    notes.any(it => it.word is "heat" | "mated" and first_vet_hour * 60 <= it.at <= 720 * 60)
  if has_record or has_episode(month, first_vet_hour) { return none }

  var uploaded = 720
  for at in 720 - 31..720 {
    if diary.readings[at] is not none { uploaded = at + 1 }
  }

  if may_be_unheard(diary, month, uploaded) { return :unheard }
  if has_thin_day(month, uploaded) { return :alone }
  if may_be_unheard(diary, month, 720) or has_thin_day(month, 720) { return :waiting }
  if has_episode(cow.strict_month, first_vet_hour) { :moved } else { :no_heat }
}

pub fn vet_lines(herd: [Diary]) -> List<Text> {
  cows = cows_on_farm(herd).map(cow => ("{cow.diary.tag}", vet_line(cow)))
  now = hours.describe(herd[0].first_hour + 720)
  to_treat = cows.count(it => it.1 is some(:no_heat))
  lines = VetLine.all.filter_map(line => {
    naming(line.heading, cows.filter(it => it.1 == line).map(it => it.0))
  })

  heading = "vet list at {now}: {to_treat} of {cows.size} cows with no heat in 25 days"
  [heading] + lines + ["end"]
}
