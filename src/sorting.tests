// These tests change a few hours of a pretend herd's month, and see who is picked.
import /demo/pretend_cows
import ./diaries { diary_hours }
import ./plain_list
import ./pretend_herd {
  Ago, Character, DayOfMonth, Entries, Events, ExtraSteps, Gaps, Herd, HourOfDay, is_picked,
  list_lines, MinutesLost, MonthAgo, now, Percent, plain_cow, UsualSteps, Walk, WalkChewing,
  WalkHours, WalkMinutes,
}
import ./readings { Minutes, Reading }

test "in an ordinary month, everyone is checked and nobody is picked" {
  expect Herd(200).assess().all(cow => cow.blind_spot is none and not is_picked(cow))
}

test "a cow who chews half as much is picked, even after ten days of it" {
  var herd = Herd()
  herd.make_unwell(3, ago: each(24, 240))
  expect herd.picked() == ["3"]
}

test "a cow who has always chewed little isn't picked" {
  var herd = Herd()
  herd.make_unwell(3, ago: diary_hours)
  expect herd.picked() == []
}

test "a day on which the whole group chews less picks nobody" {
  var herd = Herd()
  herd.change_all(24, 24, (_, reading) => pretend_cows.unwell(reading))
  expect herd.picked() == []
}

test "missing hours pick nobody, though the same hours as zeros would" {
  (ago, length) = each((10, 10), (24, 12), (24, 24), (72, 72), (600, 570))
  var missing = Herd(), still = Herd()
  missing.change(3, ago, length, _ => none)
  still.change(3, min(ago, 24), min(length, 24), _ => Reading { steps: 0, grazing: 0, chewing: 0 })
  expect missing.picked() == []
  expect still.picked() == ["3"]
}

test "a sick cow is picked from yesterday's upload, but not from one that's stale" {
  (silence, expected) = each((13, 1), (26, 1), (31, 0))
  var herd = Herd()
  herd.make_unwell(3, ago: 72)
  herd.change_all(silence, silence, (_, _) => none)
  expect herd.picked().size == expected
  expect (herd.findings(3).blind_spot == :unheard) == (expected == 0)
}

test "a sick cow stays picked when she uploads before the rest of her group" {
  var herd = Herd()
  herd.make_unwell(3, ago: 72)
  herd.change_all(20, 20, (cow, reading) => if cow == 3 { reading } else { none })
  expect herd.picked() == ["3"]
}

test "a cow who can't be checked has the reason" {
  var herd = Herd()
  herd.change(0, 48, 48, _ => none)
  herd.change(1, diary_hours, diary_hours - 4 * 24, _ => none)
  herd.place(2, "lame", 48)
  expect herd.assess()[..4].map(cow => cow.blind_spot)
    == [:unheard, :still_learning, :no_group_to_compare, none]
}

test "the rest of a group of six are named when two of its collars go silent" {
  var herd = Herd(6)
  for cow in 0..2 { herd.change(cow, 9, 9, _ => none) }  // Four more hours of the day were walks.
  expect herd.assess().map(cow => cow.blind_spot == :no_group_to_compare)
    == [false, false, true, true, true, true]
}

test "a group that has walked for 13 hours is named as unchecked, and nobody is picked" {
  var herd = Herd()
  herd.change_all(13, 13, (cow, reading) => pretend_cows.walking(cow, reading, 60))
  expect herd.assess().all(cow => cow.blind_spot == :no_group_to_compare)
  expect herd.picked() == []
}

test "a collar that was last heard as the month began is just unheard" {
  var herd = Herd()
  silence = diary_hours - each(0, 1, 12, 23, 24)
  herd.change(3, silence, silence, _ => none)
  expect herd.findings(3).blind_spot == :unheard
}

test "a cow who has left isn't assessed, and nor is an empty farm" {
  var herd = Herd()
  herd.make_unwell(3, ago: 24)
  herd.diaries[3].groups.end(hours.start_of(now))
  expect herd.picked() == []
  expect Herd(0).picked() == []
}

test "a restless cow is picked only if she was restless about three weeks before" {
  var herd = Herd()
  for cow in 0..3 { herd.make_restless(cow, ago: 12) }
  herd.make_restless(0, ago: 12 + 21 * 24)
  herd.make_restless(1, ago: 12 + 10 * 24)
  herd.make_restless(3, ago: 12 + 21 * 24)  // She's in calf now.
  expect herd.picked() == ["0"]
  expect herd.assess()[..4].map(cow => cow.restlessness is not none) == [true, true, true, false]
}

test "a gap in the middle of an episode doesn't make it two" {
  var herd = Herd()
  herd.make_restless(0, ago: 34 + 21 * 24)
  for ago in [34, 22, 10] { herd.make_restless(0, ago) }
  herd.change(0, 24, 14, _ => none)
  expect herd.picked() == ["0"]
}

// ## Shared walks

test "a shared walk picks nobody, even three weeks after another or after a heat" (
  ago: Ago,
  length: WalkHours,
  minutes: WalkMinutes,
) {
  var herd = Herd(8)
  herd.walk(ago, length, minutes)
  herd.walk(ago + 21 * 24, length, minutes)
  herd.make_restless(1, ago + 20 * 24)
  expect herd.assess().all(cow => cow.restlessness is none and not is_picked(cow))
}

test "a shared walk doesn't hide a sick cow, or one who's ready to breed" {
  var herd = Herd()
  herd.walk(ago: 20, length: 3, minutes: each(10, 60))
  herd.make_unwell(1, ago: 24)
  for ago in [10, 10 + 21 * 24] { herd.make_restless(2, ago) }
  expect herd.picked() == ["1", "2"]
}

test "signs are still found in a group that has been on the move for three days" {
  var herd = Herd()
  herd.change_all(72, 72, (_, reading) => Reading { ..reading, steps: reading.steps + 300 })
  herd.make_unwell(1, ago: 24)
  for ago in [10, 10 + 21 * 24] { herd.make_restless(2, ago) }
  expect herd.picked() == ["1", "2"]
  expect herd.assess().all(cow => cow.blind_spot is none)
}

// ## Walks, for cows with strong habits

test "a shared walk of any pace and length lists nobody, however the cows differ" (
  odd_cows: [Character; 4],
  steps: UsualSteps,
  ago: Ago,
  length: WalkHours,
  extra_steps: ExtraSteps,
  chewing: WalkChewing,
) {
  cows = odd_cows[..] + List.filled(each(1, 5), plain_cow)
  var herd = Herd.of(cows, steps)
  for start in [ago, ago + 21 * 24] {
    herd.change_all(
      start,
      min(length, ago),
      (cow, _) => cows[cow].reading(steps + extra_steps, chewing),
    )
  }

  expect herd.sign_lines() == []
}

type DaysHeard = Int where 6 <= it <= 30

// Each day has one of two walks, or none. The first five days are always learned from, and at least
// two of those have none. That's so that her habit can be seen at all.
test "walks at the same hours, on any number of days, list nobody" (
  odd_cows: [Character; 4],
  steps: UsualSteps,
  days_heard: DaysHeard,
  start: HourOfDay,
  length: WalkHours,
  walks: [Walk; 2],
  days_walked: DayOfMonth,
  has_walk_today: Bool,
  calm_day: DayOfMonth,
) {
  cows = odd_cows[..] + List.filled(each(1, 5), plain_cow)
  var herd = Herd.of(cows, steps)
  herd.change_all(diary_hours, diary_hours - 24 * days_heard, (_, _) => none)
  for day in 0..days_heard {
    is_walked = if day == days_heard - 1 { has_walk_today } else { day <= days_walked }
    if not is_walked or day == calm_day % 5 or day == (calm_day + 1) % 5 { continue }
    walk = walks[day % 2]
    herd.change_all(
      24 * (days_heard - day) - start,
      min(length, 24 - start),
      (cow, _) => cows[cow].reading(steps + walk.extra_steps, walk.chewing),
    )
  }

  expect herd.sign_lines() == []
}

test "a cow isn't restless for her usual steps at an hour when her group has had brisk walks" {
  short_legged = Character { ..plain_cow, gait: 255 }
  napper = Character { ..short_legged, nap_hours: 4 }
  cows = [short_legged, plain_cow, napper, short_legged, plain_cow]
  var herd = Herd.of(cows, 243)
  (days_heard, walked): (Int, List<Int>) = each((6, [0]), (9, [0, 3, 4, 5, 6, 7]))
  herd.change_all(diary_hours, diary_hours - 24 * days_heard, (_, _) => none)
  for day in walked {
    herd.change_all(24 * (days_heard - day), 4, (cow, _) => cows[cow].reading(393, 0))
  }

  expect herd.sign_lines() == []
  expect plain_list.sign_lines(herd.diaries) == []
}

type DailyHours = Int where 4 <= it <= 12
type DaysWalked = Int where 1 <= it <= 29
type Lead = Int where 0 <= it <= 400

// Cow 0 takes more steps than the rest, either in proportion or by a fixed number. Until today or a
// few days ago, they were walked daily in the hours that she may now be in heat in.
test "once daily walks of any pace have stopped, she's ready to breed just if she's restless" (
  gait: Percent,
  lead: Lead?,
  steps: UsualSteps,
  length: DailyHours,
  walk: Walk,
  first_day: DaysWalked,
  last_day: DaysWalked,
) {
  var herd = Herd(6)
  is_in_heat = each(true, false)
  for cow, edit diary in herd.diaries {
    for i, edit reading in diary.readings {
      (day, hour) = ((diary_hours - 1 - i) / 24, (diary_hours - 1 - i) % 24)
      is_walked = last_day % 8 < day <= first_day and hour < length
      group = if is_walked { steps + walk.extra_steps } else { steps }
      usual = if cow > 0 { group } else { lead.map(it => group + it) else group * gait / 100 }
      is_restless = is_in_heat and cow == 0 and day == 0 and hour < 4
      reading = plain_cow.reading(if is_restless { 2 * usual + 150 } else { usual }, 20)
    }
  }

  expect herd.to_treat().has("0") == not is_in_heat
  herd.record([(:mated, :days(21, 4), 0)])
  expect herd.sign_lines() == plain_list.sign_lines(herd.diaries)
  expect herd.sign_lines().map(line => "{line.cut('.').0}")
    == if is_in_heat { ["sort 0 (milkers): May be ready to breed"] } else { [] }
}

// Cow 0 chews little for eight hours a day. The collars are six days old, and the herd spent those
// hours on a slow walk on each of the first few.
fn Herd.walked_at_first(days: Int) -> Herd {
  slow_chewer = Character { ..plain_cow, bout_hours: 8, bout_chewing: 5 }
  var herd = Herd.of([slow_chewer] + List.filled(5, plain_cow), 150)
  herd.change_all(diary_hours, diary_hours - 6 * 24, (_, _) => none)
  for day in 0..days {
    herd.change_all(24 * (6 - day), 8, (_, _) => plain_cow.reading(900, 0))
  }

  herd
}

test "a slow walk on most or all of the five days that she's learned from doesn't get her sorted" {
  expect Herd.walked_at_first(each(2, 3, 4, 5)).sign_lines() == []
}

test "a slow walk on just half of the days that she's learned from, and today, sorts nobody" {
  keen_chewer = Character { ..plain_cow, bout_hours: 8, bout_chewing: 40 }
  var herd = Herd.of([keen_chewer] + List.filled(5, plain_cow), 150)
  for day in 0..30 {
    if day < 11 or day == 29 {
      herd.change_all(24 * (30 - day), 8, (_, _) => plain_cow.reading(900, 10))
    }
  }

  expect herd.sign_lines() == []
}

test "a cow who chews little in the hours of a walk that has stopped is sorted if it's under her usual" {
  days = each(2, 3, 4, 5)
  var herd = Herd.walked_at_first(days)
  herd.change(1, 24, 8, reading => Reading { ..reading, chewing: 5 })
  expect herd.picked().has("1") == (days == 2)

  // After three walks her usual in those hours is none, so she's 40 minutes over it so far.
  herd.change(1, 10, 10, reading => Reading { ..reading, chewing: 10 })
  expect herd.picked().has("1")
}

test "a heat on her group's one calm day isn't taken for her habit" {
  var herd = Herd.of(List.filled(6, plain_cow), 400)
  for ago in [20, 20 + 21 * 24] {
    herd.change_all(ago, 6, (_, _) => plain_cow.reading(100, 20))
    herd.make_restless(0, ago, length: 6)
  }

  expect herd.picked() == ["0"]
}

// ## Missing hours
// These herds have eight cows, so a group's hour is left out when any four are missing.

// Any five of these cows have a plain one in the middle, so however long the gaps, they leave the
// group's hours as they were or else leave them out.
fn mostly_plain(odd_cows: [Character; 2]) -> List<Character> {
  odd_cows[..] + List.filled(6, plain_cow)
}

test "gaps in her own hours or her group's get nobody sorted or watched" (
  odd_cows: [Character; 2],
  steps: UsualSteps,
  gaps: Gaps,
) {
  var herd = Herd.of(mostly_plain(odd_cows), steps)
  herd.lose(gaps)
  expect herd.sign_lines() == []
}

test "whatever the gaps, a sick cow is sorted as ill or named as unchecked, and nobody else is" (
  odd_cow: Character,
  steps: UsualSteps,
  gaps: Gaps,
) {
  var herd = Herd.of(mostly_plain([plain_cow, odd_cow]), steps)

  // This covers any day that can be her latest, and is just enough to show in 12 hours.
  herd.change(0, 54, 54, reading => Reading { ..reading, chewing: 10 })
  herd.lose(gaps)
  verdicts = herd.sign_lines().map(line => "{line.cut('.').0}")
  if verdicts.is_empty() {
    expect herd.findings(0).blind_spot is not none
  } else {
    expect verdicts == ["sort 0 (milkers): May be ill"]
  }
}

type HeatAgo = Int where 4 <= it <= 24
type CycleDays = Int where 18 <= it <= 24

test "a cow in heat again is sorted if four hours of each day were heard, whatever else wasn't" (
  odd_cows: [Character; 2],
  steps: UsualSteps,
  ago: HeatAgo,
  cycle: CycleDays,
  gaps: Gaps,
) {
  var whole = Herd.of(mostly_plain(odd_cows), steps)

  // She skips her nap while she's in heat, as she has to outwalk her group for it to show.
  awake = Character { ..odd_cows[0], nap_hours: 0 }
  for start in [ago, ago + 24 * cycle] {
    for i in diary_hours - start..diary_hours - start + 4 {
      whole.diaries[0].readings[i] = pretend_cows.restless(awake.usual(i, steps))
    }
  }

  var herd = copy whole
  herd.lose(gaps)
  for cow, edit diary in herd.diaries {
    for index, edit reading in diary.readings {
      if (index + ago) % 24 < 4 { reading = whole.diaries[cow].readings[index] }
    }
  }

  expect herd.sign_lines().map(line => "{line.cut('.').0}")
    == ["sort 0 (milkers): May be ready to breed"]
}

// ## Who is in the middle of her group

test "a sick cow isn't hidden by pulling her own group's middle down" {
  var herd = Herd.chewing([20, 14, 16, 24, 26])
  herd.change(0, 24, 24, reading => Reading { ..reading, chewing: 12 })
  expect herd.picked() == ["0"]
}

test "nobody is sorted when two of a group's lighter chewers go silent, or are sold" {
  var herd = Herd.chewing([20, 20, 20, 20, 20, 26, 26, 26])
  are_sold = each(false, true)
  for cow in 0..2 {
    herd.change(cow, 24, 24, _ => none)
    if are_sold { herd.remove(cow, 24) }
  }

  expect herd.sign_lines() == []
}

test "a walk or a rest sorts nobody when most of the cows that were heard are light chewers" {
  (steps, chewing) = each((900, 0), (300, 15), (0, 15), (150, 0), (150, 45))
  var herd = Herd.chewing([20, 20, 20, 20, 20, 5, 5, 5])
  herd.change_all(24, 24, (cow, _) => if cow < 3 {
    none
  } else {
    plain_cow.reading(steps, u8(chewing))
  })

  expect herd.sign_lines() == []
}

test "keen chewers who were split off aren't sorted as their habits catch up" {
  var herd = Herd.chewing([20, 20, 20, 20, 20, 20, 26, 26, 26, 26, 26])
  moment = hours.start_of(now - 24 * each(16..=22))
  for cow in 6..11 { herd.diaries[cow].groups.change("older", moment) }
  expect herd.sign_lines() == []
}

type GroupSize = Int where 5 <= it <= 8

test "whoever her herdmates are, she's sorted just if she chewed two hours less than usual" (
  cows: [Character; 8],
  size: GroupSize,
  steps: UsualSteps,
  lost: MinutesLost,
) {
  var herd = Herd.of(cows[..size], steps)
  herd.change(0, 24, 24, reading => Reading {
    ..reading,
    chewing: reading.chewing.saturating_sub(lost),
  })

  // A group of short-legged cows can take so many steps that its hours count as a brisk walk.
  day = List
    .filled_by(24, i => i)
    .filter(i => 2 * cows[..size].count(cow => cow.usual(i, steps).steps >= 1000) < size)
  shortfall = day.sum(i => Int(min(cows[0].usual(i, steps).chewing, lost)))
  expect herd.sign_lines().map(line => "{line.cut('.').0}")
    == if day.size >= 12 and shortfall >= 120 { ["sort 0 (milkers): May be ill"] } else { [] }
}

test "a cow isn't restless for her usual steps when her group's hours stop counting as brisk" {
  short_legged = Character { ..plain_cow, gait: 200 }
  napper = Character { ..short_legged, nap_hours: 6 }
  var herd = Herd.of(List.filled(3, short_legged) + [napper] + List.filled(4, plain_cow), 500)
  herd.change(0, 24, 24, _ => none)
  expect herd.sign_lines() == []
}

type Parting = fell_silent | were_sold | the_rest_were_moved

test "whoever goes silent, is sold or is left behind, cows who do their usual aren't listed" (
  cows: [Character; 8],
  steps: UsualSteps,
  parting: Parting,
  ago: MonthAgo,
) {
  var herd = Herd.of(cows, steps)
  parted = each(1, 2, 3)
  moment = hours.start_of(now - ago)
  for cow in 0..8 {
    match parting {
      :fell_silent if cow < parted => herd.change(cow, ago, ago, _ => none)
      :were_sold if cow < parted => herd.diaries[cow].groups.end(moment)
      :the_rest_were_moved if cow >= parted => herd.diaries[cow].groups.change("heifers", moment)
      else => {}
    }
  }

  expect herd.sign_lines() == []
}

// ## A day that's out of the ordinary

type UpsetHours = Int where 10 <= it <= 24
type StepsAdded = Int where -400 <= it <= 800
type ChewingPercent = Int where 0 <= it <= 300
type HourlyLoss = Int where 0 <= it <= 15

// In its last few hours the whole group walks and chews more or less than usual, and all day each
// cow chews a few minutes less besides.
data OddDay {
  hours: UpsetHours,
  steps_added: StepsAdded,
  chewing_percent: ChewingPercent?,
  losses: [HourlyLoss; 8],
}

fn Herd.spend(edit self, day: OddDay) {
  @change_all(day.hours, day.hours, (_, reading) => Reading {
    steps: u16(max(reading.steps + day.steps_added, 0)),
    grazing: 0,
    chewing: u8(min(reading.chewing * (day.chewing_percent else 100) / 100, 60)),
  })

  @change_all(24, 24, (cow, reading) => Reading {
    ..reading,
    chewing: u8(max(reading.chewing - day.losses[cow], 0)),
  })
}

// One cow's hour on the last day. All of her earlier days have to be alike.
data Today { usual: Reading, own: Reading }

// Returns every cow's part in each of the last day's hours that's free of brisk walks.
fn Herd.last_day(self) -> List<List<Today>> {
  day = List.filled_by(24, i => @diaries.filter_map(diary => Today {
    usual: try diary.readings[i],
    own: try diary.readings[diary_hours - 24 + i],
  }))

  day.filter(hour => {
    not at_least_half(hour, it => it.usual.steps >= 1000)
      and not at_least_half(hour, it => it.own.steps >= 1000)
  })
}

fn at_least_half(hour: [Today], test: fn(Today) -> Bool) -> Bool {
  2 * hour.count(test) >= hour.size
}

fn was_off_routine(hour: [Today]) -> Bool {
  at_least_half(hour, it => Int(it.own.steps) - it.usual.steps >= 150)
    or at_least_half(hour, it => Int(it.usual.steps) - it.own.steps >= 150)
    or at_least_half(hour, it => 2 * it.own.chewing < it.usual.chewing)
    or at_least_half(hour, it => it.own.chewing > 2 * it.usual.chewing)
}

fn minutes_under_usual(day: [List<Today>], cow: Int) -> Int {
  day.sum(hour => Int(hour[cow].usual.chewing) - hour[cow].own.chewing)
}

fn named_for_routine(findings: [Findings]) -> List<Text> {
  start = "unchecked, chewed less while her group was off its routine:"
  tags = list_lines(findings, unchecked: true).last()?.strip_prefix(start).map(it => "{it}") else ""
  tags.words().map(tag => "{tag}")
}

test "however her group leaves its routine, a cow who chews two hours less is called ill or named" (
  cows: [Character; 8],
  size: GroupSize,
  steps: UsualSteps,
  odd_day: OddDay,
) {
  var herd = Herd.of(cows[..size], steps)
  herd.spend(odd_day)
  day = herd.last_day()
  findings = herd.assess()
  named = named_for_routine(findings)
  for cow in 0..size {
    is_in_doubt =
      day.count(hour => was_off_routine(hour)) >= 12 and minutes_under_usual(day, cow) >= 120
    expect named.has("{cow}") == (is_in_doubt and findings[cow].low_chewing is none)
  }
}

test "whatever her group does, a cow who chews her usual or more isn't called ill" (
  cows: [Character; 8],
  size: GroupSize,
  steps: UsualSteps,
  odd_day: OddDay,
) {
  var herd = Herd.of(cows[..size], steps)
  herd.spend(odd_day)
  day = herd.last_day()
  for cow, findings in herd.assess() {
    expect minutes_under_usual(day, cow) > 0 or findings.low_chewing is none
  }
}

test "a cow in doubt is named last, unless she's called ill or named already, and may be restless" {
  var herd = Herd.chewing(List.filled(10, Minutes(20)))
  herd.change_all(48, 48, (cow, _) => plain_cow.reading(300, if cow == 0 { 2 } else { 10 }))
  herd.place(1, "lame", 20)
  herd.change(2, diary_hours, diary_hours - 4 * 24, _ => none)
  for ago in [10, 10 + 21 * 24] { herd.stir(3, ago, 6) }
  herd.stir(4, 10, 6)

  expect herd.sign_lines().map(line => "{line.cut('(').0}") == ["sort 0 ", "sort 3 ", "watch 4 "]
  expect herd.unchecked_lines() == [
    "unchecked, too few hours from her group to compare with: 1",
    "unchecked, still learning her habits: 2",
    "unchecked, chewed less while her group was off its routine: 3 4 5 6 7 8 9",
  ]
}

test "a cow in doubt is named at 120 minutes under her own usual, and not at 119" {
  (last_hour, is_named) = each((15, true), (16, false))
  var herd = Herd.chewing(List.filled(6, Minutes(20)))
  herd.change_all(24, 24, (_, _) => plain_cow.reading(300, 15))
  herd.change(0, 1, 1, _ => plain_cow.reading(300, u8(last_hour)))
  expect named_for_routine(herd.assess()).has("0") == is_named
}

// ## Every line and its reason

test "whatever happens, the sort, watch and unchecked lines are a plain model's" (
  cows: [Character; 8],
  steps: UsualSteps,
  events: Events,
  odd_day: OddDay?,
  gaps: Gaps,
) {
  var herd = if each(true, false) { Herd(8) } else { Herd.of(cows, steps) }
  herd.live_through(events)
  if odd_day is some(day) { herd.spend(day) }
  herd.lose(gaps)
  expect herd.sign_lines() == plain_list.sign_lines(herd.diaries)
  expect herd.unchecked_lines() == plain_list.unchecked_lines(herd.diaries)
}

// ## With the farmer's records

test "whatever is recorded, the sort, watch and already mated lines are a plain model's" (
  ago: Ago,
  entries: Entries,
) {
  var herd = Herd.with_signs(ago)
  herd.record(entries)
  expect herd.sign_lines() == plain_list.sign_lines(herd.diaries)
}

fn Herd.illness_sentences(self) -> List<Text> {
  @sign_lines().filter_map(line => "{line[..try line.find_bytes(" h of the day")]}")
}

test "no record hides an illness, an unchecked cow, or an episode that began after every mating" (
  ago: Ago,
  entries: Entries,
) {
  unrecorded = Herd.with_signs(ago)
  var herd = copy unrecorded
  herd.record(entries)
  expect herd.illness_sentences() == unrecorded.illness_sentences()
  expect herd.unchecked_lines() == unrecorded.unchecked_lines()

  began = hours.start_of(now - ago)
  is_mated =
    herd.diaries[0].records.oldest_first.any(it => it.kind is :mated and it.moment >= began)
  if not is_mated and unrecorded.findings(0).restlessness is not none {
    expect herd.sign_lines()
      .any(line => line.contains(" 0 (milkers)") and line.contains("Restless"))
  }
}

test "whatever was recorded before her scan, no line calls a cow in calf ready to breed" (
  ago: Ago,
  entries: Entries,
) {
  var herd = Herd.with_signs(ago)
  herd.record(entries + [(:in_calf, :hours(1), 1)])
  expect herd.sign_lines().all(line => not line.contains("ready to breed"))
  expect herd.picked() == ["1", "5"]
}

// ## Who is named as unchecked
// In a herd of six, any two missing cows leave too few to compare.

test "whatever happens, the list names just the cows who couldn't be checked, and each once" (
  events: Events,
  gaps: Gaps,
) {
  var herd = Herd(6)
  herd.live_through(events)
  herd.lose(gaps)
  expect herd.unchecked_lines() == plain_list.unchecked_lines(herd.diaries)
}

test "being unchecked neither sorts a cow nor hides a sign" (events: Events, gaps: Gaps) {
  var herd = Herd(6)

  // Once a brisk daily walk stops, her own hours on it count too, though they weren't shared.
  herd.live_through(events.filter(it => it is not :walked_daily(_, _, _, _)))
  herd.lose(gaps)

  // The other lines have to be what the shared hours alone give, with nobody named as unchecked.
  shared_only = plain_list.with_shared_hours_only(herd.diaries)
  signs = assess_herd(shared_only).map(cow => Findings { ..cow, blind_spot: none })
  expect list_lines(herd.assess(), unchecked: false) == list_lines(signs, unchecked: false)
}

// ## What the list gets wrong
// These record some of the limits that WARNINGS.md gives.

test "a walk of under 150 extra steps an hour can get a keen chewer sorted" {
  (steps, expected) = each((299, 1), (300, 0))
  var herd = Herd.chewing([35, 20, 20, 20, 20, 20])
  herd.change_all(8, 8, (_, _) => plain_cow.reading(steps, 10))
  expect herd.picked().size == expected
}

test "a heat that's over a day old when it's uploaded gets no line" {
  var herd = Herd()
  for ago in [33, 33 + 21 * 24] { herd.make_restless(0, ago, length: 8) }
  expect herd.findings(0).restlessness is none and herd.findings(0).blind_spot is none
}

test "a cow on her own isn't named if only every third hour of hers is heard" {
  var herd = Herd.chewing([20, 20, 20, 20, 20, 20])
  herd.place(0, "lame", 30)
  for ago in 1..=30 {
    herd.change(0, ago, 1, reading => if ago % 3 == 0 {
      Reading { ..reading, chewing: 2 }
    } else {
      none
    })
  }

  expect herd.picked() == [] and herd.findings(0).blind_spot is none
}

test "a sickness that most of a group has is hidden while they chew at least half as much" {
  (chewing, named) = each((10, 0), (9, 6))
  var herd = Herd.chewing(List.filled(10, Minutes(20)))
  for cow in 0..6 {
    herd.change(cow, 24, 24, _ => plain_cow.reading(150, u8(chewing)))
  }

  expect herd.picked() == [] and named_for_routine(herd.assess()).size == named
}

test "a brisk walk's hours don't count toward half a day off her group's routine" {
  var herd = Herd.chewing([26, 20, 20, 20, 20, 20])
  herd.change_all(17, 6, (_, _) => plain_cow.reading(2000, 0))
  herd.change_all(11, 11, (cow, _) => plain_cow.reading(300, if cow == 0 { 14 } else { 20 }))
  expect herd.picked() == [] and herd.findings(0).blind_spot is none
}
