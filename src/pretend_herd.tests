// A pretend herd's month, and the ways in which tests change it or draw it. They run the lists'
// code on its diaries, with no server.
import random
import /demo/pretend_cows
import ./cows { Group }
import ./diaries { Diary, diary_hours }
import ./history { History }
import ./hours { Hour }
import ./readings { Minutes, Reading }
import ./records { Kind, Record }
import ./reports
import ./sorting { Findings }
import ./vet

pub const now: Hour = 501_087  // 04:00 on the farm, just before the morning milking.

pub type HourOfDay = Int where 0 <= it < 24
pub type DayOfMonth = Int where 0 <= it < 30
pub type HoursAgo = Int where 1 <= it <= 50
pub type MonthAgo = Int where 1 <= it <= diary_hours
pub type Ago = Int where 8 <= it <= 30
pub type UsualSteps = Int where 10 <= it <= 500
pub type MinutesLost = u8 where 1 <= it <= 30
pub type OneOfEight = Int where 0 <= it < 8

pub data Herd { diaries: List<Diary> }

// The cows' tags count from 0.
pub fn Herd.new(size: Size = 20) -> Herd {
  first_hour = now - diary_hours
  var groups = History<Group>()
  groups.change("milkers", hours.start_of(first_hour))
  Herd {
    diaries: List.filled_by(size, cow => Diary {
      tag: "{cow}",
      groups,
      first_hour,
      readings: List.filled_by(diary_hours, i => some(pretend_cows.ordinary(cow, first_hour + i))),
    }),
  }
}

// Changes a run of a cow's hours, which begins `ago` hours before now.
pub fn Herd.change(edit self, cow: Int, ago: Int, length: Int, f: fn(Reading) -> Reading?) {
  for edit hour in @diaries[cow].readings[diary_hours - ago..diary_hours - ago + length] {
    if hour is some(reading) { hour = f(reading) }
  }
}

pub fn Herd.change_all(edit self, ago: Int, length: Int, f: fn(Int, Reading) -> Reading?) {
  for cow in 0..@diaries.size { @change(cow, ago, length, reading => f(cow, reading)) }
}

pub fn Herd.make_unwell(edit self, cow: Int, ago: Int) {
  @change(cow, ago, ago, reading => pretend_cows.unwell(reading))
}

pub fn Herd.make_restless(edit self, cow: Int, ago: Int, length: Int = 10) {
  @change(cow, ago, length, reading => pretend_cows.restless(reading))
}

pub fn Herd.stir(edit self, cow: Int, ago: Int, length: Int, steps: u16 = 900) {
  @change(cow, ago, min(length, ago), reading => Reading { ..reading, steps })
}

pub fn Herd.place(edit self, cow: Int, group: Group, ago: Int) {
  @diaries[cow].groups.change(group, hours.start_of(now - ago))
}

pub fn Herd.remove(edit self, cow: Int, ago: Int) {
  @diaries[cow].groups.end(hours.start_of(now - ago))
}

// ## What the lists make of it

pub fn Herd.assess(self) -> List<Findings> { sorting.assess_herd(@diaries) }

pub fn Herd.findings(self, cow: Int) -> Findings { @assess()[cow] }

pub fn is_picked(cow: Findings) -> Bool { cow.needs_sorting(hours.start_of(now)) }

pub fn Herd.picked(self) -> List<Text> {
  @assess().filter(cow => is_picked(cow)).map(cow => "{cow.tag}")
}

pub fn list_lines(findings: [Findings], unchecked: Bool) -> List<Text> {
  reports.sorting_list(findings, hours.start_of(now))
    .lines()
    .filter(line => line.starts_with("unchecked") == unchecked)
    .map(line => "{line}")
}

pub fn Herd.sign_lines(self) -> List<Text> {
  lines = list_lines(@assess(), unchecked: false)
  copy lines[1..lines.size - 1]
}

pub fn Herd.unchecked_lines(self) -> List<Text> { list_lines(@assess(), unchecked: true) }

pub fn Herd.vet_verdict(self, cow: Int) -> vet.Verdict {
  vet.assess_herd(@diaries, hours.start_of(now))[cow].verdict
}

pub fn Herd.vet_lines(self) -> List<Text> {
  moment = hours.start_of(now)
  reports.vet_list(vet.assess_herd(@diaries, moment), moment).lines().map(line => "{line}")
}

pub fn Herd.to_treat(self) -> List<Text> {
  tags = @vet_lines()[1].strip_prefix("no heat:").map(it => "{it}") else ""
  tags.words().map(tag => "{tag}")
}

// ## Cows with strong habits
// These differ far more than pretend cows do, but each does just the same every day.

pub type Percent = Int where 100 <= it <= 400
pub type NapHours = Int where 0 <= it <= 6

// She has a gait of her own, a time of day at which she chews more or less than the rest, and
// another at which she lies down.
pub data Character {
  gait: Percent,
  bout_start: HourOfDay,
  bout_hours: HourOfDay,
  bout_chewing: Minutes,
  nap_start: HourOfDay = 0,
  nap_hours: NapHours = 0,
}

pub const plain_cow = Character { gait: 100, bout_start: 0, bout_hours: 0, bout_chewing: 0 }

pub fn Character.reading(self, steps: Int, chewing: Minutes) -> Reading {
  Reading { steps: u16(steps * @gait / 100), grazing: min(60 - chewing, 20), chewing }
}

// They all lie still for six hours of each day.
pub fn Character.usual(self, index: Int, steps: UsualSteps) -> Reading {
  is_in_bout = (index - @bout_start).floor_mod(24) < @bout_hours
  is_lying = index % 24 >= 18 or (index - @nap_start).floor_mod(24) < @nap_hours
  @reading(if is_lying { 0 } else { steps }, if is_in_bout { @bout_chewing } else { 20 })
}

pub fn Herd.of(cows: [Character], steps: UsualSteps) -> Herd {
  var herd = Herd(cows.size)
  for number, cow in cows {
    herd.diaries[number].readings = List.filled_by(diary_hours, i => some(cow.usual(i, steps)))
  }

  herd
}

// Each cow chews for this many minutes in every hour.
pub fn Herd.chewing(minutes: [Minutes]) -> Herd {
  var herd = Herd(minutes.size)
  herd.change_all(diary_hours, diary_hours, (cow, _) => plain_cow.reading(150, minutes[cow]))
  herd
}

// ## Walks

pub type WalkMinutes = Int where 1 <= it <= 60
pub type WalkHours = Int where 1 <= it <= 30
pub type ExtraSteps = Int where 150 <= it <= 1200
pub type WalkChewing = u8 where it <= 20

pub data Walk { extra_steps: ExtraSteps, chewing: WalkChewing }

// Each cow takes her own number of steps, and stops chewing. Stragglers set off an hour late.
pub fn Herd.walk(edit self, ago: Int, length: Int, minutes: Int, has_stragglers: Bool = true) {
  for cow in 0..@diaries.size {
    delay = Int(has_stragglers and cow % 4 == 0)
    start = ago - delay
    @change(cow, start, min(length, start), reading => pretend_cows.walking(cow, reading, minutes))
  }
}

// ## Missing hours

pub type Missed =
  | since(HoursAgo)
  | lately(HoursAgo, WalkHours)
  | earlier(MonthAgo, MonthAgo)
  | each_day(HourOfDay, HourOfDay)
  | at_random(u8)
  | before_new_collar

// It's in the hours of this many cows, counting on from the first.
pub data Gap { first_cow: OneOfEight, other_cows: OneOfEight, missed: Missed }

pub type Gaps = List<Gap> where it.size <= 5

pub fn Herd.lose(edit self, gaps: [Gap]) {
  for gap in gaps {
    for next in 0..=gap.other_cows {
      cow = (gap.first_cow + next) % @diaries.size
      for index, edit reading in @diaries[cow].readings {
        if gap.missed.covers(cow, diary_hours - index) { reading = none }
      }
    }
  }
}

fn Missed.covers(self, cow: Int, ago: Int) -> Bool {
  match self {
    :since(start) => ago <= start
    :lately(start, length) => start - length < ago <= start
    :earlier(start, length) => start - length < ago <= start
    :each_day(start, length) => (ago - start).floor_mod(24) < length
    :at_random(seed) => {
      var rng = random.stream(seed, cow * diary_hours + ago)
      rng.below(3) == 0
    }
    :before_new_collar => ago > 4 * 24
  }
}

// ## Events

pub type SinceLastHeat = Int where 40 <= it <= 26 * 24
pub type HeatHours = Int where 3 <= it <= 14
pub type HeatSteps = u16 where 900 <= it <= 3000

// What the cows did, or where they were put. A `Gap` says which of their hours weren't heard.
pub type Event =
  | was_ill(OneOfEight, MonthAgo)
  | was_restless(OneOfEight, MonthAgo, HeatHours, HeatSteps)
  | is_restless_again(OneOfEight, HoursAgo, SinceLastHeat, HeatHours)
  | all_walked(HoursAgo, WalkHours, WalkMinutes, has_stragglers: Bool)
  | walked_daily(DayOfMonth, DayOfMonth, HourOfDay, WalkMinutes)
  | moved_out(OneOfEight, HoursAgo)
  | moved_back(OneOfEight, HoursAgo)
  | left(OneOfEight, HoursAgo)

pub type Events = List<Event> where it.size <= 6

// In a herd of fewer than eight, the cows' numbers wrap around.
pub fn Herd.live_through(edit self, events: [Event]) {
  size = @diaries.size
  for event in events {
    match event {
      :was_ill(cow, ago) => @make_unwell(cow % size, ago)
      :was_restless(cow, ago, length, steps) => @stir(cow % size, ago, length, steps)
      :is_restless_again(cow, ago, since, length) => {
        for start in [ago, ago + since] { @stir(cow % size, start, length) }
      }
      :all_walked(ago, length, minutes, has_stragglers) =>
        @walk(ago, length, minutes, has_stragglers)
      :walked_daily(days_before, days_since, length, minutes) => {
        for day in days_since + 1..=30 - days_before { @walk(24 * day, length, minutes) }
      }
      :moved_out(cow, ago) => @place(cow % size, "lame", ago)
      :moved_back(cow, ago) => @place(cow % size, "milkers", ago)
      :left(cow, ago) => @remove(cow % size, ago)
    }
  }
}

// ## The farmer's records
// Every cow gets the same records, which fall on an hour or a minute to either side of one.

pub type Nudge = Int where -1 <= it <= 1
pub type Recently = Int where 1 <= it <= 80
pub type DaysAgo = Int where 2 <= it <= 51
pub type Age = hours(Recently) | days(DaysAgo, HourOfDay)
pub type Entry = (Kind, Age, Nudge)
pub type Entries = List<Entry> where it.size <= 6

pub fn Herd.record(edit self, entries: [Entry]) {
  for (kind, age, nudge) in entries {
    ago = match age {
      :hours(count) => count
      :days(count, extra) => 24 * count + extra
    }

    record = Record { kind, moment: hours.start_of(now - ago) + 1m * nudge }
    for edit diary in @diaries { diary.records.add(record) }
  }
}

// Cows 0 to 4 are restless in different ways, 1 and 5 are ill, and 6 isn't heard.
pub fn Herd.with_signs(ago: Ago) -> Herd {
  var herd = Herd.chewing(List.filled(14, Minutes(20)))
  for cow in 0..3 { herd.stir(cow, ago, 6) }
  herd.stir(2, ago + 21 * 24, 6)
  herd.stir(3, ago + 24, 30)
  for start in [ago, ago + 40] { herd.stir(4, start, 4) }
  for cow in [1, 5] { herd.make_unwell(cow, ago: 24) }
  herd.change(6, 48, 48, _ => none)
  herd
}
