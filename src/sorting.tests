// These tests change a few hours of a pretend herd's month, and see who is picked.
import /demo/pretend_cows
import ./history { History }
import ./readings { Reading }

const now: Hour = 501_087  // 04:00 on the farm, just before the morning milking.

type Herd { diaries: List<Diary> }

// The cows' tags count from 0.
fn Herd.new(size: Size = 20) -> Herd {
  first_hour = now - diary_hours
  var groups = History<Group>()
  groups.change("milkers", hours.start_of(first_hour))
  Herd {
    diaries: List.filled_by(size, cow => Diary {
      tag: "{cow}",
      groups,
      first_hour,
      readings: List.filled_by(diary_hours, i => some(pretend_cows.ordinary(cow, first_hour + i))),
    }),
  }
}

// Changes a run of a cow's hours, which begins `ago` hours before now.
fn Herd.change(edit self, cow: Int, ago: Int, length: Int, f: fn(Reading) -> Reading?) {
  for edit hour in @diaries[cow].readings[diary_hours - ago..diary_hours - ago + length] {
    if hour is some(reading) { hour = f(reading) }
  }
}

fn Herd.change_all(edit self, ago: Int, length: Int, f: fn(Int, Reading) -> Reading?) {
  for cow in 0..@diaries.size { @change(cow, ago, length, reading => f(cow, reading)) }
}

fn Herd.make_unwell(edit self, cow: Int, ago: Int) {
  @change(cow, ago, ago, reading => pretend_cows.unwell(reading))
}

fn Herd.make_restless(edit self, cow: Int, ago: Int) {
  @change(cow, ago, 10, reading => pretend_cows.restless(reading))
}

fn Herd.picked(self) -> List<Text> {
  assess_herd(@diaries).filter(cow => cow.needs_sorting()).map(cow => "{cow.tag}")
}

fn Herd.findings(self, cow: Int) -> Findings { assess_herd(@diaries)[cow] }

test "in an ordinary month, everyone is checked and nobody is picked" {
  expect assess_herd(Herd(200).diaries)
    .all(cow => cow.blind_spot is none and not cow.needs_sorting())
}

test "a cow who chews half as much is picked, even after ten days of it" {
  var herd = Herd()
  herd.make_unwell(3, ago: each(24, 240))
  expect herd.picked() == ["3"]
}

test "a cow who has always chewed little isn't picked" {
  var herd = Herd()
  herd.make_unwell(3, ago: diary_hours)
  expect herd.picked() == []
}

test "a day on which the whole group chews less picks nobody" {
  var herd = Herd()
  herd.change_all(24, 24, (_, reading) => pretend_cows.unwell(reading))
  expect herd.picked() == []
}

test "missing hours pick nobody, though the same hours as zeros would" {
  (ago, length) = each((10, 10), (24, 12), (24, 24), (72, 72), (600, 570))
  var missing = Herd(), still = Herd()
  missing.change(3, ago, length, _ => none)
  still.change(3, min(ago, 24), min(length, 24), _ => Reading { steps: 0, grazing: 0, chewing: 0 })
  expect missing.picked() == []
  expect still.picked() == ["3"]
}

test "a sick cow is picked from yesterday's upload, but not from one that's stale" {
  (silence, expected) = each((13, 1), (26, 1), (31, 0))
  var herd = Herd()
  herd.make_unwell(3, ago: 72)
  herd.change_all(silence, silence, (_, _) => none)
  expect herd.picked().size == expected
  expect (herd.findings(3).blind_spot == :unheard) == (expected == 0)
}

test "a sick cow stays picked when she uploads before the rest of her group" {
  var herd = Herd()
  herd.make_unwell(3, ago: 72)
  herd.change_all(20, 20, (cow, reading) => if cow == 3 { reading } else { none })
  expect herd.picked() == ["3"]
}

test "a cow who can't be checked has the reason" {
  var herd = Herd()
  herd.change(0, 48, 48, _ => none)
  herd.change(1, diary_hours, diary_hours - 4 * 24, _ => none)
  herd.diaries[2].groups.change("lame", hours.start_of(now - 48))
  expect assess_herd(herd.diaries)[..4].map(cow => cow.blind_spot)
    == [:unheard, :still_learning, :no_group_to_compare, none]
}

test "a cow who has left isn't assessed, and nor is an empty farm" {
  var herd = Herd()
  herd.make_unwell(3, ago: 24)
  herd.diaries[3].groups.end(hours.start_of(now))
  expect herd.picked() == []
  expect Herd(0).picked() == []
}

test "a restless cow is picked only if she was restless about three weeks before" {
  var herd = Herd()
  for cow in 0..3 { herd.make_restless(cow, ago: 12) }
  herd.make_restless(0, ago: 12 + 21 * 24)
  herd.make_restless(1, ago: 12 + 10 * 24)
  herd.make_restless(3, ago: 12 + 21 * 24)  // She's in calf now.
  expect herd.picked() == ["0"]
  expect assess_herd(herd.diaries)[..4].map(cow => cow.restlessness is not none)
    == [true, true, true, false]
}

test "a gap in the middle of an episode doesn't make it two" {
  var herd = Herd()
  herd.make_restless(0, ago: 34 + 21 * 24)
  for ago in [34, 22, 10] { herd.make_restless(0, ago) }
  herd.change(0, 24, 14, _ => none)
  expect herd.picked() == ["0"]
}

type Ago = Int where 8 <= it <= 30
type WalkMinutes = Int where 10 <= it <= 60
type WalkHours = Int where 1 <= it <= 6

// Each cow takes her own number of steps, and stops chewing. Some set off an hour after the rest.
fn Herd.walk(edit self, ago: Int, length: Int, minutes: Int) {
  for cow in 0..@diaries.size {
    delay = Int(cow % 4 == 0)
    @change(cow, ago - delay, length, reading => pretend_cows.walking(cow, reading, minutes))
  }
}

test "a shared walk picks nobody, even three weeks after another or after a heat" (
  ago: Ago,
  length: WalkHours,
  minutes: WalkMinutes,
) {
  var herd = Herd(8)
  herd.walk(ago, length, minutes)
  herd.walk(ago + 21 * 24, length, minutes)
  herd.make_restless(1, ago + 20 * 24)
  expect assess_herd(herd.diaries).all(cow => cow.restlessness is none and not cow.needs_sorting())
}

test "a shared walk doesn't hide a sick cow, or one who's ready to breed" {
  var herd = Herd()
  herd.walk(ago: 20, length: 3, minutes: 60)
  herd.make_unwell(1, ago: 24)
  for ago in [10, 10 + 21 * 24] { herd.make_restless(2, ago) }
  expect herd.picked() == ["1", "2"]
}

test "a cow who joins a group that always walks further isn't restless" {
  var herd = Herd()
  for cow in 0..10 {
    herd.diaries[cow].groups.change("hill", hours.start_of(now - diary_hours))
    herd.change(cow, diary_hours, diary_hours, reading => pretend_cows.walking(cow, reading, 10))
  }

  herd.diaries[15].groups.change("hill", hours.start_of(now - 24))
  herd.change(15, 24, 24, reading => pretend_cows.walking(15, reading, 10))
  expect assess_herd(herd.diaries).all(cow => cow.restlessness is none and not cow.needs_sorting())
}
