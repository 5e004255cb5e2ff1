// These tests move cows between groups that differ, and see what both lists make of them.
import /demo/pretend_cows
import ./diaries { diary_hours }
import ./hours
import ./plain_list
import ./pretend_herd {
  Ago, Character, Events, Gap, Gaps, Herd, HourOfDay, is_picked, MinutesLost, Missed, MonthAgo, now,
  plain_cow, UsualSteps, Walk, WalkHours,
}
import ./readings { Minutes, Reading }
import ./sorting { Findings }

// A day in two parts, which is the same every day.
data Pattern { start: HourOfDay, hours: HourOfDay, steps: [UsualSteps; 2], chewing: [Minutes; 2] }

fn Pattern.reading(self, index: Int) -> Reading {
  stretch = Int((index - @start).floor_mod(24) < @hours)
  plain_cow.reading(@steps[stretch], @chewing[stretch])
}

fn all_day(steps: UsualSteps, chewing: Minutes) -> Pattern {
  Pattern { start: 0, hours: 0, steps: [steps; 2], chewing: [chewing; 2] }
}

// Cow 0 leaves five milkers for five heifers, and goes on as she always has. If the group is new,
// the other heifers were in another one until then.
data Move { her: Pattern, milkers: Pattern, heifers: Pattern, ago: MonthAgo, is_new_group: Bool }

fn Herd.with_move(move: Move) -> Herd {
  var herd = Herd(11)
  for cow, edit diary in herd.diaries {
    pattern = if cow == 0 { move.her } else if cow <= 5 { move.milkers } else { move.heifers }
    diary.readings = List.filled_by(diary_hours, i => some(pattern.reading(i)))
    if cow > 5 {
      diary.groups.change(
        if move.is_new_group { "dry" } else { "heifers" },
        hours.start_of(diary.first_hour),
      )
    }

    if cow == 0 or cow > 5 {
      diary.groups.change("heifers", hours.start_of(now - move.ago))
    }
  }

  herd
}

type SettlingHours = Int where 0 <= it <= 120

// Cow 0 does just what the milkers do, until she has been with the heifers for this many hours.
// From then on she does just what they do.
fn Herd.fitting_in(move: Move, after: Int) -> Herd {
  var herd = Herd.with_move(Move { ..move, her: move.milkers })
  for i in diary_hours - move.ago + after..diary_hours {
    herd.diaries[0].readings[i] = move.heifers.reading(i)
  }

  herd
}

// ## Chewing

// Returns how long a cow chewed in the day that began this many hours ago.
fn Herd.chewed(self, cow: Int, ago: Int) -> Int {
  @diaries[cow].readings[diary_hours - ago..][..24].sum(hour => Int(hour?.chewing else 0))
}

type IllHours = Int where 24 <= it <= 240

test "a moved cow who chews two hours less than her usual and her new group is ill or unchecked" (
  move: Move,
  length: IllHours,
  lost: MinutesLost,
) {
  var herd = Herd.with_move(Move { ..move, ago: max(move.ago, 24) })
  herd.change(0, length, length, reading => Reading {
    ..reading,
    chewing: reading.chewing.saturating_sub(lost),
  })

  if herd.chewed(0, 24) + 120 <= min(herd.chewed(0, diary_hours), herd.chewed(6, 24)) {
    her = herd.findings(0)
    expect her.low_chewing is not none or (move.is_new_group and her.blind_spot is not none)
  }
}

test "a moved cow isn't ill for her own usual, or for her new group's if she had no lead before" (
  move: Move,
) {
  expect Herd.with_move(move).findings(0).low_chewing is none

  expect Herd.fitting_in(move, after: 0).findings(0).low_chewing is none
}

// ## Steps

test "a cow who joins a group that always walks further isn't restless" {
  var herd = Herd()
  for cow in 0..10 {
    herd.place(cow, "hill", diary_hours)
    herd.change(cow, diary_hours, diary_hours, reading => pretend_cows.walking(cow, reading, 10))
  }

  herd.place(15, "hill", 24)
  herd.change(15, 24, 24, reading => pretend_cows.walking(15, reading, 10))
  expect herd.assess().all(cow => cow.restlessness is none and not is_picked(cow))
}

test "her usual steps are no heat in any group, whether or not she takes up its pace" (
  move: Move,
  settling: SettlingHours,
) {
  // Three weeks after a move, her usual is what she has done since.
  herd = if each(true, false) {
    Herd.with_move(move)
  } else {
    Herd.fitting_in(move, after: if move.ago <= 17 * 24 { settling } else { 0 })
  }

  expect herd.findings(0).restlessness is none and herd.vet_verdict(0) is not :had_heat
}

// In each of six hours, she takes three times the most that she or her group otherwise would.
fn Herd.come_into_heat(edit self, move: Move, ago: Int) {
  for i in diary_hours - ago..diary_hours - ago + 6 {
    group = if diary_hours - i <= move.ago { move.heifers } else { move.milkers }
    usual = @diaries[0].readings[i] else panic("no hour has been lost")
    steps = max(3 * max(usual.steps, group.reading(i).steps), 300)
    @diaries[0].readings[i] = Reading { ..usual, steps }
  }
}

test "whichever pace a moved cow keeps, her heat gets her a line or has her named as unchecked" (
  move: Move,
) {
  var herd = if each(true, false) { Herd.with_move(move) } else { Herd.fitting_in(move, after: 0) }
  herd.come_into_heat(move, 6)
  her = herd.findings(0)
  expect her.restlessness is not none or her.blind_spot == :unclear_after_move
  expect herd.vet_verdict(0) is not :no_heat
}

test "a cow who keeps her own pace in a quieter group is sorted for a heat on her cycle" (
  drawn: Move,
) {
  var quieter = copy drawn.milkers
  for i in 0..2 {
    quieter.steps[i] = min(quieter.steps[i], drawn.heifers.steps[i])
  }

  move = Move { ..drawn, her: drawn.milkers, heifers: quieter }
  var herd = Herd.with_move(move)
  for ago in [6, 6 + 21 * 24] { herd.come_into_heat(move, ago) }
  expect herd.picked() == ["0"]
}

// ## Many newcomers, and shared walks

type Newcomers = Int where 1 <= it <= 8

test "however many cows join a group and keep their own level, only a sick one is listed" (
  drawn: Move,
  newcomers: Newcomers,
) {
  var herd = Herd.with_move(Move { ..drawn, her: drawn.milkers, is_new_group: false })
  for cow in 11..10 + newcomers { herd.diaries.push(Diary { ..herd.diaries[0], tag: "{cow}" }) }
  expect herd.sign_lines() == []

  if drawn.heifers.chewing.all(minutes => minutes >= 10) {
    herd.change(6, 24, 24, reading => Reading { ..reading, chewing: reading.chewing - 10 })
    expect herd.picked() == ["6"]
  }
}

// Her group's walk is further than it ever goes, but may be no further than her old one's usual.
test "a shared walk lists nobody, whichever group she came from and whichever pace she keeps" (
  her: Character,
  steps: [UsualSteps; 2],
  moved: MonthAgo,
  ago: Ago,
  length: WalkHours,
  walk: Walk,
) {
  var herd = Herd.of([her] + List.filled(10, plain_cow), steps[0])

  // If she had trailed her new group for three weeks, outwalking it would be a change of her own.
  keeps_her_pace = each(true, false) and (moved <= 17 * 24 or steps[1] <= steps[0])
  for cow, edit diary in herd.diaries {
    if 1 <= cow <= 5 { continue }
    since = if cow == 0 { moved } else { diary_hours }
    diary.groups.change("heifers", hours.start_of(now - since))
    character = if cow == 0 { her } else { plain_cow }
    for i in diary_hours - since..diary_hours {
      if ago - length < diary_hours - i <= ago {
        diary.readings[i] = character.reading(steps[1] + walk.extra_steps, walk.chewing)
      } else if cow > 0 or not keeps_her_pace {
        diary.readings[i] = character.usual(i, steps[1])
      }
    }
  }

  expect herd.sign_lines() == []
  expect herd.vet_verdict(0) is not :had_heat
}

// ## Both lists, whatever happens

test "whatever happens to moved cows, both lists are a plain model's" (
  move: Move,
  settling: SettlingHours?,
  moves_back: MonthAgo?,
  joins_too: MonthAgo?,
  events: Events,
  missed: Missed?,
) {
  var herd = if settling is some(after) {
    Herd.fitting_in(move, after)
  } else {
    Herd.with_move(move)
  }

  if moves_back is some(ago) { herd.place(0, "milkers", ago) }

  // One pretend cow, whose days all differ, may be moved too.
  herd.diaries.push(Diary { ..Herd().diaries[11], groups: herd.diaries[1].groups })
  if joins_too is some(ago) { herd.place(11, "heifers", ago) }

  herd.live_through(events)
  if missed is some(it) { herd.lose([Gap { first_cow: 0, other_cows: 0, missed: it }]) }

  expect herd.sign_lines() == plain_list.sign_lines(herd.diaries)
  expect herd.vet_lines() == plain_list.vet_lines(herd.diaries)
  expect herd.unchecked_lines() == plain_list.unchecked_lines(herd.diaries)
}

// Each cow has a twin among the heifers. Some swap with theirs, so the groups stay just alike.
test "whatever happens, a move between groups that are alike makes no difference to either list" (
  cows: [Character; 8],
  steps: UsualSteps,
  events: Events,
  gaps: Gaps,
  swaps: [MonthAgo?; 8],
) {
  var herd = if each(true, false) { Herd(8) } else { Herd.of(cows, steps) }
  herd.live_through(
    events.filter(it => it is not :moved_out(_, _) | :moved_back(_, _) | :left(_, _))
  )
  herd.lose(gaps)
  herd.diaries.append(herd.diaries.map(diary => Diary { ..diary, tag: "1{diary.tag}" }))
  for edit twin in herd.diaries[8..] {
    twin.groups.change("heifers", hours.start_of(twin.first_hour))
  }

  var moved = copy herd
  for cow, swap in swaps {
    moment = hours.start_of(now - (swap else continue))
    moved.diaries[cow].groups.change("heifers", moment)
    moved.diaries[cow + 8].groups.change("milkers", moment)
  }

  expect moved.assess().map(cow => Findings { ..cow, group: "any" })
    == herd.assess().map(cow => Findings { ..cow, group: "any" })
  expect moved.vet_lines() == herd.vet_lines()
}

// ## What the list gets wrong
// These record some of the limits that WARNINGS.md gives.

test "a light chewer who goes on trailing her new group is sorted once that's two hours a day" {
  (chewing, expected) = each((16, 0), (15, 1))
  her = all_day(150, 20)
  var herd = Herd.with_move(Move {
    her,
    milkers: all_day(150, 26),
    heifers: her,
    ago: 48,
    is_new_group: false,
  })

  herd.change(0, 48, 48, reading => Reading { ..reading, chewing: u8(chewing) })
  expect herd.picked().size == expected
}

test "a heat that's under 150 steps above her old pace only has a moved cow named" {
  (steps, is_found) = each((549, false), (550, true))
  hill = all_day(400, 20)
  var herd = Herd.fitting_in(
    Move { her: hill, milkers: hill, heifers: all_day(150, 20), ago: 120, is_new_group: false },
    after: 0,
  )
  herd.change(0, 6, 6, reading => Reading { ..reading, steps: u16(steps) })
  expect (herd.findings(0).restlessness is not none) == is_found
  expect (herd.findings(0).blind_spot == :unclear_after_move) == not is_found
}
