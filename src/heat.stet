// The sign that a cow is ready to breed: she's restless, about three weeks after she last was.
part heat_lemmas

import ./expectations { Pace }
import ./groups { Paired }
import ./habits { Gait, Habit }
import ./hours { Hour }
import ./readings { Reading }

pub const min_extra_steps = 150

// A burst is four restless hours within eight. Leading the herd home, or trailing it, only accounts
// for one or two.
const burst_size = 4
const burst_span = 8

// Bursts this close are one episode, so a lull or a gap in her readings doesn't split it.
const max_lull_hours = 48

pub const min_cycle_days = 18
pub const max_cycle_days = 24

pub data RestlessHour { hour: Hour, steps: Int, expected_steps: Int }

// Bursts of restless hours, in order.
data Episode { hours: List<RestlessHour> } where not hours.is_empty()

pub data Restlessness {
  since: Hour,
  last_hour: Hour,
  hours: Int,  // How many were restless. The totals are over these.
  steps: Int,
  expected_steps: Int,
  days_since_last: Int?,  // This is none if no earlier episode was seen.
}

pub fn Restlessness.is_on_cycle(self) -> Bool {
  claim result == (@days_since_last is some(days) and 18 <= days <= 24)

  @days_since_last is some(days) and min_cycle_days <= days <= max_cycle_days
}

// She has to outwalk her group as well as her own habit, or a slow cow would seem restless just by
// keeping up.
pub fn is_restless(hour: Pace) -> Bool {
  steps = Int(hour.own)
  steps >= 2 * hour.expected and steps - max(hour.expected, hour.group) >= min_extra_steps
}

// Steps that she and her group both add to an hour never make it a restless one.
pub proof fn shared_steps_change_nothing(
  calm: Paired,
  walked: Paired,
  habit: Habit,
  gait: Gait,
  steps: Size,
) {
  require calm.group.steps >= 0
  require walked.own.steps == calm.own.steps + steps
    and walked.group.steps == calm.group.steps + steps

  claim if is_restless(expectations.compare_hour(walked, habit, gait).pace()) {
    is_restless(expectations.compare_hour(calm, habit, gait).pace())
  }
}

pub spec fn outwalked(hour: Pace?) -> Bool {
  hour is some(it) and it.own > it.group and it.own > it.expected
}

spec fn was_restless(hour: Pace?) -> Bool {
  hour is some(it)
    and it.own >= 2 * it.expected
    and it.own >= it.expected + 150
    and it.own >= it.group + 150
}

spec fn restless_count(paces: [Pace?]) -> Int { paces.count(hour => was_restless(hour)) }

// Of the eight hours up to and including this restless one, at least four were restless.
pub spec fn ends_burst(paces: [Pace?], index: Int) -> Bool {
  0 <= index < paces.size
    and was_restless(paces[index])
    and restless_count(paces[..index + 1]) - restless_count(paces[..max(index - 7, 0)]) >= 4
}

// Returns her latest episode, if it reaches `recent` or later. `paces` begins at `first_hour`.
pub fn restlessness(paces: [Pace?], first_hour: Hour, recent: Hour) -> Restlessness? {
  // It takes four hours that were really heard, in which she outwalked her group and her habit.
  claim if result is not none { paces.count(hour => outwalked(hour)) >= 4 }

  // Four restless hours within eight are never missed, if the last of them is recent.
  claim every index in 0..paces.size {
    if ends_burst(paces, index) and first_hour + index >= recent { result is not none }
  }

  // And nothing less is reported.
  claim if result is not none {
    any index in 0..paces.size { ends_burst(paces, index) and first_hour + index >= recent }
  }

  restless = restless_hours(paces, first_hour)
  var episodes = find_episodes(restless)
  prove every index in 0..paces.size {
    if ends_burst(paces, index) {
      episodes.last() is some(last) and last.last_hour() >= first_hour + index
    }
  } by {
    burst_is_listed(restless, paces, first_hour, index)
  }

  latest = try episodes.pop()
  if latest.last_hour() < recent { return none }
  Restlessness {
    since: latest.first_hour(),
    last_hour: latest.last_hour(),
    hours: latest.hours.size,
    steps: latest.hours.sum(hour => hour.steps),
    expected_steps: latest.hours.sum(hour => hour.expected_steps),
    days_since_last: episodes.last()
      .map(earlier => nearest_days(latest.first_hour() - earlier.first_hour())),
  }
}

// `truth` has her hours as they were heard, and anything at all in the others.
pub spec fn fills_in(truth: [Pace?], readings: [Reading?], paces: [Pace?]) -> Bool {
  truth.size == readings.size == paces.size
    and every i in 0..truth.size { readings[i] is none or truth[i] == paces[i] }
}

spec fn unheard_or_restless(readings: [Reading?], paces: [Pace?]) -> [Bool] {
  range_list(0, min(readings.size, paces.size))
    .map(i => readings[i] is none or was_restless(paces[i]))
}

// Four hours within eight were restless or weren't heard, and the last was at `start` or later.
pub spec fn could_have_burst(readings: [Reading?], paces: [Pace?], start: Int) -> Bool {
  marks = unheard_or_restless(readings, paces)
  any last in max(start, 0)..marks.size {
    marks[last] and marks[max(last - 7, 0)..last + 1].count(it => it) >= 4
  }
}

// Returns whether an episode would reach `start` or later, if she was restless in every hour that
// wasn't heard.
pub fn could_be_unheard(readings: [Reading?], paces: [Pace?], start: Size) -> Bool {
  require readings.size == paces.size

  claim result == could_have_burst(readings, paces, start)

  // So if it says no, there was no episode, whatever she really did in those hours.
  claim every truth: List<Pace?>, index: Int {
    if fills_in(truth, readings, paces) and index >= start and ends_burst(truth, index) { result }
  }

  may_be_restless = List.filled_by(
    readings.size,
    i => readings[i] is none or (paces[i] is some(hour) and is_restless(hour)),
  )
  prove may_be_restless == unheard_or_restless(readings, paces)
  prove every truth: List<Pace?>, index: Int {
    if fills_in(truth, readings, paces) and ends_burst(truth, index) {
      may_be_restless[index] and may_be_restless[max(index - 7, 0)..index + 1].count(it => it) >= 4
    }
  } by {
    restless_are_marked(truth, may_be_restless, max(index - 7, 0), index + 1)
  }

  any last in start..readings.size {
    may_be_restless[last]
      and may_be_restless[max(last + 1 - burst_span, 0)..last + 1].count(it => it) >= burst_size
  }
}

fn restless_hours(paces: [Pace?], first_hour: Hour) -> List<RestlessHour> {
  claim result.size <= paces.count(hour => outwalked(hour))
  claim lists_restless(result, paces, first_hour) and is_rising(result)

  var found = List<RestlessHour>()
  for index, hour in paces {
    if hour is some(it) and is_restless(it) {
      found.push(RestlessHour {
        hour: first_hour + index,
        steps: it.own,
        expected_steps: it.expected,
      })
    }
  }

  found
}

fn find_episodes(restless: [RestlessHour]) -> List<Episode> {
  claim result.is_empty() or restless.size >= 4
  claim if is_rising(restless) {
    every k in 3..restless.size {
      if restless[k].hour - restless[k - 3].hour < 8 {
        result.last() is some(latest) and latest.last_hour() >= restless[k].hour
      }
    }
  }

  claim if is_rising(restless) and result.last() is some(latest) {
    ends_listed_burst(restless, latest.last_hour())
  }

  var episodes = List<Episode>()
  for end in burst_size..=restless.size {
    burst = Episode { hours: restless[end - burst_size..end] }
    if burst.last_hour() - burst.first_hour() >= burst_span { continue }
    if edit episodes.last() is some(latest)
        and burst.first_hour() - latest.last_hour() <= max_lull_hours {
      latest.absorb(burst)
    } else {
      episodes.push(burst)
    }
  }

  episodes
}

fn Episode.first_hour(self) -> Hour { @hours[0].hour }

fn Episode.last_hour(self) -> Hour { @hours[@hours.size - 1].hour }

fn Episode.absorb(edit self, burst: Episode) {
  claim @last_hour() >= burst.last_hour() and @last_hour() >= (old self).last_hour()
  claim @last_hour() == (old self).last_hour() or burst.hours.any(item => item.hour == @last_hour())

  for item in burst.hours {
    if item.hour > @last_hour() { @hours.push(item) }
  }
}

fn nearest_days(span: Int) -> Int { (span + 12) / 24 }
