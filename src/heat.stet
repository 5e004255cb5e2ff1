// The sign that a cow is ready to breed: she's restless, about three weeks after she last was.
import ./groups { Paired }
import ./habits { Comparison, Gait, Usual }
import ./hours { Hour }

const min_extra_steps = 150

// A burst is four restless hours within eight. Leading the herd home, or trailing it, only accounts
// for one or two.
const burst_size = 4
const burst_span = 8

// Bursts this close are one episode, so a lull or a gap in her readings doesn't split it.
const max_lull_hours = 48

const min_cycle_days = 18
const max_cycle_days = 24

pub data RestlessHour { hour: Hour, steps: Int, expected_steps: Int }

// Bursts of restless hours, in order.
data Episode { hours: List<RestlessHour> } where not hours.is_empty()

pub data Restlessness {
  since: Hour,
  hours: Int,  // How many were restless. The totals are over these.
  steps: Int,
  expected_steps: Int,
  days_since_last: Int?,  // This is none if no earlier episode was seen.
}

pub fn Restlessness.is_on_cycle(self) -> Bool {
  claim result == (@days_since_last is some(days) and 18 <= days <= 24)

  @days_since_last is some(days) and min_cycle_days <= days <= max_cycle_days
}

// She has to outwalk her group as well as her own habit, or a slow cow would seem restless just by
// keeping up.
pub fn is_restless(hour: Comparison) -> Bool {
  steps = Int(hour.own.steps)
  steps >= 2 * hour.expected.steps
    and steps - max(hour.expected.steps, hour.group.steps) >= min_extra_steps
}

// Steps that she and her group both add to an hour never make it a restless one.
pub proof fn shared_steps_change_nothing(
  calm: Paired,
  walked: Paired,
  usual: Usual,
  gait: Gait,
  steps: Size,
) {
  require calm.group.steps >= 0
  require walked.own.steps == calm.own.steps + steps
    and walked.group.steps == calm.group.steps + steps

  claim if is_restless(habits.compare_hour(walked, usual, gait)) {
    is_restless(habits.compare_hour(calm, usual, gait))
  }
}

pub spec fn outwalked(hour: Comparison?) -> Bool {
  hour is some(it) and it.own.steps > it.group.steps and it.own.steps > it.expected.steps
}

// Returns her latest episode, if it reaches `recent` or later. `compared` begins at `first_hour`.
pub fn restlessness(compared: [Comparison?], first_hour: Hour, recent: Hour) -> Restlessness? {
  // It takes four hours that were really heard, in which she outwalked her group and her habit.
  claim if result is not none { compared.count(hour => outwalked(hour)) >= 4 }

  var episodes = find_episodes(restless_hours(compared, first_hour))
  latest = try episodes.pop()
  if latest.last_hour() < recent { return none }
  Restlessness {
    since: latest.first_hour(),
    hours: latest.hours.size,
    steps: latest.hours.sum(hour => hour.steps),
    expected_steps: latest.hours.sum(hour => hour.expected_steps),
    days_since_last: episodes.last()
      .map(earlier => nearest_days(latest.first_hour() - earlier.first_hour())),
  }
}

fn restless_hours(compared: [Comparison?], first_hour: Hour) -> List<RestlessHour> {
  claim result.size <= compared.count(hour => outwalked(hour))

  var found = List<RestlessHour>()
  for index, hour in compared {
    if hour is some(it) and is_restless(it) {
      found.push(RestlessHour {
        hour: first_hour + index,
        steps: it.own.steps,
        expected_steps: it.expected.steps,
      })
    }
  }

  found
}

fn find_episodes(restless: [RestlessHour]) -> List<Episode> {
  claim result.is_empty() or restless.size >= 4

  var episodes = List<Episode>()
  for end in burst_size..=restless.size {
    burst = Episode { hours: restless[end - burst_size..end] }
    if burst.last_hour() - burst.first_hour() >= burst_span { continue }
    if edit episodes.last() is some(latest)
        and burst.first_hour() - latest.last_hour() <= max_lull_hours {
      latest.absorb(burst)
    } else {
      episodes.push(burst)
    }
  }

  episodes
}

fn Episode.first_hour(self) -> Hour { @hours[0].hour }

fn Episode.last_hour(self) -> Hour { @hours[@hours.size - 1].hour }

fn Episode.absorb(edit self, burst: Episode) {
  for item in burst.hours {
    if item.hour > @last_hour() { @hours.push(item) }
  }
}

fn nearest_days(span: Int) -> Int { (span + 12) / 24 }
