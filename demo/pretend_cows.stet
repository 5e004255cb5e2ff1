// Makes up plausible hours for the demo and the tests. A cow is a number, and the same cow and hour
// always give the same reading.
import random
import /src/hours { Hour }
import /src/readings { Reading }

// By the hour of a summer's day, from midnight. The herd walks to the shed at 05:00 and 15:00.
const grazing_minutes = [
  15, 10, 5, 5, 10, 0, 10, 45, 45, 35, 20, 20, 30, 25, 15, 0, 15, 45, 45, 45, 30, 10, 10, 15,
]

const chewing_minutes = [
  30, 35, 38, 38, 30, 8, 10, 5, 5, 12, 25, 25, 18, 20, 25, 8, 10, 5, 5, 5, 18, 35, 35, 30,
]

fn reading(steps: Int, grazing: Int, chewing: Int) -> Reading {
  chewed = chewing.clamp(0, 60)
  Reading { steps: u16(steps), grazing: u8(grazing.clamp(0, 60 - chewed)), chewing: u8(chewed) }
}

// How many steps she takes where an average cow takes 100.
fn gait(cow: Int) -> Int {
  var rng = random.stream(0, cow)
  rng.between(70, 140)
}

pub fn ordinary(cow: Int, hour: Hour) -> Reading {
  clock_hour = (hour + 13).floor_mod(24)
  var quirks = random.stream(-1 - clock_hour, cow), noise = random.stream(hour, cow)
  grazing = grazing_minutes[clock_hour] + quirks.between(-5, 5) + noise.between(-10, 10)
  chewing = chewing_minutes[clock_hour] + quirks.between(-5, 5) + noise.between(-12, 12)
  steps = (40 + 7 * max(grazing, 0)) * gait(cow) * noise.between(60, 140) / 10_000
  at_pasture = reading(steps, grazing, chewing)
  if clock_hour is 5 | 6 | 15 | 16 { walking(cow, at_pasture, 30) } else { at_pasture }
}

// The same hour, if she had spent this many minutes of it walking.
pub fn walking(cow: Int, usual: Reading, minutes: Int) -> Reading {
  rest = 60 - minutes
  reading(
    Int(usual.steps) * rest / 60 + minutes * gait(cow) / 2,
    Int(usual.grazing) * rest / 60,
    Int(usual.chewing) * rest / 60,
  )
}

pub fn unwell(usual: Reading) -> Reading {
  reading(Int(usual.steps) * 3 / 4, Int(usual.grazing) * 2 / 3, Int(usual.chewing) / 2)
}

pub fn restless(usual: Reading) -> Reading {
  reading(2 * Int(usual.steps) + 450, Int(usual.grazing) * 3 / 4, Int(usual.chewing) * 3 / 4)
}
