// The sign of illness: a cow chews much less than her habits and her group's day would suggest.
import ./habits { Comparison }

// Cows chew in bouts, so a few hours say little.
pub const min_hours = 12

// A cow chews for about eight hours a day, so this is a quarter of it.
const min_shortfall_minutes = 120

// Totals, in minutes, over the hours that could be compared. Grazing is there to help the farmer.
pub data LowChewing {
  hours: Int,
  chewed: Int,
  expected_chewing: Int,
  grazed: Int,
  expected_grazing: Int,
}

pub fn LowChewing.shortfall(self) -> Int { @expected_chewing - @chewed }

// Takes the hours of her latest day that could be compared, and so no missing ones.
pub fn low_chewing(day: [Comparison]) -> LowChewing? {
  spec shortfall = day.sum(hour => hour.expected.chewing) - day.sum(hour => Int(hour.own.chewing))

  claim (result is not none) == (day.size >= 12 and shortfall >= 120)

  // However few of her hours were heard, a cow who chewed as usual in them isn't called ill.
  claim if day.all(hour => hour.own.chewing >= hour.expected.chewing) { result is none }

  totals = LowChewing {
    hours: day.size,
    chewed: day.sum(hour => Int(hour.own.chewing)),
    expected_chewing: day.sum(hour => hour.expected.chewing),
    grazed: day.sum(hour => Int(hour.own.grazing)),
    expected_grazing: day.sum(hour => hour.expected.grazing),
  }

  is_low = totals.shortfall() >= min_shortfall_minutes
  if totals.hours >= min_hours and is_low { totals } else { none }
}
