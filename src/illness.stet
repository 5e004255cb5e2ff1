// The sign of illness: a cow chews much less than her habits and her group's day would suggest, and
// less than she usually does.
import ./diaries { min_hours_in_day }
import ./expectations { Comparison }

// A cow chews for about eight hours a day, so this is a quarter of it.
const min_shortfall_minutes = 120

// Without this, she'd be called ill just for not keeping up with a group that chews more.
const min_minutes_under_usual = 60

// Totals, in minutes, over the hours that could be compared. Grazing is there to help the farmer.
pub data LowChewing {
  hours: Int,
  chewed: Int,
  expected_chewing: Int,
  grazed: Int,
  expected_grazing: Int,
}

pub fn LowChewing.shortfall(self) -> Int { @expected_chewing - @chewed }

// Takes the hours of her latest day that could be compared, and so no missing ones.
pub fn low_chewing(day: [Comparison]) -> LowChewing? {
  claim (result is not none)
    == (day.size >= 12 and shortfall_in(day) >= 120 and under_usual(day) >= 60)

  totals = LowChewing {
    hours: day.size,
    chewed: day.sum(hour => Int(hour.own.chewing)),
    expected_chewing: expected_chewing(day),
    grazed: day.sum(hour => Int(hour.own.grazing)),
    expected_grazing: day.sum(hour => hour.expected.grazing),
  }

  is_low = totals.shortfall() >= min_shortfall_minutes
    and minutes_under_usual(day) >= min_minutes_under_usual
  if totals.hours >= min_hours_in_day and is_low { totals } else { none }
}

// A moved cow may chew like her new group or as she used to, but not less than both. That goes by
// the whole day, since they may chew at different hours.
fn expected_chewing(day: [Comparison]) -> Int {
  own_level = day.sum(hour => hour.own_level_chewing)
  usual = day.sum(hour => hour.usual_chewing)
  group = day.sum(hour => hour.group.chewing)
  max(day.sum(hour => hour.expected.chewing), min(own_level, min(usual, group)))
}

// While her group is off its routine, it says little about what she should have chewed. So a drop
// from her own usual may be illness, or just a hard day. A cow who's called ill isn't in doubt.
pub fn is_in_doubt(day: [Comparison]) -> Bool {
  claim result
    == (day.count(hour => hour.group.is_off_routine) >= 12
      and under_usual(day) >= 120
      and low_chewing(day) is none)

  day.count(hour => hour.group.is_off_routine) >= min_hours_in_day
    and minutes_under_usual(day) >= min_shortfall_minutes
    and low_chewing(day) is none
}

fn minutes_under_usual(day: [Comparison]) -> Int {
  day.sum(hour => hour.usual_chewing) - day.sum(hour => Int(hour.own.chewing))
}

// ## The same totals, in RULES.md's terms

spec fn chewed(day: [Comparison]) -> Int { day.sum(hour => Int(hour.own.chewing)) }

pub spec fn under_usual(day: [Comparison]) -> Int {
  day.sum(hour => hour.usual_chewing) - chewed(day)
}

pub spec fn under_group(day: [Comparison]) -> Int {
  day.sum(hour => hour.group.chewing) - chewed(day)
}

pub spec fn shortfall_in(day: [Comparison]) -> Int {
  under_expected = day.sum(hour => hour.expected.chewing) - chewed(day)
  under_own_level = day.sum(hour => hour.own_level_chewing) - chewed(day)
  max(under_expected, min(under_own_level, min(under_usual(day), under_group(day))))
}

// ## Who is never called ill
// The claim on `low_chewing` restates its rule, and would share a mistake in it. These say hour by
// hour what must clear a cow, however few of her hours were heard, so the rule can't drift from
// that.

// The exception is a moved cow who's two hours under both her own usual and her group.
pub proof fn chewing_as_expected_clears_her(day: [Comparison]) {
  spec is_as_expected = day.all(hour => hour.own.chewing >= hour.expected.chewing)
  claim if is_as_expected and day.all(hour => hour.own_level_chewing == hour.expected.chewing) {
    low_chewing(day) is none
  }

  claim if is_as_expected and low_chewing(day) is not none {
    under_usual(day) >= 120 and under_group(day) >= 120
  }
}

pub proof fn chewing_her_usual_clears_her(day: [Comparison]) {
  claim if day.all(hour => hour.own.chewing >= hour.usual_chewing) { low_chewing(day) is none }
}
