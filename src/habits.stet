// Learns a cow's daily pattern, and uses it to say what to expect of her in each hour.
//
// The pattern is kept as her usual lead over her group at each hour of the day. So whatever the
// whole group does differently is subtracted, both from today and from the days that she's learned
// from, and the pattern still fits after she joins a group that walks further.
import ./groups { Counts, Paired }
import ./readings { Reading }

const min_days = 5

// The latest days are left out where there are enough others, or a lingering illness would soon
// pass for a habit.
const days_held_back = 7

// An hour of the day is none until it has been seen on enough days. Both methods take a list of
// hours, and the lists have to begin at the same time of day.
pub type Habits { leads: List<Counts?> } where leads.size == 24

pub data Comparison { own: Reading, group: Counts, expected: Counts }

pub fn learn(past: [Paired?]) -> Habits {
  Habits { leads: List.filled_by(24, hour_of_day => usual_lead(past, hour_of_day)) }
}

fn usual_lead(past: [Paired?], hour_of_day: Int) -> Counts? {
  var leads = List<Counts>()
  for index in hour_of_day..past.size by 24 {
    if past[index] is some(paired) { leads.push(lead(paired)) }
  }

  if leads.size < min_days { return none }
  groups.middle_of(leads[..max(leads.size - days_held_back, min_days)])
}

fn lead(paired: Paired) -> Counts {
  Counts {
    steps: Int(paired.own.steps) - paired.group.steps,
    grazing: Int(paired.own.grazing) - paired.group.grazing,
    chewing: Int(paired.own.chewing) - paired.group.chewing,
  }
}

pub fn Habits.compare(self, hours: [Paired?]) -> List<Comparison?> {
  // Only an hour that was heard is compared, and with the counts that were heard.
  claim result.size == hours.size
  claim every i, hour in result {
    if hour is some(compared) { hours[i]?.own == compared.own }
  }

  List.filled_by(hours.size, index => compare_hour(try hours[index], try @leads[index % 24]))
}

// Her lead can't take her past what fits in an hour, or below nothing.
pub fn compare_hour(paired: Paired, usual: Counts) -> Comparison {
  Paired { own, group } = paired
  expected = Counts {
    steps: max(group.steps + usual.steps, 0),
    grazing: (group.grazing + usual.grazing).clamp(0, 60),
    chewing: (group.chewing + usual.chewing).clamp(0, 60),
  }

  Comparison { own, group, expected }
}
