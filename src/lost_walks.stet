// A brisk walk's hours are never compared, so a daily one leaves her with no habit at that time of
// day. Once it stops, this stands in for that habit, or a heat in those hours would go unseen.
import ./diaries { min_hours_in_day }
import ./groups { Counts, Paired }
import ./habits { Comparison }
import ./medians { median }
import ./readings { Reading }

// Only the steps of the hours that it adds mean anything.
pub fn fill_in(
  compared: [Comparison?],
  paired: [Paired?],
  readings: [Reading?],
) -> List<Comparison?> {
  claim result.size == compared.size
  claim every i, hour in compared { hour is none or result[i] == hour }
  claim every i, hour in result {
    compared[i] is not none or hour is none or paired[i] is not none
  }

  List.filled_by(compared.size, i => {
    compared[i] else {
      hour = try paired[i]
      least_lead = try lead_if_walk_stopped(paired, readings, i, hour)
      stand_in(hour, compared[max(i - 24, 0)..i].filter_map(earlier => earlier), least_lead)
    }
  })
}

// Her group's days on the walk were left out, so her own steps have to show that there was one.
// Returns the lead that she has reached on two other days at this hour, as one may have been a
// heat.
fn lead_if_walk_stopped(
  paired: [Paired?],
  readings: [Reading?],
  index: Size,
  hour: Paired,
) -> Int? {
  var walked = List<Int>(), leads = List<Int>()
  for earlier in index % 24..index by 24 {
    steps = Int(readings[earlier]?.steps else continue)
    if paired[earlier] is some(it) {
      leads.push(steps - it.group.steps)
    } else {
      walked.push(steps)
    }
  }

  if walked.size < habits.min_days or not habits.is_calm(hour.group, median(walked)) { return none }
  if leads.size < 2 { 0 } else { max(leads.sorted()[leads.size - 2], 0) }
}

// She may outwalk her group by as much as in her liveliest hour of the day before, and by more in
// proportion if it now goes further. Hours that she spent lying down say nothing about that.
fn stand_in(hour: Paired, day_before: [Comparison], least_lead: Int) -> Comparison? {
  was_up = day_before.any(it => 2 * it.expected.steps >= hour.group.steps)
  if day_before.size < min_hours_in_day or not was_up { return none }
  liveliest = try day_before.max_by(it => it.expected.steps - it.group.steps)
  lead = liveliest.expected.steps - liveliest.group.steps
  scaled = lead * hour.group.steps / max(liveliest.group.steps, 1)
  Comparison {
    own: hour.own,
    group: hour.group,
    expected: Counts {
      ..groups.counts_of(hour.own),
      steps: hour.group.steps + max(least_lead, max(lead, scaled)),
    },
    usual_chewing: hour.own.chewing,
  }
}
