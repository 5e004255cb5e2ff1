// A brisk walk's hours are never compared, so a daily one leaves her with no habit at that time of
// day. Once it stops, this stands in for that habit, or a heat in those hours would go unseen.
import ./groups { Counts, Paired }
import ./habits { Comparison }
import ./illness
import ./medians { median }
import ./readings { Reading }

// Only the steps of the hours that it adds mean anything.
pub fn fill_in(
  compared: [Comparison?],
  paired: [Paired?],
  readings: [Reading?],
) -> List<Comparison?> {
  claim result.size == compared.size
  claim every i, hour in compared { hour is none or result[i] == hour }
  claim every i, hour in result {
    compared[i] is not none or hour is none or paired[i] is not none
  }

  List.filled_by(compared.size, i => {
    compared[i] else {
      hour = try paired[i]
      if not was_walked(readings, i, hour) { return none }
      stand_in(hour, compared[max(i - 24, 0)..i].filter_map(earlier => earlier))
    }
  })
}

// Her group's earlier days at this hour were left out, so it goes by her own.
fn was_walked(readings: [Reading?], index: Size, hour: Paired) -> Bool {
  var steps = List<Int>()
  for earlier in index % 24..index by 24 {
    if readings[earlier] is some(reading) { steps.push(reading.steps) }
  }

  steps.size >= habits.min_days and habits.is_calm(hour.group, median(steps))
}

// She may outwalk her group by as much as in her liveliest hour of the day before, and by more in
// proportion if it now goes further. Hours that she spent lying down say nothing about that.
fn stand_in(hour: Paired, day_before: [Comparison]) -> Comparison? {
  was_up = day_before.any(it => 2 * it.expected.steps >= hour.group.steps)
  if day_before.size < illness.min_hours or not was_up { return none }
  liveliest = try day_before.max_by(it => it.expected.steps - it.group.steps)
  lead = max(liveliest.expected.steps - liveliest.group.steps, 0)
  scaled = lead * hour.group.steps / max(liveliest.group.steps, 1)
  Comparison {
    own: hour.own,
    group: hour.group,
    expected: Counts { ..groups.counts_of(hour.own), steps: hour.group.steps + max(lead, scaled) },
    usual_chewing: hour.own.chewing,
  }
}
