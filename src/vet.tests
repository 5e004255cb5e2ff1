// These tests draw a pretend herd's month, and see who is named for the vet.
import ./plain_list
import ./pretend_herd { Character, Entries, Events, Gap, Gaps, Herd, Missed, UsualSteps }
import ./readings { Minutes }
import ./records { Kind }

test "whatever happens, the vet's list is a plain model's" (
  cows: [Character; 8],
  steps: UsualSteps,
  events: Events,
  gaps: Gaps,
) {
  var herd = if each(true, false) { Herd(8) } else { Herd.of(cows, steps) }
  herd.live_through(events)
  expect herd.vet_lines() == plain_list.vet_lines(herd.diaries)
  herd.lose(gaps)
  expect herd.vet_lines() == plain_list.vet_lines(herd.diaries)
}

test "whatever is recorded, the vet's list is a plain model's" (entries: Entries) {
  var herd = Herd.with_signs(10)
  herd.record(entries)
  expect herd.vet_lines() == plain_list.vet_lines(herd.diaries)
}

test "whatever was recorded before, no line names a cow for the vet once she's mated or in calf" (
  entries: Entries,
) {
  var herd = Herd.with_signs(10)
  herd.record(entries + [(each(records.Kind.mated, records.Kind.in_calf), :hours(1), 1)])
  expect herd.vet_lines()[1..] == ["end"]
}

type VetAgo = Int where 4 <= it <= 603

test "whichever of her own hours are lost, a cow who had a heat isn't treated" (
  ago: VetAgo,
  lost: [Bool; 4],
  missed: Missed?,
) {
  var herd = Herd.chewing(List.filled(8, Minutes(20)))
  herd.stir(0, ago, 4)
  for i, is_lost in lost {
    if is_lost { herd.change(0, ago - i, 1, _ => none) }
  }

  if missed is some(it) { herd.lose([Gap { first_cow: 0, other_cows: 0, missed: it }]) }
  expect herd.to_treat() == ["1", "2", "3", "4", "5", "6", "7"]
}
