// Words the replies that run to several lines. Each ends with a line that says `end`.
import ./breeding { LastTime }
import ./cows { Cow, Tag }
import ./diaries { Diary }
import ./heat { Restlessness }
import ./hours { Hour }
import ./illness { LowChewing }
import ./readings { Reading }
import ./records { Record }
import ./sorting { Findings }
import ./vet { Assessment, Verdict }
import ./yardsticks { BlindSpot }

// ## The sorting list

pub fn sorting_list(findings: [Findings], now: Moment) -> Text {
  list_lines(findings, now).join("\n") + "\n"
}

// The cows who chewed least come first, and the rest are in the order of their tags. One who is
// restless out of her cycle, or has a sign of heat while she's in calf, is mentioned but not
// sorted.
fn list_lines(findings: [Findings], now: Moment) -> List<Text> {
  // Every cow with a sign that no mating has answered has her line, whether or not she's also
  // unchecked.
  claim every cow in findings {
    if cow.low_chewing is not none or breeding.is_due(cow.restlessness, cow.records, now) {
      result.has(line_about("sort", cow, now))
    } else if breeding.has_open_episode(cow.restlessness, cow.records)
        or breeding.has_open_heat(cow.records, now) {
      result.has(line_about("watch", cow, now))
    }
  }

  // No record hides an episode that began after her last mating.
  claim every cow in findings {
    if cow.restlessness is some(episode)
        and breeding.is_after_every_mating(hours.start_of(episode.since), cow.records) {
      result.has(line_about("sort", cow, now)) or result.has(line_about("watch", cow, now))
    }
  }

  herd = findings.sorted_by(cow => tag_order(cow.tag))
  to_sort = herd.filter(cow => cow.needs_sorting(now)).sorted_by(cow => -chewing_shortfall(cow))
  to_watch =
    herd.filter(cow => cow.signs_of_heat(now).has_unanswered() and not cow.needs_sorting(now))

  var lines: List<Text> = [
    "list at {hours.describe_moment(now)}: {to_sort.size} of {herd.size} cows to sort",
  ]
  lines.append(to_sort.map(cow => line_about("sort", cow, now)))
  lines.append(to_watch.map(cow => line_about("watch", cow, now)))
  mated = herd.filter(cow => cow.signs_of_heat(now).is_already_mated).map(cow => cow.tag)
  if naming_line("already mated", mated) is some(line) { lines.push(line) }
  lines.append(BlindSpot.all.filter_map(spot => unchecked_line(spot, tags_in(spot, herd))))
  lines.push("end")
  lines
}

// This puts 9 before 10.
fn tag_order(tag: Str) -> (Int, Str) { (tag.size, tag) }

fn line_about(action: Str, cow: Findings, now: Moment) -> Text {
  "{action} {cow.tag} ({cow.group}): {reasons(cow, now).join(" ")}"
}

fn tags_in(spot: BlindSpot, herd: [Findings]) -> List<Tag> {
  herd.filter(cow => cow.blind_spot == spot).map(cow => cow.tag)
}

fn unchecked_line(spot: BlindSpot, tags: [Tag]) -> Text? {
  naming_line("unchecked, {explanation(spot)}", tags)
}

fn naming_line(heading: Str, tags: [Tag]) -> Text? {
  if tags.is_empty() { none } else { "{heading}: {tags.join(" ")}" }
}

fn chewing_shortfall(cow: Findings) -> Int {
  if cow.low_chewing is some(totals) { totals.shortfall() } else { 0 }
}

fn reasons(cow: Findings, now: Moment) -> List<Text> {
  claim if breeding.is_recorded_in_calf(cow.records) { not result.has("May be ready to breed.") }
  claim if breeding.is_due(cow.restlessness, cow.records, now) {
    result.has("May be ready to breed.")
  }

  claim if cow.low_chewing is some(totals) { result.has(describe_chewing(totals, cow.day_end)) }

  signs = cow.signs_of_heat(now)
  var sentences = List<Text>()
  if cow.low_chewing is some(totals) { sentences.push(describe_chewing(totals, cow.day_end)) }
  if signs.may_be_ready() { sentences.push("May be ready to breed.") }
  if signs.episode is some(episode) { sentences.push(describe_restlessness(episode)) }
  if signs.last_time is some(last) { sentences.push(describe_last_time(last)) }
  if signs.seen is some(seen) {
    sentences.push("Seen in heat {hours.describe_moment(seen)}.")
  }

  if signs.is_in_calf and signs.has_unanswered() {
    sentences.push("Recorded in calf, so have her checked.")
  }

  sentences
}

fn describe_chewing(totals: LowChewing, day_end: Hour) -> Text {
  "May be ill. Chewed {totals.chewed} min (expected {totals.expected_chewing})"
    + " and grazed {totals.grazed} min (expected {totals.expected_grazing})"
    + " in {totals.hours} h of the day to {hours.describe(day_end)}."
}

fn describe_restlessness(episode: Restlessness) -> Text {
  timing: Text = match episode.days_since_last {
    some(days) => "{days} days after the last time"
    none => "with no earlier episode seen"
  }

  "Restless from {hours.describe(episode.since)}, {timing}:"
    + " {episode.steps} steps in {episode.hours} h (expected {episode.expected_steps})."
}

fn describe_last_time(last: LastTime) -> Text {
  "{if last.kind is :mated { "Mated" } else { "In heat" }} {last.days_before} days before."
}

table explanation(spot: BlindSpot) -> Str {
  :unheard                 => "too few hours from her collar"
  :no_group_to_compare     => "too few hours from her group to compare with"
  :still_learning          => "still learning her habits"
  :unclear_after_move      => "can't tell a sign from her change of group"
  :chewed_less_off_routine => "chewed less while her group was off its routine"
}

// ## The vet's list

pub fn vet_list(herd: [Assessment], now: Moment) -> Text {
  // No line names a cow who may be carrying a calf.
  claim before naming_line(_, tags) {
    every tag in tags {
      herd.any(cow => cow.tag == tag and cow.verdict is not :may_be_carrying)
    }
  }

  to_treat = tags_with(:no_heat, herd)
  var lines: List<Text> = [
    "vet list at {hours.describe_moment(now)}:"
      + " {to_treat.size} of {herd.size} cows with no heat in {vet.days} days",
  ]
  if naming_line("no heat", to_treat) is some(line) { lines.push(line) }
  awaited = tags_with(:awaited, herd)
  if naming_line("unchecked, waiting for her latest hours", awaited) is some(line) {
    lines.push(line)
  }

  lines.append(
    BlindSpot.all.filter_map(spot => unchecked_line(spot, tags_with(:unchecked(spot), herd)))
  )
  lines.join("\n") + "\nend\n"
}

fn tags_with(verdict: Verdict, herd: [Assessment]) -> List<Tag> {
  claim every tag: Tag { result.has(tag) == herd.has(Assessment { tag, verdict }) }

  herd.filter(cow => cow.verdict == verdict).map(cow => cow.tag).sorted_by(tag => tag_order(tag))
}

// ## One cow

// Says where a cow is and what she did on each of the farm's days that the diary reaches, and gives
// her records.
pub fn describe_cow(cow: Cow, diary: Diary) -> Text {
  place: Text = if cow.groups.current() is some(group) { "is in {group}" } else { "has left" }
  collar: Text = if cow.collars.current() is some(number) { "collar {number}" } else { "no collar" }
  var report = "cow {diary.tag} {place}, with {collar}\n"

  var days = Map<Text, List<Reading>>()
  for index, reading in diary.readings {
    edit day = days.get_or_insert(hours.describe_day(diary.first_hour + index), [])
    if reading is some(heard) { day.push(heard) }
  }

  for date, heard in days { report.add("{date}: {describe_totals(heard)}\n") }
  for record in diary.records.oldest_first { report.add("{describe_record(record)}\n") }
  report + "end\n"
}

pub fn describe_record(record: Record) -> Text {
  "{record.kind.word} {hours.write_local(record.moment)}"
}

fn describe_totals(heard: [Reading]) -> Text {
  if heard.is_empty() { return "nothing heard" }
  steps = heard.sum(reading => Int(reading.steps))
  grazing = heard.sum(reading => Int(reading.grazing))
  chewing = heard.sum(reading => Int(reading.chewing))
  "{steps} steps, {grazing} min grazing and {chewing} min chewing in {heard.size} h heard"
}
