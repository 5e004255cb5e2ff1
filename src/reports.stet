// Words the replies that run to several lines. Each ends with a line that says `end`.
import ./cows { Cow }
import ./diaries { Diary }
import ./hours
import ./readings { Reading }

// Says where a cow is, and what she did on each of the farm's days that the diary reaches.
pub fn describe_cow(cow: Cow, diary: Diary) -> Text {
  place: Text = if cow.groups.current() is some(group) { "is in {group}" } else { "has left" }
  collar: Text = if cow.collars.current() is some(number) { "collar {number}" } else { "no collar" }
  var report = "cow {diary.tag} {place}, with {collar}\n"

  var days = Map<Text, List<Reading>>()
  for index, reading in diary.readings {
    edit day = days.get_or_insert(hours.describe_day(diary.first_hour + index), [])
    if reading is some(heard) { day.push(heard) }
  }

  for date, heard in days { report.add("{date}: {describe_totals(heard)}\n") }
  report + "end\n"
}

fn describe_totals(heard: [Reading]) -> Text {
  if heard.is_empty() { return "nothing heard" }
  steps = heard.sum(reading => Int(reading.steps))
  grazing = heard.sum(reading => Int(reading.grazing))
  chewing = heard.sum(reading => Int(reading.chewing))
  "{steps} steps, {grazing} min grazing and {chewing} min chewing in {heard.size} h heard"
}
