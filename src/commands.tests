import time

type Word = place | remove | fit | unfit | record | strike | show | list | vet | follow

test "any line is a command or is refused, and no change is dated in the future" (
  first: Word,
  rest: List<Text>,
  date: time.Date,
) {
  now = Moment.epoch()
  ending: Text = each("", "{date}T12:00", "{date}T12:00 replace")
  line = "{first.name} {each(rest.join(" "), "7", "7 12", "7 heat")} {ending}"
  command = parse(line, now) catch _ { return }
  if command is :change(_, when) { expect when.moment <= now }
}

test "`replace` only counts as the last word, after a time" {
  (now, time) = (Moment.epoch(), "1970-01-01T12:00")
  change: Str = each("place 7 dry", "fit 7 12", "unfit 7", "remove 7")
  expect parse("{change} {time} replace", now) is :change(_, When { may_replace: true, .. })
  for ending in ["", time] {
    expect parse("{change} {ending}", now) is :change(_, When { may_replace: false, .. })
  }

  for ending in ["replace", "replace {time}", "{time} replace replace", "{time} please"] {
    expect parse("{change} {ending}", now) fails :bad_time
  }
}

expect parse("place 7 replace", Moment.epoch())
  == :change(:place("7", "replace"), When { moment: Moment.epoch() })

test "a record's time is cut to the minute, and is written back as it was typed" {
  date: Str = each("1969-07-20", "1027-03-01", "0000-01-01")
  line = "record 7 mated {date}T05:30{each("", ":00", ":59.999")}"
  :change(_, when) = parse(line, Moment.epoch()) else panic("that's a change")
  expect when.moment == hours.parse_local("{date}T05:30")
  expect hours.write_local(when.moment) == "{date}T05:30"
}

test "neither `record` nor `strike` takes `replace`" {
  ending: Str = each("replace", "1970-01-01T12:00 replace", "1970-01-01T12:00 please")
  expect parse("{each("record", "strike")} 7 heat {ending}", Moment.epoch()) fails :bad_time
}

expect parse("vet 7", Moment.epoch()) fails :not_a_command
