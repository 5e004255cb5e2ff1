import time

type Word = place | remove | fit | unfit | show | list | follow

test "any line is a command or is refused, and no change is dated in the future" (
  first: Word,
  rest: List<Text>,
  when: time.Date,
) {
  now = Moment.epoch()
  line = "{first.name} {each(rest.join(" "), "7", "7 12")} {each("", "{when}T12:00")}"
  command = parse(line, now) catch _ { return }
  if command is :change(_, moment) { expect moment <= now }
}
