// Parses a line from the farmer. README.md lists the commands.
import ./cows { Collar, Group, Tag }
import ./hours
import ./records { Kind }
import ./refusal { Refusal }

pub type Command = change(Change, When) | show(Tag) | list | vet | follow

pub type Change =
  | place(Tag, Group)
  | remove(Tag)
  | fit(Collar, Tag)
  | unfit(Collar)
  | record(Tag, Kind)
  | strike(Tag, Kind)

// When a change really happened, and whether it may wipe out a later placing or fitting.
pub data When { moment: Moment, may_replace: Bool = false }

pub fn parse(line: [u8], now: Moment) -> Command {
  text = line.utf8() else fail Refusal.not_a_command
  words = text.words().list()
  match words[..] {
    ["place", tag, group, ..] =>
      :change(:place(parse_tag(tag), parse_group(group)), parse_when(words[3..], now))
    ["remove", tag, ..] => :change(:remove(parse_tag(tag)), parse_when(words[2..], now))
    ["fit", collar, tag, ..] =>
      :change(:fit(parse_collar(collar), parse_tag(tag)), parse_when(words[3..], now))
    ["unfit", collar, ..] => :change(:unfit(parse_collar(collar)), parse_when(words[2..], now))
    ["record", tag, kind, ..] =>
      :change(:record(parse_tag(tag), parse_kind(kind)), parse_minute(words[3..], now))
    ["strike", tag, kind, ..] => {
      change = Change.strike(parse_tag(tag), parse_kind(kind))
      if words[3..].is_empty() { fail Refusal.bad_time }
      :change(change, parse_minute(words[3..], now))
    }
    ["show", tag] => :show(parse_tag(tag))
    ["list"] => :list
    ["vet"] => :vet
    ["follow"] => :follow
    else => fail Refusal.not_a_command
  }
}

// A change may end with the time at which it really happened, and `replace` may follow that.
fn parse_when(words: [Str], now: Moment) -> When {
  match words {
    [] => When { moment: now }
    [time] => When { moment: parse_time(time, now) }
    [time, "replace"] => When { moment: parse_time(time, now), may_replace: true }
    else => fail Refusal.bad_time
  }
}

// A record wipes nothing out, so it takes no `replace`.
fn parse_minute(words: [Str], now: Moment) -> When {
  when = parse_when(words, now)
  if when.may_replace { fail Refusal.bad_time }
  When { moment: hours.start_of_minute(when.moment) }
}

fn parse_time(word: Str, now: Moment) -> Moment {
  moment = hours.parse_local(word) else fail Refusal.bad_time
  if moment > now { fail Refusal.future_time }
  moment
}

fn parse_tag(word: Str) -> Tag { Tag.of(word.lower_ascii()) else fail Refusal.bad_name }

fn parse_group(word: Str) -> Group { Group.of(word.lower_ascii()) else fail Refusal.bad_name }

fn parse_kind(word: Str) -> Kind {
  Kind.all.first_where(kind => kind.word == word) else fail Refusal.bad_kind
}

fn parse_collar(word: Str) -> Collar {
  number = word.parse_digits(10) else fail Refusal.bad_collar
  u32.of(number) else fail Refusal.bad_collar
}
