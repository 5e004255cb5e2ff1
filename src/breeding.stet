// What a cow's signs of heat mean, given the farmer's records of her.
import ./heat { Restlessness }
import ./hours
import ./records { Kind, Record, Records }

// A record that's this close to an episode's start is of the same heat.
const same_heat = 48h

// A heat that the farmer saw is a sign for this long.
const seen_heat_lasts = 24h

// A cow who's still restless this long after a mating may have been mated too early.
const mating_covers = 24h

// One heat can pass unseen, so the days are counted for this many cycles.
const max_cycles = 2

// The heat or mating that an episode is counted from.
pub data LastTime { kind: Kind, days_before: Int }

// Her signs of heat that no mating has answered.
pub data Signs {
  episode: Restlessness?,
  last_time: LastTime?,
  seen: Moment?,
  is_already_mated: Bool,  // She has signs of heat, and all of them are answered.
  is_in_calf: Bool,
}

// Takes the episode that reaches her latest day, if there's one.
pub fn signs(restlessness: Restlessness?, records: Records, now: Moment) -> Signs {
  claim result.episode == if has_open_episode(restlessness, records) { restlessness } else { none }
  claim (result.seen is not none) == has_open_heat(records, now)
  claim result.is_in_calf == is_recorded_in_calf(records)
  claim result.is_already_mated
    == ((restlessness is not none or records.oldest_first.any(it => is_recent_heat(it, now)))
      and not result.has_unanswered())

  claim result.may_be_ready() == is_due(restlessness, records, now)

  recent_heat = seen_heat(records, now)
  var episode = restlessness, seen = recent_heat

  // Her latest mating answers whatever an earlier one does.
  if records.oldest_first.last_where(it => it.kind is :mated) is some(mating) {
    if episode is some(it) and answers_episode(mating.moment, it) { episode = none }
    if seen is some(began) and began <= mating.moment { seen = none }
  }

  had_signs = restlessness is not none or recent_heat is not none
  Signs {
    episode,
    last_time: if episode is some(it) { last_time(it, records) } else { none },
    seen,
    is_already_mated: had_signs and episode is none and seen is none,
    is_in_calf: is_in_calf(records),
  }
}

pub fn Signs.has_unanswered(self) -> Bool { @episode is not none or @seen is not none }

pub fn Signs.may_be_ready(self) -> Bool {
  if @is_in_calf { return false }
  @seen is not none
    or (@episode is some(it) and it.is_on_cycle())
    or (@last_time is some(last) and last.is_on_cycle())
}

fn is_in_calf(records: Records) -> Bool {
  records.oldest_first.last_where(it => it.kind is not :heat)?.kind is some(:in_calf)
}

// A mating counts until a scan finds her empty, however long ago it was.
pub fn may_be_carrying(records: Records) -> Bool {
  claim result == is_recorded_mated_or_in_calf(records)

  records.oldest_first.last_where(it => it.kind is not :heat)?.kind is some(:mated | :in_calf)
}

// She's only mated when she's in heat, so a mating counts as one.
pub fn has_heat_between(records: Records, first: Moment, last: Moment) -> Bool {
  records.oldest_first.any(it => it.kind is :heat | :mated and first <= it.moment <= last)
}

fn seen_heat(records: Records, now: Moment) -> Moment? {
  latest = try records.oldest_first.last_where(it => it.kind is :heat)
  if now - latest.moment < seen_heat_lasts { latest.moment } else { none }
}

fn answers_episode(mating: Moment, episode: Restlessness) -> Bool {
  hours.start_of(episode.since) <= mating
    and hours.start_of(episode.last_hour) - mating < mating_covers
}

fn last_time(episode: Restlessness, records: Records) -> LastTime? {
  began = hours.start_of(episode.since)
  record = try records.oldest_first.last_where(
    it => it.kind is :heat | :mated and began - it.moment > same_heat
  )
  days = (began - record.moment + 12h) / 24h
  if days > max_cycles * heat.max_cycle_days { return none }
  LastTime { kind: record.kind, days_before: days }
}

fn LastTime.is_on_cycle(self) -> Bool {
  any cycles in 1..=max_cycles {
    cycles * heat.min_cycle_days <= @days_before <= cycles * heat.max_cycle_days
  }
}

// ## The same rules, in RULES.md's terms

// No mating, and no scan that found her empty, is from a later minute than her last `in-calf`.
pub spec fn is_recorded_in_calf(records: Records) -> Bool {
  any scan in records.oldest_first {
    scan.kind is :in_calf and every it in records.oldest_first {
      it.kind is :heat | :in_calf or it.moment <= scan.moment
    }
  }
}

// She has a mating or an `in-calf` that no `not-in-calf` follows. Within a minute, one follows a
// mating but not an `in-calf`.
pub spec fn is_recorded_mated_or_in_calf(records: Records) -> Bool {
  any sign in records.oldest_first {
    sign.kind is :mated | :in_calf and every it in records.oldest_first {
      it.kind is not :not_in_calf
        or it.moment < sign.moment
        or (it.moment == sign.moment and sign.kind is :in_calf)
    }
  }
}

pub spec fn is_recent_heat(record: Record, now: Moment) -> Bool {
  record.kind is :heat and now - record.moment < 24h
}

pub spec fn is_after_every_mating(began: Moment, records: Records) -> Bool {
  every it in records.oldest_first { it.kind is not :mated or it.moment < began }
}

// A sign is open if no mating has answered it.
pub spec fn has_open_heat(records: Records, now: Moment) -> Bool {
  any seen in records.oldest_first {
    is_recent_heat(seen, now) and is_after_every_mating(seen.moment, records)
  }
}

pub spec fn has_open_episode(restlessness: Restlessness?, records: Records) -> Bool {
  restlessness is some(episode) and every it in records.oldest_first {
    it.kind is not :mated
      or it.moment < hours.start_of(episode.since)
      or hours.start_of(episode.last_hour) - it.moment >= 24h
  }
}

// Her latest heat or mating from over 48 hours before was 18 to 24 or 36 to 48 days before. Each
// range has half a day more at either end, for the rounding.
spec fn is_due_by_records(began: Moment, records: Records) -> Bool {
  any last in records.oldest_first {
    gap = began - last.moment
    last.kind is :heat | :mated
      and (420h <= gap < 588h or 852h <= gap < 1164h)
      and every it in records.oldest_first {
        it.kind is not :heat | :mated or it.moment <= last.moment or began - it.moment <= 48h
      }
  }
}

pub spec fn is_due(restlessness: Restlessness?, records: Records, now: Moment) -> Bool {
  is_on_cycle = restlessness is some(episode)
    and ((episode.days_since_last is some(days) and 18 <= days <= 24)
      or is_due_by_records(hours.start_of(episode.since), records))
  not is_recorded_in_calf(records)
    and (has_open_heat(records, now) or (has_open_episode(restlessness, records) and is_on_cycle))
}
