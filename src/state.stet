// The stored data, and the changes that can be made to it.
import server/saved_state
import server/store
import ./cows { Collar, Cow, Group, Tag }
import ./datagrams { Upload }
import ./diaries { Diary }
import ./history
import ./hours { Hour }
import ./readings { CollarDay, Day, Outcome, Reading }
import ./records { Record, Records }
import ./refusal { Refusal }

// This counts the cows that have left too.
const max_cows = 10_000

pub type State {
  pub readonly cows: store.Table<Tag, Cow> = store.Table(max_rows: max_cows),

  // Readings are filed by collar and not by cow. Whose they are is worked out when they're read,
  // so it doesn't matter whether an upload or the news of a move comes first.
  collar_days: store.Table<(Collar, Day), CollarDay, store.OnDisk> = store.Table(),

  // A cow has no row here until her first record.
  records: store.Table<Tag, Records> = store.Table(),
}

pub State is store.Tables

pub const database = saved_state.Database<State>.new()

pub State is saved_state.Stored {
  fn rules(before: State, after: State, edit tx: saved_state.Tx) {
    hours_are_fixed = after.collar_days.all_changes(
      before.collar_days,
      (_, earlier, later) => keeps_hours(earlier, later),
    )
    kept_hours = tx.keeps_rule("a saved hour is never changed or removed", hours_are_fixed)
    proved require kept_hours

    if not tx.skips_proof {
      proved require if before.shares_no_collar() { after.shares_no_collar() }
    }
  }
}

fn keeps_hours(before: CollarDay?, after: CollarDay?) -> Bool {
  earlier = before else return true
  later = after else return false
  every i in 0..24 {
    earlier.hours[i] is none or earlier.hours[i] == later.hours[i]
  }
}

// ## The herd
// A change takes the place of what was recorded after its moment. It's refused if that includes a
// later placing or fitting, unless `may_replace` is true.

// Puts a cow in a group, and adds her to the herd if she's new.
pub fn State.place(edit self, tag: Tag, group: Group, moment: Moment, may_replace: Bool = false) {
  if not @cows.has(tag) and @cows.size() >= max_cows { fail Refusal.herd_full }
  var cow = @cows.get(tag) else Cow {}
  if not may_replace and cow.groups.has_later(moment) { fail Refusal.would_undo }
  cow.groups.change(group, moment)
  @cows.put(tag, cow)
}

pub fn State.cow(self, tag: Tag) -> Cow { @cows.get(tag) else fail Refusal.unknown_cow }

// Records that a cow has left the farm. Her collar comes off, and her past is kept.
pub fn State.remove(edit self, tag: Tag, moment: Moment, may_replace: Bool = false) {
  var cow = @cow(tag)
  if not may_replace and (cow.groups.has_later(moment) or cow.collars.has_later(moment)) {
    fail Refusal.would_undo
  }

  cow.groups.end(moment)
  cow.collars.end(moment)
  @cows.put(tag, cow)
}

pub spec fn State.collar_on(self, tag: Tag, hour: Hour) -> Collar? {
  (try @cows.row(tag)).collars.at(hour)
}

spec fn State.wore(self, tag: Tag, collar: Collar, hour: Hour) -> Bool {
  @cows.row(tag) is some(cow) and cow.collars.had(collar, hour)
}

// Every placing and fitting that was dated later than this moment is still there, just as it was.
pub spec fn State.keeps_later(self, before: State, moment: Moment) -> Bool {
  every tag: Tag {
    if before.cows.row(tag) is some(was) {
      @cows.row(tag) is some(cow)
        and cow.groups.keeps_later(was.groups, moment)
        and cow.collars.keeps_later(was.collars, moment)
    }
  }
}

// A new server starts out like this, and `rules` has every change keep it so.
pub spec fn State.shares_no_collar(self) -> Bool {
  every one: Tag, other: Tag, collar: Collar, hour: Hour {
    if @wore(one, collar, hour) and @wore(other, collar, hour) { one == other }
  }
}

pub proof fn no_hour_counts_for_two_cows(state: State, one: Tag, other: Tag, hour: Hour) {
  claim State {}.shares_no_collar()
  claim if state.shares_no_collar()
      and one != other
      and state.collar_on(one, hour) is some(collar) {
    state.collar_on(other, hour) != collar
  }
}

// Puts a collar on a cow, in place of any that she had, and takes it off whoever had it.
pub fn State.fit(edit self, collar: Collar, tag: Tag, moment: Moment, may_replace: Bool = false) {
  // A correction is refused if the fitting that she has now would keep hours from before it.
  spec has_it_since_earlier = old @cows.row(tag) is some(her)
    and her.collars.current_stay() is some(stay)
    and stay.value == collar
    and history.began_by(stay.from, moment)
  claim succeeds
    == (old @cows.row(tag) is some(cow)
      and if may_replace {
        not has_it_since_earlier
      } else {
        not (cow.collars.has_later(moment) or (old self).is_fitted_later(collar, moment))
      })

  // Every hour before the move stays with the cow who had it.
  claim every anyone: Tag, hour: Hour {
    if history.ended_by(hour, moment) {
      @collar_on(anyone, hour) == (old self).collar_on(anyone, hour)
    }
  }

  // After that, the collar counts for this cow alone, and only in hours that she wore it
  // throughout.
  claim every anyone: Tag, hour: Hour {
    if succeeds and not history.ended_by(hour, moment) {
      (@collar_on(anyone, hour) == collar) == (anyone == tag and not history.began_by(hour, moment))
    }
  }

  claim if (old self).shares_no_collar() { @shares_no_collar() }

  collars = @cow(tag).collars
  if may_replace and collars.has_had_since_before(collar, moment) { fail Refusal.fitted_earlier }
  if not may_replace and collars.has_later(moment) { fail Refusal.would_undo }
  @take_off(collar, moment, may_replace)
  var cow = @cow(tag)
  cow.collars.change(collar, moment)
  @cows.put(tag, cow)
}

pub fn State.unfit(edit self, collar: Collar, moment: Moment, may_replace: Bool = false) {
  if @wearers(collar).is_empty() { fail Refusal.unknown_collar }
  @take_off(collar, moment, may_replace)
}

spec fn State.is_fitted_later(self, collar: Collar, moment: Moment) -> Bool {
  any tag: Tag {
    @cows.row(tag) is some(cow) and cow.collars.has_later_value(collar, moment)
  }
}

fn State.take_off(edit self, collar: Collar, moment: Moment, may_replace: Bool) {
  claim succeeds == (may_replace or not (old self).is_fitted_later(collar, moment))
  claim if fails { identical(self, old self) }
  claim may_replace or @keeps_later(old self, moment)

  claim every tag: Tag { (@cows.row(tag) is none) == (old @cows.row(tag) is none) }
  claim every tag: Tag, hour: Hour {
    if history.ended_by(hour, moment) {
      @collar_on(tag, hour) == (old self).collar_on(tag, hour)
    } else {
      fails or @collar_on(tag, hour) != collar
    }
  }

  claim every tag: Tag, worn: Collar, hour: Hour {
    if succeeds and @wore(tag, worn, hour) {
      (old self).wore(tag, worn, hour) and (worn != collar or history.ended_by(hour, moment))
    }
  }

  tags = @wearers(collar)
  if not may_replace and tags.any(tag => @cow(tag).collars.has_later_value(collar, moment)) {
    fail Refusal.would_undo
  }

  for done, tag in tags {
    invariant every anyone: Tag, worn: Collar, hour: Hour {
      if @wore(anyone, worn, hour) { (old self).wore(anyone, worn, hour) }
    }

    invariant every anyone: Tag, hour: Hour {
      if history.ended_by(hour, moment) {
        @collar_on(anyone, hour) == (old self).collar_on(anyone, hour)
      }
    }

    invariant every anyone: Tag, hour: Hour {
      if @wore(anyone, collar, hour) and not history.ended_by(hour, moment) {
        tags[done..].has(anyone)
      }
    }

    _ = @cows.update(tag, cow => cow.collars.end_value(collar, moment))
  }
}

// Returns every cow who has ever worn this collar.
fn State.wearers(self, collar: Collar) -> List<Tag> {
  claim every tag: Tag, hour: Hour {
    if @wore(tag, collar, hour) { result.has(tag) }
  }

  @cows.all().keys().filter(tag => @cows.get(tag) is some(cow) and cow.collars.ever_had(collar))
}

// ## Heats, matings and scans

pub fn State.records_of(self, tag: Tag) -> Records { @records.get(tag) else Records() }

pub fn State.add_record(edit self, tag: Tag, record: Record) {
  if not @cows.has(tag) { fail Refusal.unknown_cow }
  var hers = @records_of(tag)
  hers.add(record)
  @records.put(tag, hers)
}

pub fn State.strike_record(edit self, tag: Tag, record: Record) {
  if not @cows.has(tag) { fail Refusal.unknown_cow }
  var hers = @records_of(tag)
  hers.strike(record)
  @records.put(tag, hers)
}

// ## Readings

spec fn State.saved(self, collar: Collar, hour: Hour) -> Reading? {
  (try @collar_days.row((collar, hour.floor_div(24)))).hours[hour.floor_mod(24)]
}

// Saves each hour that it can, and says what became of each. A collar that's on no cow is heard
// too, since the farmer may not have recorded its fitting yet.
pub fn State.take_upload(edit self, upload: Upload, now: Moment) -> List<Outcome> {
  // An hour is only called saved if just that reading is now stored for it.
  claim result.size == upload.hours.size
  claim every i, item in upload.hours {
    if result[i] is :saved {
      item.reading is not none and @saved(upload.collar, item.hour) == item.reading
    }
  }

  claim every collar: Collar, hour: Hour {
    if (old self).saved(collar, hour) is some(reading) { @saved(collar, hour) == reading }
  }

  // A possible reading that's on time is saved, unless that hour has another already.
  claim every i, item in upload.hours {
    if item.reading is not none and readings.timing_fault(item.hour, now) is none {
      @saved(upload.collar, item.hour) is not none and result[i] is :saved | :conflict
    }
  }

  // An hour that it doesn't mention stays missing, and so do other collars' hours.
  claim every collar: Collar, hour: Hour {
    if collar != upload.collar or upload.hours.all(item => item.hour != hour) {
      @saved(collar, hour) == (old self).saved(collar, hour)
    }
  }

  // Nothing new is stored but a possible reading that was sent for that hour, and is on time.
  claim every hour: Hour {
    if @saved(upload.collar, hour) != (old self).saved(upload.collar, hour) {
      upload.hours.any(item => item.hour == hour and item.reading == @saved(upload.collar, hour))
        and readings.timing_fault(hour, now) is none
    }
  }

  claim every tag: Tag { @records_of(tag) == (old self).records_of(tag) }

  var outcomes = List<Outcome>()
  for item in upload.hours {
    outcomes.push(readings.timing_fault(item.hour, now) else match item.reading {
      some(reading) => @save_reading(upload.collar, item.hour, reading)
      none => :impossible
    })
  }

  outcomes
}

fn State.save_reading(edit self, collar: Collar, hour: Hour, reading: Reading) -> Outcome {
  claim @saved(collar, hour) == ((old self).saved(collar, hour) else reading)
  claim result is :saved | :conflict
  claim (result is :saved) == (@saved(collar, hour) == reading)
  claim every other: Collar, time: Hour {
    if (other, time) != (collar, hour) { @saved(other, time) == (old self).saved(other, time) }
  }

  key = (collar, readings.day_of(hour))
  var day = @collar_days.get(key) else CollarDay {}
  if day.hours[readings.hour_of_day(hour)] is some(first) {
    return if first == reading { :saved } else { :conflict }
  }

  day.hours[readings.hour_of_day(hour)] = reading
  @collar_days.put(key, day)
  :saved
}

// Returns a cow's hours from `first_hour` up to, but not including, `end`.
pub fn State.diary(self, tag: Tag, first_hour: Hour, end: Hour) -> Diary {
  require first_hour <= end

  // Each hour has what the collar that she wore then uploaded for it, and is otherwise missing.
  claim if succeeds {
    result.first_hour == first_hour and result.readings.size == end - first_hour
  }

  claim if succeeds {
    every i, reading in result.readings { reading == @reading_for(tag, first_hour + i) }
  }

  // It has her groups from then on, and nothing earlier, so using it costs no more as she ages.
  claim if succeeds and @cows.row(tag) is some(cow) {
    result.tag == tag and result.groups.is_same_from(cow.groups, first_hour)
  }

  claim if succeeds { result.groups.has_nothing_before(first_hour) }
  claim if succeeds { result.records == @records_of(tag) }

  cow = @cow(tag)
  collars = cow.collars.since(first_hour)
  var found = List<Reading?>(), loaded: (Collar, Day)? = none, day: CollarDay? = none
  for hour in first_hour..end {
    invariant if loaded is some(key) { day == @collar_days.row(key) }

    collar = collars.at(hour) else {
      found.push(none)
      continue
    }

    key = (collar, readings.day_of(hour))
    if loaded != key {
      loaded = key
      day = @collar_days.get(key)
    }

    found.push(if day is some(row) { row.hours[readings.hour_of_day(hour)] } else { none })
  }

  Diary {
    tag,
    groups: cow.groups.since(first_hour),
    first_hour,
    readings: found,
    records: @records_of(tag),
  }
}

spec fn State.reading_for(self, tag: Tag, hour: Hour) -> Reading? {
  @saved(try @collar_on(tag, hour), hour)
}
