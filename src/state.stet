// The stored data, and the changes that can be made to it.
import server/saved_state
import server/store
import ./cows { Collar, Cow, Group, Tag }
import ./history
import ./hours { Hour }
import ./refusal { Refusal }

// This counts the cows that have left too.
const max_cows = 10_000

pub type State { pub readonly cows: store.Table<Tag, Cow> = store.Table(max_rows: max_cows) }

pub State is store.Tables

pub const database = saved_state.Database<State>.new()

pub State is saved_state.Stored {
  fn rules(_before: State, _after: State, edit _tx: saved_state.Tx) {}
}

// Puts a cow in a group, and adds her to the herd if she's new.
pub fn State.place(edit self, tag: Tag, group: Group, moment: Moment) {
  if not @cows.has(tag) and @cows.size() >= max_cows { fail Refusal.herd_full }
  var cow = @cows.get(tag) else Cow {}
  cow.groups.change(group, moment)
  @cows.put(tag, cow)
}

pub fn State.cow(self, tag: Tag) -> Cow { @cows.get(tag) else fail Refusal.unknown_cow }

// Records that a cow has left the farm. Her collar comes off, and her past is kept.
pub fn State.remove(edit self, tag: Tag, moment: Moment) {
  var cow = @cow(tag)
  cow.groups.end(moment)
  cow.collars.end(moment)
  @cows.put(tag, cow)
}

spec fn State.collar_on(self, tag: Tag, hour: Hour) -> Collar? {
  (try @cows.row(tag)).collars.at(hour)
}

// Puts a collar on a cow, in place of any that she had, and takes it off whoever had it.
pub fn State.fit(edit self, collar: Collar, tag: Tag, moment: Moment) {
  claim succeeds == (old @cows.row(tag) is not none)

  // Every hour before the move stays with the cow who had it.
  claim every anyone: Tag, hour: Hour {
    if history.ended_by(hour, moment) {
      @collar_on(anyone, hour) == (old self).collar_on(anyone, hour)
    }
  }

  // After that, the collar counts for this cow alone, and only in hours that she wore it
  // throughout.
  claim every anyone: Tag, hour: Hour {
    if succeeds and not history.ended_by(hour, moment) {
      (@collar_on(anyone, hour) == collar) == (anyone == tag and not history.began_by(hour, moment))
    }
  }

  if not @cows.has(tag) { fail Refusal.unknown_cow }
  @take_off(collar, moment)
  var cow = @cow(tag)
  cow.collars.change(collar, moment)
  @cows.put(tag, cow)
}

pub fn State.unfit(edit self, collar: Collar, moment: Moment) {
  if @wearers(collar).is_empty() { fail Refusal.unknown_collar }
  @take_off(collar, moment)
}

fn State.take_off(edit self, collar: Collar, moment: Moment) {
  claim every tag: Tag { (@cows.row(tag) is none) == (old @cows.row(tag) is none) }
  claim every tag: Tag, hour: Hour {
    if history.ended_by(hour, moment) {
      @collar_on(tag, hour) == (old self).collar_on(tag, hour)
    } else {
      @collar_on(tag, hour) != collar
    }
  }

  tags = @wearers(collar)
  for done, tag in tags {
    invariant every anyone: Tag, hour: Hour {
      if history.ended_by(hour, moment) {
        @collar_on(anyone, hour) == (old self).collar_on(anyone, hour)
      }
    }

    invariant every anyone: Tag, hour: Hour {
      if @collar_on(anyone, hour) == collar and not history.ended_by(hour, moment) {
        tags[done..].has(anyone)
      }
    }

    _ = @cows.update(tag, cow => cow.collars.end_value(collar, moment))
  }
}

// Returns every cow who has ever worn this collar.
fn State.wearers(self, collar: Collar) -> List<Tag> {
  claim every tag: Tag, hour: Hour {
    if @collar_on(tag, hour) == collar { result.has(tag) }
  }

  @cows.all().keys().filter(tag => @cows.get(tag) is some(cow) and cow.collars.ever_had(collar))
}
