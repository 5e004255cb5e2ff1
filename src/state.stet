// The stored data, and the changes that can be made to it.
import server/saved_state
import server/store
import ./cows { Collar, Cow, Group, Tag }
import ./refusal { Refusal }

// This counts the cows that have left too.
const max_cows = 10_000

pub type State { pub readonly cows: store.Table<Tag, Cow> = store.Table(max_rows: max_cows) }

pub State is store.Tables

pub const database = saved_state.Database<State>.new()

pub State is saved_state.Stored {
  fn rules(_before: State, _after: State, edit _tx: saved_state.Tx) {}
}

// Puts a cow in a group, and adds her to the herd if she's new.
pub fn State.place(edit self, tag: Tag, group: Group, moment: Moment) {
  if not @cows.has(tag) and @cows.size() >= max_cows { fail Refusal.herd_full }
  var cow = @cows.get(tag) else Cow {}
  cow.groups.change(group, moment)
  @cows.put(tag, cow)
}

pub fn State.cow(self, tag: Tag) -> Cow { @cows.get(tag) else fail Refusal.unknown_cow }

// Records that a cow has left the farm. Her collar comes off, and her past is kept.
pub fn State.remove(edit self, tag: Tag, moment: Moment) {
  var cow = @cow(tag)
  cow.groups.end(moment)
  cow.collars.end(moment)
  @cows.put(tag, cow)
}

// Puts a collar on a cow, in place of any that she had, and takes it off whoever had it.
pub fn State.fit(edit self, collar: Collar, tag: Tag, moment: Moment) {
  if not @cows.has(tag) { fail Refusal.unknown_cow }
  @take_off(collar, moment)
  var cow = @cow(tag)
  cow.collars.change(collar, moment)
  @cows.put(tag, cow)
}

pub fn State.unfit(edit self, collar: Collar, moment: Moment) {
  if @wearers(collar).is_empty() { fail Refusal.unknown_collar }
  @take_off(collar, moment)
}

fn State.take_off(edit self, collar: Collar, moment: Moment) {
  for tag in @wearers(collar) {
    _ = @cows.update(tag, cow => cow.collars.end_value(collar, moment))
  }
}

// Returns every cow who has ever worn this collar.
fn State.wearers(self, collar: Collar) -> List<Tag> {
  var tags = List<Tag>()
  for row in @cows.all() {
    if row.value().collars.ever_had(collar) { tags.push(row.key()) }
  }

  tags
}
