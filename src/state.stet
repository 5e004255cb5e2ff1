// The stored data, and the changes that can be made to it.
import server/saved_state
import server/store
import ./cows { Cow, Group, Tag }
import ./refusal { Refusal }

// This counts the cows that have left too.
const max_cows = 10_000

pub type State { pub readonly cows: store.Table<Tag, Cow> = store.Table(max_rows: max_cows) }

pub State is store.Tables

pub const database = saved_state.Database<State>.new()

pub State is saved_state.Stored {
  fn rules(_before: State, _after: State, edit _tx: saved_state.Tx) {}
}

// Puts a cow in a group, and adds her to the herd if she's new.
pub fn State.place(edit self, tag: Tag, group: Group, moment: Moment) {
  if not @cows.has(tag) and @cows.size() >= max_cows { fail Refusal.herd_full }
  var cow = @cows.get(tag) else Cow {}
  cow.groups.change(group, moment)
  @cows.put(tag, cow)
}
