// What the farmer has told us about a cow.
import ./history { History }

pub type Tag = Text where is_name(it)  // What's on her ear tag.
pub type Group = Text where is_name(it)
pub type Collar = u32  // Its serial number.

pub data Cow { groups: History<Group> = History(), collars: History<Collar> = History() }

fn is_name(text: Str) -> Bool {
  1 <= text.size <= 32 and text.bytes.all(byte => byte is 'a'..='z' | '0'..='9' | '-')
}
