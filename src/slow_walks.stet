// Tells a slow walk by how a group's steps compare with its usual. The hours of a slow walk are
// compared like any others, while those of a brisk walk are left out by src/groups.stet.
import ./groups { GroupHour }

// A group that takes this many more steps than it usually does at that hour is on a slow walk.
pub const slow_walk_extra_steps = 150

pub fn is_on_slow_walk(group: GroupHour, usual_steps: Int) -> Bool {
  group.steps >= usual_steps + slow_walk_extra_steps
}

// Returns whether her group took a slow walk's worth of steps fewer than it usually does.
pub fn is_calm(group: GroupHour, usual_steps: Int) -> Bool {
  group.steps + slow_walk_extra_steps <= usual_steps
}

pub fn is_kept_from_chewing(group: GroupHour, usual_steps: Int, usual_chewing: Int) -> Bool {
  is_on_slow_walk(group, usual_steps) or 2 * group.chewing < usual_chewing
}
