// The scrolling that follows a click on a contents entry.
//
// A scroll event doesn't say who caused it, and an animation may start late, stutter or overshoot.
// So every scroll belongs to the jump, in either direction, until the window has come to rest.

// How long the window has to be still for a jump to be over.
pub data JumpOptions {
  rest_at_target: Duration = 250ms,
  // This is longer, since a pause short of the target is usually a busy page.
  rest_elsewhere: Duration = 1s,
} where rest_at_target > 0s and rest_elsewhere > 0s

pub data Jump { section_id: Text, ends_at: MonotonicTime }

pub fn Jump.is_under_way(self, now: MonotonicTime) -> Bool { now < @ends_at }

pub fn JumpOptions.rest(self, is_at_target: Bool) -> Duration {
  if is_at_target { @rest_at_target } else { @rest_elsewhere }
}
