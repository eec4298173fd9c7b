// Tells reading from flying past, by how far the reader's eyes have fallen behind the scrolling.
//
// Each scroll adds the time that it would take to skim that far, and the backlog drains as time
// passes. A speed taken from the last two events would depend on how often the caller reports, and
// would make every notch of a mouse wheel look like a fling.
import ./geometry { Length }

pub data PaceOptions {
  // Scrolling a whole window in less time than this is flying. With 0s, nothing is.
  time_per_window: Duration = 1s,
  // The backlog that still counts as reading, and the longest that flying outlasts the scrolling.
  settle_after: Duration = 250ms,
} where time_per_window >= 0s and settle_after > 0s

pub type Pace { pub readonly options: PaceOptions, caught_up_at: MonotonicTime }

pub fn Pace.new(options: PaceOptions, now: MonotonicTime) -> Pace {
  Pace { options, caught_up_at: now }
}

pub fn Pace.scroll(edit self, distance: Int, window_height: Length, now: MonotonicTime) {
  require distance >= 0

  claim adds_scroll(old self, distance, window_height, now, self)

  // Nothing goes past the reader in a window that has no height.
  if window_height == 0 { return }
  limit = @options.settle_after * 2
  micros = i128(@options.time_per_window.micros()) * distance / window_height
  added = Int(min(micros, limit.micros())) * 1us
  @caught_up_at = min(max(@caught_up_at, now) + added, now + limit)
}

// The reader is flying before this time, and reading from then until they scroll again.
pub fn Pace.reading_from(self) -> MonotonicTime {
  claim every time: MonotonicTime { (time < result) == (@flying_time(time) > 0s) }

  @caught_up_at - @options.settle_after
}

// How far behind the reader is at this time, if they haven't scrolled again.
pub spec fn Pace.backlog(self, time: MonotonicTime) -> Duration { max(@caught_up_at - time, 0s) }

// How long they go on flying after this time, which is until the backlog is small enough.
pub spec fn Pace.flying_time(self, time: MonotonicTime) -> Duration {
  max(@backlog(time) - @options.settle_after, 0s)
}

// The backlog grows by the time to skim this distance, up to its limit or the end of the clock.
pub spec fn adds_scroll(
  before: Pace,
  distance: Int,
  window_height: Int,
  now: MonotonicTime,
  after: Pace,
) -> Bool {
  if window_height <= 0 { return after.backlog(now) == before.backlog(now) }
  skim = before.options.time_per_window.micros() * distance / window_height
  limit =
    min(2 * before.options.settle_after.micros(), (MonotonicTime.distant_future() - now).micros())
  after.backlog(now).micros() == min(before.backlog(now).micros() + skim, limit)
}
