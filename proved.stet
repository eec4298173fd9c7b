// Rules about a whole run of updates. Each function is here for its claims, and nothing calls it.
import ./reading { Event, Item, Position, Tracker }
import ./src/items { Items }
import ./src/ledger { Ledger }
import ./src/parts
import ./src/visit { Visit }

// Returns every id that's reported as seen.
pub fn play(edit tracker: Tracker, steps: [(Event, MonotonicTime)]) -> List<Text> {
  // However the layout and the clock behave, no id comes twice, or without its visible time.
  claim every id: Text { result.count(each => each == id) <= 1 }
  claim every id in result { tracker.visible_time(id) >= tracker.options.seen_after }

  var reported = List<Text>()
  for (event, time) in steps {
    invariant every id: Text {
      reported.count(each => each == id) <= Int(tracker.has_seen(id))
    }

    reported.extend(tracker.update(event, time).newly_seen)
  }

  reported
}

// With no part height, an item goes by its whole extent and its countable time.
pub fn update_whole_items(
  edit tracker: Tracker,
  take event: Event,
  now: MonotonicTime,
) -> List<Text> {
  spec start = old tracker

  require tracker.options.part_height is none

  claim every item in start.items.all {
    is_visible = items.shows_enough(item.extent, start.viewport, start.options.exposure)
    gain = if is_visible { start.reading_time(now) } else { 0s }
    is_due = gain > 0s and start.ledger.countable_time(item.id) + gain >= start.options.seen_after
    tracker.visible_time(item.id) == start.visible_time(item.id) + gain
      and result.has(item.id)
        == (start.ledger.is_unread(item) and not start.has_seen(item.id) and is_due)
  }

  // Until an item is edited or marked as read, that's all of its visible time, and it's never to be
  // reread.
  claim every id: Text {
    is_marked = any item in start.items.all { item.id == id and item.is_read }
    if all_time_counts(start, id) and not is_marked and not start.is_edit_of(id, old event) {
      all_time_counts(tracker, id)
    }
  }

  prove every item in start.items.all {
    is_visible = items.shows_enough(item.extent, start.viewport, start.options.exposure)
    start.ledger.parts_of(item).shows(0, start.viewport, start.options.exposure) == is_visible
      and start.ledger.parts_of(item).count == min(item.extent.size(), 1)
      and start.ledger.part_time(item.id, 0) == start.ledger.countable_time(item.id)
  }

  tracker.update(event, now).newly_seen
}

// Whether all of the item's visible time counts toward reading it, and it isn't to be reread.
spec fn all_time_counts(tracker: Tracker, id: Str) -> Bool {
  tracker.ledger.countable_time(id) == tracker.visible_time(id)
    and not tracker.ledger.must_reread(id)
}

// Whatever marks as read have come and gone, an item has to be read to be reported.
pub fn update_marked_items(
  edit tracker: Tracker,
  take event: Event,
  now: MonotonicTime,
) -> List<Text> {
  spec start = old tracker

  // Time while an item is marked as read never counts toward finishing its parts.
  claim every item in start.items.all {
    if item.is_read {
      every k: Int {
        tracker.ledger.part_time(item.id, k) <= start.ledger.part_time(item.id, k)
      }
    }
  }

  // No report is ever waiting to go off. An item that's reported still had a part to finish.
  claim every item in start.items.all {
    if result.has(item.id) { not start.ledger.are_all_parts_finished(item) }
  }

  prove every item in start.items.all {
    not (start.ledger.is_unread(item) and start.ledger.are_all_parts_finished(item))
  }

  tracker.update(event, now).newly_seen
}

// Reports an edit to one tracker, and only the time to its twin.
pub fn edit_one(edit tracker: Tracker, edit twin: Tracker, id: Str, now: MonotonicTime) {
  spec start = old tracker

  proved require identical(tracker, twin)

  // The edit changes no other item's progress, or whether it's unread.
  claim every item in tracker.items.all {
    if item.id != id {
      tracker.progress(item.id) == twin.progress(item.id)
        and tracker.ledger.is_unread(item) == twin.ledger.is_unread(item)
    }
  }

  // The item itself is unread unless its layout says otherwise, and keeps only its visible time.
  claim tracker.visible_time(id) == twin.visible_time(id)
  claim every item in tracker.items.all {
    if item.id == id and not item.is_read and item.extent.size() > 0 {
      tracker.ledger.is_unread(item)
        and tracker.progress(id) is some(progress)
        and progress.finished == 0
        and progress.total == parts.count_for(item.extent, tracker.options.part_height)
    }
  }

  edited = tracker.update(:edited(id), now)
  ticked = twin.update(:tick, now)
  prove every item in start.items.all {
    item.id == id or tracker.ledger.has_same_progress(twin.ledger, item)
  } by {
    if item.id != id {
      reading.same_time_gives_same_progress(
        start, tracker.ledger, twin.ledger, edited.newly_seen, ticked.newly_seen, now, item,
      )
    }
  }
}

// Gives one more layout to two visits that were the same before a loan of the divider. Their
// ledgers may differ, so that an arrival borrows the divider in one and not in the other.
pub fn follow_both(
  edit one: Visit,
  edit other: Visit,
  loan: Size,
  before: Items,
  after: Items,
  ledgers: (Ledger, Ledger),
) {
  proved require one.matches(before) and other.matches(before) and one.anchor_id is not none
  proved require visit.agree_before(loan, one, other, before)

  // What happens under a loan has no bearing on any earlier right. So an arrival never moves a
  // divider that would otherwise be showing, in any later layout.
  claim visit.agree_before(loan, one, other, after)

  one.follow(before, after, none, ledgers.0)
  other.follow(before, after, none, ledgers.1)
}

// Presses "continue reading", and waits there.
pub fn continue_reading(edit tracker: Tracker, pressed_at: MonotonicTime, until: MonotonicTime) {
  spec start = old tracker

  proved require tracker.is_focused and is_long_wait(tracker, pressed_at, until)

  // The button is never stuck, so long as any unfinished part would be visible at its target.
  claim if start.can_go_on() {
    any item in start.items.all {
      any k in 0..start.ledger.parts_of(item).count { has_progressed(start, tracker, item, k) }
    }
  }

  target = tracker.continue_target() else return
  wait_at(edit tracker, target, pressed_at, until)
}

fn wait_at(edit tracker: Tracker, scroll: Position, from: MonotonicTime, until: MonotonicTime) {
  spec start = old tracker
  spec there = start.viewport.scrolled_to(scroll)

  proved require tracker.is_focused and is_long_wait(tracker, from, until)

  claim every item in start.items.all {
    every k in 0..start.ledger.parts_of(item).count {
      if start.ledger.is_unfinished_part(item, k)
          and start.ledger.parts_of(item).shows(k, there, start.options.exposure) {
        has_progressed(start, tracker, item, k)
      }
    }
  }

  _ = tracker.update(:scrolled(scroll), from)
  spec arrived = tracker
  prove arrived.reading_time(until) >= start.options.seen_after
  prove every item in start.items.all {
    arrived.ledger.parts_of(item) == start.ledger.parts_of(item)
  }

  prove every item in start.items.all {
    every k: Int {
      arrived.ledger.part_time(item.id, k) >= start.ledger.part_time(item.id, k) >= 0s
    }
  }

  prove every item in start.items.all {
    every k: Int {
      start.ledger.parts_of(item).shows(k, there, start.options.exposure)
        == start.ledger.parts_of(item).shows(k, arrived.viewport, start.options.exposure)
    }
  }

  _ = tracker.update(:tick, until)
  prove every item in arrived.items.all {
    every k: Int { arrived.gets_through(tracker.ledger, item, k) }
  } by {
    reading.waiting_finishes(arrived, tracker.ledger, until, item, k)
  }
}

// Whether this is long enough for any flying to end, and then for a part to have all its time.
spec fn is_long_wait(tracker: Tracker, from: MonotonicTime, until: MonotonicTime) -> Bool {
  (until - max(from, tracker.now)).micros()
    >= tracker.options.pace.settle_after.micros() + tracker.options.seen_after.micros()
}

// Whether the item was unread, and has now had this part finished.
spec fn has_progressed(start: Tracker, end: Tracker, item: Item, index: Int) -> Bool {
  start.ledger.is_unread(item)
    and start.ledger.part_time(item.id, index)
      < start.options.seen_after
      <= end.ledger.part_time(item.id, index)
}

// A pause, and then a scroll to this position.
pub data Move { pause: Duration, scroll: Position } where pause >= 0s

// Returns whether the tracker ever says that the reader is flying.
pub fn ever_flies(edit tracker: Tracker, moves: [Move]) -> Bool {
  spec start = old tracker
  spec pace = start.options.pace

  require tracker.viewport.height > 0

  // Nobody passes for a reader while they get further ahead of the reading speed than
  // `settle_after` allows, however small or frequent their scrolls are. Each scroll may be rounded
  // down by 1 µs.
  claim if not result and has_time_left(tracker) {
    distance(start, moves, moves.size) * pace.time_per_window.micros()
      <= (elapsed(start, tracker) + pace.settle_after.micros() + moves.size) * start.viewport.height
  }

  // A reader who keeps to that speed, in small steps, is never taken to be flying.
  claim if start.pace.flying_time(start.now) == 0s and is_gentle(start, moves) { not result }

  for done, move in moves {
    invariant has_moved(start, moves, done, tracker)
    invariant if done > 0 {
      tracker.pace.flying_time(tracker.now) == 0s
    } else {
      identical(tracker, start)
    }

    invariant if has_time_left(tracker) {
      total_skim(start, moves, done)
        <= elapsed(start, tracker) + tracker.pace.backlog(tracker.now).micros()
    }

    prove if is_gentle(start, moves) {
      skim(start, moves, done) <= min(move.pause, pace.settle_after).micros()
    }

    if tracker.update(:scrolled(move.scroll), tracker.now + move.pause).is_flying { return true }
  }

  proof skims_add_up(start, moves, moves.size)
  false
}

// Keeps scrolling, with no pause that's long enough for the flying to end.
pub fn keep_flying(edit tracker: Tracker, moves: [Move]) {
  spec start = old tracker

  require tracker.viewport.height > 0
  proved require every i, move in moves {
    move.pause <= tracker.pace.flying_time(tracker.now)
      and stride(tracker, moves, i) * tracker.options.pace.time_per_window.micros()
        >= move.pause.micros() * tracker.viewport.height
  }

  // No item gains any time, even one that a shaken page never takes out of view.
  claim if has_time_left(tracker) { gains_no_time(start, tracker) }

  for done, move in moves {
    invariant has_moved(start, moves, done, tracker)
    invariant if has_time_left(tracker) {
      gains_no_time(start, tracker)
        and tracker.pace.flying_time(tracker.now) >= start.pace.flying_time(start.now)
    }

    prove skim(start, moves, done) >= move.pause.micros()
    _ = tracker.update(:scrolled(move.scroll), tracker.now + move.pause)
  }
}

// Whether the clock, which ends after 18,000 years, has room for a whole backlog.
spec fn has_time_left(tracker: Tracker) -> Bool {
  (MonotonicTime.distant_future() - tracker.now).micros()
    >= 2 * tracker.options.pace.settle_after.micros()
}

spec fn elapsed(start: Tracker, end: Tracker) -> Int { (end.now - start.now).micros() }

spec fn gains_no_time(start: Tracker, end: Tracker) -> Bool {
  every id: Text { end.visible_time(id) == start.visible_time(id) }
}

// Where the window is after this many of the moves.
spec fn scroll_after(start: Tracker, moves: [Move], done: Int) -> Int {
  moves.get(done - 1)?.scroll else start.viewport.scroll
}

spec fn has_moved(start: Tracker, moves: [Move], done: Int, tracker: Tracker) -> Bool {
  tracker.options == start.options
    and tracker.viewport.height == start.viewport.height
    and tracker.viewport.scroll == scroll_after(start, moves, done)
}

// How far one move goes, in either direction.
spec fn stride(start: Tracker, moves: [Move], index: Int) -> Int {
  (scroll_after(start, moves, index + 1) - scroll_after(start, moves, index)).abs()
}

spec fn distance(start: Tracker, moves: [Move], done: Int) -> Int {
  if done <= 0 {
    0
  } else {
    distance(start, moves, done - 1) + stride(start, moves, done - 1)
  }
}

// Whether each move could be skimmed in the pause before it, and within `settle_after`.
spec fn is_gentle(start: Tracker, moves: [Move]) -> Bool {
  pace = start.options.pace
  every i, move in moves {
    stride(start, moves, i) * pace.time_per_window.micros()
      <= min(move.pause, pace.settle_after).micros() * start.viewport.height
  }
}

// The microseconds that one move adds to the backlog.
spec fn skim(start: Tracker, moves: [Move], index: Int) -> Int {
  if start.viewport.height == 0 { return 0 }
  start.options.pace.time_per_window.micros() * stride(start, moves, index) / start.viewport.height
}

spec fn total_skim(start: Tracker, moves: [Move], done: Int) -> Int {
  if done <= 0 {
    0
  } else {
    total_skim(start, moves, done - 1) + skim(start, moves, done - 1)
  }
}

proof fn skims_add_up(start: Tracker, moves: [Move], done: Int) {
  require start.viewport.height > 0 and done >= 0

  claim distance(start, moves, done) * start.options.pace.time_per_window.micros()
    <= (total_skim(start, moves, done) + done) * start.viewport.height

  if done > 0 { skims_add_up(start, moves, done - 1) }
}
