import reading { Extent, Item, Layout, Progress, Tracker }
import ./helpers { above, at, bar, counts, open_in_parts, post }

// A document that's 10,000 long, of unread items that are 200 tall and have these ids and tops.
fn messages(tops: [(Str, Int)]) -> Layout {
  Layout(10_000, items: tops.map(((id, top)) => Item { id, extent: Extent(top, top + 200) }))
}

fn open_whole(take layout: Layout) -> Tracker { open_in_parts(layout, part_height: none) }

test "an edited item needs its whole time again, and its neighbor doesn't" {
  var tracker = open_whole(messages([("a", 0), ("b", 200)]))
  _ = tracker.update(:edited("a"), at(600ms))
  place = tracker.update(:tick, at(1s))
  expect place.newly_seen == ["b"] and place.wake_at == at(1600ms)
  expect tracker.update(:tick, at(1600ms)).newly_seen == ["a"]
  expect tracker.visible_time("a") == 1600ms
}

test "an edited item is divided afresh at its present height, and keeps its visible time" {
  var tracker = open_in_parts(post(0, 2000))
  _ = tracker.update(:blurred, at(1s))
  _ = tracker.update(:laid_out(post(0, 4000), 0), at(1s))
  expect bar(tracker) == "2 of 5" and tracker.continue_target() == 1600
  _ = tracker.update(:edited("p"), at(1s))
  expect bar(tracker) == "0 of 10" and tracker.continue_target() == 0
  expect tracker.visible_time("p") == 1s
}

test "an edited item that's marked as read loses its time, but isn't unread until the mark goes" {
  var tracker = open_whole(post(0, 200, is_read: true))
  var place = tracker.update(:edited("p"), at(5s))
  expect bar(tracker) == "1 of 1" and counts(place) == (0, 0, 0) and place.divider is none
  place = tracker.update(:laid_out(post(0, 200), 0), at(5s))
  expect bar(tracker) == "0 of 1" and place.divider == above("p", 0)
  expect tracker.update(:tick, at(5999ms)).newly_seen == []
  expect tracker.update(:tick, at(6s)).newly_seen == ["p"]
}

test "an edit of an id that the layout lacks is ignored" {
  var tracker = open_whole(messages([("a", 0)]))
  _ = tracker.update(:laid_out(messages([]), 0), at(600ms))
  _ = tracker.update(:edited("a"), at(700ms))
  _ = tracker.update(:laid_out(messages([("a", 0)]), 0), at(1s))
  expect tracker.update(:tick, at(1399ms)).newly_seen == []
  expect tracker.update(:tick, at(1400ms)).newly_seen == ["a"]
}

test "an edit whose time is out of order still takes all the time so far" {
  var tracker = open_whole(post(0, 200))
  _ = tracker.update(:tick, at(900ms))
  expect tracker.update(:edited("p"), at(100ms)).wake_at == at(1900ms)
}
