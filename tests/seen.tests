import reading { Exposure, Extent, Item, Layout, Length, Options }
import ./helpers { at, open, thread, up_to }

test "an item is reported after a second in view, and only once" {
  var tracker = open(thread(up_to(20)))
  expect tracker.update(:tick, at(999ms)).newly_seen == []
  expect tracker.update(:tick, at(1s)).newly_seen == ["0", "1", "2", "3"]
  expect tracker.update(:tick, at(5s)).newly_seen == []
  expect tracker.has_seen("3") and tracker.visible_time("3") == 5s
  expect not tracker.has_seen("4") and tracker.visible_time("4") == 0s
}

test "time adds up across a loss of focus, which doesn't count" {
  var tracker = open(thread([0]))
  _ = tracker.update(:blurred, at(600ms))
  expect tracker.update(:focused, at(1h)).newly_seen == []
  expect tracker.update(:tick, at(1h + 399ms)).newly_seen == []
  expect tracker.update(:tick, at(1h + 400ms)).newly_seen == ["0"]
}

test "a tab that opens in the background sees nothing" {
  var tracker = open(thread([0]), is_focused: false)
  expect tracker.update(:tick, at(1h)).newly_seen == []
}

test "an item that's behind a dialog from the start isn't seen until the dialog closes" {
  var tracker = open(thread(up_to(4)), covers: [Extent(100, 300)])
  expect tracker.update(:covered([]), at(1h)).newly_seen == ["0", "3"]
  expect tracker.update(:tick, at(1h + 999ms)).newly_seen == []
  expect tracker.update(:tick, at(1h + 1s)).newly_seen == ["1", "2"]
}

test "a long pause goes to what was showing, and not to what the next scroll brings" {
  var tracker = open(thread(up_to(20)))
  expect tracker.update(:scrolled(1000), at(1m)).newly_seen == ["0", "1", "2", "3"]
  expect tracker.visible_time("10") == 0s
}

test "half of an item has to be uncovered" {
  var tracker = open(thread(up_to(20)))
  _ = tracker.update(:covered([Extent(0, 51), Extent(200, 300), Extent(350, 400)]), at(0s))
  expect tracker.update(:tick, at(1s)).newly_seen == ["1", "3"]
}

fn essay() -> Layout {
  Layout(9000, items: [Item { id: "essay", extent: Extent(0, 9000) }])
}

test "an item that's taller than the window can be seen, but not through a slit" {
  var tracker = open(essay())
  _ = tracker.update(:covered([each(Extent(10, 390), Extent(59, 400))]), at(0s))
  expect tracker.update(:covered([Extent(60, 400)]), at(1m)).newly_seen == []
  expect tracker.update(:tick, at(1m + 1s)).newly_seen == ["essay"]
}

// Whether an item is seen after a second in such a window. If it isn't by then, it never is.
fn is_seen(
  extent: Extent,
  height: Length,
  covers: [Extent],
  options: Options = Options {},
) -> Bool {
  layout = Layout(2000, items: [Item { id: "message", extent }])
  var tracker = open(layout, options, height, covers)
  expect tracker.update(:tick, at(999ms)).newly_seen == []
  newly_seen = tracker.update(:tick, at(1s)).newly_seen
  expect tracker.update(:tick, at(60s)).newly_seen == []
  newly_seen == ["message"]
}

test "a message between a header and a keyboard needs 30% of half the window" {
  covers = [Extent(0, 50), Extent(150, 400)]
  expect is_seen(Extent(90, 390), 400, covers)
  expect not is_seen(Extent(91, 390), 400, covers)
}

test "with over half of the window uncovered, it needs 30% of the uncovered rows" {
  covers = [each(Extent(0, 100), Extent(300, 400))]
  expect is_seen(Extent(590, 2000), 800, covers)
  expect not is_seen(Extent(591, 2000), 800, covers)
}

test "the slivers beside a dialog aren't enough" {
  expect not is_seen(Extent(0, 2000), 800, [Extent(40, 760)])
}

test "half of an odd height isn't rounded, down or up" {
  expect not is_seen(Extent(0, 2000), 401, [Extent(60, 401)])
  expect is_seen(Extent(0, 2000), 413, [Extent(62, 413)])
}

test "options set how much has to show, and for how long" {
  options = Options { exposure: Exposure { item_percent: 0 }, seen_after: 1ms }
  var tracker = open(thread(up_to(20)), options)
  _ = tracker.update(:resized(101), at(0s))
  expect tracker.update(:tick, at(1ms)).newly_seen == ["0", "1"]
}

test "an option sets how much of the window a tall item has to fill" {
  window_percent = each(10, 80, 100)
  var tracker = open(essay(), Options { exposure: Exposure { window_percent } })
  _ = tracker.update(:covered([Extent(2 * window_percent - 1, 400)]), at(0s))
  expect tracker.update(:covered([Extent(2 * window_percent, 400)]), at(1m)).newly_seen == []
  expect tracker.update(:tick, at(1m + 1s)).newly_seen == ["essay"]
}

test "that share is of the whole window if nothing covers it" {
  window_percent = each(10, 80, 100)
  options = Options { exposure: Exposure { window_percent } }
  expect is_seen(Extent(400 - 4 * window_percent, 2000), 400, [], options)
  expect not is_seen(Extent(401 - 4 * window_percent, 2000), 400, [], options)
}

test "an item that leaves the layout and comes back isn't reported again" {
  var tracker = open(thread([0]))
  expect tracker.update(:laid_out(thread([]), 0), at(1s)).newly_seen == ["0"]
  _ = tracker.update(:laid_out(thread([0, 1]), 0), at(2s))
  expect tracker.update(:tick, at(3s)).newly_seen == ["1"]
}

test "a time that's out of order isn't counted twice" {
  var tracker = open(thread([0]))
  for elapsed in [600ms, 0ms, 600ms] { expect tracker.update(:tick, at(elapsed)).newly_seen == [] }
  expect tracker.visible_time("0") == 600ms
}

test "items may sit side by side" {
  tall = Item { id: "tall", extent: Extent(0, 1000) }
  layout = Layout(1000, items: [tall, Item { id: "short", extent: Extent(0, 100) }])
  var tracker = open(layout, scroll: 500)
  expect tracker.update(:tick, at(1s)).newly_seen == ["tall"]
}
