import reading { Extent, Item, Layout, Section, Tracker, Window }
import ./helpers { at, counts }

// 120 messages that are 80 tall, from 100 down, and a section at 5000.
fn long_thread() -> Layout {
  items = List.filled_by(120, row => {
    Item { id: "{row}", extent: Extent(100 + row * 80, 180 + row * 80) }
  })

  Layout(10_000, [Section { id: "s", extent: Extent(5000, 6000) }], items)
}

fn open_under(cover: Extent) -> Tracker {
  Tracker(long_thread(), Window { height: 800, is_focused: true, covers: [cover] }, at(0s))
}

test "continue reads a thread through under a floating header" {
  var tracker = open_under(Extent(8, 64))
  var place = tracker.update(:tick, at(2s))
  expect tracker.continue_target() == 756
  for press in 1..=13 {
    target = tracker.continue_target() else panic("there's more to read")
    _ = tracker.update(:scrolled(target), at(press * 2s))
    place = tracker.update(:tick, at((press + 1) * 2s))
  }

  expect counts(place) == (0, 0, 0) and tracker.continue_target() is none
}

test "a section lands below a cover that's near the top, and hides up to half the window" {
  (cover, target) = each((Extent(8, 64), 4936), (Extent(40, 96), 4904), (Extent(8, 408), 4592))
  expect open_under(cover).scroll_target("s") == target
}

test "a cover that's lower, larger or empty isn't taken to reach the top" {
  cover = each(Extent(41, 97), Extent(8, 409), Extent(8, 8))
  expect open_under(cover).scroll_target("s") == 5000
}

test "how near is near enough goes by the window's present height" {
  var tracker = open_under(Extent(40, 96))
  _ = tracker.update(:resized(799), at(0s))
  expect tracker.scroll_target("s") == 5000
  _ = tracker.update(:resized(800), at(0s))
  expect tracker.scroll_target("s") == 4904
}
