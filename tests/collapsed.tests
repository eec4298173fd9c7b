import reading { Extent, Item, Layout, Tracker, Window }
import ./helpers { above, at, counts, open }

// Unread items with these ids and heights, one below another.
fn stack(heights: [(Str, Int)]) -> Layout {
  var items = List<Item>(), top = 0
  for (id, height) in heights {
    items.push(Item { id, extent: Extent(top, top + height) })
    top += height
  }

  Layout(top, items: items)
}

test "an item isn't unread until it has some height" {
  window = Window { height: 800, is_focused: true }
  var tracker = Tracker(stack([("z", 0), ("m", 80)]), window, at(0s))
  var place = tracker.update(:tick, at(0s))
  expect counts(place) == (0, 1, 0) and place.divider == above("m", 0)
  place = tracker.update(:tick, at(1s))
  expect place.newly_seen == ["m"] and counts(place) == (0, 0, 0)
  expect tracker.update(:new_visit, at(2s)).divider is none

  place = tracker.update(:laid_out(stack([("z", 80), ("m", 80)]), 0), at(3s))
  expect counts(place) == (0, 1, 0) and place.divider == above("z", 0)
  expect tracker.update(:tick, at(4s)).newly_seen == ["z"]
}

test "a collapsed item isn't counted above or below either" {
  var tracker = open(stack([("a", 0), ("b", 1000), ("c", 0)]))
  expect counts(tracker.update(:scrolled(300), at(0s))) == (0, 1, 0)
}

test "the divider stays above an item that collapses, until the next visit" {
  window = Window { height: 800, is_focused: false }
  var tracker = Tracker(stack([("c", 80), ("d", 80)]), window, at(0s))
  place = tracker.update(:laid_out(stack([("c", 0), ("d", 80)]), 0), at(0s))
  expect place.divider == above("c", 0) and counts(place) == (0, 1, 0)
  expect tracker.update(:new_visit, at(0s)).divider == above("d", 0)
}

test "a collapsed item can stand in for a deleted one" {
  var tracker = open(stack([("c", 80), ("d", 0), ("e", 80)]))
  place = tracker.update(:laid_out(stack([("d", 0), ("e", 80)]), 0), at(0s))
  expect place.divider == above("d", 0)
}
