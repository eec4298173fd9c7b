import reading { Layout }
import ./helpers { above, at, counts, document, item, open }

test "an item isn't unread until it has some height" {
  var tracker = open(document([item("z", 0, 0), item("m", 0, 80)]), height: 800)
  var place = tracker.update(:tick, at(0s))
  expect counts(place) == (0, 1, 0) and place.divider == above("m", 0)
  place = tracker.update(:tick, at(1s))
  expect place.newly_seen == ["m"] and counts(place) == (0, 0, 0)
  expect tracker.update(:new_visit, at(2s)).divider is none

  place = tracker.update(:laid_out(document([item("z", 0, 80), item("m", 80, 160)]), 0), at(3s))
  expect counts(place) == (0, 1, 0) and place.divider == above("z", 0)
  expect tracker.update(:tick, at(4s)).newly_seen == ["z"]
}

test "a collapsed item isn't counted above or below either" {
  var tracker =
    open(Layout(1000, items: [item("a", 0, 0), item("b", 0, 1000), item("c", 1000, 1000)]))
  expect counts(tracker.update(:scrolled(300), at(0s))) == (0, 1, 0)
}

test "the divider stays above an item that collapses, until the next visit" {
  var tracker =
    open(document([item("c", 0, 80), item("d", 80, 160)]), height: 800, is_focused: false)
  place = tracker.update(:laid_out(document([item("c", 0, 0), item("d", 0, 80)]), 0), at(0s))
  expect place.divider == above("c", 0) and counts(place) == (0, 1, 0)
  expect tracker.update(:new_visit, at(0s)).divider == above("d", 0)
}

test "a collapsed item can stand in for a deleted one" {
  var tracker = open(document([item("c", 0, 80), item("d", 80, 80), item("e", 80, 160)]))
  place = tracker.update(:laid_out(document([item("d", 0, 0), item("e", 0, 80)]), 0), at(0s))
  expect place.divider == above("d", 0)
}
