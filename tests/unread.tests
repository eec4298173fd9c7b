import reading { Extent, Item, Layout }
import ./helpers { at, counts, open, thread, up_to }

test "unread items are above, in view or below" {
  var tracker = open(thread(up_to(20), first_unread: 2))
  expect counts(tracker.update(:tick, at(0s))) == (0, 2, 16)
  expect counts(tracker.update(:scrolled(1000), at(0s))) == (8, 4, 6)
  expect counts(tracker.update(:scrolled(1001), at(0s))) == (8, 5, 5)
}

test "an item leaves the counts in the update that reports it, and skipped ones stay" {
  var tracker = open(thread(up_to(20)))
  _ = tracker.update(:scrolled(1000), at(0s))
  expect counts(tracker.update(:scrolled(1600), at(5s))) == (12, 4, 0)
}

test "what's behind a header is above, and what's behind a keyboard is below" {
  var tracker = open(thread(up_to(4)))
  expect counts(tracker.update(:covered([Extent(0, 100), Extent(200, 400)]), at(0s))) == (1, 1, 2)
}

test "a dialog over the whole window leaves the counts alone" {
  var tracker = open(thread(up_to(5)))
  expect counts(tracker.update(:covered([Extent(0, 400)]), at(0s))) == (0, 4, 1)
}

test "a new layout brings new messages and what was read elsewhere, and seen items stay read" {
  var tracker = open(thread(up_to(5)))
  expect counts(tracker.update(:laid_out(thread(up_to(9)), 0), at(1s))) == (0, 0, 5)
  expect counts(tracker.update(:laid_out(thread(up_to(9), first_unread: 7), 0), at(1s)))
    == (0, 0, 2)
}

test "a short item can be above while the tall one beside it is in view" {
  tall = Item { id: "tall", extent: Extent(0, 1000) }
  var tracker = open(Layout(1000, items: [tall, Item { id: "short", extent: Extent(0, 100) }]))
  expect counts(tracker.update(:scrolled(500), at(0s))) == (1, 1, 0)
}

test "a collapsed item on the window's edge isn't counted, whatever is beside it" {
  collapsed = Item { id: "collapsed", extent: Extent(0, 0) }
  var tracker = open(Layout(100, items: [Item { id: "open", extent: Extent(0, 100) }, collapsed]))
  expect counts(tracker.update(:resized(0), at(0s))) == (0, 0, 1)
}
