import reading { Extent, Layout, Options, Section, Tracker }
import ./helpers { at, bar, document, in_parts, item, open, post, thread, up_to }

test "a section's target clears the header, and stays inside the document" {
  run = Section { id: "run", extent: Extent(1530, 2000) }
  sections = [
    Section { id: "intro", extent: Extent(80, 1000) },
    Section { id: "usage", extent: Extent(1000, 2900), children: [run] },
    Section { id: "license", extent: Extent(2980, 3000) },
  ]

  tracker = open(Layout(3000, sections), covers: [Extent(0, 100)])
  expect ["intro", "run", "license"].filter_map(id => tracker.scroll_target(id)) == [0, 1430, 2600]
}

test "the divider's target puts it below the header, or as near as the document goes" {
  (first_unread, target) = each((0, 0), (5, 460), (19, 1600))
  var tracker = open(thread(up_to(20), first_unread))
  _ = tracker.update(:covered([Extent(0, 40)]), at(0s))
  expect tracker.divider_target() == target
}

test "the divider's target follows a stand-in, and goes when the divider does" {
  var tracker = open(thread(up_to(20), first_unread: 5))
  _ = tracker.update(:laid_out(thread([0, 1, 6, 7, 8, 9, 10]), 0), at(0s))
  expect tracker.divider_target() == 200
  _ = tracker.update(:laid_out(thread([0, 1]), 0), at(0s))
  expect tracker.divider_target() is none
}

test "an item that's stuck behind the header is left until last" {
  layout = document([item("a", 0, 60), item("b", 2000, 2080), item("c", 9900, 9980)])

  var tracker = open(layout, height: 800, covers: [Extent(0, 100)])
  expect tracker.continue_target() == 1900
  _ = tracker.update(:scrolled(1900), at(0s))
  expect tracker.update(:tick, at(2s)).newly_seen == ["b"] and tracker.continue_target() == 9200
  _ = tracker.update(:scrolled(9200), at(2s))
  expect tracker.update(:tick, at(4s)).newly_seen == ["c"] and tracker.continue_target() == 0
}

fn targets(tracker: Tracker) -> (Int?, Int?) {
  (tracker.divider_target(), tracker.continue_target())
}

test "reading moves only the target to continue at, and a dialog or a new visit moves neither" {
  layout = document([item("a", 0, 3000, is_read: true), item("p", 3000, 5000)])

  var tracker = open(layout, in_parts, height: 800, covers: [Extent(0, 100)])
  expect targets(tracker) == (2900, 2900)
  _ = tracker.update(:scrolled(2900), at(0s))
  _ = tracker.update(:tick, at(1250ms))
  expect targets(tracker) == (2900, 3700)
  _ = tracker.update(:covered([Extent(0, 100), Extent(0, 800)]), at(2s))
  expect targets(tracker) == (2900, 3700)
  _ = tracker.update(:new_visit, at(3s))
  expect targets(tracker) == (2900, 3700)
}

test "items that sit side by side are continued in their listed order" {
  layout = document([item("p", 0, 2000), item("aside", 790, 890)])

  var tracker = open(layout, in_parts, height: 800)
  _ = tracker.update(:tick, at(1s))
  expect tracker.continue_target() == 800
}

test "a part that's stuck behind the header doesn't block the rest, but keeps its item unread" {
  options = Options { part_height: 100 }
  var tracker = open(post(0, 1000), options, height: 800, covers: [Extent(0, 100)])
  _ = tracker.update(:tick, at(1s))
  expect tracker.continue_target() == 700
  _ = tracker.update(:scrolled(700), at(1s))
  expect tracker.update(:tick, at(1m)).newly_seen == []
  expect bar(tracker) == "9 of 10" and tracker.continue_target() == 0
}

test "one row of height can decide which part would be visible" {
  // The parts are 3, 3 and 4 tall, and the window's second and third rows are covered. In a taller
  // window, that would be a floating header.
  var tracker = open(post(1000, 1010), Options { part_height: 4 }, height: 800)
  _ = tracker.update(:resized(19), at(0s))
  _ = tracker.update(:covered([Extent(1, 3)]), at(0s))
  expect tracker.continue_target() == 1006
}

test "a menu counts as header only if it touches the header" {
  (menu, target) = each((Extent(64, 264), 4736), (Extent(65, 264), 4936))
  var tracker = open(post(5000, 5200), height: 800, covers: [Extent(0, 64)])
  expect targets(tracker) == (4936, 4936)
  _ = tracker.update(:covered([Extent(0, 64), menu]), at(0s))
  expect targets(tracker) == (target, target)
}
