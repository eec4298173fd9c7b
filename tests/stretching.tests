import reading { Extent, Item, Layout, Options, Tracker }
import ./helpers { at, bar, counts, in_parts, open, post }

// The reader has finished two of five parts, and gone to another window.
fn partly_read() -> Tracker {
  var tracker = open(post(0, 2000), in_parts, height: 800)
  _ = tracker.update(:blurred, at(1s))
  tracker
}

fn bar_after(edit tracker: Tracker, take layout: Layout) -> Text? {
  _ = tracker.update(:laid_out(layout, 0), at(1s))
  bar(tracker)
}

test "progress survives stretching, absence and collapse, but not over three times the parts" {
  var tracker = partly_read()
  expect bar_after(edit tracker, post(100, 6100)) == "2 of 5" and tracker.continue_target() == 2500
  expect bar_after(edit tracker, Layout(10_000)) is none
  expect bar_after(edit tracker, post(100, 100)) == "0 of 0"
  expect bar_after(edit tracker, post(100, 6100)) == "2 of 5"
  expect bar_after(edit tracker, post(100, 6101)) == "0 of 16" and tracker.continue_target() == 100
  expect tracker.visible_time("p") == 1s
}

test "an item is divided afresh once it has fewer rows than parts" {
  (bottom, progress) = each((5, "2 of 5"), (4, "0 of 1"))
  var tracker = partly_read()
  expect bar_after(edit tracker, post(0, bottom)) == progress
}

test "lost progress doesn't come back, and the parts follow the layout until one is finished" {
  var tracker = partly_read()
  expect bar_after(edit tracker, post(2000, 10_000)) == "0 of 20"
  expect bar_after(edit tracker, post(0, 2000)) == "0 of 5"
}

test "progress survives a new visit" {
  var tracker = partly_read()
  _ = tracker.update(:new_visit, at(1h))
  expect bar(tracker) == "2 of 5"
}

test "only a finished part fixes the number of parts, whether the item grows or shrinks" {
  (bottom, fresh) = each((4000, "0 of 10"), (1200, "0 of 3"))
  (time, progress) = each((1s - 1us, fresh), (1s, "2 of 5"))
  var tracker = open(post(0, 2000), in_parts, height: 800)
  _ = tracker.update(:laid_out(post(0, bottom), 0), at(time))
  expect bar(tracker) == progress
}

test "once one is finished, another's time still counts after they stretch" {
  var tracker = open(post(0, 2000), in_parts, height: 800)
  _ = tracker.update(:scrolled(200), at(600ms))
  place = tracker.update(:laid_out(post(0, 4000), 1600), at(1s))
  expect bar(tracker) == "2 of 5" and place.wake_at == at(1600ms)
}

test "an item with no finished part keeps its times while it's absent or has no height" {
  var tracker = open(post(0, 2000), in_parts, height: 800)
  _ = tracker.update(:laid_out(each(Layout(10_000), post(0, 0)), 0), at(600ms))
  expect tracker.update(:laid_out(post(0, 2000), 0), at(1m)).wake_at == at(1m + 400ms)
}

test "an expanded preview has to be read from the start" {
  var tracker = open(post(0, 100), Options { part_height: 100 }, height: 800)
  _ = tracker.update(:laid_out(post(0, 400), 0), at(900ms))
  expect tracker.update(:tick, at(1899ms)).newly_seen == []
  expect tracker.update(:tick, at(1900ms)).newly_seen == ["p"]
}

test "a preview that was seen stays seen when it's expanded, and isn't reported again" {
  var tracker = open(post(0, 100), Options { part_height: 100 }, height: 800)
  expect tracker.update(:laid_out(post(0, 400), 0), at(1s)).newly_seen == ["p"]
  expect bar(tracker) == "4 of 4" and tracker.update(:tick, at(1m)).newly_seen == []
}

test "the parts of a seen item gather time too, and finishing one fixes their number" {
  (time, progress) = each((2s, "5 of 5"), (1999ms, "6 of 6"))
  var tracker = open(post(0, 400), in_parts, height: 800)
  expect tracker.update(:laid_out(post(0, 2000), 0), at(1s)).newly_seen == ["p"]
  expect bar(tracker) == "5 of 5"
  expect tracker.update(:laid_out(post(0, 2400), 0), at(time)).newly_seen == []
  expect bar(tracker) == progress
}

test "an item at the limit of 1000 parts keeps them" {
  layout = Layout(1_000_000, items: [Item { id: "p", extent: Extent(0, 1_000_000) }])
  var tracker = open(layout, Options { part_height: 1 }, height: 800)
  _ = tracker.update(:tick, at(1s))
  expect bar(tracker) == "1 of 1000" and tracker.continue_target() == 1000
  expect bar_after(edit tracker, layout) == "1 of 1000" and tracker.continue_target() == 1000
}

test "a post whose height was estimated isn't seen until its end has shown" {
  var tracker = open(post(0, 100), in_parts, height: 800)
  _ = tracker.update(:laid_out(post(0, 1200), 0), at(16ms))
  expect tracker.update(:tick, at(1s)).newly_seen == [] and bar(tracker) == "0 of 3"
  place = tracker.update(:tick, at(1016ms))
  expect place.newly_seen == [] and counts(place) == (0, 1, 0)
  expect bar(tracker) == "2 of 3" and tracker.continue_target() == 800
}

test "it keeps its time if the estimate gave the right number of parts" {
  var tracker = open(post(0, 100), in_parts, height: 800)
  _ = tracker.update(:laid_out(post(0, 400), 0), at(16ms))
  expect tracker.update(:tick, at(1s)).newly_seen == ["p"]
}

test "a preview that grows only threefold is divided afresh too" {
  var tracker = open(post(0, 400), in_parts, height: 800)
  _ = tracker.update(:laid_out(post(0, 1200), 0), at(900ms))
  expect tracker.update(:tick, at(1s)).newly_seen == [] and bar(tracker) == "0 of 3"
  expect tracker.update(:tick, at(1900ms)).newly_seen == [] and bar(tracker) == "2 of 3"
}

test "a post that's folded to no height keeps its progress, and isn't reported" {
  var tracker = open(post(0, 4000), in_parts, height: 800)
  expect tracker.update(:laid_out(post(0, 0), 0), at(1s)).newly_seen == []
  expect tracker.update(:laid_out(post(0, 4000), 0), at(60s)).newly_seen == []
  expect not tracker.has_seen("p") and bar(tracker) == "2 of 10"
  expect tracker.continue_target() == 800
}

test "one that's folded to its title is taken to have become short" {
  folded_at = each(100ms, 1s)
  var tracker = open(post(0, 4000), in_parts, height: 800)
  _ = tracker.update(:laid_out(post(0, 40), 0), at(folded_at))
  expect tracker.update(:tick, at(folded_at + 999ms)).newly_seen == []
  expect tracker.update(:tick, at(folded_at + 1s)).newly_seen == ["p"]
}
