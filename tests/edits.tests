import reading { Event, Extent, Layout, Progress, Section, Tracker }
import ./helpers { above, at, bar, counts, document, in_parts, item, open, post, thread, up_to }

test "an edited item needs its whole time again, and its neighbor doesn't" {
  var tracker = open(document([item("a", 0, 200), item("b", 200, 400)]), height: 800)
  _ = tracker.update(:edited("a"), at(600ms))
  place = tracker.update(:tick, at(1s))
  expect place.newly_seen == ["b"] and place.wake_at == at(1600ms)
  expect tracker.update(:tick, at(1600ms)).newly_seen == ["a"]
  expect tracker.visible_time("a") == 1600ms
}

test "an edited item is divided afresh at its present height, and keeps its visible time" {
  var tracker = open(post(0, 2000), in_parts, height: 800)
  _ = tracker.update(:blurred, at(1s))
  _ = tracker.update(:laid_out(post(0, 4000), 0), at(1s))
  expect bar(tracker) == "2 of 5" and tracker.continue_target() == 1600
  _ = tracker.update(:edited("p"), at(1s))
  expect bar(tracker) == "0 of 10" and tracker.continue_target() == 0
  expect tracker.visible_time("p") == 1s
}

test "an edited item that's marked as read loses its time, but isn't unread until the mark goes" {
  var tracker = open(post(0, 200), height: 800)
  _ = tracker.update(:laid_out(post(0, 200, is_read: true), 0), at(each(0s, 900ms)))
  _ = tracker.update(:new_visit, at(1s))
  var place = tracker.update(:edited("p"), at(5s))
  expect bar(tracker) == "1 of 1" and counts(place) == (0, 0, 0) and place.divider is none
  place = tracker.update(:laid_out(post(0, 200), 0), at(5s))
  expect bar(tracker) == "0 of 1" and place.divider == above("p", 0)
  expect tracker.update(:tick, at(5999ms)).newly_seen == []
  expect tracker.update(:tick, at(6s)).newly_seen == ["p"]
}

test "an edit of an id that the layout lacks is ignored" {
  var tracker = open(document([item("a", 0, 200)]), height: 800)
  _ = tracker.update(:laid_out(document([]), 0), at(600ms))
  _ = tracker.update(:edited("a"), at(700ms))
  _ = tracker.update(:laid_out(document([item("a", 0, 200)]), 0), at(1s))
  expect tracker.update(:tick, at(1399ms)).newly_seen == []
  expect tracker.update(:tick, at(1400ms)).newly_seen == ["a"]
}

test "an edit whose time is out of order still takes all the time so far" {
  var tracker = open(post(0, 200), height: 800)
  _ = tracker.update(:tick, at(900ms))
  expect tracker.update(:edited("p"), at(100ms)).wake_at == at(1900ms)
}

test "an edit that has its layout's time comes before any report" {
  var tracker = open(post(0, 200), height: 800)
  expect tracker.update(:laid_out(post(0, 300), 0), at(999ms)).newly_seen == []
  expect tracker.update(:edited("p"), at(999ms)).newly_seen == []
  expect tracker.update(:tick, at(1998ms)).newly_seen == []
  expect tracker.update(:tick, at(1999ms)).newly_seen == ["p"]
}

test "an item can be reported between its layout and a later edit, and then never again" {
  var tracker = open(post(0, 200), height: 800)
  expect tracker.update(:laid_out(post(0, 300), 0), at(999ms)).newly_seen == []
  var place = tracker.update(:edited("p"), at(1s))
  expect place.newly_seen == ["p"] and counts(place) == (0, 1, 0)
  place = tracker.update(:tick, at(2s))
  expect place.newly_seen == [] and counts(place) == (0, 0, 0)
}

// Item a has been reported, and the reader has scrolled far past everything.
fn scrolled_past(take layout: Layout) -> Tracker {
  var tracker = open(layout, height: 800)
  expect tracker.update(:tick, at(1s)).newly_seen == ["a"]
  _ = tracker.update(:scrolled(5000), at(2s))
  tracker
}

test "a seen item is unread again after an edit, and stays so through a new layout" {
  layout = document([item("a", 0, 200), item("b", 2000, 2200)])
  var tracker = scrolled_past(layout)
  expect counts(tracker.update(:tick, at(2s))) == (1, 0, 0) and tracker.continue_target() == 2000
  for event in [Event.edited("a"), :laid_out(layout, 5000)] {
    expect counts(tracker.update(event, at(3s))) == (2, 0, 0) and tracker.continue_target() == 0
    expect tracker.progress("a") == Progress { finished: 0, total: 1 }
    expect tracker.visible_time("a") == 2s
  }
}

test "an edit gives a divider to a visit that has had none" {
  var tracker = scrolled_past(document([item("a", 0, 200)]))
  expect tracker.update(:new_visit, at(3s)).divider is none
  place = tracker.update(:edited("a"), at(4s))
  expect place.divider == above("a", 0) and counts(place) == (1, 0, 0)
}

test "an edit doesn't move a divider, but the next visit does" {
  var tracker = scrolled_past(document([item("a", 0, 200), item("b", 2000, 2200)]))
  expect tracker.update(:new_visit, at(3s)).divider == above("b", 2000)
  expect tracker.update(:edited("a"), at(4s)).divider == above("b", 2000)
  expect tracker.divider_target() == 2000 and tracker.continue_target() == 0
  expect tracker.update(:new_visit, at(5s)).divider == above("a", 0)
}

test "an edit doesn't bring back a divider that's hidden" {
  var tracker = scrolled_past(document([item("a", 0, 200), item("b", 2000, 2200)]))
  _ = tracker.update(:new_visit, at(3s))
  _ = tracker.update(:laid_out(document([item("a", 0, 200)]), 5000), at(3s))
  place = tracker.update(:edited("a"), at(4s))
  expect place.divider is none and counts(place) == (1, 0, 0)
}

test "a seen item that's edited and reread stops being unread, but isn't reported twice" {
  var tracker = open(post(0, 200), height: 800)
  var place = tracker.update(:edited("p"), at(1s))
  expect place.newly_seen == ["p"] and counts(place) == (0, 1, 0) and place.wake_at == at(2s)
  expect tracker.has_seen("p") and counts(tracker.update(:tick, at(1999ms))) == (0, 1, 0)
  place = tracker.update(:tick, at(2s))
  expect place.newly_seen == [] and counts(place) == (0, 0, 0) and place.wake_at is none
  expect bar(tracker) == "1 of 1" and tracker.continue_target() is none
}

test "a seen item that's edited while marked as read or collapsed is unread once that ends" {
  var tracker = open(post(0, 200), height: 800)
  _ = tracker.update(:laid_out(each(post(0, 200, is_read: true), post(0, 0)), 0), at(1s))
  _ = tracker.update(:new_visit, at(1s))
  var place = tracker.update(:edited("p"), at(1s))
  expect counts(place) == (0, 0, 0) and place.divider is none
  place = tracker.update(:laid_out(post(0, 200), 0), at(1999ms))
  expect counts(place) == (0, 1, 0) and bar(tracker) == "0 of 1" and place.divider == above("p", 0)
}

test "one can't be reread while it's marked as read" {
  var tracker = open(post(0, 200), height: 800)
  _ = tracker.update(:laid_out(post(0, 200, is_read: true), 0), at(1s))
  _ = tracker.update(:edited("p"), at(1s))
  var place = tracker.update(:laid_out(post(0, 200), 0), at(2s))
  expect counts(place) == (0, 1, 0) and bar(tracker) == "0 of 1" and tracker.continue_target() == 0
  place = tracker.update(:tick, at(3s))
  expect place.newly_seen == [] and counts(place) == (0, 0, 0)
  expect tracker.continue_target() is none
}

test "an edit in mid-jump isn't scrolling, and leaves the jump as it was" {
  sections = [
    Section { id: "start", extent: Extent(0, 5000) },
    Section { id: "end", extent: Extent(5000, 10_000) },
  ]

  var tracker = open(document([item("a", 0, 200)], sections), height: 800)
  _ = tracker.update(:clicked("end"), at(0s))
  place = tracker.update(:edited("a"), at(500ms))
  expect place.highlighted == "end" and not place.is_flying and place.wake_at == at(1s)
  expect tracker.update(:tick, at(1s)).highlighted == "start"
}

type Message = Int where 0 <= it <= 3

test "whichever messages are edited, just those are unread until they're reread" (
  edited: List<Message>,
) {
  var tracker = open(thread(up_to(6)))
  var place = tracker.update(:tick, at(1s))
  for number in edited { place = tracker.update(:edited("{number}"), at(1s)) }
  expect counts(place) == (0, Set.of(edited).size, 2)
  expect tracker.continue_target() == min((edited.min() else 4) * 100, 200)
  place = tracker.update(:tick, at(2s))
  expect place.newly_seen == [] and counts(place) == (0, 0, 2)
}
