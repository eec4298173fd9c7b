import reading { Item }
import ./helpers { at, bar, counts, document, in_parts, item, open, post, thread, up_to }

test "an item whose mark is cleared just before its edit isn't reported until it's read" {
  var tracker = open(post(0, 200, is_read: true), height: 800)
  expect tracker.update(:laid_out(post(0, 300), 0), at(5s)).newly_seen == []
  expect tracker.update(:edited("p"), at(5001ms)).newly_seen == []
  expect bar(tracker) == "0 of 1" and tracker.visible_time("p") == 5001ms
  expect tracker.update(:tick, at(6s)).newly_seen == []
  expect tracker.update(:tick, at(6001ms)).newly_seen == ["p"]
}

test "it has to be read even if no edit follows" {
  var tracker = open(post(0, 200, is_read: true), height: 800)
  expect tracker.update(:laid_out(post(0, 300), 0), at(5s)).wake_at == at(6s)
  expect tracker.update(:tick, at(5999ms)).newly_seen == []
  expect tracker.update(:tick, at(6s)).newly_seen == ["p"]
}

test "one layout can clear the marks for several edits" {
  cleared = [item("a", 0, 200), item("b", 200, 400)]
  marked = cleared.map(message => Item { ..message, is_read: true })
  var tracker = open(document(marked), height: 800)
  expect tracker.update(:laid_out(document(cleared), 0), at(5s)).newly_seen == []
  expect tracker.update(:edited("a"), at(5001ms)).newly_seen == []
  expect tracker.update(:edited("b"), at(5002ms)).newly_seen == []
  expect tracker.update(:tick, at(6s)).newly_seen == []
  expect tracker.update(:tick, at(6001ms)).newly_seen == ["a"]
  expect tracker.update(:tick, at(6002ms)).newly_seen == ["b"]
}

test "while an item is marked as read, its parts keep what they had and gain nothing" {
  var tracker = open(post(0, 2000), in_parts, height: 800)
  _ = tracker.update(:laid_out(post(0, 2000, is_read: true), 0), at(1s))
  expect bar(tracker) == "5 of 5"
  _ = tracker.update(:scrolled(800), at(2s))
  _ = tracker.update(:scrolled(1600), at(4s))
  place = tracker.update(:laid_out(post(0, 2000), 1600), at(6s))
  expect bar(tracker) == "2 of 5" and tracker.visible_time("p") == 5500ms
  expect tracker.continue_target() == 800 and place.wake_at == at(7s)
}

test "an item that was already read gathers time, but isn't reported" {
  var tracker = open(thread(up_to(2), first_unread: 1))
  expect tracker.update(:tick, at(1s)).newly_seen == ["1"]
  expect tracker.visible_time("0") == 1s
}

test "the caller is woken a second after an item in view is marked unread" {
  var tracker = open(thread([0], first_unread: 1))
  expect tracker.update(:laid_out(thread([0]), 0), at(1m)).wake_at == at(1m + 1s)
  expect tracker.update(:tick, at(1m + 1s)).newly_seen == ["0"]
}

test "an item that was only visible while marked as read needs its whole time when it's next read" {
  var tracker = open(post(0, 800, is_read: true), in_parts, height: 800)
  expect tracker.update(:tick, at(0s)).wake_at is none and bar(tracker) == "2 of 2"
  expect tracker.divider_target() is none and tracker.continue_target() is none

  _ = tracker.update(:scrolled(5000), at(2s))
  place = tracker.update(:laid_out(post(0, 800), 5000), at(3s))
  expect counts(place) == (1, 0, 0) and bar(tracker) == "0 of 2" and tracker.continue_target() == 0

  _ = tracker.update(:scrolled(0), at(4s))
  expect tracker.update(:tick, at(5249ms)).newly_seen == []
  expect tracker.update(:tick, at(5250ms)).newly_seen == ["p"]
}

test "being marked as read for a while finishes no part" {
  var tracker = open(post(0, 2000, is_read: true), in_parts, height: 800)
  expect bar(tracker) == "5 of 5" and tracker.progress("other") is none
  _ = tracker.update(:laid_out(post(0, 2000), 0), at(1s))
  expect bar(tracker) == "0 of 5"
}
