import reading { Extent }
import ./helpers { at, bar, counts, in_parts, open, post }

test "a long item is reported once all its parts are finished" {
  var tracker = open(post(0, 2000), in_parts, height: 800)
  expect tracker.update(:tick, at(0s)).wake_at == at(1s) and bar(tracker) == "0 of 5"
  place = tracker.update(:tick, at(1s))
  expect place.newly_seen == [] and counts(place) == (0, 1, 0) and bar(tracker) == "2 of 5"
  expect tracker.continue_target() == 800

  _ = tracker.update(:scrolled(800), at(1s))
  expect tracker.update(:tick, at(2250ms)).newly_seen == [] and bar(tracker) == "4 of 5"
  expect tracker.continue_target() == 1600

  _ = tracker.update(:scrolled(1600), at(3s))
  expect tracker.update(:tick, at(4249ms)).newly_seen == []
  expect tracker.update(:tick, at(4250ms)).newly_seen == ["p"]
  expect tracker.visible_time("p") == 3750ms and bar(tracker) == "5 of 5"
  expect tracker.continue_target() is none
}

test "without a part height, a long item is one part" {
  var tracker = open(post(0, 2000), height: 800)
  expect tracker.update(:tick, at(1s)).newly_seen == ["p"] and bar(tracker) == "1 of 1"
}

test "a part that was skipped keeps the whole item unread, until it's finished too" {
  var tracker = open(post(0, 2000), in_parts, height: 800)
  _ = tracker.update(:scrolled(1200), at(1s))
  place = tracker.update(:tick, at(60s))
  expect place.newly_seen == [] and counts(place) == (0, 1, 0) and place.wake_at is none
  expect bar(tracker) == "4 of 5" and tracker.continue_target() == 800
  expect counts(tracker.update(:scrolled(3000), at(60s))) == (1, 0, 0)

  _ = tracker.update(:scrolled(800), at(60s))
  expect tracker.update(:tick, at(62s)).newly_seen == ["p"]
}

test "half of a part has to show" {
  var tracker = open(post(0, 1001), in_parts, height: 800, covers: [Extent(0, 100)])
  expect tracker.update(:tick, at(1s)).newly_seen == [] and bar(tracker) == "2 of 3"
  expect tracker.continue_target() == 567
  _ = tracker.update(:scrolled(33), at(1s))
  expect tracker.update(:scrolled(34), at(5s)).newly_seen == [] and bar(tracker) == "2 of 3"
  expect tracker.update(:tick, at(5999ms)).newly_seen == []
  expect tracker.update(:tick, at(6s)).newly_seen == ["p"]
}

test "an item gains no time while too little of each of its parts shows" {
  var tracker = open(post(0, 2000), in_parts, height: 800)
  _ = tracker.update(:covered([Extent(0, 300), Extent(500, 800)]), at(0s))
  expect tracker.update(:tick, at(1m)).wake_at is none and tracker.visible_time("p") == 0s
}

test "the caller is woken as each part is finished" {
  var tracker = open(post(0, 2000), in_parts, height: 800)
  expect tracker.update(:scrolled(200), at(600ms)).wake_at == at(1s)
  expect tracker.update(:tick, at(1s)).wake_at == at(1600ms)
  expect tracker.update(:tick, at(1600ms)).wake_at is none
}
