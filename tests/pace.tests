import reading { Options, PaceOptions, Place, Tracker }
import ./helpers { Slot, at, column, counts, document, open, thread, up_to }

// Scrolls down from the top for four seconds, and returns each Place. The speed is per second.
fn glide(edit tracker: Tracker, speed: Int, frame_ms: Int) -> List<Place> {
  var places = List<Place>()
  for frame in 1..=4000 / frame_ms {
    ms = frame * frame_ms
    places.push(tracker.update(:scrolled(speed * ms / 1000), at(ms * 1ms)))
  }

  places
}

test "slow scrolling is reading, however often it's reported" {
  var tracker = open(thread(up_to(200)))
  places = glide(edit tracker, 200, each(1, 16, 200))
  expect places.all(place => not place.is_flying)
  expect places.flat_map(place => place.newly_seen) == ["2", "3", "4", "5", "6", "7", "8", "9"]
}

test "fast scrolling gathers no time, however often it's reported" {
  var tracker = open(thread(up_to(200)), Options { seen_after: 1ms })
  places = glide(edit tracker, 1000, each(1, 16, 200))
  expect places.last()?.is_flying == true
  for number in 6..200 { expect tracker.visible_time("{number}") == 0s }
}

test "shaking the page doesn't make an item seen, though it never leaves the window" {
  var tracker = open(thread(up_to(20)))
  for frame in 1..1000 {
    expect tracker.update(:scrolled(frame % 2 * 150), at(frame * 16ms)).newly_seen == []
  }
}

test "a notch of the wheel doesn't interrupt reading" {
  var tracker = open(thread(up_to(20)))
  expect not tracker.update(:scrolled(100), at(500ms)).is_flying
  expect tracker.update(:tick, at(1s)).newly_seen == ["1", "2", "3"]
}

test "one scroll of just over a quarter of the window is flying, for a moment" {
  var tracker = open(thread(up_to(20)))
  place = tracker.update(:scrolled(101), at(0s))
  expect place.is_flying and place.wake_at == at(2500us)
}

test "a window a second is reading, and a little more than that becomes flying" {
  var steady = open(thread(up_to(200))), hurried = open(thread(up_to(200)))
  expect glide(edit steady, 400, 20).all(place => not place.is_flying)
  expect glide(edit hurried, 450, 20).last()?.is_flying == true
}

test "reading starts again soon after a leap, however long the leap was" {
  var tracker = open(thread(up_to(200)))
  expect tracker.update(:scrolled(each(400, 19_000)), at(0s)).is_flying
  expect tracker.update(:tick, at(249ms)).is_flying
  expect not tracker.update(:tick, at(250ms)).is_flying
  expect tracker.update(:tick, at(1249ms)).newly_seen == []
  expect tracker.update(:tick, at(1250ms)).newly_seen.size == 4
}

test "loading older messages above the reader isn't flying" {
  var tracker = open(thread([16, 17, 18, 19]))
  expect not tracker.update(:laid_out(thread(up_to(20)), 1600), at(500ms)).is_flying
  expect tracker.update(:tick, at(1s)).newly_seen == ["16", "17", "18", "19"]
}

test "an option turns flying off" {
  var tracker = open(thread(up_to(200)), Options { pace: PaceOptions { time_per_window: 0s } })
  expect not tracker.update(:scrolled(19_000), at(0s)).is_flying
}

test "in quick paging, only the start of each pause is flying" {
  pages = column(["a", "b", "c", "d"].map(id => Slot { id, height: 800 }))
  var tracker = open(document(pages), height: 800)
  expect tracker.update(:scrolled(800), at(400ms)).newly_seen == []
  expect tracker.update(:scrolled(1600), at(800ms)).newly_seen == []
  var place = tracker.update(:scrolled(2400), at(1200ms))
  expect place.newly_seen == [] and place.wake_at == at(1450ms)
  expect pages.map(page => tracker.visible_time(page.id)) == [400ms, 150ms, 150ms, 0s]
  expect tracker.update(:tick, at(2449ms)).newly_seen == []
  place = tracker.update(:tick, at(2450ms))
  expect place.newly_seen == ["d"] and counts(place) == (3, 0, 0)
}
