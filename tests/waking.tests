import ./helpers { at, manual, open, thread, up_to }

test "the caller is woken for the item that's closest to being seen, and then left alone" {
  var tracker = open(thread(up_to(20)))
  expect tracker.update(:scrolled(100), at(600ms)).wake_at == at(1s)
  expect tracker.update(:tick, at(1s)).wake_at == at(1600ms)
  place = tracker.update(:tick, at(1600ms))
  expect place.newly_seen == ["4"] and place.wake_at is none
}

test "a window that's out of focus needs no timer" {
  var tracker = open(thread([0]))
  expect tracker.update(:blurred, at(600ms)).wake_at is none
  expect tracker.update(:focused, at(1h)).wake_at == at(1h + 400ms)
}

test "the caller is woken when flying ends, and when a jump does" {
  var tracker = open(manual())
  _ = tracker.update(:clicked("license"), at(0s))
  expect tracker.update(:scrolled(1500), at(0s)).wake_at == at(250ms)
  expect tracker.update(:tick, at(250ms)).wake_at == at(1s)
  expect tracker.update(:tick, at(1s)).wake_at is none
}
