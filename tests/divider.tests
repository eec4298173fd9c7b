import ./helpers { above, at, letters, open, thread, up_to }

test "the divider stays above the first unread item after that has been seen" {
  var tracker = open(thread(up_to(9), first_unread: 2))
  expect tracker.update(:tick, at(0s)).divider == above("2", 200)
  place = tracker.update(:blurred, at(1s))
  expect place.newly_seen == ["2", "3"] and place.divider == above("2", 200)
  expect tracker.update(:focused, at(24h)).divider == above("2", 200)
  expect tracker.update(:scrolled(500), at(25h)).divider == above("2", 200)
}

test "a new visit moves it to what's still unread, or takes it away" {
  var tracker = open(thread(up_to(6)))
  expect tracker.update(:new_visit, at(1s)).divider == above("4", 400)
  _ = tracker.update(:scrolled(200), at(1s))
  expect tracker.update(:new_visit, at(1m)).divider is none
}

test "it keeps its item when older unread messages load, or all are read elsewhere" {
  var tracker = open(thread([5, 6]))
  longer = thread(up_to(9), first_unread: each(0, 9))
  expect tracker.update(:laid_out(longer, 500), at(0s)).divider == above("5", 500)
}

test "a visit with nothing unread gets its divider from the first item that's unread" {
  var tracker = open(thread([0], first_unread: 1))
  expect tracker.update(:tick, at(0s)).divider is none
  expect tracker.update(:laid_out(thread([0, 1], 1), 0), at(1m)).divider == above("1", 100)
  expect tracker.update(:laid_out(thread([0, 1, 2], 1), 0), at(2m)).divider == above("1", 100)
}

test "it holds its place when the items below it are deleted" {
  var tracker = open(thread(up_to(5), first_unread: 1))
  expect tracker.update(:laid_out(thread([0, 3, 4], 1), 0), at(1m)).divider == above("3", 100)
  expect tracker.update(:laid_out(thread([0, 4], 1), 0), at(2m)).divider == above("4", 100)
  expect tracker.update(:laid_out(thread([0], 1), 0), at(3m)).divider is none
}

test "it comes back with its item after a reload" {
  var tracker = open(thread(up_to(9), first_unread: 1))
  expect tracker.update(:laid_out(thread([]), 0), at(1m)).divider is none
  expect tracker.update(:laid_out(thread(up_to(9), 4), 0), at(2m)).divider == above("1", 100)
}

test "it comes back after a reload even if its item has been deleted" {
  var tracker = open(thread(up_to(4), first_unread: 1))
  is_deleted_first = each(true, false)
  if is_deleted_first {
    _ = tracker.update(:laid_out(thread([0, 2, 3], 1), 0), at(1m))
  }

  expect tracker.update(:laid_out(thread([]), 0), at(2m)).divider is none
  expect tracker.update(:laid_out(thread([0], 1), 0), at(3m)).divider is none
  expect tracker.update(:laid_out(thread([0, 2, 3], 1), 0), at(4m)).divider == above("2", 100)
}

test "it's back where it was after a reload that brings the newest messages first" {
  var tracker = open(thread(up_to(4), first_unread: 1))
  expect tracker.update(:laid_out(thread([0, 2, 3], 1), 0), at(0s)).divider == above("2", 100)
  _ = tracker.update(:laid_out(thread([]), 0), at(0s))
  _ = tracker.update(:laid_out(thread([3]), 0), at(0s))
  expect tracker.update(:laid_out(thread([0, 2, 3], 1), 0), at(0s)).divider == above("2", 100)
}

test "it isn't lost if its item is deleted while the later messages are reloading" {
  var tracker = open(thread(up_to(4), first_unread: 1))
  _ = tracker.update(:laid_out(thread([0, 1], 1), 0), at(0s))
  _ = tracker.update(:laid_out(thread([0], 1), 0), at(0s))
  expect tracker.update(:laid_out(thread([0, 2, 3], 1), 0), at(0s)).divider == above("2", 100)
}

test "it follows the next item that remains, even if that moves below others" {
  var tracker = open(letters("abcdef"), height: 800, is_focused: false)
  expect tracker.update(:laid_out(letters("abefd"), 0), at(0s)).divider == above("d", 400)
  expect tracker.continue_target() == 200
  expect tracker.update(:laid_out(letters("abcefd"), 0), at(0s)).divider == above("c", 200)
}

type Number = Int where 0 <= it < 8

test "whichever messages come and go, it's above the first that was ever below it" (
  first_unread: Number,
  loads: List<List<Number>>,
) {
  var tracker = open(thread(up_to(8), first_unread))
  for step, load in loads {
    numbers = up_to(8).filter(number => load.any(loaded => loaded == number))
    row = numbers.find_where(number => number >= first_unread)
    place = tracker.update(:laid_out(thread(numbers, first_unread), 0), at(step * 400ms))
    expect place.divider == row.map(index => above("{numbers[index]}", index * 100))
  }
}
