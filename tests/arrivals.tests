import reading { Divider, Extent, Item, Layout, Tracker }
import ./helpers { Slot, above, at, column, counts, document, letters, open }

fn load(edit tracker: Tracker, ids: Str) -> Divider? {
  tracker.update(:laid_out(letters(ids), 0), at(0s)).divider
}

test "an arrival takes a hidden divider, until the divider's own item returns" {
  var tracker = open(letters("abc"), is_focused: false)
  expect load(edit tracker, "ab") is none
  expect load(edit tracker, "abde") == above("d", 200)
  expect load(edit tracker, "abdef") == above("d", 200)
  expect load(edit tracker, "abcdef") == above("c", 200)
}

test "older history and a reload in pages don't take it" {
  var tracker = open(letters("abc"), is_focused: false)
  for ids in ["ab", "hab", "", "h", "hab"] { expect load(edit tracker, ids) is none }
  expect load(edit tracker, "habd") == above("d", 300)
}

test "an arrival may come with the deletion, and needs no item above it" {
  var tracker = open(letters("c"), is_focused: false)
  expect load(edit tracker, "d") == above("d", 0)
}

test "a new item between two known ones isn't an arrival" {
  var tracker = open(letters("abc"), is_focused: false)
  expect load(edit tracker, "ahbd") == above("d", 300)
}

test "an arrival that's read or has no height is passed over" {
  var tracker = open(letters("abc"), is_focused: false)
  if each(true, false) { expect load(edit tracker, "abrz") is none }
  expect load(edit tracker, "abrzd") == above("d", 300)
}

test "so is one that was seen in an earlier visit" {
  var tracker = open(letters("d"), is_focused: false)
  _ = tracker.update(:focused, at(0s))
  expect tracker.update(:blurred, at(1s)).newly_seen == ["d"]
  _ = load(edit tracker, "abc")
  expect tracker.update(:new_visit, at(1s)).divider == above("c", 200)
  expect load(edit tracker, "abde") == above("e", 300)
}

test "a borrowed divider moves on when its arrival is deleted, and goes back when that returns" {
  var tracker = open(letters("abc"), is_focused: false)
  expect load(edit tracker, "abde") == above("d", 200)
  expect load(edit tracker, "abe") == above("e", 200)
  expect load(edit tracker, "abf") == above("f", 200)
  expect load(edit tracker, "abdef") == above("d", 200)
}

test "an arrival doesn't take the divider from an item that stays or returns, even a read one" {
  var tracker = open(letters("abcr"), is_focused: false)
  if each(true, false) { expect load(edit tracker, "ab") is none }
  expect load(edit tracker, "abrd") == above("r", 200)
}

test "an item that left before the visit had a divider isn't an arrival" {
  var tracker = open(letters("ab"), is_focused: false)
  expect load(edit tracker, "a") is none
  expect load(edit tracker, "ac") == above("c", 100)
  unread_again = Layout(80, items: [Item { id: "b", extent: Extent(0, 80) }])
  expect tracker.update(:laid_out(unread_again, 0), at(0s)).divider is none
}

test "an item that arrives with no height is no longer an arrival once it has some" {
  var tracker = open(letters("abc"), height: 800, is_focused: false)
  var place = tracker.update(:laid_out(letters("abz"), 0), at(0s))
  expect place.divider is none and counts(place) == (0, 0, 0)

  grown = column(["a", "b", "z", "d"].map(id => Slot { id, is_read: id is "a" | "b" }))
  place = tracker.update(:laid_out(document(grown[..3]), 0), at(0s))
  expect place.divider is none and counts(place) == (0, 1, 0)
  place = tracker.update(:laid_out(document(grown), 0), at(0s))
  expect place.divider == above("d", 300) and counts(place) == (0, 2, 0)
  expect tracker.update(:new_visit, at(0s)).divider == above("z", 200)
}

test "an item that only an earlier visit had is an arrival" {
  var tracker = open(letters("abcd"), is_focused: false)
  _ = load(edit tracker, "abc")
  _ = tracker.update(:new_visit, at(0s))
  expect load(edit tracker, "abed") == above("e", 200)
}

test "old history only borrows the divider, until an item from below it is back" {
  var tracker = open(letters("abcd"), is_focused: false)
  expect load(edit tracker, "abd") == above("d", 200)
  expect load(edit tracker, "h") == above("h", 0)
  expect load(edit tracker, "hab") == above("h", 0)
  expect load(edit tracker, "habd") == above("d", 300)
  expect load(edit tracker, "abd") == above("d", 200)
  expect load(edit tracker, "ab") is none
}

// Begins a visit with the first of these layouts, and says where the divider is in the last.
fn divider_after(layouts: Str) -> Text? {
  (first, rest) = layouts.cut(' ')
  var tracker = open(letters(first), is_focused: false), divider: Divider? = none
  for ids in (try rest).words() { divider = load(edit tracker, ids) }
  divider?.item_id
}

test "it can't take the divider again once it has given it back" {
  expect divider_after("abcd h abcd abd habd") == "d"
}

test "it gives the divider back to an earlier arrival too" {
  expect divider_after("abc ab abd h habd") == "d"
}

test "it gives it back in a thread with nothing read" { expect divider_after("cd d h hd") == "d" }

test "it gives it back to an item that only came below the divider after the loan" {
  expect divider_after("abcd h abcde abe habe") == "e"
}

test "an arrival that was away when the divider went back can still stand in" {
  expect divider_after("abcd h abcd hab") == "h"
  expect divider_after("abcd h abcd x xh") == "h"
}

test "an arrival that was listed above the divider when it went back can't" {
  expect divider_after("abcd h habd hab") is none
}

test "an arrival keeps the divider from newer messages, until one from below it is back" {
  expect divider_after("abc ab h hab habd") == "h"
  expect divider_after("abc ab h hab habd abd") == "a"
}

// Which of the letters a to f a layout has.
type Page = [Bool; 6]

test "however a thread is reloaded, arrivals don't move a divider that's showing" (
  pages: List<Page>,
) {
  var tracker = open(letters("abc"), is_focused: false)
  for page in pages {
    var ids = ""
    for index, id in "abcdef".char_list() {
      if page[index] { ids.push_char(id) }
    }

    var busier = copy tracker
    divider = load(edit tracker, ids)
    expect load(edit busier, "{ids}xy") == (divider else above("x", ids.size * 100))
  }
}

type Message = Int where 0 <= it <= 5

// These messages in this order, without repeats. Only those in `unread` haven't been read.
fn listing(messages: [Message], unread: [Message]) -> Layout {
  items = Set.of(messages).keys().map(number => {
    Item { id: "{number}", extent: Extent(0, 80), is_read: not unread.has(number) }
  })

  Layout(80, items: items)
}

// Few messages, so that a layout often has none from below the divider.
type Listed = List<Message> where it.size <= 4

// In the twin's visit, whatever is new after the earlier layouts is marked as read, and so can't
// take the divider.
test "no arrival moves a divider that would otherwise be showing, then or in any later layout" (
  first: Listed,
  earlier: List<Listed>,
  later: List<Listed>,
) {
  all: List<Message> = [0, 1, 2, 3, 4, 5]
  var tracker = open(listing(first, all), height: 800, is_focused: false)
  for messages in earlier {
    _ = tracker.update(:laid_out(listing(messages, all), 0), at(0s))
  }

  known = first + earlier.flat_map(messages => messages)

  // A visit that has yet to have a divider has none to lend.
  if known.is_empty() { return }
  var twin = copy tracker
  for messages in later {
    divider = tracker.update(:laid_out(listing(messages, all), 0), at(0s)).divider
    otherwise = twin.update(:laid_out(listing(messages, known), 0), at(0s)).divider
    expect otherwise is none or divider == otherwise
  }
}
