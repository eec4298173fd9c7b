import reading {
  Divider, Extent, Item, Layout, Length, Options, Place, Position, Section, Tracker, Window,
}

// The tests count time from an arbitrary start.
pub fn at(elapsed: Duration) -> MonotonicTime { MonotonicTime.distant_past() + 24h + elapsed }

pub fn item(id: Str, top: Int, bottom: Int, is_read: Bool = false) -> Item {
  Item { id, extent: Extent(top, bottom), is_read }
}

// An item of a column, before it has a position.
pub data Slot { id: Text, height: Int = 100, is_read: Bool = false }

// Stacks the items one below another.
pub fn column(slots: [Slot], top: Int = 0) -> List<Item> {
  var items = List<Item>(), position = top
  for slot in slots {
    items.push(item(slot.id, position, position + slot.height, slot.is_read))
    position += slot.height
  }

  items
}

pub fn document(take items: List<Item>, sections: [Section] = []) -> Layout {
  Layout(10_000, sections, items)
}

// A document with one item, "p".
pub fn post(top: Int, bottom: Int, is_read: Bool = false) -> Layout {
  document([item("p", top, bottom, is_read)])
}

// A column with these numbers for ids, and nothing below it. Those before first_unread are read.
pub fn thread(numbers: [Int], first_unread: Int = 0) -> Layout {
  slots = numbers.map(number => Slot { id: "{number}", is_read: number < first_unread })
  Layout(slots.sum(slot => slot.height), items: column(slots))
}

// A document with a column of these letters. Only a, b and r are read, and z has no height.
pub fn letters(ids: Str) -> Layout {
  slots = ids.char_list().map(id => {
    Slot { id: "{id}", height: if id == 'z' { 0 } else { 100 }, is_read: id is 'a' | 'b' | 'r' }
  })

  document(column(slots))
}

pub fn up_to(count: Size) -> List<Int> { List.filled_by(count, number => number) }

pub const in_parts = Options { part_height: 400 }

// Starts tracking at time 0. By default, the window has room for four of a thread's messages.
pub fn open(
  take layout: Layout,
  options: Options = Options {},
  height: Length = 400,
  covers: [Extent] = [],
  is_focused: Bool = true,
  scroll: Position = 0,
) -> Tracker {
  Tracker(layout, Window { height, is_focused, scroll, covers }, at(0s), options)
}

pub fn counts(place: Place) -> (Int, Int, Int) {
  (place.unread.above, place.unread.in_view, place.unread.below)
}

pub fn above(item_id: Str, position: Int) -> Divider { Divider { item_id, position } }

pub fn manual() -> Layout {
  Layout(3000, [
    Section { id: "intro", extent: Extent(0, 1000) },
    Section {
      id: "usage",
      extent: Extent(1000, 2900),
      children: [Section { id: "install", extent: Extent(1200, 2900) }],
    },
    Section { id: "thanks", extent: Extent(2900, 2980) },
    Section { id: "license", extent: Extent(2980, 3000) },
  ])
}

// What a progress bar would say of "p".
pub fn bar(tracker: Tracker) -> Text? {
  tracker.progress("p").map(progress => "{progress.finished} of {progress.total}")
}
