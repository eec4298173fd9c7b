import reading {
  Divider, Extent, Item, Layout, Options, PartHeight, Place, Section, Tracker, Window,
}

// The tests count time from an arbitrary start.
pub fn at(elapsed: Duration) -> MonotonicTime { MonotonicTime.distant_past() + 24h + elapsed }

// Messages that are 100 tall, with these numbers for ids. Those below first_unread have been read.
pub fn thread(numbers: [Int], first_unread: Int = 0) -> Layout {
  var items = List<Item>()
  for row, number in numbers {
    extent = Extent(row * 100, row * 100 + 100)
    items.push(Item { id: "{number}", extent, is_read: number < first_unread })
  }

  Layout(numbers.size * 100, items: items)
}

pub fn up_to(count: Size) -> List<Int> { List.filled_by(count, number => number) }

// A focused window at the top of the layout, with room for four messages.
pub fn open(take layout: Layout, options: Options = Options {}) -> Tracker {
  Tracker(layout, Window { height: 400, is_focused: true }, at(0s), options)
}

pub fn counts(place: Place) -> (Int, Int, Int) {
  (place.unread.above, place.unread.in_view, place.unread.below)
}

pub fn above(item_id: Str, position: Int) -> Divider { Divider { item_id, position } }

pub fn manual() -> Layout {
  Layout(3000, [
    Section { id: "intro", extent: Extent(0, 1000) },
    Section {
      id: "usage",
      extent: Extent(1000, 2900),
      children: [Section { id: "install", extent: Extent(1200, 2900) }],
    },
    Section { id: "thanks", extent: Extent(2900, 2980) },
    Section { id: "license", extent: Extent(2980, 3000) },
  ])
}

// A document that's 10,000 long, with one item, "p".
pub fn post(top: Int, bottom: Int, is_read: Bool = false) -> Layout {
  Layout(10_000, items: [Item { id: "p", extent: Extent(top, bottom), is_read }])
}

// A focused window at the top of the layout, which is 800 tall.
pub fn open_in_parts(
  take layout: Layout,
  header: Int = 0,
  part_height: PartHeight? = 400,
) -> Tracker {
  window = Window { height: 800, is_focused: true, covers: [Extent(0, header)] }
  Tracker(layout, window, at(0s), Options { part_height })
}

// What a progress bar would say of "p".
pub fn bar(tracker: Tracker) -> Text? {
  tracker.progress("p").map(progress => "{progress.finished} of {progress.total}")
}
