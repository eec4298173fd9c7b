// Times the tracker on threads of a thousand to a million messages.
import reading { Extent, Item, Layout, Options, Section, Tracker, Window }

// Ten minutes of reading at 60 frames a second.
const frames = 36_000

fn thread(size: Size) -> Layout {
  sections = List.filled_by(size / 10, row => {
    Section { id: "section-{row}", extent: Extent(row * 1000, row * 1000 + 1000) }
  })

  items = List.filled_by(size, row => {
    Item { id: "message-{row}", extent: Extent(row * 100, row * 100 + 100) }
  })

  Layout(size * 100, sections, items)
}

fn posts(size: Size) -> Layout {
  items = List.filled_by(size, row => {
    Item { id: "post-{row}", extent: Extent(row * 400_000, (row + 1) * 400_000) }
  })

  Layout(size * 400_000, items: items)
}

fn time(action: fn()) -> Duration {
  start = Clock.monotonic()
  action()
  Clock.monotonic() - start
}

// Every post has the most parts that an item can.
fn read_posts(size: Size) {
  start = Clock.monotonic()
  window = Window { height: 1000, is_focused: true }
  var tracker = Tracker(posts(size), window, start, Options { part_height: 400 })
  scrolling = time(() => {
    for frame in 0..frames {
      _ = tracker.update(:scrolled(frame * 12), start + frame * 16_667us)
    }
  })

  layout = posts(size)
  before = Clock.monotonic()
  _ = tracker.update(:laid_out(layout, 0), start)
  Console.print(
    "{size} posts: new layout {Clock.monotonic() - before}, update {scrolling / frames}"
  )
  for (name, cover) in [("uncovered", Extent(0, 0)), ("behind a dialog", Extent(40, 960))] {
    _ = tracker.update(:covered([cover]), start)
    var target = 0
    asking = time(() => {
      target = tracker.continue_target() else panic("most posts are unread")
    })

    Console.print("    continue at {target}, {name}: {asking}")
  }
}

fn main() {
  for size in [1000, 100_000, 1_000_000] {
    start = Clock.monotonic()
    var tracker = Tracker(thread(size), Window { height: 1000, is_focused: true }, start)
    ready = Clock.monotonic()
    var seen = 0, slowest = 0s
    for frame in 0..frames {
      before = Clock.monotonic()
      seen += tracker.update(:scrolled(frame * 2), start + frame * 16_667us).newly_seen.size
      slowest = max(slowest, Clock.monotonic() - before)
    }

    mean = (Clock.monotonic() - ready) / frames
    Console.print("{size} items, {seen} seen: layout {ready - start}")
    Console.print("    update {mean}, at worst {slowest}")

    // This item has been seen, so it goes back in ahead of nearly all the unread ones.
    editing = time(() => { _ = tracker.update(:edited("message-10"), start) })
    Console.print("    edit {editing}")
    read_posts(size)
  }
}
