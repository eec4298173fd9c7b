// Times the tracker on threads of a thousand to a million messages.
import reading { Extent, Item, Layout, Section, Tracker, Window }

// Ten minutes of reading at 60 frames a second.
const frames = 36_000

fn thread(size: Size) -> Layout {
  sections = List.filled_by(size / 10, row => {
    Section { id: "section-{row}", extent: Extent(row * 1000, row * 1000 + 1000) }
  })

  items = List.filled_by(size, row => {
    Item { id: "message-{row}", extent: Extent(row * 100, row * 100 + 100) }
  })

  Layout(size * 100, sections, items)
}

fn main() {
  for size in [1000, 100_000, 1_000_000] {
    start = Clock.monotonic()
    var tracker = Tracker(thread(size), Window { height: 1000, is_focused: true }, start)
    ready = Clock.monotonic()
    var seen = 0, slowest = 0s
    for frame in 0..frames {
      before = Clock.monotonic()
      seen += tracker.update(:scrolled(frame * 2), start + frame * 16_667us).newly_seen.size
      slowest = max(slowest, Clock.monotonic() - before)
    }

    mean = (Clock.monotonic() - ready) / frames
    Console.print("{size} items, {seen} seen: layout {ready - start}")
    Console.print("    update {mean}, at worst {slowest}")
  }
}
