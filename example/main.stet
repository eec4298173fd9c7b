import reading { Extent, Item, Layout, Section, Tracker, Window }

fn main() {
  sections = [
    Section { id: "question", extent: Extent(0, 980) },
    Section { id: "thanks", extent: Extent(980, 1000) },
  ]

  items = [
    Item { id: "m1", extent: Extent(0, 200), is_read: true },
    Item { id: "m2", extent: Extent(200, 500) },
    Item { id: "m3", extent: Extent(500, 1000) },
  ]

  now = Clock.monotonic()
  window = Window { height: 400, is_focused: true }
  var tracker = Tracker(Layout(1000, sections, items), window, now)

  // After a second at the top, this prints "m2 seen, 1 below".
  var place = tracker.update(:tick, now + 1s)
  Console.print("{place.newly_seen.join(" ")} seen, {place.unread.below} below")

  // At the end, "thanks" is highlighted, and the divider is still above "m2".
  place = tracker.update(:scrolled(600), now + 2s)
  Console.print(place.highlighted else "no section")
  Console.print(place.divider?.item_id else "no divider")
}
