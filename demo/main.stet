// Plays one reader's visit to a message thread, and prints what an app would draw.
import reading { Event, Extent, Item, Layout, Place, Section, Tracker, Window }

// Thirty messages that are 100 pixels tall, under day headings. The first two have been read.
fn thread() -> Layout {
  days = [
    Section { id: "Monday", extent: Extent(0, 1000) },
    Section {
      id: "Tuesday",
      extent: Extent(1000, 2900),
      children: [
        Section { id: "Morning", extent: Extent(1000, 2700) },
        Section { id: "Evening", extent: Extent(2700, 2900) },
      ],
    },
    Section { id: "Today", extent: Extent(2900, 3000) },
  ]

  messages = List.filled_by(30, row => {
    Item { id: "m{row + 1}", extent: Extent(row * 100, row * 100 + 100), is_read: row < 2 }
  })

  Layout(3000, days, messages)
}

fn draw(caption: Str, place: Place) {
  Console.print(if place.is_flying { "{caption} (flying past)" } else { caption })
  entry = place.path.join(" > ").pad_end(17)
  counts = "{place.unread.above} unread above, {place.unread.below} below".pad_end(25)
  divider = if place.divider is some(line) { "divider above {line.item_id}" } else { "no divider" }
  Console.print("    {entry} | {counts} | {divider}")

  // An app saves these after every update, since it won't be told of them again.
  if not place.newly_seen.is_empty() { Console.print("    seen: {place.newly_seen.join(" ")}") }
}

// An app passes the clock's time with each event. The demo makes its times up, so as not to wait.
type Player { tracker: Tracker, now: MonotonicTime }

fn Player.after(edit self, pause: Duration, take event: Event, caption: Str) {
  @now += pause
  draw(caption, @tracker.update(event, @now))
}

fn main() {
  now = Clock.monotonic()
  window = Window { height: 400, is_focused: true, covers: [Extent(0, 40)] }
  var player = Player { tracker: Tracker(thread(), window, now), now }

  player.after(0s, :tick, "Opens the thread")
  player.after(1s, :tick, "Reads for a second")
  player.after(0s, :scrolled(100), "Scrolls a little")
  player.after(200ms, :blurred, "Goes to another window")
  player.after(10m, :focused, "Comes back ten minutes later")
  player.after(800ms, :clicked("Evening"), "Reads on, and clicks Evening")

  target = player.tracker.scroll_target("Evening") else panic("the thread has that section")
  player.after(100ms, :scrolled(target / 2), "The jump passes Morning")
  player.after(100ms, :scrolled(target), "The jump lands")
  player.after(2s, :scrolled(2500), "Reads, and scrolls up")
  player.after(500ms, :scrolled(2600), "Scrolls to the very end")
  player.after(0s, :new_visit, "Begins a new visit")
}
