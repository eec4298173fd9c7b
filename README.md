# reading

A Stet package that follows a reader's place in a long document or a message thread. You tell it
where things are, and report scrolling, covers, focus and the time. It tells you which contents
entry to highlight, which items have really been seen, how many are unread above and below, and
where the unread divider goes. It reads no clock and draws nothing.

## Using it

Add it to your program with `stet add PATH/TO/THIS/FOLDER ui/reading`.

```stet
import ui/reading { Extent, Item, Layout, Section, Tracker, Window }

fn main() {
  sections = [
    Section { id: "question", extent: Extent(0, 980) },
    Section { id: "thanks", extent: Extent(980, 1000) },
  ]

  items = [
    Item { id: "m1", extent: Extent(0, 200), is_read: true },
    Item { id: "m2", extent: Extent(200, 500) },
    Item { id: "m3", extent: Extent(500, 1000) },
  ]

  now = Clock.monotonic()
  window = Window { height: 400, is_focused: true }
  var tracker = Tracker(Layout(1000, sections, items), window, now)

  var place = tracker.update(:tick, now + 1s)
  Console.print("{place.newly_seen.join(" ")} seen, {place.unread.below} below")  // m2 seen, 1 below

  place = tracker.update(:scrolled(600), now + 2s)
  Console.print(place.highlighted else "no section")  // thanks
  Console.print(place.divider?.item_id else "no divider")  // m2
}
```

Positions are whole numbers in any unit, such as pixels or rows. Sections nest by `children`.
`Layout` fails if an id is repeated, a list isn't in order from the top, or something starts past
the end. [demo/main.stet](demo/main.stet) plays a longer visit, and [reading.stet](reading.stet)
describes every field.

| Pass to `update` | When |
|-|-|
| `:scrolled(position)`, `:resized(height)` | The window moves or changes size. |
| `:covered(extents)` | A header, keyboard or dialog comes or goes. Measure from the window's top. |
| `:focused`, `:blurred` | Focus changes. Also report `:blurred` before the device sleeps. |
| `:laid_out(layout, position)` | Items arrive, move, go or are read elsewhere. This isn't scrolling. |
| `:clicked(id)` | A contents entry is clicked. Then scroll to `tracker.scroll_target(id)`. |
| `:interrupted` | The reader uses the wheel, a touch or a key, which ends a jump at once. |
| `:new_visit` | The reader comes back, and the divider should move on. |
| `:tick` | The last Place's `wake_at` has come. There's no need to poll. |

Every update returns a Place. Save its `newly_seen` each time, since you won't be told again. A list
that only draws the rows on screen should still lay out all its items, with estimated extents.

## How it decides

The numbers are the defaults, and `Options` changes them.

- **A heading is current** once it reaches a line a quarter of the way down the uncovered window.
  The line slides to the edges near the document's ends, so that short sections there get a turn.
- **An item is visible** if half of it shows, or if it fills 30% of the window. It's **seen** after
  a second of that in all, while the window has focus and the reader isn't flying past.
- **Flying past** is scrolling faster than a window a second, for more than a wheel's notch. It ends
  within 250 ms of the scrolling.
- **A jump lasts** until the window has been still for 250 ms at its target, or a second elsewhere.
  If its section is then in view, the entry stays highlighted until the next scroll.
- **The divider** goes above the first item that's found unread in a visit.

## What's proved

For every layout, option, event and time, in a call of `update` that returns:

- No item is reported twice, or before it has had enough visible time. An unread item that has had
  its time is reported in the update that gives it that time.
- A visible item gains exactly the time that was spent focused and not flying, and no other item
  gains any. Judging what's visible, and when the reader is flying, is only tested.
- The last section is highlighted at its `scroll_target`, however short it is, unless a clicked
  entry has the highlight. This leaves out a document that doesn't scroll, a window with no height,
  and a heading that's behind a header even at the very top.
- A clicked entry is highlighted until its jump has rested, unless the reader interrupts or clicks
  another, or its section is removed.
- The divider starts above the first unread item, and is above that item for the whole visit,
  whenever the layout has it. Where it goes if the item is deleted is only tested.
- Each unread item is counted exactly once. Judging which side of the window it's on is only tested.

The rest is only tested: building a layout, taking in new layouts, sizes and covers, choosing among
the other headings, and `wake_at`. Generated visits are compared with a model that looks at every
pixel in every millisecond. Some indexes and sums are checked at run time.

## Speed

In [bench/main.stet](bench/main.stet), an update takes about 1 µs with a thousand items. With a
million it takes 20 µs, and about 2 ms at worst. A new layout takes time in proportion to its size:
0.2 ms and 0.3 s for those two. A tracker remembers the id of every item that has been visible.
