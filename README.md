# reading

A Stet package that follows a reader's place in a long document or a message thread. You tell it
where things are, and report scrolling, covers, focus and the time. It tells you which contents
entry to highlight, which items have really been seen, how many are unread above and below, and
where the unread divider goes. It can also say how far the reader is through a long item, and where
to continue reading. It reads no clock and draws nothing.

## Using it

Add it to your program with `stet add PATH/TO/THIS/FOLDER ui/reading`.

```stet
import ui/reading { Extent, Item, Layout, Section, Tracker, Window }

fn main() {
  sections = [
    Section { id: "question", extent: Extent(0, 980) },
    Section { id: "thanks", extent: Extent(980, 1000) },
  ]

  items = [
    Item { id: "m1", extent: Extent(0, 200), is_read: true },
    Item { id: "m2", extent: Extent(200, 500) },
    Item { id: "m3", extent: Extent(500, 1000) },
  ]

  now = Clock.monotonic()
  window = Window { height: 400, is_focused: true }
  var tracker = Tracker(Layout(1000, sections, items), window, now)

  var place = tracker.update(:tick, now + 1s)
  Console.print("{place.newly_seen.join(" ")} seen, {place.unread.below} below")  // m2 seen, 1 below

  place = tracker.update(:scrolled(600), now + 2s)
  Console.print(place.highlighted else "no section")  // thanks
  Console.print(place.divider?.item_id else "no divider")  // m2
}
```

Positions are whole numbers in any unit, such as pixels or rows. Sections nest by `children`.
`Layout` fails if an id is repeated, a list isn't in order from the top, or something starts past
the end. [demo/main.stet](demo/main.stet) plays a longer visit, and [reading.stet](reading.stet)
describes every field.

| Pass to `update` | When |
|-|-|
| `:scrolled(position)`, `:resized(height)` | The window moves or changes size. |
| `:covered(extents)` | A header, keyboard or dialog comes or goes. Measure from the window's top. |
| `:focused`, `:blurred` | Focus changes. Also report `:blurred` before the device sleeps. |
| `:laid_out(layout, position)` | Items arrive, move, go or are read elsewhere. This isn't scrolling. |
| `:edited(id)` | An item is edited. Report the edit's new layout first, and then the edit. |
| `:clicked(id)` | A contents entry is clicked. Then scroll to `tracker.scroll_target(id)`. |
| `:interrupted` | The reader uses the wheel, the scrollbar, a touch or a key, which ends a jump. |
| `:new_visit` | The reader comes back, and the divider should move on. |
| `:tick` | You need the first Place, or the last one's `wake_at` has come. There's no need to poll. |

Every update returns a Place. Save its `newly_seen` each time, since you won't be told again, even
if the item is edited and reread. A list that only draws the rows on screen should still lay out all
its items, with estimated extents.
If the reader scrolls as the layout changes, report `:scrolled` first, or it won't count as flying.
When they come back, report any new layout before `:new_visit`, which fixes the divider's place.
A menu that hangs from the header counts as header, so report it closed before you ask for a scroll
target.

To have long items read through, pass `Options { part_height: 400 }` to `Tracker`. You can ask these
at any time. Asking changes nothing, and a scroll to either target is reported like any other.

| Ask | For | It's none when |
|-|-|-|
| `tracker.progress(id)` | A progress bar: `finished` parts, of a `total`. | The layout lacks the id. |
| `tracker.continue_target()` | Where a "continue reading" button scrolls to. | Nothing is unread. |
| `tracker.divider_target()` | Where to scroll for the unread divider. | There's no divider. |

Pad the document so that its ends can be scrolled clear of any header and footer. A part that can
never show keeps its whole item unread. A header that floats more than a twentieth of the window's
height below its top has to be reported from the top, or the scroll targets put things behind it.

Lay out a folded item with no height, which keeps its progress, and leaves it out of the counts until
it's unfolded. If you give it the height of its title, that looks just like an item that has become
short, and it's reported as read through once the title has been read.

## How it decides

The numbers are the defaults, and `Options` changes them.

- **A floating header** is taken to reach the window's top, and every answer is as if it had been
  reported from 0. That's any cover that starts at most a twentieth of the window's present height
  down, and hides some of the window but no more than half. No option changes that.
- **A heading is current** once it reaches a line a quarter of the way down the uncovered window.
  The line slides to the edges near the document's ends, so that short sections there get a turn.
  It only goes behind a footer if the last heading can't be scrolled out from there.
- **An item is one part,** unless you set `part_height`. Then its number of parts is its height
  divided by that, rounded up, and 1000 at most. They're equally tall, to within one unit.
- **A part is visible** if half of it shows, or if it fills 30% of the uncovered rows. If over half
  of the window is covered, that's 30% of half its height. It's **finished** after a second of that
  in all, while the window has focus and the reader isn't flying past.
- **An item is visible** while any part is, and **seen** once they're all finished, in any order.
- **Until a part is finished,** an item has the number of parts that its present height gives. If a
  height above zero changes that number, the item is divided afresh, with no time in any part.
- **Progress survives a new layout.** Once a part is finished, the item keeps its parts, which move
  and stretch with it. Stretching is a guess, which misplaces progress when text is added at one
  end. It's then only divided afresh if its height would give it over three times as many parts, or
  is above zero and less than its number of parts.
- **Continue reading** goes to the first unfinished part of an unread item that would be visible at
  its own target, or to the first of all if none would be.
- **An item is unread** until it's seen or marked as read, except while it has no height.
- **While an item is marked as read,** its parts gain no time, and keep what they had. So it still
  has to be read if the mark is cleared. Its visible time grows, and all its parts show as finished.
- **An edit starts an item over.** It's divided afresh, with no time in any part, and keeps its
  visible time. Even if it was seen, it's unread until its parts are all finished again, though
  `has_seen` stays true. The layout still has its say, so clear `is_read` if the edit should show.
- **Flying past** is scrolling faster than a window a second, for more than a wheel's notch. It ends
  within 250 ms of the scrolling.
- **A jump lasts** until the window has been still for 250 ms at its target, or a second elsewhere.
  That wait starts again if the distance to the target changes. The entry then stays highlighted
  until the next scroll, for as long as its section is in view or the window is exactly at its
  target.
- **The divider** goes above the first item that's found unread in a visit. If that item and all
  below it are deleted, it goes above the first unread **arrival**: an item that's new to this visit,
  and listed after all those that aren't. So history that loads above known items doesn't take it.
- **An arrival only borrows the divider.** Whenever a layout has an item that was below the divider
  before that, the divider goes where it would be if the arrival had never taken it. Whatever is
  then listed above it counts as above it. Until then the arrival keeps it, even if it's old history
  that loaded with no known item beside it. If it's unloaded, the next item stands in, read or not.

## What's proved

These hold for every layout, option, event and time, with the limits that follow the list. `Layout`
and `update` always finish and never panic, short of running out of memory. `update` first counts
the time since the last update, by the window, covers, focus and layout that you had reported, and
then applies its event.

- **Seen.** A tracker never reports an item twice, or before all its parts are finished. It reports
  an unread item in the update that finishes the last of them.
- **Visible.** A part gains exactly the time that was spent focused and not flying, if enough of its
  rows are in the window and under no cover, and so does its item. If the item is marked as read,
  it gains that time and its parts don't. Nothing else gains any. An item that's all covered or off
  screen isn't reported, whatever the options. By default, a part that fills all the uncovered rows
  is visible, if there are any and they're at least 15% of the window.
- **Parts** are numbered and placed as above, and each has at least one row. They keep their number
  and their times until an edit or a new height divides their item afresh. An item with no finished
  part has the number that its present height gives. A new height leaves the item's visible time
  alone, and a seen item stays seen. With no part height, an item gains time and is reported by its
  whole extent.
- **An edit** starts its item over as above, if the layout has it. From then on, none of its parts
  counts any earlier time, and even a seen item has to be read through again. The edit changes no
  other item's progress, or whether it's unread. It doesn't affect flying or a jump, and only places
  the divider in a visit that has had none.
- **Progress** is the number of finished parts. It's all of them for an item that isn't unread.
- **Continue reading** gives the target described above, and has no answer only when nothing is
  unread. If any unfinished part of an unread item would be visible at its target, then scrolling to
  the answer in a focused window, and waiting for `settle_after` plus `seen_after`, finishes such a
  part. If none would be, the button can be stuck, even where scrolling by hand would show a part.
- **Flying.** Only scrolling causes it, and it ends within `settle_after`. Scrolling that gets more
  than that ahead of the reading speed is flying, however it's split into events (to within 1 µs
  each). Scrolling within that speed never starts it, if each step is small: by default, a quarter
  of the window at most. A reader who's flying gains no time while they keep to that speed or more,
  if no pause is longer than the flying had left to run at the start.
- **The highlight.** Without a click, it's on the last section whose heading has reached the reading
  line, and that hasn't scrolled away. Failing that, it's on the next one, if that's in view. So some
  of the highlighted section is in view, if every heading can be scrolled above the footer. The path
  has every section that holds the highlighted one, as you nested them.
- **The reading line** is at the top of the uncovered window at the document's start, and at the
  bottom once you've scrolled to its end. It rests at `line_percent` while there's a screenful to
  scroll both ways. The rest of its course is only tested.
- **Reaching a section.** The last one is highlighted at its `scroll_target`, however short it is,
  unless a clicked entry has the highlight. Any other is highlighted at some scroll position, if 2
  units of it come before the next heading. In a document with less than a screenful to scroll, it
  needs 1 + the window's height ÷ that distance, rounded up. Neither is promised if the document
  doesn't scroll, or the heading is behind a header even at the top.
- **Jumps.** A clicked entry is highlighted for as long as its jump lasts, unless the reader clicks
  another or its section is removed. Once the jump has ended or been interrupted, the entry keeps
  the highlight just until there's a scroll, or its section is out of view with the window off its
  target.
- **The divider** starts above the first unread item, and is above that item for the whole visit,
  whenever the layout has it. Its target is that of a section that starts at its position.
- **While the divider's item is absent,** an item from below the divider stands in, though which of
  them is only tested. If the layout has none, the first unread arrival borrows it, and with no such
  arrival the divider is hidden. A stand-in keeps the divider until it's deleted too, or an item
  that was below the divider comes back. Each such item is below the divider again on its return,
  unless it was below a borrowed one, and the layout has an item with an earlier right to it.
- **An arrival that borrows the divider** never changes where it is in a later layout that has an
  item with an earlier right to it. That's an item that would be below the divider if neither this
  arrival nor any later one had taken it.
- **Counts.** Each unread item is counted exactly once, and no other is. It's above or below if it's
  above or below every uncovered row. Otherwise it's in view, even if a dialog hides it.
- **A floating header** covers every row from the window's top in all these rules, and other covers
  are taken as you reported them.
- **A window that's all covered** is taken to run from the first to the last row that would be open
  without the covers that hide over half of it. If none would be, it's the whole window. Scroll
  targets and the reading line go by that.
- **`wake_at`** is the first time at which waiting would finish a part of an unread item, or end
  flying or a jump.

The limits:

- An edit only counts from the time that you give `:edited`. If its layout has an earlier time, an
  unread item that was all but finished can be reported in between. Give both the same time.
- Whether something is above, in view or below is only tested for a section with no height, and in a
  window that's all covered. The counts, the highlight and a clicked entry's hold all depend on it.
- A window with no height is left out of the rules on scrolling speed, on reaching a section, and on
  the highlighted section being in view.
- The rules on flying, jumps and `wake_at` stop at the end of the clock, 18,000 years on.

The rest is only tested: the options' defaults, the order of `newly_seen`, and which layouts are
refused. The ranges of positions, extents and options are checked at run time, where you make
them. The claims on whole runs of updates are in [proved.stet](proved.stet), and the one on
borrowing the divider is in [src/proofs/loans.stet](src/proofs/loans.stet).

Generated visits, each with its own options, window and nested sections, are compared with a model
that looks at every pixel in every millisecond. That covers progress, the scroll targets and all of a
Place but `wake_at`, which is compared with polling.

## Speed

In [bench/main.stet](bench/main.stet), an update takes about 1 µs with a thousand items. With a
million it takes 20 µs, and about 2 ms at worst. A new layout takes time in proportion to its size:
0.2 ms and 0.3 s for those two. An edit takes up to 0.3 ms with a million. A tracker remembers the
id of every item that has been visible, and for one visit, of every item that has left the layout.

An update only looks at the parts of items that are on screen, so a million posts of 1000 parts each
scroll as fast as short ones. Each part of an item that has been visible takes 8 bytes. Asking where
to continue takes about 5 µs, but goes through all the unread items if none would be visible, as
behind a dialog. That's 0.06 ms for a thousand, and about 40 ms for a million.

Two cases make each update go through a whole list. One item that runs beside a million others costs
7 ms, and being past the end of a million sections costs 3 ms.
