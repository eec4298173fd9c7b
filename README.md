# reading

This is a Stet package that follows a reader's place in a long document or a message thread. You
tell it where the sections and items are, and you report scrolling, focus, the time and whatever
covers the window. It tells you which contents entry to highlight, which items have really been
seen, how many are unread above and below, and where the unread divider goes. It can also say how
far the reader is through a long item, and where to continue reading. It reads no clock and draws
nothing.

## An example

A `Layout` describes the document. Its sections are the entries of a contents list, and its items
are the messages or paragraphs to be read. A `Tracker` takes each event, and returns a `Place` that
says what to draw.

```stet
import reading { Extent, Item, Layout, Section, Tracker, Window }

fn main() {
  sections = [
    Section { id: "question", extent: Extent(0, 980) },
    Section { id: "thanks", extent: Extent(980, 1000) },
  ]

  items = [
    Item { id: "m1", extent: Extent(0, 200), is_read: true },
    Item { id: "m2", extent: Extent(200, 500) },
    Item { id: "m3", extent: Extent(500, 1000) },
  ]

  now = Clock.monotonic()
  window = Window { height: 400, is_focused: true }
  var tracker = Tracker(Layout(1000, sections, items), window, now)

  // After a second at the top, this prints "m2 seen, 1 below".
  var place = tracker.update(:tick, now + 1s)
  Console.print("{place.newly_seen.join(" ")} seen, {place.unread.below} below")

  // At the end, "thanks" is highlighted, and the divider is still above "m2".
  place = tracker.update(:scrolled(600), now + 2s)
  Console.print(place.highlighted else "no section")
  Console.print(place.divider?.item_id else "no divider")
}
```

Run these commands from this folder.

| Command | What it does |
|-|-|
| `stet run example/main.stet` | It runs the example above. |
| `stet run demo/main.stet` | It plays a longer visit, and prints what an app would draw. |
| `stet doc reading.stet` | It lists every type, field and method that you can use. |
| `stet test --thorough` | It runs the tests. |
| `stet prove --thorough` | It checks the proofs, which takes a few minutes the first time. |

## Using it in your program

Add the package with `stet add PATH/TO/THIS/FOLDER ui/reading`, and write `import ui/reading` where
the example has `import reading`.

### Describe the document

Positions are whole numbers in any unit, such as pixels or rows. Sections nest by `children`.
`Layout` fails if an id is repeated, a list isn't in order from the top, or something starts past
the end. The ranges of positions, extents and options are checked at run time, where you make them.

- Set `is_read` to mark an item that was read earlier or elsewhere.
- Lay out all the items of a list, even if it only draws those on screen. Estimate the others'
  extents.
- Pad the document so that its ends can be scrolled clear of any header and footer. A part of an
  item that can never show keeps the whole item unread.
- Lay out a folded item with no height. That keeps its progress, and leaves it out of the counts
  until it's unfolded. If you give it the height of its title, it looks just like an item that has
  become short, and it's reported as seen once the title has been read.
- To have long items read all the way through, pass `Options { part_height: 400 }` to `Tracker`.

### Report what happens

| Pass to `update` | When |
|-|-|
| `:scrolled(position)`, `:resized(height)` | The window moves or changes size. |
| `:covered(extents)` | A header, keyboard or dialog comes or goes. List all that now covers the window, measured from its top. |
| `:focused`, `:blurred` | Focus changes. Also report `:blurred` before the device sleeps. |
| `:laid_out(layout, position)` | Items arrive, move, go or are read elsewhere. This isn't scrolling. If the reader scrolled too, report `:scrolled` first, or it won't count as flying past. |
| `:edited(id)` | An item is edited. Report its new layout first, and **give both events the same time**. Otherwise an unread item that was nearly finished can be reported as seen in between. Clear `is_read` in that layout if the edit should show as unread. |
| `:clicked(id)` | A contents entry is clicked. Then scroll to `tracker.scroll_target(id)`. |
| `:interrupted` | The reader uses the wheel, the scrollbar, a touch or a key. That ends the jump to a clicked entry. |
| `:new_visit` | The reader comes back, and the divider should move on. Report any new layout first, since this event fixes the divider's place. |
| `:tick` | You need the first Place, or the last one's `wake_at` has come. There's no need to poll. |

Save the Place's `newly_seen` after every update. You won't be told of those items again, even if
they're edited and reread.

If a header floats more than a twentieth of the window's height below its top, report it as starting
at the top, or the scroll targets will put things behind it. A menu or a dialog that touches the
header counts as header, so report it closed before you ask for a scroll target.

### Ask for progress and scroll targets

You can ask these at any time. The answers are as of the last update, and asking changes nothing. If
you scroll to a target, report that like any other scroll.

| Ask | What it gives | It's none when |
|-|-|-|
| `tracker.progress(id)` | An item's `finished` parts, of a `total`. | The layout lacks the id. |
| `tracker.continue_target()` | Where a "continue reading" button scrolls to. | Nothing is unread. |
| `tracker.divider_target()` | Where to scroll for the unread divider. | There's no divider. |

## How it decides

The numbers here are the defaults, and `Options` changes most of them. `update` first counts the
time since the last update, by the window, covers, focus and layout that you had reported. Then it
applies its event.

### Which items are seen

- **An item is one part,** unless you set `part_height`. Then its number of parts is its height
  divided by that, rounded up, and 1000 at most. They're equally tall, to within one unit.
- **A part is visible** if half of it shows, or if it fills 30% of the uncovered rows. If over half
  of the window is covered, that's 30% of half its height. An item is visible while any part is.
- **A part is finished** once it has been visible for a second in all. Time only counts while the
  window has focus and the reader isn't flying past.
- **Flying past** is scrolling faster than a window a second, for more than a wheel's notch. It ends
  within 250 ms of the scrolling, which is the option `settle_after`.
- **An item is seen** once all its parts are finished, in any order. It's **unread** until it's seen
  or marked as read, except while it has no height. An item that isn't unread shows all its parts as
  finished.
- **While an item is marked as read,** its visible time grows, but its parts just keep the time that
  they had. So it still has to be read if the mark is cleared.
- **A new height can divide an item afresh,** with no time in any part. Until one of its parts is
  finished, that happens whenever a height above zero gives it a different number of parts.
- **Once a part is finished,** the item keeps its parts, which move and stretch with it. Stretching
  is a guess, which misplaces progress when text is added at one end. The item is then only divided
  afresh if its height would give it over three times as many parts, or is above zero and less than
  its number of parts. No new height changes its visible time, or makes a seen item unread.
- **An edit starts an item over.** It's divided afresh, and keeps its visible time. Even if it was
  seen, it's unread until its parts are all finished again, though `has_seen` stays true.

### Which entry is highlighted

- **The reading line** is a quarter of the way down the uncovered window. It slides to the edges
  near the document's ends, so that short sections there get a turn. It only goes behind a footer if
  the last heading can't be scrolled out from there.
- **The highlight** is on the last section whose heading has reached that line, and that hasn't
  scrolled away. Failing that, as under a title, it's on the next section if that's in view, and
  otherwise on none. The Place's `path` has every section that holds the highlighted one.
- **A clicked entry** takes the highlight for its whole jump, unless the reader clicks another or
  its section is removed. The jump lasts until the window has been still for 250 ms at its target,
  or for a second elsewhere. That wait starts again if the distance to the target changes.
- **After the jump** has ended or been interrupted, the entry stays highlighted until the next
  scroll, for as long as its section is in view or the window is exactly at its target.

### Where the divider goes

- **The divider** goes above the first item that's found unread in a visit. It's above that item for
  the whole visit, whenever the layout has it.
- **If that item is deleted,** the divider moves to the next item that remains, read or not.
- **If all the items below it are gone too,** it's lent to the first unread *arrival*, and is hidden
  if there's none. An arrival is an item that's new to this visit, and is listed after all those
  that aren't. So old history that loads above known items doesn't take the divider, though history
  that loads with no known item beside it can.
- **The loan ends** when a layout has an item that was below the divider before the loan. The
  divider then goes where it would be if it had never been lent, and whatever is listed above it
  there counts as above it.

### The other answers

- **An unread item is counted** as above or below if it's above or below every uncovered row, as it
  is behind a header or a footer. Otherwise it's in view, even if a dialog hides it.
- **A scroll target** puts a section, the divider or a part just below any header, or as near to
  that as the document scrolls.
- **Continue reading** goes to the first unfinished part of an unread item that would be visible at
  its own target, or to the first of all if none would be.
- **`wake_at`** is the first time at which waiting would finish a part of an unread item, or end
  flying or a jump.
- **A floating header** is taken to reach the window's top, and every answer is as if it had been
  reported from 0. That's any cover that starts at most a twentieth of the window's present height
  down, and hides some of the window but no more than half. No option changes that.
- **If the whole window is covered,** nothing is visible. The highlight, the counts and the scroll
  targets then ignore any cover that hides over half of it, or every cover if nothing is left open.

## What's proved

These hold for every layout, option, event and time, within the limits that follow the list.

- `Layout` and `update` always finish and never panic, short of running out of memory.
- A tracker never reports an item twice, or before all its parts are finished. It reports an unread
  item in the update that first finishes them all.
- Items are divided, gain time and show progress exactly as described, and each part has at least
  one row. An item that's all covered or off screen gains no time and isn't reported, whatever the
  options. By default, a part that fills all the uncovered rows is visible, if there are any and
  they're at least 15% of the window.
- An edit starts its item over, if the layout has it, and no earlier time counts for its parts. It
  changes no other item's progress, or whether it's unread. It doesn't affect flying or a jump, and
  only places the divider in a visit that has had none.
- Only scrolling causes flying, which ends within `settle_after`. Scrolling that gets more than that
  ahead of the reading speed is flying, however it's split into events (to within 1 µs each).
  Scrolling within that speed never starts it, if each step is small: by default, a quarter of the
  window at most. A reader who's flying gains no time while they keep to that speed or more, if no
  pause is longer than the flying had left to run at the start.
- The highlight and its path follow their rules, before, during and after a jump. Without a click,
  some of the highlighted section is in view, if every heading can be scrolled above the footer.
- The reading line is at the top at the document's start, and at the bottom at its end. It rests at
  `line_percent` while there's a screenful to scroll both ways.
- The last section is highlighted at its `scroll_target`, however short it is, unless a clicked
  entry has the highlight. Any other section is highlighted at some scroll position, if 2 units of
  it come before the next heading. With less than a screenful to scroll, it needs 1 + the window's
  height ÷ that distance, rounded up.
- The divider starts at the first unread item, and is above that item whenever the layout has it.
  While that item is missing, the divider is above an item from below it, or else is lent or hidden
  as described. It then only moves if its new item is deleted too, or one from below it comes back.
- While the divider's first item is missing, an item that left from below the divider is below it
  again on its return. The exception is an item that was below it during a loan, in a layout that
  has an item from below it before that loan.
- A loan never changes where the divider is in a later layout, if that has an item that would be
  below the divider without this loan or any later one.
- Each unread item is counted exactly once, where it belongs, and no other item is counted.
- The scroll targets, `wake_at` and the treatment of covers are as described.
- If any unfinished part of an unread item would be visible at its target, then "continue reading"
  makes progress. Scrolling to its answer in a focused window, and waiting for `settle_after` plus
  `seen_after`, finishes such a part.

The proofs have these limits:

- If no unfinished part would be visible at its target, "continue reading" can be stuck, even where
  scrolling by hand would show one.
- Reaching a section isn't promised if the document doesn't scroll, or if its heading is behind a
  header even at the top.
- A window with no height is left out of the rules on scrolling speed, on reaching a section, and on
  the highlighted section being in view.
- The rules on flying, jumps and `wake_at` stop at the end of the clock, 18,000 years on.

## What's only tested

- Which of the items from below the divider takes it after a deletion is only tested.
- So is the reading line's course between its resting place and the window's edges.
- So is whether something is above, in view or below, for a section with no height and in a window
  that's all covered. The counts and the highlight depend on that, also after a jump.
- So are the options' defaults, the order of `newly_seen`, and which layouts are refused.

The tests also generate visits, each with its own options, window and nested sections, and compare
them with a slow model that looks at every pixel in every millisecond. That covers progress, the
scroll targets and all of a Place but `wake_at`, which is compared with polling.

## Speed

In [bench/main.stet](bench/main.stet), an update takes about 1 µs with a thousand items. With a
million it takes 10 µs, and about 1 ms at worst. A new layout takes time in proportion to its size:
0.2 ms and 0.3 s for those two. An edit takes about 0.4 ms with a million. A tracker remembers the
id of every item that has been visible, and for one visit, of every item that has left the layout.

An update only looks at the parts of items that are on screen, so a million posts of 1000 parts each
scroll as fast as short ones. Each part of an item that has been visible takes 8 bytes. Asking where
to continue takes about 5 µs, but goes through all the unread items if none would be visible, as
behind a dialog. That's 0.06 ms for a thousand, and about 40 ms for a million.

Three cases make each update go through a whole list. One item that runs beside a million others
costs 7 ms, being past the end of a million sections costs 3 ms, and a million collapsed items on
screen cost 15 ms.

## Where things are

| Path | What it has |
|-|-|
| [reading.stet](reading.stet) | The types that a caller passes in and gets back. |
| [src/tracker/](src/tracker) | The Tracker, with a file for each job. Start at `update.stet`, which has the claims on one update. |
| [src/](src) | What the Tracker is made of, such as the ledger of times and the visit that places the divider. |
| [proved.stet](proved.stet) | The claims on whole runs of updates. |
| [src/proofs/](src/proofs) | Lemmas that only the prover needs. |
| [tests/](tests) | The tests by subject, their shared helpers and the slow model. |
