# Notes

## Rules that must always hold
1. I'm never told twice that an item was seen.
2. An item isn't reported until every part of it has been in front of me for long enough. Time
   doesn't count while the window is out of focus, while the part is covered, or while I'm flying
   past.
3. Time from before an item's edit, or while it's marked as read, never counts toward finishing its
   parts.
4. An edit changes no other item's progress, or whether it's unread.
5. An item with no finished part has the number of parts that its present height gives.
6. I can scroll to the last section and have it highlighted, however short it is.
7. The entry that I clicked stays highlighted for the whole jump.
8. The unread divider stays above the same item for my whole visit.
9. An arrival never moves a divider that would otherwise be showing, in that layout or any later
   one. A divider that only a later arrival would have taken doesn't count as showing.
10. Every unread item that has any height is counted exactly once: above me, in view or below me. No
    other item is counted.
11. If anything that's left to read would be visible at its target, then scrolling to where
    "continue reading" says, and waiting there focused, finishes a part of an unread item.

## Other rules that a user would notice

### The highlight
- A document that fits its window stays in its first section, unless another entry is clicked.
- Within a screenful of either end, a section that's one unit tall may be stepped over. With less
  than a screenful of scrolling, so may a taller one.
- A click on an id that the layout doesn't have is ignored.
- A page that freezes for over a second in mid-jump ends the jump. A reader who scrolls on at once
  prolongs it until they pause, unless the caller reports `:interrupted`.
- Once a click stops keeping its entry highlighted, it's forgotten, even if the section comes back
  into view.

### Items and time
- The share of the window that makes a part visible isn't rounded.
- Only the first 250 ms of each pause in quick paging is flying past. So Page Down every 400 ms
  gains 150 ms a page.
- A time that's out of order counts as the latest one so far. So one time from the future stops all
  reading until the clock catches up.
- Of n parts, part k (from 0) starts k × height ÷ n below its item's top, rounded down.
- An item may run past the document's end. A part that's out of reach there keeps it unread.
- The parts of an item that's seen gather time too, and finishing one fixes their number.
- An item that's divided afresh doesn't get its progress back if its old height returns.
- An item that's finished by the time of a layout or an edit is reported, even if that same update
  divides it afresh or makes it unread.
- An item that a tracker has reported can only become unread in that tracker by an edit.
- An edit of an id that the layout lacks is ignored, even if the item comes back.
- An item with no height isn't reported as seen. It shows 0 of 0 parts, even if it's seen or has
  progress to come back to.

### The divider
- A visit lasts from the tracker's creation until the caller says that a new one has begun. Losing
  focus doesn't end it, however long that lasts.
- A visit that begins with nothing unread gets its divider from the first layout or edit that leaves
  an item unread. An edit doesn't bring back a divider that's hidden.
- The divider stays above an item that loses its height. After a deletion it goes to the next item
  by the old layout's order, even one that has no height or is now listed further down.
- An item is new to a visit if no earlier layout of that visit had it, counting the one in force
  when it began. So an item that arrives with no height is no longer an arrival once it has some.
- While the divider's first item is missing, any item that was below the divider is below it again
  on its return, however a reload is split into pages. That goes for items that were below it during
  a loan too, however often it has gone back while they were away, and they keep it from newer
  messages. But they yield to any item from below an unborrowed divider, or from an earlier loan.
