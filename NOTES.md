# Notes

## Open questions about the spec
None.

## Rules that must always hold
1. I'm never told twice that an item was seen.
2. Nothing is marked seen until it has been in front of me for long enough. Time doesn't count while
   the window is out of focus, while the item is covered, or while I'm flying past.
3. I can scroll to the last section and have it highlighted, however short it is.
4. The entry that I clicked stays highlighted for the whole jump.
5. The unread divider stays above the same item for my whole visit.
6. Every unread item that has any height is counted exactly once: above me, in view or below me. No
   other item is counted.
7. An arrival never moves a divider that would otherwise be showing, in that layout or any later
   one.
8. An item is never reported while any part of it is short of its time.
9. If anything that's left to read would be visible at its target, then scrolling to where "continue
   reading" says, and waiting there focused, finishes a part of an unread item or gets one reported.
10. Time from before an edit never counts toward finishing a part of that item.
11. An edit changes no other item's progress, or whether it's unread.
12. Time while an item is marked as read never counts toward finishing its parts.
13. An item with no finished part has the number of parts that its present height gives.

## Other rules that a user would notice
- Under a title, or in a gap once the last section has scrolled away, the next heading is current if
  it's in view. Otherwise nothing is.
- A document that fits its window stays in its first section, unless another entry is clicked.
- Within a screenful of either end, a section that's one unit tall may be stepped over. With less
  than a screenful of scrolling, so may a taller one.
- A click on an id that the layout doesn't have is ignored.
- A page that freezes for over a second in mid-jump ends the jump. A reader who scrolls on at once
  prolongs it until they pause, unless the caller reports `:interrupted`.
- After its jump, an entry keeps the highlight while its section is in view or the window is exactly
  at its scroll target, until the next scroll. Once that hold is lost, it doesn't come back.
- The window's share is taken of the uncovered rows, or of half the window's height if that's more,
  without rounding.
- Only the first 250 ms of each pause in quick paging is flying past. So Page Down every 400 ms gains
  150 ms a page.
- An item that's wholly behind a header counts as above, and one behind a footer as below.
- While the whole window is covered, visible time stops. The highlight, the counts and scroll
  targets then ignore any cover that hides over half of it, or every cover if nothing is left open.
- An item that a tracker has reported can only become unread in that tracker by an edit.
- While an item has no height, it isn't unread and isn't reported as seen. A divider that's above it
  stays there, and it can stand in for a deleted item.
- A visit lasts from the tracker's creation until the caller says that a new one has begun. Losing
  focus doesn't end it, however long that lasts.
- A visit that begins with nothing unread gets its divider from the first layout or edit that leaves
  an item unread. An edit doesn't bring back a divider that's hidden.
- If the divider's item is deleted, the divider stands above the next item that remains. It returns
  to its item if that comes back. Until then, any item that was below it is below it again on its
  return, however a reload is split into pages, unless it was only below a borrowed divider.
- If a new layout has neither the divider's item nor any from below it, the first unread arrival
  borrows it, and the divider is hidden if there's none. An arrival is an item that no earlier
  layout of this visit had, and that's listed after every item that one did have. The layout in
  force when the visit began counts as earlier.
- Items that were below a borrowed divider can still stand in, however often it has gone back while
  they were away. They yield to any item from below an unborrowed divider, or from an earlier loan.
  For rule 7, a divider that only a later arrival would have taken isn't "otherwise showing".
- An item that arrives with no height is no longer an arrival once it has some. History that's new
  to the visit is an arrival if it loads with no known item beside it.
- Of n parts, part k (from 0) starts k × height ÷ n below its item's top, rounded down.
- The parts of an item that's seen gather time too, and finishing one fixes their number.
- An item that's divided afresh doesn't get its progress back if its old height returns. Its number
  of parts follows each layout until one of them is finished again.
- The time before a new layout goes to the old one. So an item that was finished by then is reported,
  even if that layout divides it afresh.
- The time before an edit is counted first too. So one update can report an item and make it unread.
- An edit of an id that the layout lacks is ignored, even if the item comes back.
- An item with no height shows 0 of 0 parts, even if it's seen or has progress to come back to.
- Progress and scroll targets are as of the last update. Asking for them changes nothing.
- A time that's out of order counts as the latest one so far.
