# Notes

## Open questions about the spec
- **What is a visit?** Here it lasts from the tracker's creation until the caller says that a new
  one has begun. Losing focus doesn't end it, however long that lasts.
- **May a divider appear partway through a visit?** Here it may. A visit that begins with nothing
  unread gets its divider when the first unread item arrives, since threads often load late. From
  then on it holds still. But if its item and all below it are deleted, later arrivals get no divider
  until the next visit. The alternative is to start a new one.
- **How much is "enough"?** The spec gives no numbers, so each is an option with a default.
- **When is a jump over?** Here it's once the window has been still for 250 ms at the target, or for
  a second anywhere else, or when the caller says that the reader took over. So a page that freezes
  for over a second in mid-jump loses the highlight, unless the caller raises that option. And a
  reader who scrolls on at once keeps it until they pause, unless the caller reports `:interrupted`.
  The alternative is for the caller to say when each jump ends.
- **Should a click hold on a section that can't be scrolled out from behind a footer?** Here the
  highlight passes to the last section once the jump is over. It could hold until the next scroll.
- **Should an item that can't become visible stay unread?** Here it does, until the caller marks it
  read, so each new visit's divider goes back to it. That's an item with no height, or one that
  can't get half of itself showing while over 70% of the window is covered. The first could be left
  out of the counts, and the second measured against the uncovered part.
- **Is paging quickly flying past?** Here only the first 250 ms of each pause is. So Page Down every
  400 ms gains 150 ms a page, and an item that's seven pages tall becomes seen. The alternative is
  for flying to last longer after repeated leaps.
- **May a reader mark an item unread again?** Here one that a tracker has reported can't become
  unread in that tracker. One that came marked as read can, but its time so far counts, so it may be
  seen at once. The alternative is to start its time again.

## Rules that must always hold
1. I'm never told twice that an item was seen.
2. Nothing is marked seen until it has been in front of me for long enough. Time doesn't count while
   the window is out of focus, while the item is covered, or while I'm flying past.
3. I can scroll to the last section and have it highlighted, however short it is.
4. The entry that I clicked stays highlighted for the whole jump.
5. The unread divider stays above the same item for my whole visit.
6. Every unread item is counted exactly once: above me, in view or below me.

## Other rules that a user would notice
- Under a title, or in a gap once the last section has scrolled away, the next heading is current if
  it's in view. Otherwise nothing is.
- A document that fits its window stays in its first section, unless another entry is clicked.
- Within a screenful of either end, a section that's one unit tall may be stepped over. With less
  than a screenful of scrolling, so may a taller one.
- A click on an id that the layout doesn't have is ignored.
- An item that's wholly behind a header counts as above, and one behind a footer as below.
- While the whole window is covered, visible time stops. The highlight, the counts and scroll
  targets then ignore any cover that hides over half of it, or every cover if nothing is left open.
- An item that's marked as read gathers time.
- If the divider's item is deleted, the divider stands above the next item that remains, and is
  hidden if there's none. It returns to its item if that comes back. Until then, any item that was
  below it is below it again on its return, however a reload is split into pages.
- A time that's out of order counts as the latest one so far.
