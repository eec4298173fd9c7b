# Notes

## Open questions about the spec
- **What is a visit?** Here it lasts from the tracker's creation until the caller says that a new
  one has begun. Losing focus doesn't end it, however long that lasts.
- **May a divider appear partway through a visit?** Here it may. A visit that begins with nothing
  unread gets its divider when the first unread item arrives, since threads often load late. From
  then on it holds still.
- **How much is "enough"?** The spec gives no numbers, so each is an option with a default.

## Rules that must always hold
1. I'm never told twice that an item was seen.
2. Nothing is marked seen until it has been in front of me for long enough. Time doesn't count while
   the window is out of focus, while the item is covered, or while I'm flying past.
3. I can scroll to the last section and have it highlighted, however short it is.
4. The entry that I clicked stays highlighted for the whole jump.
5. The unread divider stays above the same item for my whole visit.
6. Every unread item is counted exactly once: above me, in view or below me.
