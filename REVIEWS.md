# Reviews

Both bugs below have since been fixed, and so have the floating header and the estimated or expanded
height. The owner has decided that the other points stand as built.

## 2027-01-08, after the ticket on edits

One bug was found. Unless a case says otherwise, the options are the defaults, and the document is
10000 long. The window is 800 tall, focused, uncovered and at scroll 0, and time starts at 0.

### What was tried
All of it ran in a separate program that imported the package by `stet add`.
- Edits beside marks as read, reloads and a restart, with made-up times and with the real clock.
- 2000 random documents with a header and a footer, scrolled a unit at a time. The highlight never
  went back or skipped a section. Pressing "continue reading", among edits, read each one through.
- 20,000 runs of partial reloads and edits, where the divider's place was known. None was wrong.
- Tied tops, odd ids, overscroll, a floating header, a layout in mid-jump, and the extremes of
  positions, times and options. Nothing panicked.
- A million items, sections nested a million deep, and 100,000 edits in a row (0.5 s). A million
  collapsed items on screen cost 15 ms an update, a third case beside README.md's two slow ones.

### Bug: an edit that's reported as README.md says gets its item reported as seen at once
**Input.** Item a is at 0–200, and is marked as read from an earlier day. It's edited while it's on
screen. README.md says to clear `is_read`, and to report the layout and then the edit. So at 5 s a
layout has a at 0–300, unmarked, and `:edited("a")` follows at 5.000001 s.

**Right answer.** Item a is reported after a second of the new text, at about 6 s. SPEC.md has an
item reported "only after enough visible time", and by rule 10 the old text's time doesn't count.

**What it did.** The edit's update returned `newly_seen == ["a"]`, with a at 0 of 1, after 1 µs of
the new text. Nothing was reported once it had really been read. An app that saves `newly_seen`, as
README.md tells it to, marks the item as read again, and so the edit is lost.
- A caller that passed `Clock.monotonic()` to each update, on a thread of 1000 messages, got that
  report 100 times in 100. It doesn't come if both events carry the very same time.
- With a part height of 400, a is at 0–2000 and marked as read. Scroll to 800 at 2 s and to 1600 at
  4 s. A layout at 6 s has it at 0–4000, unmarked. Its edit at 6.001 s reports it, with 0 of 10.

NOTES.md allows each half of this: an item may be seen at once when its mark goes, and the time
before an edit is counted first. Together they defeat the ticket for a caller who follows README.md.

### For the owner to decide
These follow the rules as written, but could hurt a reader.
1. **A reread edit is never reported** (the open question in NOTES.md). Item a is reported at 1 s,
   and the app saves it as read. On an edit at 5 s, the app clears that. At 6 s a leaves the counts,
   but `newly_seen` is empty. So the app saves nothing, and a is unread again in the next tracker.
2. **A header that floats just below the window's top isn't taken for a header.** Stack 120 items,
   80 tall, from 100. With a cover at 0–64, continue goes down a screen at a time. With one at 8–64,
   pressing it every 2 s goes to 9200, past a hundred unread items, then to 820, and then stays at
   820 with 97 unread. A section at 5000 gets the target 5000, which is behind that header.
3. **An edit of an item that the layout lacks is lost,** as in a reload. Item a is seen, leaves the
   layout at 2 s and is edited at 3 s. It's back at 4 s, three times as tall, and isn't unread.
4. **A preview that grows up to threefold can be seen with its end never shown.** With a part height
   of 400, a goes from 0–400 to 0–1200 at 0.9 s, and is reported at 1 s.
5. **One time from the future stops all reading until the clock catches up.** After a tick at 1000
   hours and a scroll at 2 s, the reader is still flying at 60 s. It takes a caller's mistake.

## 2027-01-08, a second review

One more bug was found. The defaults are as above. A list such as [a, b] is a layout of items that
are 100 tall and stacked from 0, of which only a and b are marked as read.

### What was tried
- 200,000 random updates with varied options, against a model that goes a row at a time. It agreed
  on `newly_seen` and its order, counts, flying, progress and where to scroll for a section or to
  continue, in all-covered windows too.
- Reloads in pages with older history, read and unread, and deletions in threads that are reordered.
- Sections with no height, tied with a parent or in columns. Dialogs, a minimized window, estimated
  extents, collapsed posts, and scrolling just over the reading speed.
- `stet release`, and the tests as JavaScript and as Wasm, in a scratch copy. All passed.
- Reading 100,000 items through (0.4 s), 20,000 pages in one visit (0.2 s), and a part height of 1
  under 100 covers (0.15 ms an update). The benchmark meets README.md's times.

### Bug: old history keeps the divider after a reload has brought back the item that it was above
**Input.** Start with [a, b, c, d]. Item c is withdrawn, so in [a, b, d] the divider is above d. The
thread then reloads in pages from its start, where h is an older unread message that this visit
hasn't had: [h], then [h, a, b], then [h, a, b, d]. Last, h is unloaded: [a, b, d].

**Right answer.** The divider is above d in the last two layouts. SPEC.md says that it holds still,
and NOTES.md puts it above "the next item that remains". By rule 7, an arrival never moves a divider
that would otherwise be showing. It is above d if h is marked as read, or loads along with a and b.

**What it did.** In [h, a, b, d] the divider stayed above h. In [a, b, d] it then went above a, with
the target 0. So the same layout, in one visit, had it above d and later above two read messages.
- With messages 950 to 999 loaded, and 990, the first unread, withdrawn, a reload from 0 in pages of
  50 left it above message 10, the only old unread one. It belongs above 991.
- It also happens once the divider has recovered. After [a, b, c, d], [h], [a, b, c, d] and
  [a, b, d], it's above d. Then [h, a, b, d] moves it to h, though README.md says that history that
  loads above known items doesn't take it.
- It was misplaced in 1102 of 20,000 random runs with unread history, and none with read history.

NOTES.md lets h take a hidden divider, and README.md treats it as any stand-in from then on. The
fault is in the outcome: nothing was lost but c, and the divider doesn't return when d does.

### For the owner to decide
These follow the rules as written, but could hurt a reader.
1. **Folding a long post away gets it reported as read through.** With a part height of 400, p is at
   0–4000. At 0.1 s it's folded to its title, at 0–40. All ten parts now fit there, so a tick at
   1.1 s reports it, and it has 10 of 10 when it's unfolded.
2. **An estimated extent can fix too few parts.** With that part height, p is estimated at 0–100, as
   README.md suggests, and measured at 0–1200 after 16 ms. It's reported at 1 s, its end never shown.
3. **A last row that's never unread can take the divider below new messages.** Let t be a typing
   indicator or the reader's unsent message, marked as read. After the unread items above t are
   withdrawn, [a, d, e, t] has the divider above t, and so below both new messages.
4. **A deletion that comes with a new order can carry the divider past unread items.** From
   [a, b, c, d, e, f], a layout that drops c and moves d to the end has it above d, below e and f.
5. **A dialog that touches the header counts as header,** as a menu does. Sections are 200 tall, the
   scroll is 2000, and a header covers 0–64. A dialog at 60–740 moves the highlight on two sections,
   and the target of a section at 5000 from 4936 to 4260. One at 65–740 changes neither.
6. **One unit of overhang can keep an item unread for good.** `Layout` accepts it as rounding. With a
   part height of 1, a window of 24 rows and a document of 40, an item at 20–41 stays at 20 of 21.
