// What a tracker holds, what's always true of that, and how it begins.
part of reading

// The internal fields are for the claims in proved.stet to read.
pub type Tracker {
  internal readonly options: Options,
  outline: Outline,
  internal readonly items: Items,
  internal readonly viewport: Viewport,
  internal readonly is_focused: Bool,
  // The latest time that has been reported.
  internal readonly now: MonotonicTime,
  internal readonly pace: Pace,
  // The last click, for as long as its entry keeps the highlight.
  jump: Jump?,
  internal readonly ledger: Ledger,
  unread: Unread,
  visit: Visit,
}
  claim if @visit.anchor_id is none { @unread.first() is none }
  claim if @jump is some(clicked) { @outline.find(clicked.section_id) is not none }
  claim @unread.matches(@items, @ledger) and @visit.matches(@items)
  claim @ledger.seen_after == @options.seen_after and @ledger.part_height == @options.part_height
  // No part is too thin to be seen, whatever layouts have come and gone.
  claim @ledger.has_room_for_parts(@items)
  // An item with no finished part has the number of parts that its present height gives.
  claim @ledger.goes_by_heights(@items)
  // Flying never outlasts the scrolling by more than the option allows.
  claim @pace.options == @options.pace and @pace.flying_time(@now) <= @options.pace.settle_after
  // Time from before an edit, or while its item is marked as read, never counts toward a part.
  claim every id: Text {
    every k: Int { @ledger.part_time(id, k) <= @ledger.countable_time(id) }
  }
  // Nothing is seen until it has had enough visible time.
  claim every id: Text {
    if @ledger.has_reported(id) { @ledger.visible_time(id) >= @options.seen_after }
  }

pub fn Tracker.new(
  take layout: Layout,
  window: Window,
  now: MonotonicTime,
  options: Options = Options {},
) -> Tracker {
  claim result.is_focused == window.is_focused and result.now == now and result.options == options
  claim result.viewport.scroll == window.scroll and result.viewport.height == window.height
  claim result.viewport.covers == window.covers and result.has_layout(old layout)
  claim every id: Text { result.visible_time(id) == 0s and not result.has_seen(id) }
  claim every id: Text { result.ledger.has_started_over(id) }
  claim result.jump is none and result.pace.backlog(now) == 0s
  claim result.visit.anchor_id
    == result.items.all.first_where(item => not item.is_read and item.extent.size() > 0)?.id
  claim result.visit.has_had_only(result.items)

  ledger = Ledger(options.seen_after, options.part_height)
  unread = Unread(layout.items, ledger)
  visit = Visit(layout.items, unread.first())
  Tracker {
    options,
    outline: layout.outline,
    items: layout.items,
    viewport: Viewport(window.scroll, window.height, window.covers),
    is_focused: window.is_focused,
    now,
    pace: Pace(options.pace, now),
    jump: none,
    ledger,
    unread,
    visit,
  }
}

spec fn Tracker.has_layout(self, layout: Layout) -> Bool {
  identical(@outline, layout.outline) and identical(@items, layout.items)
}
