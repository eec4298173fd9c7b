// Takes what the ledger did for each item, and restates it in the words of the tracker's claims.
part of reading

// `adds_time_to_item` if the layout has an item with this id, and otherwise nothing has changed.
spec fn Tracker.adds_time_by_id(self, after: Ledger, id: Str, elapsed: Duration) -> Bool {
  at = @items.find(id) else return ledger.agree_on(id, @ledger, after)
  ledger.adds_time_to_item(@ledger, after, @items.all[at], elapsed, @viewport, @options.exposure)
}

// What the ledger does for one item is what the claims on `advance` ask for its id.
proof fn restate_added_time(before: Tracker, after: Ledger, id: Str, now: MonotonicTime) {
  spec elapsed = before.reading_time(now)
  spec is_new = after.has_reported(id) and not before.has_seen(id)

  require elapsed > 0s and before.adds_time_by_id(after, id, elapsed)
  require after.seen_after == before.options.seen_after

  claim after.visible_time(id)
    == before.visible_time(id) + if before.shows(id) { elapsed } else { 0s }
  claim adds_part_times(before, after, id, now) and adds_countable_time(before, after, id, now)
  claim follows_rereading(before, after, id, now)
  claim is_new == (before.items.find(id) is some(at) and before.is_due(before.items.all[at], now))
  claim if is_new {
    before.was_reading(id, now) and after.visible_time(id) >= before.options.seen_after
  }

  prove before.shows(id)
    == (before.items.find(id) is some(at)
      and before.ledger.parts_of(before.items.all[at])
        .shows_any(before.viewport, before.options.exposure))
}

// What held once the time had passed still holds after an event that leaves its subject alone.
proof fn event_keeps_added_time(
  before: Tracker,
  advanced: Ledger,
  after: Ledger,
  now: MonotonicTime,
) {
  require adds_visible_time(before, advanced, now)
  require every id: Text { after.visible_time(id) == advanced.visible_time(id) }

  claim adds_visible_time(before, after, now)
  claim every id: Text {
    if after.countable_time(id) == advanced.countable_time(id) {
      adds_countable_time(before, after, id, now) == adds_countable_time(before, advanced, id, now)
    }
  }

  claim every id: Text {
    if after.must_reread(id) == advanced.must_reread(id) {
      follows_rereading(before, after, id, now) == follows_rereading(before, advanced, id, now)
    }
  }
}

// If this part shows, and its item isn't marked as read, it ends up finished.
internal spec fn Tracker.gets_through(self, after: Ledger, item: Item, index: Int) -> Bool {
  if item.is_read or not @shows_part(item, index) { return true }
  after.part_time(item.id, index) >= @options.seen_after
}

internal proof fn waiting_finishes(
  before: Tracker,
  after: Ledger,
  now: MonotonicTime,
  item: Item,
  index: Int,
) {
  require before.items.all.has(item) and before.reading_time(now) >= before.options.seen_after
  require adds_part_times(before, after, item.id, now)

  claim before.gets_through(after, item, index)

  if not before.shows_part(item, index) { return }
  prove before.ledger.part_time(item.id, index) >= 0s
}

// The claims on `update` leave no choice in what the time does for an item.
internal proof fn same_time_gives_same_progress(
  before: Tracker,
  one: Ledger,
  other: Ledger,
  one_report: [Text],
  other_report: [Text],
  now: MonotonicTime,
  item: Item,
) {
  require before.items.all.has(item)
  require one.seen_after == other.seen_after and one.part_height == other.part_height
  require adds_part_times(before, one, item.id, now)
    and adds_part_times(before, other, item.id, now)
  require follows_rereading(before, one, item.id, now)
  require follows_rereading(before, other, item.id, now)
  require reports_when_due(before, one_report, now) and reports_when_due(before, other_report, now)
  require reports_once(before.ledger, one, one_report)
  require reports_once(before.ledger, other, other_report)

  claim one.has_same_progress(other, item)

  prove one_report.has(item.id) == other_report.has(item.id)

  ledger.times_decide(one, other, item)
}
