// The passing of time: which items and parts gain it, and which are reported as a result.
part of reading

// How long any part of an item had been visible to the reader, in all, as of the last update.
pub fn Tracker.visible_time(self, item_id: Str) -> Duration { @ledger.visible_time(item_id) }

// Whether this tracker has reported the item as seen. An edit doesn't take that back.
pub fn Tracker.has_seen(self, item_id: Str) -> Bool { @ledger.has_reported(item_id) }

// How far the reader is through an item, or none if the layout doesn't have it. One that's seen or
// marked as read shows all its parts as finished.
pub fn Tracker.progress(self, item_id: Str) -> Progress? {
  claim never panics
  claim (result is none) == every item in @items.all { item.id != item_id }
  claim every item in @items.all {
    if item.id == item_id { result is some(progress) and @has_progress(item, progress) }
  }

  @ledger.progress(@items.all[try @items.find(item_id)])
}

// Lets time pass with the window as it is, and returns the items that this makes seen.
fn Tracker.advance(edit self, now: MonotonicTime) -> List<Text> {
  proved require now >= @now

  claim reports_once(old @ledger, @ledger, result)
  claim every id in result { (old self).was_reading(id, now) }
  claim identical(self, Tracker { ..old self, now, ledger: @ledger, unread: @unread })
  claim adds_visible_time(old self, @ledger, now)
  claim reports_when_due(old self, result, now)
  claim every id: Text { adds_part_times(old self, @ledger, id, now) }
  claim every id: Text { adds_countable_time(old self, @ledger, id, now) }
  claim every id: Text { follows_rereading(old self, @ledger, id, now) }

  elapsed = now - max(@now, @pace.reading_from())
  @now = now
  var newly_seen = List<Text>()
  if not @is_focused or elapsed <= 0s { return newly_seen }
  var has_reread = false
  in_view = @items.in_view(@viewport)
  for done, index in in_view {
    invariant reports_once(old @ledger, @ledger, newly_seen)
    invariant every id: Text {
      has_reread or @ledger.must_reread(id) == (old @ledger).must_reread(id)
    }

    invariant @ledger.seen_after == @options.seen_after
      and @ledger.part_height == @options.part_height
    invariant every id: Text {
      if @items.find(id) is some(at) and in_view[..done].has(at) {
        ledger.adds_time_to_item(
          old @ledger,
          @ledger,
          @items.all[at],
          elapsed,
          @viewport,
          @options.exposure,
        )
      } else {
        ledger.agree_on(id, old @ledger, @ledger)
      }
    }

    item = @items.all[index]
    match @ledger.add_time(item, elapsed, @viewport, @options.exposure) {
      :newly_seen => newly_seen.push(item.id)
      :reread => has_reread = true
      :unchanged => {}
    }
  }

  prove every id: Text { (old self).adds_time_by_id(@ledger, id, elapsed) }
  prove every id: Text {
    @ledger.visible_time(id)
        == (old self).visible_time(id) + (if (old self).shows(id) { elapsed } else { 0s })
      and adds_part_times(old self, @ledger, id, now)
      and adds_countable_time(old self, @ledger, id, now)
      and follows_rereading(old self, @ledger, id, now)
      and newly_seen.has(id)
        == (@items.find(id) is some(at) and (old self).is_due(@items.all[at], now))
      and (not newly_seen.has(id)
        or ((old self).was_reading(id, now) and @ledger.visible_time(id) >= @options.seen_after))
  } by {
    restate_added_time(old self, @ledger, id, now)
  }

  if has_reread or not newly_seen.is_empty() {
    @unread.drop_read_through(@items, @viewport, @ledger)
  }

  newly_seen
}

// These definitions are for the claims here and on `update`, and are never compiled. The opaque
// ones would slow down the proofs that don't need them.

// How much of the time from the last update until then is spent focused and not flying.
internal spec fn Tracker.reading_time(self, until: MonotonicTime) -> Duration {
  if @is_focused { max(until - @now - @pace.flying_time(@now), 0s) } else { 0s }
}

spec fn Tracker.shows_part(self, item: Item, index: Int) -> Bool {
  @ledger.parts_of(item).shows(index, @viewport, @options.exposure)
}

spec fn Tracker.shows(self, id: Str) -> Bool {
  any item in @items.all {
    item.id == id and @ledger.parts_of(item).shows_any(@viewport, @options.exposure)
  }
}

// Whether this is an item that isn't marked as read, and was showing for some reading time.
spec fn Tracker.was_reading(self, id: Str, until: MonotonicTime) -> Bool {
  @reading_time(until) > 0s
    and @shows(id)
    and any item in @items.all { item.id == id and not item.is_read }
}

// How much time a part will have had by then, if its item isn't marked as read.
spec fn Tracker.part_time_by(self, item: Item, index: Int, until: MonotonicTime) -> Duration {
  @ledger.part_time(item.id, index)
    + if @shows_part(item, index) { @reading_time(until) } else { 0s }
}

// Whether the item is being read, and by then none of its parts is short of its time.
spec fn Tracker.reads_through(self, item: Item, now: MonotonicTime) -> Bool {
  @was_reading(item.id, now) and every k in 0..@ledger.parts_of(item).count {
    @part_time_by(item, k, now) >= @options.seen_after
  }
}

// Each item that was showing has gained the reading time, and no other has gained any.
spec fn adds_visible_time(before: Tracker, after: Ledger, now: MonotonicTime) -> Bool {
  opaque

  every id: Text {
    after.visible_time(id)
      == before.visible_time(id) + if before.shows(id) { before.reading_time(now) } else { 0s }
  }
}

// Each part that was showing has gained the reading time, unless its item is marked as read. No
// other part has gained any.
spec fn adds_part_times(before: Tracker, after: Ledger, id: Str, now: MonotonicTime) -> Bool {
  opaque

  earlier = before.ledger
  if before.items.find(id) is some(at) and before.was_reading(id, now) {
    item = before.items.all[at]
    return after.kept_count(id) == earlier.parts_of(item).count
      and every k: Int { after.part_time(id, k) == before.part_time_by(item, k, now) }
  }

  after.kept_count(id) == earlier.kept_count(id)
    and every k: Int { after.part_time(id, k) == earlier.part_time(id, k) }
}

// The item's countable time has grown as its visible time has, unless it's marked as read.
spec fn adds_countable_time(before: Tracker, after: Ledger, id: Str, now: MonotonicTime) -> Bool {
  opaque

  gain = if before.was_reading(id, now) { before.reading_time(now) } else { 0s }
  after.countable_time(id) == before.ledger.countable_time(id) + gain
}

// The item has to be reread just if it had to be before, and hasn't now been read through.
spec fn follows_rereading(before: Tracker, after: Ledger, id: Str, now: MonotonicTime) -> Bool {
  opaque

  is_done = before.items.find(id) is some(at) and before.reads_through(before.items.all[at], now)
  after.must_reread(id) == (before.ledger.must_reread(id) and not is_done)
}

// The report has just the ids that stopped being unreported, once each, and none went back.
spec fn reports_once(before: Ledger, after: Ledger, report: [Text]) -> Bool {
  every id: Text {
    report.count(each => each == id) == Int(after.has_reported(id)) - Int(before.has_reported(id))
  }
}

// An unread item that has never been reported is reported just when it's read through.
spec fn reports_when_due(before: Tracker, report: [Text], now: MonotonicTime) -> Bool {
  opaque

  every item in before.items.all { report.has(item.id) == before.is_due(item, now) }
}

spec fn Tracker.is_due(self, item: Item, now: MonotonicTime) -> Bool {
  @ledger.is_unread(item) and not @has_seen(item.id) and @reads_through(item, now)
}

spec fn Tracker.has_progress(self, item: Item, progress: Progress) -> Bool {
  total = @ledger.parts_of(item).count
  finished = range_list(0, total).count(k => @ledger.part_time(item.id, k) >= @options.seen_after)
  is_done = item.is_read or (@has_seen(item.id) and not @ledger.must_reread(item.id))
  progress.total == total and progress.finished == if is_done { total } else { finished }
}
