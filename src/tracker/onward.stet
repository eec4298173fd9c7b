// Finds the part that "continue reading" leads to.
part of reading

// Where to scroll to continue reading, or none if nothing is unread. It passes over parts that
// wouldn't be visible there, such as one that's stuck behind a header, unless that's all of them.
pub fn Tracker.continue_target(self) -> Length? {
  claim never panics
  claim (result is none) == every item in @items.all { not @ledger.is_unread(item) }
  claim if result is some(target) { @is_first_target(target, @can_go_on()) }
  claim if @can_go_on() {
    result is some(target) and @shows_unfinished_part(@viewport.scrolled_to(target))
  }

  first = @items.all[try @unread.first()]
  for done, index in @unread.indexes {
    invariant every i in 0..(@unread.indexes.get(done) else @items.all.size) {
      every k: Int { not @leads_to(@items.all[i], k) }
    }

    item = @items.all[index]
    if @first_reachable(item) is some(part_index) {
      proof first_unfinished_is_target(self, index, part_index, true)
      return @part_target(item, part_index)
    }
  }

  prove not @can_go_on()
  first_part = @ledger.unfinished_parts(first)[0]
  proof first_unfinished_is_target(self, @unread.indexes[0], first_part, false)
  @part_target(first, first_part)
}

// The first of an unread item's unfinished parts that would be visible at its own target.
fn Tracker.first_reachable(self, item: Item) -> Size? {
  proved require @ledger.is_unread(item)

  claim if result is some(index) { @leads_to(item, index) }
  claim every k in 0..(result else @ledger.parts_of(item).count) { not @leads_to(item, k) }

  divided = @ledger.parts_of(item)
  if not @may_reach(divided) { return none }
  @ledger.unfinished_parts(item).first_where(index => @can_reach(divided.at(index)))
}

fn Tracker.can_reach(self, extent: Extent) -> Bool {
  claim result == @shows_at_target(extent)

  there = @viewport.scrolled_to(@target_for(extent.top))
  items.is_visible(extent, there, @options.exposure)
}

// This saves trying every part of every item while a dialog is up. Away from the document's ends,
// each part's target puts it on the same row, so only its height matters. And each is as tall as
// the first or the last.
fn Tracker.may_reach(self, divided: Parts) -> Bool {
  proved require divided.count > 0

  claim every k in 0..divided.count { result or not @shows_at_target(divided.at(k)) } by {
    parts.have_two_heights(divided, k)
    height_decides(self, divided.at(k), divided.at(0))

    // A part that isn't as tall as the first fares as the last does.
    height_decides(self, divided.at(k), divided.at(divided.count - 1))
  }

  row = @viewport.frame().top
  divided.whole.top < row
    or divided.whole.bottom - row > @viewport.max_scroll(@outline.length)
    or @can_reach(divided.at(0))
    or @can_reach(divided.at(divided.count - 1))
}

fn Tracker.part_target(self, item: Item, index: Int) -> Length {
  @target_for(@ledger.parts_of(item).at(index).top)
}

spec fn Tracker.shows_at_target(self, extent: Extent) -> Bool {
  opaque

  there = @viewport.scrolled_to(@target_for(extent.top))
  items.shows_enough(extent, there, @options.exposure)
}

// Whether this is an unfinished part of an unread item, and would be visible at its target.
spec fn Tracker.leads_to(self, item: Item, index: Int) -> Bool {
  @ledger.is_unfinished_part(item, index) and @shows_at_target(@ledger.parts_of(item).at(index))
}

internal spec fn Tracker.can_go_on(self) -> Bool {
  any item in @items.all {
    any k in 0..@ledger.parts_of(item).count { @leads_to(item, k) }
  }
}

internal spec fn Tracker.shows_unfinished_part(self, viewport: Viewport) -> Bool {
  any item in @items.all {
    any k in 0..@ledger.parts_of(item).count {
      @ledger.is_unfinished_part(item, k)
        and @ledger.parts_of(item).shows(k, viewport, @options.exposure)
    }
  }
}

// Whether this part is unfinished, and with `must_show`, would also be visible at its target.
spec fn Tracker.is_unfinished_part(self, item: Item, index: Int, must_show: Bool) -> Bool {
  if must_show { @leads_to(item, index) } else { @ledger.is_unfinished_part(item, index) }
}

// Whether this part of the item at this place is the first unfinished one, or the first that would
// be visible at its target.
spec fn Tracker.is_first_unfinished(self, at: Int, index: Int, must_show: Bool) -> Bool {
  item = @items.all.get(at) else return false
  @is_unfinished_part(item, index, must_show)
    and (every k in 0..index { not @is_unfinished_part(item, k, must_show) })
    and every i in 0..at {
      every k: Int { not @is_unfinished_part(@items.all[i], k, must_show) }
    }
}

spec fn Tracker.is_first_target(self, target: Int, must_show: Bool) -> Bool {
  any i, item in @items.all {
    any k in 0..@ledger.parts_of(item).count {
      @is_first_unfinished(i, k, must_show)
        and target == @target_for(@ledger.parts_of(item).at(k).top)
    }
  }
}

proof fn first_unfinished_is_target(tracker: Tracker, at: Int, index: Int, must_show: Bool) {
  require tracker.is_first_unfinished(at, index, must_show)

  claim tracker.is_first_target(tracker.part_target(tracker.items.all[at], index), must_show)
  claim if must_show { tracker.can_go_on() }
}

proof fn height_decides(tracker: Tracker, one: Extent, other: Extent) {
  spec row = tracker.viewport.frame().top
  spec end = tracker.viewport.max_scroll(tracker.outline.length)

  claim if one.size() == other.size()
      and 0 <= one.top - row <= end
      and 0 <= other.top - row <= end {
    tracker.shows_at_target(one) == tracker.shows_at_target(other)
  }
}
