// Finds the part that "continue reading" leads to.
part of reading

// The first of an unread item's candidates that would be visible at its own target.
fn Tracker.first_reachable(self, item: Item) -> Size? {
  divided = @ledger.parts_of(item)
  if not @may_reach(divided) { return none }
  @ledger.candidates(item).first_where(index => @can_reach(divided.at(index)))
}

fn Tracker.can_reach(self, extent: Extent) -> Bool {
  there = @viewport.scrolled_to(@outline.target_for(extent.top, @viewport))
  items.is_visible(extent, there, @options.exposure)
}

// This saves trying every part of every item while a dialog is up. Away from the document's ends,
// each part's target puts it on the same row, so only its height matters. And each is as tall as
// the first or the last.
fn Tracker.may_reach(self, divided: Parts) -> Bool {
  row = @viewport.frame().top
  divided.whole.top < row
    or divided.whole.bottom - row > @outline.max_scroll(@viewport)
    or @can_reach(divided.at(0))
    or @can_reach(divided.at(divided.count - 1))
}

fn Tracker.part_target(self, item: Item, index: Int) -> Length {
  @outline.target_for(@ledger.parts_of(item).at(index).top, @viewport)
}
