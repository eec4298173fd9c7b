// Takes one event, and returns the Place to draw. Most of the package's claims are on `update`.
part of reading

// Reports something that happened at `now`. The time since the last update goes to what was showing
// before this event. A time that's out of order counts as the latest one so far.
pub fn Tracker.update(edit self, take event: Event, now: MonotonicTime) -> Place {
  claim never panics
  claim terminates

  // The rules below go by what the caller last reported.
  claim @is_focused == (event is :focused or (old @is_focused and event is not :blurred))
  claim @options == old @options and @now == max(now, old @now)
  claim follows_window(old @viewport, event, @viewport)
  claim if event is :laid_out(layout, _) {
    @has_layout(layout)
  } else {
    identical(@outline, old @outline) and identical(@items, old @items)
  }

  // An item is reported once, when it has had enough visible time in a focused window.
  claim reports_once(old @ledger, @ledger, result.newly_seen)
  claim adds_visible_time(old self, @ledger, now)
  claim reports_when_due(old self, result.newly_seen, now)
  claim every id in result.newly_seen { (old self).was_reading(id, now) }
  claim if not old @is_focused { result.newly_seen.is_empty() }

  // Each part gathers its own time. Only an edit of its item, or a layout that doesn't suit the
  // item's parts, takes any away.
  claim every id: Text {
    if (old self).is_edit_of(id, event)
        or (event is :laid_out(layout, _) and (old self).must_divide(id, layout, now)) {
      @ledger.kept_count(id) is none
    } else {
      adds_part_times(old self, @ledger, id, now)
    }
  } by {
    cases event
  }

  // An edited item starts over. If it had been seen, it's unread until it's read through again.
  claim every id: Text {
    if (old self).is_edit_of(id, event) {
      @ledger.has_started_over(id)
    } else {
      adds_countable_time(old self, @ledger, id, now)
        and follows_rereading(old self, @ledger, id, now)
    }
  }

  // Whatever the options, what's all covered or off screen gains no time and isn't reported.
  claim every item in old @items.all {
    if (old @viewport).hides(item.extent) {
      @visible_time(item.id) == (old self).visible_time(item.id)
        and not result.newly_seen.has(item.id)
    }
  }

  // The reader is flying when they've fallen too far behind, which only scrolling can cause.
  claim follows_pace(old self, event, self)
  claim result.is_flying == (@pace.flying_time(@now) > 0s)

  // Unless an entry has been clicked, the highlight goes by the reading line.
  claim if @jump is none {
    result.highlighted == @outline.id_of(@outline.at_line(@viewport, @options.line_percent))
  }

  // It doesn't run ahead of the reader, unless a footer hides a heading even at the very end.
  claim if @jump is none and result.highlighted is some(id) and @outline.clears_footer(@viewport) {
    @has_in_view(id)
  }

  claim if result.highlighted is some(id) {
    @outline.is_path_to(id, result.path)
  } else {
    result.path.is_empty()
  }

  // The last section can be reached, however short it is.
  claim if @jump is none and @outline.is_at_last_section(@viewport) {
    result.highlighted == @outline.headings.last()?.id
  }

  // A click takes the highlight, and keeps it throughout the jump. The clock's very last instant
  // is left out, since no time remains there for a jump.
  claim if @jump is some(clicked) { result.highlighted == clicked.section_id }
  claim if @now < MonotonicTime.distant_future() { keeps_jump(old self, event, self) }

  // The divider starts at the first unread item, and is above that item whenever the layout has it.
  claim if event is :new_visit or old @visit.anchor_id is none {
    @visit.anchor_id == @items.all.first_where(item => @ledger.is_unread(item))?.id
  } else {
    @visit.anchor_id == old @visit.anchor_id
  }

  claim if @visit.anchor_id is none { result.divider is none }
  claim result.divider?.item_id == @visit.item_id(@items)
  claim every item in @items.all {
    if item.id == @visit.anchor_id or item.id == @visit.item_id(@items) {
      result.divider == Divider { item_id: item.id, position: item.extent.top }
    }
  }

  // Nor does it drift after a deletion, in whatever order the items leave and come back.
  claim if event is not :new_visit and old @visit.anchor_id is not none {
    visit.holds_still(old @visit, old @items, @visit, @items)
  }

  // A divider that would be hidden is lent to the first unread arrival, which moves no other, then
  // or later. What's an arrival goes by all the layouts of this visit.
  claim if event is :laid_out(_, _) and old @visit.anchor_id is not none {
    visit.admits_arrivals(old @visit, old @items, @visit, @items, @ledger)
  }

  claim match event {
    :new_visit => @visit.has_had_only(@items)
    :laid_out(_, _) => visit.remembers(old @visit, old @items, @visit, @items)
    :edited(_) if old @visit.anchor_id is none =>
      visit.remembers(old @visit, @items, @visit, @items)
    else => identical(@visit, old @visit)
  }

  // Each unread item is counted once, on its own side of the window.
  claim unread.are_right(result.unread, @items, @ledger, @viewport)

  // So the badge misses nothing, and isn't kept lit by an item that has nothing to show.
  claim result.unread.above + result.unread.in_view + result.unread.below
    == unread.left_to_read(@items.all, @ledger)

  // A caller that sleeps until `wake_at` is late for nothing, and isn't woken for nothing.
  claim @wakes_in_time(result.wake_at)

  newly_seen = @advance(max(now, @now))
  spec advanced = @ledger
  @apply(event)

  // These two steps only make the proof quicker.
  proof event_keeps_added_time(old self, advanced, @ledger, now)
  proof unread.first_agrees(@unread, @items, @ledger)

  @place(newly_seen)
}

fn Tracker.apply(edit self, take event: Event) {
  claim if @now < MonotonicTime.distant_future() { keeps_jump(old self, event, self) }

  @jump_before_event(event)
  distance = @jump_distance()
  match take event {
    :scrolled(scroll) => @scroll_to(scroll)
    :resized(height) => @viewport.resize(height)
    :covered(covers) => @viewport.cover(covers)
    :laid_out(layout, scroll) => @lay_out(layout, scroll)
    :edited(id) => @start_over(id)
    :focused => @is_focused = true
    :blurred => @is_focused = false
    :new_visit => @visit = Visit(@items, @unread.first())
    :clicked(_) | :interrupted | :tick => {}
  }

  @jump_after_event(distance)
}

fn Tracker.lay_out(edit self, take layout: Layout, scroll: Position) {
  proved require @jump_is_in(layout.outline)

  @ledger.follow(layout.items)
  @unread = Unread(layout.items, @ledger)
  @visit.follow(@items, layout.items, @unread.first(), @ledger)
  @outline = layout.outline
  @items = layout.items
  @viewport.scroll = scroll
}

fn Tracker.start_over(edit self, item_id: Str) {
  index = @items.find(item_id) else return
  @ledger.start_over(item_id)
  if @ledger.is_unread(@items.all[index]) { @unread.add(index) }
  @visit.begin_at(@items, @unread.first())
}

fn Tracker.scroll_to(edit self, scroll: Position) {
  if scroll == @viewport.scroll { return }
  @pace.scroll((scroll - @viewport.scroll).abs(), @viewport.height, @now)
  @viewport.scroll = scroll
}

fn Tracker.place(self, take newly_seen: List<Text>) -> Place {
  proof unread.counts_agree(@unread, @items, @ledger, @viewport)
  proof unread.sides_add_up(@items.all, @ledger, @viewport)
  index = @highlighted_index()
  Place {
    highlighted: index.map(at => @outline.headings[at].id),
    path: if index is some(at) { @outline.path(at) } else { [] },
    newly_seen,
    unread: @unread.counts(@items, @viewport),
    divider: @visit.divider(@items),
    is_flying: @now < @pace.reading_from(),
    wake_at: @wake_at(),
  }
}

spec fn follows_window(before: Viewport, event: Event, after: Viewport) -> Bool {
  scroll = match event {
    :scrolled(position) | :laid_out(_, position) => position
    else => before.scroll
  }

  after.scroll == scroll
    and after.height == (if event is :resized(height) { height } else { before.height })
    and after.covers == (if event is :covered(covers) { covers } else { before.covers })
}

spec fn follows_pace(before: Tracker, event: Event, after: Tracker) -> Bool {
  distance = if event is :scrolled(scroll) { (scroll - before.viewport.scroll).abs() } else { 0 }
  pace.adds_scroll(before.pace, distance, before.viewport.height, after.now, after.pace)
}

internal spec fn Tracker.is_edit_of(self, id: Str, event: Event) -> Bool {
  event is :edited(edited) and edited == id and @items.find(id) is not none
}

// Whether the layout gives the item a height that doesn't suit the parts that it keeps by then.
spec fn Tracker.must_divide(self, id: Str, layout: Layout, until: MonotonicTime) -> Bool {
  opaque

  index = layout.items.find(id) else return false
  if @items.find(id) is some(at) and @was_reading(id, until) {
    item = @items.all[at]
    kept = @ledger.parts_of(item).count
    is_any_part_finished = any k in 0..kept { @part_time_by(item, k, until) >= @options.seen_after }
    parts.is_misfit(
      kept,
      is_any_part_finished,
      layout.items.all[index].extent,
      @options.part_height,
    )
  } else {
    @ledger.misfits(layout.items.all[index])
  }
}
