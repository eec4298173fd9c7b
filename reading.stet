// Follows a reader's place in a long document or a message thread.
//
// Describe the document as a Layout, make a Tracker, and pass each Event to `update`, which returns
// the Place to draw. The tracker reads no clock and draws nothing.

pub module

import ./src/geometry
import ./src/items { Items }
import ./src/ledger { Ledger }
import ./src/outline { Outline }
import ./src/pace { Pace }
import ./src/parts { Parts }
import ./src/unread { Unread }
import ./src/viewport { Viewport }
import ./src/visit { Visit }

part src/tracker/jump, src/tracker/onward, src/tracker/time, src/tracker/waking, src/proofs/credit

pub type Position = geometry.Position
pub type Length = geometry.Length
pub type Percent = geometry.Percent
pub type Extent = geometry.Extent
pub type LayoutError = geometry.LayoutError
pub type Section = outline.Section
pub type Item = items.Item
pub type Exposure = items.Exposure
pub type PartHeight = parts.PartHeight
pub type Progress = ledger.Progress
pub type PaceOptions = pace.PaceOptions
pub type UnreadCounts = unread.UnreadCounts
pub type Divider = visit.Divider

// Where everything is, measured from the top of the document.
pub type Layout { outline: Outline, items: Items }

// The length is all that scrolls, including any padding. Both lists go from the top down.
pub fn Layout.new(length: Length, sections: [Section] = [], take items: List<Item> = []) -> Layout
    fails LayoutError {
  claim never panics
  claim terminates
  claim if succeeds {
    result.items.all == old items
      and result.outline.length == length
      and result.outline.lists(sections)
  }

  Layout { outline: Outline(length, sections), items: Items(length, items) }
}

// The window as it is when tracking starts.
pub data Window {
  height: Length,
  is_focused: Bool,
  scroll: Position = 0,
  // Headers, keyboards, dialogs and so on, measured from the window's top edge.
  covers: List<Extent> = [],
}

pub data Options {
  // How far down the uncovered part of the window a heading becomes current.
  line_percent: Percent = 25,
  // An item that's taller than this is divided into parts, 1000 at most, and is only seen once
  // they're all finished. Without it, each item is one part.
  part_height: PartHeight? = none,
  // How much of a part has to show for it to be visible.
  exposure: Exposure = Exposure {},
  // The visible time that finishes a part. It needn't come all at once.
  seen_after: Duration = 1s,
  // How fast is too fast to read.
  pace: PaceOptions = PaceOptions {},
  // When the jump to a clicked entry is over.
  jump: JumpOptions = JumpOptions {},
} where seen_after > 0s

// How long the window has to be still for a jump to be over.
pub data JumpOptions {
  rest_at_target: Duration = 250ms,
  // This is longer, since a pause short of the target is usually a busy page.
  rest_elsewhere: Duration = 1s,
} where rest_at_target > 0s and rest_elsewhere > 0s

pub type Event =
  // The position in the document of the window's top edge.
  | scrolled(Position)
  // The window's new height.
  | resized(Length)
  // All that now covers the window, measured from its top edge. A header that starts within a
  // twentieth of the window's height of that edge is taken to reach it.
  | covered(List<Extent>)
  // A new layout, and the scroll position in it. That isn't taken for scrolling, so loading older
  // messages above the reader doesn't interrupt them.
  | laid_out(Layout, Position)
  // The id of an item that was edited, and has to be read from the start. Report any new layout
  // first.
  | edited(Text)
  | focused
  // The window lost focus or was hidden, or the device is about to sleep.
  | blurred
  // The id of a contents entry. Report this first, and then scroll to its `scroll_target`.
  | clicked(Text)
  // The reader took over the scrolling, by a wheel, a scrollbar, a touch or a key. That ends a
  // jump.
  | interrupted
  // The reader has come back, so the divider moves to the first item that's still unread.
  | new_visit
  // Only time has passed.
  | tick

// What to draw.
pub data Place {
  // The contents entry to highlight.
  highlighted: Text?,
  // The entries to keep expanded: those that hold it, outermost first, and then the entry itself.
  path: List<Text>,
  // The items that have become seen since the last update, from the top down. Each comes only once,
  // even if it's edited and read again.
  newly_seen: List<Text>,
  unread: UnreadCounts,
  // It stays above the same item for the whole visit, even once that has been seen.
  divider: Divider?,
  // Whether the reader is scrolling too fast to read.
  is_flying: Bool,
  // When to report a `tick` if nothing else happens first, or none if time can change nothing.
  wake_at: MonotonicTime?,
}

// The internal fields are for the claims in proved.stet to read.
pub type Tracker {
  internal readonly options: Options,
  outline: Outline,
  internal readonly items: Items,
  internal readonly viewport: Viewport,
  internal readonly is_focused: Bool,
  // The latest time that has been reported.
  internal readonly now: MonotonicTime,
  internal readonly pace: Pace,
  // The last click, for as long as its entry keeps the highlight.
  jump: Jump?,
  internal readonly ledger: Ledger,
  unread: Unread,
  visit: Visit,
}
  claim if @visit.anchor_id is none { @unread.first() is none }
  claim if @jump is some(clicked) { @outline.find(clicked.section_id) is not none }
  claim @unread.matches(@items, @ledger) and @visit.matches(@items)
  claim @ledger.seen_after == @options.seen_after and @ledger.part_height == @options.part_height
  // No part is too thin to be seen, whatever layouts have come and gone.
  claim @ledger.has_room_for_parts(@items)
  // An item with no finished part has the number of parts that its present height gives.
  claim @ledger.goes_by_heights(@items)
  // Flying never outlasts the scrolling by more than the option allows.
  claim @pace.options == @options.pace and @pace.flying_time(@now) <= @options.pace.settle_after
  // Time from before an edit, or while its item is marked as read, never counts toward a part.
  claim every id: Text {
    every k: Int { @ledger.part_time(id, k) <= @ledger.countable_time(id) }
  }
  // Nothing is seen until it has had enough visible time.
  claim every id: Text {
    if @ledger.has_seen(id) { @ledger.visible_time(id) >= @options.seen_after }
  }

pub fn Tracker.new(
  take layout: Layout,
  window: Window,
  now: MonotonicTime,
  options: Options = Options {},
) -> Tracker {
  claim result.is_focused == window.is_focused and result.now == now and result.options == options
  claim result.viewport.scroll == window.scroll and result.viewport.height == window.height
  claim result.viewport.covers == window.covers and result.has_layout(old layout)
  claim every id: Text { result.visible_time(id) == 0s and not result.has_seen(id) }
  claim every id: Text { result.ledger.has_started_over(id) }
  claim result.jump is none and result.pace.backlog(now) == 0s
  claim result.visit.anchor_id
    == result.items.all.first_where(item => not item.is_read and item.extent.size() > 0)?.id
  claim result.visit.has_had_only(result.items)

  ledger = Ledger(options.seen_after, options.part_height)
  unread = Unread(layout.items, ledger)
  visit = Visit(layout.items, unread.first())
  Tracker {
    options,
    outline: layout.outline,
    items: layout.items,
    viewport: Viewport(window.scroll, window.height, window.covers),
    is_focused: window.is_focused,
    now,
    pace: Pace(options.pace, now),
    jump: none,
    ledger,
    unread,
    visit,
  }
}

// Reports something that happened at `now`. The time since the last update goes to what was showing
// before this event. A time that's out of order counts as the latest one so far.
pub fn Tracker.update(edit self, take event: Event, now: MonotonicTime) -> Place {
  claim never panics
  claim terminates

  // The rules below go by what the caller last reported.
  claim @is_focused == (event is :focused or (old @is_focused and event is not :blurred))
  claim @options == old @options and @now == max(now, old @now)
  claim follows_window(old @viewport, event, @viewport)
  claim if event is :laid_out(layout, _) {
    @has_layout(layout)
  } else {
    identical(@outline, old @outline) and identical(@items, old @items)
  }

  // An item is reported once, when it has had enough visible time in a focused window.
  claim reports_once(old @ledger, @ledger, result.newly_seen)
  claim credits_time(old self, @ledger, now)
  claim reports_when_due(old self, result.newly_seen, now)
  claim every id in result.newly_seen { (old self).was_reading(id, now) }
  claim if not old @is_focused { result.newly_seen.is_empty() }

  // Each part gathers its own time. Only an edit of its item, or a layout that doesn't suit the
  // item's parts, takes any away.
  claim every id: Text {
    if (old self).is_edit_of(id, event)
        or (event is :laid_out(layout, _) and (old self).must_divide(id, layout, now)) {
      @ledger.kept_count(id) == 0
    } else {
      credits_parts(old self, @ledger, id, now)
    }
  }

  // An edited item starts over. If it had been seen, it's unread until it's read through again.
  claim every id: Text {
    if (old self).is_edit_of(id, event) {
      @ledger.has_started_over(id)
    } else {
      credits_countable(old self, @ledger, id, now)
    }
  }

  // Whatever the options, what's all covered or off screen gains no time and isn't reported.
  claim every item in old @items.all {
    if (old @viewport).hides(item.extent) {
      @visible_time(item.id) == (old self).visible_time(item.id)
        and not result.newly_seen.has(item.id)
    }
  }

  // The reader is flying when they've fallen too far behind, which only scrolling can cause.
  claim follows_pace(old self, event, self)
  claim result.is_flying == (@pace.flying_time(@now) > 0s)

  // Unless an entry has been clicked, the highlight goes by the reading line.
  claim if @jump is none {
    result.highlighted == @outline.id_of(@outline.at_line(@viewport, @options.line_percent))
  }

  // It doesn't run ahead of the reader, unless a footer hides a heading even at the very end.
  claim if @jump is none and result.highlighted is some(id) and @outline.clears_footer(@viewport) {
    @has_in_view(id)
  }

  claim if result.highlighted is some(id) {
    @outline.is_path_to(id, result.path)
  } else {
    result.path.is_empty()
  }

  // The last section can be reached, however short it is.
  claim if @jump is none and @outline.is_at_last_section(@viewport) {
    result.highlighted == @outline.headings.last()?.id
  }

  // A click takes the highlight, and keeps it throughout the jump. The clock's very last instant
  // is left out, since no time remains there for a jump.
  claim if @jump is some(clicked) { result.highlighted == clicked.section_id }
  claim if @now < MonotonicTime.distant_future() { keeps_jump(old self, event, self) } by {
    cases event
  }

  // The divider starts at the first unread item, and is above that item whenever the layout has it.
  claim if event is :new_visit or old @visit.anchor_id is none {
    @visit.anchor_id == @items.all.first_where(item => @ledger.is_unread(item))?.id
  } else {
    @visit.anchor_id == old @visit.anchor_id
  }

  claim if @visit.anchor_id is none { result.divider is none }
  claim result.divider?.item_id == @visit.item_id(@items)
  claim every item in @items.all {
    if item.id == @visit.anchor_id or item.id == @visit.item_id(@items) {
      result.divider == Divider { item_id: item.id, position: item.extent.top }
    }
  }

  // Nor does it drift after a deletion, in whatever order the items leave and come back.
  claim if event is not :new_visit and old @visit.anchor_id is not none {
    visit.holds_still(old @visit, old @items, @visit, @items)
  }

  // A divider that would be hidden is lent to the first unread arrival, which moves no other, then
  // or later. What's an arrival goes by all the layouts of this visit.
  claim if event is :laid_out(_, _) and old @visit.anchor_id is not none {
    visit.admits_arrivals(old @visit, old @items, @visit, @items, @ledger)
  }

  claim match event {
    :new_visit => @visit.has_had_only(@items)
    :laid_out(_, _) => visit.remembers(old @visit, old @items, @visit, @items)
    :edited(_) if old @visit.anchor_id is none =>
      visit.remembers(old @visit, @items, @visit, @items)
    else => identical(@visit, old @visit)
  }

  // Each unread item is counted once, on its own side of the window.
  claim unread.are_right(result.unread, @items, @ledger, @viewport)

  // So the badge misses nothing, and isn't kept lit by an item that has nothing to show.
  claim result.unread.above + result.unread.in_view + result.unread.below
    == unread.left_to_read(@items.all, @ledger)

  // A caller that sleeps until `wake_at` is late for nothing, and isn't woken for nothing.
  claim @wakes_in_time(result.wake_at)

  newly_seen = @advance(max(now, @now))
  @jump_before_event(event)
  distance = @jump_distance()
  spec advanced = @ledger
  @apply(event)

  // These two steps only make the proof quicker.
  proof keeps_credit(old self, advanced, @ledger, now)
  proof unread.first_agrees(@unread, @items, @ledger)

  @jump_after_event(distance)
  @place(newly_seen)
}

// Where to scroll for a section, or none if the layout doesn't have it.
pub fn Tracker.scroll_target(self, section_id: Str) -> Length? {
  claim every heading in @outline.headings {
    if heading.id == section_id {
      result == max(
        min(heading.extent.top - @viewport.frame().top, @outline.length - @viewport.height),
        0,
      )
    }
  }

  heading = @outline.headings[try @outline.find(section_id)]
  @target_for(heading.extent.top)
}

// Where to scroll for the unread divider, or none while there isn't one.
pub fn Tracker.divider_target(self) -> Length? {
  claim never panics
  claim (result is none) == (@visit.item_id(@items) is none)
  claim every item in @items.all {
    if item.id == @visit.item_id(@items) { result == @target_for(item.extent.top) }
  }

  divider = try @visit.divider(@items)
  @target_for(divider.position)
}

fn Tracker.target_for(self, position: Position) -> Length {
  @viewport.target_for(position, @outline.length)
}

// Applies the event to everything but the jump.
fn Tracker.apply(edit self, take event: Event) {
  match take event {
    :scrolled(scroll) => @scroll_to(scroll)
    :resized(height) => @viewport.resize(height)
    :covered(covers) => @viewport.cover(covers)
    :laid_out(layout, scroll) => @lay_out(layout, scroll)
    :edited(id) => @start_over(id)
    :focused => @is_focused = true
    :blurred => @is_focused = false
    :new_visit => @visit = Visit(@items, @unread.first())
    :clicked(_) | :interrupted | :tick => {}
  }
}

fn Tracker.lay_out(edit self, take layout: Layout, scroll: Position) {
  @ledger.follow(layout.items)
  @unread = Unread(layout.items, @ledger)
  @visit.follow(@items, layout.items, @unread.first(), @ledger)
  @outline = layout.outline
  @items = layout.items
  @viewport.scroll = scroll
}

fn Tracker.start_over(edit self, item_id: Str) {
  index = @items.find(item_id) else return
  @ledger.start_over(item_id)
  if @ledger.is_unread(@items.all[index]) { @unread.add(index) }
  @visit.begin_at(@items, @unread.first())
}

fn Tracker.scroll_to(edit self, scroll: Position) {
  if scroll == @viewport.scroll { return }
  @pace.scroll((scroll - @viewport.scroll).abs(), @viewport.height, @now)
  @viewport.scroll = scroll
}

fn Tracker.place(self, take newly_seen: List<Text>) -> Place {
  proof unread.counts_agree(@unread, @items, @ledger, @viewport)
  proof unread.sides_add_up(@items.all, @ledger, @viewport)
  index = @highlighted_index()
  Place {
    highlighted: index.map(at => @outline.headings[at].id),
    path: if index is some(at) { @outline.path(at) } else { [] },
    newly_seen,
    unread: @unread.counts(@items, @viewport),
    divider: @visit.divider(@items),
    is_flying: @now < @pace.reading_from(),
    wake_at: @wake_at(),
  }
}

spec fn Tracker.has_layout(self, layout: Layout) -> Bool {
  identical(@outline, layout.outline) and identical(@items, layout.items)
}

spec fn follows_window(before: Viewport, event: Event, after: Viewport) -> Bool {
  scroll = match event {
    :scrolled(position) | :laid_out(_, position) => position
    else => before.scroll
  }

  after.scroll == scroll
    and after.height == (if event is :resized(height) { height } else { before.height })
    and after.covers == (if event is :covered(covers) { covers } else { before.covers })
}

spec fn follows_pace(before: Tracker, event: Event, after: Tracker) -> Bool {
  distance = if event is :scrolled(scroll) { (scroll - before.viewport.scroll).abs() } else { 0 }
  pace.adds_scroll(before.pace, distance, before.viewport.height, after.now, after.pace)
}

internal spec fn Tracker.is_edit_of(self, id: Str, event: Event) -> Bool {
  event is :edited(edited) and edited == id and @items.find(id) is not none
}

// Whether the layout gives the item a height that doesn't suit the parts that it keeps by then.
spec fn Tracker.must_divide(self, id: Str, layout: Layout, until: MonotonicTime) -> Bool {
  opaque

  index = layout.items.find(id) else return false
  if @items.find(id) is some(at) and @was_reading(id, until) {
    item = @items.all[at]
    kept = @ledger.parts_of(item).count
    has_finished_part = any k in 0..kept { @part_time_by(item, k, until) >= @options.seen_after }
    parts.is_misfit(kept, has_finished_part, layout.items.all[index].extent, @options.part_height)
  } else {
    @ledger.misfits(layout.items.all[index])
  }
}
