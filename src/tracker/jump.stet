// The scrolling that follows a click on a contents entry.
//
// A scroll event doesn't say who caused it, and an animation may start late, stutter or overshoot.
// So every scroll belongs to the jump, in either direction, until the window has come to rest. The
// entry may then keep the highlight for longer. `apply` calls `jump_before_event` and
// `jump_after_event`, and nothing else changes a jump.
part of reading

data Jump { section_id: Text, ends_at: MonotonicTime }

fn Jump.is_under_way(self, now: MonotonicTime) -> Bool { now < @ends_at }

pub fn JumpOptions.rest(self, is_at_target: Bool) -> Duration {
  if is_at_target { @rest_at_target } else { @rest_elsewhere }
}

// Starts, ends or drops a jump as the event requires. The window and layout are still the old ones.
fn Tracker.jump_before_event(edit self, event: Event) {
  // The jump may have ended since the last update. If that lost the entry its highlight, this event
  // mustn't win it back by bringing the section into view.
  @drop_stale_jump()

  match event {
    :clicked(id) => @start_jump(id)
    :interrupted => if edit @jump is some(clicked) { clicked.ends_at = @now }
    :scrolled(scroll) => if scroll != @viewport.scroll { @drop_ended_jump() }
    :laid_out(layout, _) => @drop_jump_unless_in(layout.outline)
    else => {}
  }
}

// The event may have moved the window or the section. That prolongs a jump that's under way, and
// can take the highlight from one that's over.
fn Tracker.jump_after_event(edit self, distance_before: Int?) {
  clicked = @jump else return
  if not clicked.is_under_way(@now) {
    @drop_stale_jump()
  } else if @jump_distance() != distance_before {
    @start_jump(clicked.section_id)
  }
}

// Starts a jump, which will end if the window stays where it is now.
fn Tracker.start_jump(edit self, section_id: Str) {
  target = @scroll_target(section_id) else return
  @jump = Jump { section_id, ends_at: @now + @options.jump.rest(target == @viewport.scroll) }
}

// How far the window is from the clicked entry's target. Either of them may move.
fn Tracker.jump_distance(self) -> Int? {
  claim if @jump is some(latest) and @scroll_target(latest.section_id) is some(position) {
    result is some(distance) and @viewport.scroll + distance == position
  }

  clicked = try @jump
  target = try @scroll_target(clicked.section_id)
  target - @viewport.scroll
}

// After its jump, an entry keeps the highlight until the next scroll, since several short sections
// may share one scroll position.
fn Tracker.drop_ended_jump(edit self) {
  if @jump is some(clicked) and not clicked.is_under_way(@now) { @jump = none }
}

// Even before that scroll, the section has to be in view, or as near to that as scrolling gets.
fn Tracker.drop_stale_jump(edit self) {
  clicked = @jump else return
  if clicked.is_under_way(@now) or @jump_distance() == 0 { return }
  index = @outline.find(clicked.section_id) else panic("a jump's section is in the outline")
  if @viewport.side_of(@outline.headings[index].extent) is not :in_view { @jump = none }
}

fn Tracker.drop_jump_unless_in(edit self, sections: Outline) {
  if @jump is some(clicked) and sections.find(clicked.section_id) is none { @jump = none }
}

fn Tracker.highlighted_index(self) -> Size? {
  if @jump is some(clicked) { return @outline.find(clicked.section_id) }
  @outline.current(@viewport, @options.line_percent)
}

// A click starts a jump, and each movement prolongs it. Only the reader or the loss of its section
// can cut it short. Once it's over, the entry keeps the highlight until there's a scroll, or its
// section is out of view and the window is off its target.
spec fn keeps_jump(before: Tracker, event: Event, after: Tracker) -> Bool {
  if event is :clicked(id) and before.has_section(id) { return after.has_fresh_jump(id) }
  clicked = before.jump else return after.jump is none
  if not after.has_section(clicked.section_id) { return after.jump is none }
  has_rested = after.now >= clicked.ends_at
  if not has_rested and event is not :interrupted {
    is_still = after.jump_distance() == before.jump_distance()
    return if is_still { after.jump == clicked } else { after.has_fresh_jump(clicked.section_id) }
  }

  has_scrolled = event is :scrolled(scroll) and scroll != before.viewport.scroll
  is_held = before.can_hold(clicked.section_id) and after.can_hold(clicked.section_id)
  if has_scrolled or not is_held { return after.jump is none }
  after.jump is some(kept) and kept.section_id == clicked.section_id and kept.ends_at <= after.now
}

// Whether the outline has the jump's section, if there's a jump.
spec fn Tracker.jump_is_in(self, sections: Outline) -> Bool {
  if @jump is some(clicked) { sections.find(clicked.section_id) is not none } else { true }
}

spec fn Tracker.can_hold(self, id: Str) -> Bool {
  @has_in_view(id) or @scroll_target(id) == @viewport.scroll
}

spec fn Tracker.has_in_view(self, id: Str) -> Bool {
  any heading in @outline.headings {
    heading.id == id and @viewport.side_of(heading.extent) == :in_view
  }
}

spec fn Tracker.has_section(self, id: Str) -> Bool {
  any heading in @outline.headings { heading.id == id }
}

// Whether there's a jump to this section, which has a whole rest still to come.
spec fn Tracker.has_fresh_jump(self, id: Str) -> Bool {
  rests = @options.jump
  rest = if @scroll_target(id) == @viewport.scroll {
    rests.rest_at_target
  } else {
    rests.rest_elsewhere
  }

  @jump is some(clicked) and clicked.section_id == id and clicked.ends_at == @now + rest
}
