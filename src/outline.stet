// A document's nested sections, and which of them the reader is in.
import ./geometry { Extent, LayoutError, Length, Percent, Position }
import ./viewport { Viewport }

part proofs/turns

pub data Section { id: Text, extent: Extent, children: List<Section> = [] }

// The parent is an index into the outline's headings.
pub data Heading { id: Text, extent: Extent, parent: Size? }

// The headings are in the order of a contents list, with each section before its children.
pub type Outline {
  pub readonly length: Length,
  pub readonly headings: List<Heading>,
  index_of: Map<Text, Size>,
}
  claim every id, i in @index_of { i < @headings.size and @headings[i].id == id }
  claim every i, heading in @headings { @index_of.get(heading.id) == i }
  claim every i, heading in @headings {
    if heading.parent is some(parent) { parent < i }
  }
  claim every i, heading in @headings {
    heading.extent.top <= @length
      and every j in 0..i { @headings[j].extent.top <= heading.extent.top }
  }

// Sections with the same parent, which are still to be listed.
data Siblings { sections: [Section], parent: Size? }

pub fn Outline.new(length: Length, sections: [Section]) -> Outline {
  claim if succeeds { result.lists(sections) and result.length == length }

  // This keeps its own stack, since a chain of replies can nest deeper than calls can.
  var outline = Outline { length, headings: [], index_of: Map() }
  var pending: List<Siblings> = [Siblings { sections, parent: none }]
  while pending.pop() is some(next) {
    invariant with_pending(entries(outline.headings), pending) == with_sections([], sections, none)
    invariant every siblings in pending {
      if siblings.parent is some(parent) { parent < outline.headings.size }
    }

    decreases (with_sections([], sections, none).size - outline.headings.size, pending.size)

    if next.sections.is_empty() { continue }
    proof first_comes_first(entries(outline.headings), next.sections, next.parent)
    index = outline.headings.size
    outline.add(next.sections[0], next.parent)
    pending.push(Siblings { sections: next.sections[1..], parent: next.parent })
    pending.push(Siblings { sections: next.sections[0].children, parent: index })
  }

  outline
}

// Lists a section, without its children.
fn Outline.add(edit self, section: Section, parent: Size?) fails LayoutError {
  proved require if parent is some(index) { index < @headings.size }

  claim @length == old @length
  claim if succeeds {
    entries(@headings) == entries(old @headings) + [entry_of(section, parent)]
  }

  if @index_of.has(section.id) { fail :duplicate_id(section.id) }
  geometry.check_top(section.id, section.extent.top, @headings.last()?.extent.top, @length)
  @index_of[section.id] = @headings.size
  @headings.push(Heading { id: section.id, extent: section.extent, parent })
}

pub fn Outline.find(self, id: Str) -> Size? { @index_of.get(id) }

// The ids from the outermost section that holds this one, down to its own.
pub fn Outline.path(self, index: Size) -> List<Text> {
  claim @is_path_to(@headings[index].id, result)

  var ids: List<Text> = [@headings[index].id], at = index
  while @headings[at].parent is some(parent) {
    invariant ids.size > 0
      and at < @headings.size
      and ids[0] == @headings[index].id
      and ids[ids.size - 1] == @headings[at].id
    invariant every i in 1..ids.size { @parent_id(ids[i - 1]) == ids[i] }
    decreases at

    ids.push(@headings[parent].id)
    at = parent
  }

  ids.reversed()
}

// The last heading that has reached the reading line, among sections that haven't scrolled away.
// Failing that, as under a title, it's the next heading if that's in view.
pub fn Outline.current(self, viewport: Viewport, line_percent: Percent) -> Size? {
  claim result == @at_line(viewport, line_percent)
  claim if @is_at_last_section(viewport) { result == @headings.size - 1 }
  claim if result is some(index) {
    index < @headings.size and viewport.side_of(@headings[index].extent) != :above
  }

  claim if result is some(index) and @clears_footer(viewport) {
    viewport.side_of(@headings[index].extent) == :in_view
  }

  line = @reading_line(viewport, line_percent)
  reached = @headings.partition_point(heading => heading.extent.top <= line)
  last = @headings[..reached].find_last_where(heading => viewport.side_of(heading.extent) != :above)
  if last is not none { return last }

  next = try @headings.get(reached)
  if viewport.side_of(next.extent) is :in_view { reached } else { none }
}

fn Outline.reading_line(self, viewport: Viewport, line_percent: Percent) -> Int {
  spec window_bottom = viewport.scroll + viewport.height

  claim viewport.top() <= result <= window_bottom
  claim if viewport.scroll <= 0 or @length <= viewport.height { result == viewport.top() }
  claim if @clears_footer(viewport) { result <= viewport.bottom() }
  claim if @clears_footer(viewport) and window_bottom < @length { result < viewport.bottom() }
  claim if viewport.height < @length <= window_bottom {
    result == if @clears_footer(viewport) { viewport.bottom() } else { window_bottom }
  }

  // It's at rest whenever there's a screenful to scroll in both directions.
  claim if 0 < viewport.height <= min(viewport.scroll, @length - window_bottom) {
    result == viewport.top() + (viewport.frame().size() - 1) * line_percent / 100
  }

  viewport.scroll + @line_offset(viewport, line_percent)
}

// How far the reading line is below the window's top edge. A fixed line could never meet the
// headings in the first or the last screenful. So it starts at the top of the frame, slides down to
// its resting place, and slides on to the bottom as the end comes up.
fn Outline.line_offset(self, viewport: Viewport, line_percent: Percent) -> Int {
  frame = viewport.frame()
  max_scroll = viewport.max_scroll(@length)
  if max_scroll == 0 or frame.size() == 0 { return frame.top }
  scrolled = viewport.scroll.clamp(0, max_scroll)
  end = @line_end(viewport)
  slide = end - frame.top

  // With too little scrolling for a rest, the whole slide is spread over what there is.
  if max_scroll < slide { return frame.top + Int(i128(slide) * scrolled / max_scroll) }

  resting = frame.top + (frame.size() - 1) * line_percent / 100
  max(min(frame.top + scrolled, resting), end - (max_scroll - scrolled))
}

// Where the line stops. It only goes behind a footer to meet a heading that never comes out.
fn Outline.line_end(self, viewport: Viewport) -> Position {
  bottom = viewport.frame().bottom
  last = @headings.last() else return bottom
  if last.extent.top < viewport.max_scroll(@length) + bottom { bottom } else { viewport.height }
}

// Whether the document scrolls, and the window is at its last section's scroll target. That leaves
// out a heading that's behind a header even at the very top, which no scrolling can bring out.
pub spec fn Outline.is_at_last_section(self, viewport: Viewport) -> Bool {
  0 < viewport.height < @length
    and @headings.last() is some(last)
    and last.extent.top >= viewport.frame().top
    and viewport.scroll == viewport.target_for(last.extent.top, @length)
}

// Whether the window has any height, and scrolling to the end brings every heading above its
// footer.
pub spec fn Outline.clears_footer(self, viewport: Viewport) -> Bool {
  end = max(@length - viewport.height, 0) + viewport.frame().bottom
  viewport.height > 0 and every heading in @headings { heading.extent.top < end }
}

// The current heading, found by going through all of them.
pub spec fn Outline.at_line(self, viewport: Viewport, line_percent: Percent) -> Int? {
  line = @reading_line(viewport, line_percent)
  last = @headings.find_last_where(heading => {
    heading.extent.top <= line and viewport.side_of(heading.extent) != :above
  })

  if last is not none { return last }
  next = try @headings.find_where(heading => heading.extent.top > line)
  if viewport.side_of(@headings[next].extent) is :in_view { next } else { none }
}

pub spec fn Outline.id_of(self, index: Int?) -> Text? { @headings.get(try index)?.id }

spec fn Outline.parent_id(self, id: Str) -> Text? {
  heading = try @headings.get(try @find(id))
  @id_of(try heading.parent)
}

// Whether the path starts at a section with no parent, and goes from parent to child to this id.
pub spec fn Outline.is_path_to(self, id: Str, path: [Text]) -> Bool {
  path.last() == id
    and @parent_id(path[0]) is none
    and every i in 1..path.size { @parent_id(path[i]) == path[i - 1] }
}

// Whether the headings are just these sections and all that they hold, each with its own parent.
pub spec fn Outline.lists(self, sections: [Section]) -> Bool {
  entries(@headings) == with_sections([], sections, none)
}

spec data Entry { id: Text, extent: Extent, parent: Int? }

spec fn entries(headings: [Heading]) -> [Entry] {
  headings.map(heading => Entry { id: heading.id, extent: heading.extent, parent: heading.parent })
}

spec fn entry_of(section: Section, parent: Int?) -> Entry {
  Entry { id: section.id, extent: section.extent, parent }
}

spec fn with_sections(listed: [Entry], sections: [Section], parent: Int?) -> [Entry] {
  claim result.size >= listed.size

  last = sections.last() else return listed
  earlier = with_sections(listed, sections[..sections.size - 1], parent)
  with_sections(earlier + [entry_of(last, parent)], last.children, earlier.size)
}

spec fn with_pending(listed: [Entry], pending: [Siblings]) -> [Entry] {
  claim result.size >= listed.size

  next = pending.last() else return listed
  with_pending(with_sections(listed, next.sections, next.parent), pending[..pending.size - 1])
}

// Listing sections is listing the first, then its children, and then the rest.
proof fn first_comes_first(listed: [Entry], sections: [Section], parent: Int?) {
  require sections.size > 0

  spec first = sections[0]
  spec with_first = with_sections(listed + [entry_of(first, parent)], first.children, listed.size)

  claim with_sections(listed, sections, parent) == with_sections(with_first, sections[1..], parent)

  if sections.size > 1 {
    first_comes_first(listed, sections[..sections.size - 1], parent)
  }
}

// Every section can be made current by scrolling, unless it's so short that the line steps over it.
pub proof fn gets_a_turn(outline: Outline, index: Size, viewport: Viewport, line_percent: Percent) {
  require 0 < viewport.height < outline.length and index < outline.headings.size
  require outline.headings[index].extent.top >= viewport.frame().top
  require outline.own_height(index) >= outline.line_step(viewport)

  claim any scroll: Length {
    scroll <= viewport.max_scroll(outline.length)
      and outline.at_line(viewport.scrolled_to(scroll), line_percent) == index
  }

  top = outline.headings[index].extent.top
  max_scroll = viewport.max_scroll(outline.length)
  arrival = outline.arrival(top, max_scroll, viewport, line_percent)
  arrives(outline, top, max_scroll, viewport, line_percent)
  prove outline.at_line(viewport.scrolled_to(arrival), line_percent) == index
}

// How much of a section comes before the next heading, which may be its own child's.
spec fn Outline.own_height(self, index: Size) -> Int {
  extent = @headings.get(index)?.extent else return 0
  min(extent.bottom, @headings.get(index + 1)?.extent.top else extent.bottom) - extent.top
}

// The most that the line moves for one unit of scrolling. It's 2 if there's a screenful to scroll.
spec fn Outline.line_step(self, viewport: Viewport) -> Int {
  1 + viewport.height.ceil_div(max(@length - viewport.height, 1))
}
