// Where to scroll for a section or the divider. onward.stet does that for "continue reading".
part of reading

// Where to scroll for a section, or none if the layout doesn't have it.
pub fn Tracker.scroll_target(self, section_id: Str) -> Length? {
  claim every heading in @outline.headings {
    if heading.id == section_id {
      result == max(
        min(heading.extent.top - @viewport.frame().top, @outline.length - @viewport.height),
        0,
      )
    }
  }

  heading = @outline.headings[try @outline.find(section_id)]
  @target_for(heading.extent.top)
}

// Where to scroll for the unread divider, or none while there isn't one.
pub fn Tracker.divider_target(self) -> Length? {
  claim never panics
  claim (result is none) == (@visit.item_id(@items) is none)
  claim every item in @items.all {
    if item.id == @visit.item_id(@items) { result == @target_for(item.extent.top) }
  }

  divider = try @visit.divider(@items)
  @target_for(divider.position)
}

fn Tracker.target_for(self, position: Position) -> Length {
  @viewport.target_for(position, @outline.length)
}
