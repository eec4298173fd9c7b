// Follows a reader's place in a long document or a message thread.
//
// Describe the document as a Layout, make a Tracker, and pass each Event to `update`, which returns
// the Place to draw. The tracker reads no clock and draws nothing.

pub module

import ./src/geometry
import ./src/outline { Outline }
import ./src/viewport { Viewport }

pub type Position = geometry.Position
pub type Length = geometry.Length
pub type Percent = geometry.Percent
pub type Extent = geometry.Extent
pub type LayoutError = geometry.LayoutError
pub type Section = outline.Section

// Where everything is, measured from the top of the document.
pub type Layout { outline: Outline }

// The length is all that scrolls, including any padding. Sections are listed from the top down.
pub fn Layout.new(length: Length, sections: [Section] = []) -> Layout fails LayoutError {
  Layout { outline: Outline(length, sections) }
}

// The window as it is when tracking starts.
pub data Window {
  height: Length,
  scroll: Position = 0,
  // Headers, keyboards, dialogs and so on, measured from the window's top edge.
  covers: List<Extent> = [],
}

pub data Options {
  // How far down the uncovered part of the window a heading becomes current.
  line_percent: Percent = 25,
}

pub type Event =
  // The position in the document of the window's top edge.
  | scrolled(Position)
  // The window's new height.
  | resized(Length)
  // All that now covers the window, measured from its top edge.
  | covered(List<Extent>)
  // A new layout, and the scroll position in it.
  | laid_out(Layout, Position)
  // Nothing has happened.
  | tick

// What to draw.
pub data Place {
  // The contents entry to highlight.
  highlighted: Text?,
  // The entries to keep expanded: those that hold it, outermost first, and then the entry itself.
  path: List<Text>,
}

pub type Tracker { options: Options, outline: Outline, viewport: Viewport }

pub fn Tracker.new(take layout: Layout, window: Window, options: Options = Options {}) -> Tracker {
  Tracker {
    options,
    outline: layout.outline,
    viewport: Viewport(window.scroll, window.height, window.covers),
  }
}

pub fn Tracker.update(edit self, take event: Event) -> Place {
  @apply(event)
  @place()
}

// Where to scroll for a section, or none if the layout doesn't have it.
pub fn Tracker.scroll_target(self, section_id: Str) -> Length? {
  @outline.scroll_target(try @outline.find(section_id), @viewport)
}

fn Tracker.apply(edit self, take event: Event) {
  match take event {
    :scrolled(scroll) => @viewport.scroll = scroll
    :resized(height) => @viewport.resize(height)
    :covered(covers) => @viewport.cover(covers)
    :laid_out(layout, scroll) => {
      @outline = layout.outline
      @viewport.scroll = scroll
    }
    :tick => {}
  }
}

fn Tracker.place(self) -> Place {
  index = @outline.current(@viewport, @options.line_percent)
  Place {
    highlighted: index.map(at => @outline.headings[at].id),
    path: if index is some(at) { @outline.path(at) } else { [] },
  }
}
