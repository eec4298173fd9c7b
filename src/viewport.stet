// The part of the document that the window shows, less whatever covers it.
import ./geometry { Extent, Length, Position }

pub type Viewport {
  pub scroll: Position,
  pub readonly height: Length,
  covers: List<Extent>,
  // The stretches that nothing covers, from the top down. Like the covers, they're measured from
  // the window's top edge, so scrolling doesn't change them.
  openings: List<Extent>,
}
  claim every opening in @openings { 0 <= opening.top < opening.bottom <= @height }
  claim every i in 0..@openings.size {
    every j in 0..i { @openings[j].bottom <= @openings[i].top }
  }

pub fn Viewport.new(scroll: Position, height: Length, take covers: List<Extent>) -> Viewport {
  openings = find_openings(height, covers)
  Viewport { scroll, height, covers, openings }
}

pub fn Viewport.resize(edit self, height: Length) { self = Viewport(@scroll, height, @covers) }

pub fn Viewport.cover(edit self, take covers: List<Extent>) {
  self = Viewport(@scroll, @height, covers)
}

fn find_openings(height: Length, covers: [Extent]) -> List<Extent> {
  var openings = List<Extent>(), top: Length = 0
  for cover in covers.sorted_by(cover => cover.top) {
    if cover.size() == 0 { continue }
    bottom = min(cover.top, height)
    if top < bottom { openings.push(Extent(top, bottom)) }
    top = max(top, cover.bottom)
  }

  if top < height { openings.push(Extent(top, height)) }
  openings
}

// What lies between any header and any footer, measured from the window's top edge. If everything
// is covered, as by a dialog, it's the whole window, so that the reader still has a place.
pub fn Viewport.frame(self) -> Extent {
  claim 0 <= result.top and result.bottom <= @height
  claim if @height > 0 { result.top < result.bottom }

  if @openings.is_empty() { return Extent(0, @height) }
  Extent(@openings[0].top, @openings[@openings.size - 1].bottom)
}

// The frame's edges as positions in the document.
pub fn Viewport.top(self) -> Int { @scroll + @frame().top }
pub fn Viewport.bottom(self) -> Int { @scroll + @frame().bottom }

pub type Side = above | in_view | below

// An extent with no height, such as a bare anchor, is in view while it's on an edge of the frame.
pub fn Viewport.side_of(self, extent: Extent) -> Side {
  if extent.top < @top() and extent.bottom <= @top() { return :above }
  if extent.top >= @bottom() and extent.bottom > @bottom() { return :below }
  :in_view
}

// How much of this part of the document is on screen and uncovered.
pub fn Viewport.shown(self, extent: Extent) -> Int {
  claim if extent.bottom <= @top() or extent.top >= @bottom() { result == 0 }

  @openings.sum(opening => {
    max(min(extent.bottom - @scroll, opening.bottom) - max(extent.top - @scroll, opening.top), 0)
  })
}
