// The part of the document that the window shows, less whatever covers it, and where to scroll to
// show another.
import ./geometry { Extent, Length, Position }

pub type Viewport {
  pub scroll: Position,
  pub readonly height: Length,
  // These are as they were reported, since a new height may change which of them reach the top.
  pub readonly covers: List<Extent>,
  // The stretches that nothing covers, from the top down. Like the covers, they're measured from
  // the window's top edge, so scrolling doesn't change them.
  openings: List<Extent>,
  // How many rows they have in all.
  pub readonly open_height: Length,
  // The frame as it would be without any dialog.
  page: Extent,
}
  claim every opening in @openings { 0 <= opening.top < opening.bottom <= @height }
  claim are_apart(@openings)
  claim are_uncovered_rows(@openings, @height, as_taken(@covers, @height))
  claim @open_height
    == range_list(0, @height).count(row => not is_in_any(as_taken(@covers, @height), row))
  claim 0 <= @page.top and @page.bottom <= @height and (@page.size() > 0 or @height == 0)
  claim is_page(@page, @height, as_taken(@covers, @height))

pub fn Viewport.new(scroll: Position, height: Length, take covers: List<Extent>) -> Viewport {
  claim result.scroll == scroll and result.height == height and result.covers == old covers

  taken = as_taken(covers, height)
  openings = find_openings(height, taken)
  proof overlaps_count_rows(openings, 0, height)
  open_height = openings.sum(opening => opening.size())
  page = find_page(height, taken)
  Viewport { scroll, height, covers, openings, open_height, page }
}

pub fn Viewport.resize(edit self, height: Length) { self = Viewport(@scroll, height, @covers) }

pub fn Viewport.cover(edit self, take covers: List<Extent>) {
  self = Viewport(@scroll, @height, covers)
}

pub fn Viewport.scrolled_to(self, scroll: Position) -> Viewport { Viewport { ..self, scroll } }

// Takes a header that floats just below the window's top to reach it. Otherwise the strip above it
// would be the top of the page, and scroll targets would put things behind the header.
fn as_taken(covers: [Extent], height: Length) -> List<Extent> {
  claim result.size == covers.size
  claim every i, cover in covers {
    floats = 0 < cover.top <= height / 20 and 0 < overlap(cover, 0, height) <= height / 2
    result[i].top == (if floats { 0 } else { cover.top }) and result[i].bottom == cover.bottom
  }

  covers.map(cover => {
    floats = 0 < 20 * cover.top <= height and cover.size() > 0 and not is_dialog(cover, height)
    if floats { Extent(0, cover.bottom) } else { cover }
  })
}

fn find_openings(height: Length, covers: [Extent]) -> List<Extent> {
  claim are_uncovered_rows(result, height, covers) and are_apart(result)
  claim every opening in result { 0 <= opening.top < opening.bottom <= height }

  var openings = List<Extent>(), top: Length = 0
  sorted = covers.sorted_by(cover => cover.top)
  for done, cover in sorted {
    invariant every earlier in sorted[..done] { earlier.size() == 0 or earlier.bottom <= top }
    invariant every opening in openings {
      every later in sorted[done..] { opening.bottom <= later.top }
    }

    invariant every row: Int {
      is_in_any(openings, row)
        == (0 <= row < min(top, height) and not is_in_any(sorted[..done], row))
    }

    if cover.size() == 0 { continue }
    bottom = min(cover.top, height)
    if top < bottom { openings.push(Extent(top, bottom)) }
    top = max(top, cover.bottom)
  }

  if top < height { openings.push(Extent(top, height)) }
  openings
}

fn find_page(height: Length, covers: [Extent]) -> Extent {
  claim is_page(result, height, covers)

  bars = covers.filter(cover => not is_dialog(cover, height))
  openings = find_openings(height, bars)
  page = span(openings) else return Extent(0, height)
  prove is_page_row(page.top, height, covers)
  page
}

// A cover that hides most of the window is too large to be a header or a footer.
fn is_dialog(cover: Extent, height: Length) -> Bool {
  2 * (min(cover.bottom, height) - max(cover.top, 0)) > height
}

fn span(openings: [Extent]) -> Extent? {
  Extent((try openings.first()).top, (try openings.last()).bottom)
}

// What lies between any header and any footer, measured from the window's top edge. If everything
// is covered, it goes by the page behind the dialog, so that the reader still has their place.
pub fn Viewport.frame(self) -> Extent {
  claim 0 <= result.top and result.bottom <= @height
  claim if @height > 0 { result.top < result.bottom }
  claim every row: Int {
    if @is_open(row) { result.has(row) }
  }

  claim (@is_open(result.top) and @is_open(result.bottom - 1))
    or (is_page(result, @height, as_taken(@covers, @height))
      and every row: Int { not @is_open(row) })

  span(@openings) else @page
}

// The frame's edges as positions in the document.
pub fn Viewport.top(self) -> Int { @scroll + @frame().top }
pub fn Viewport.bottom(self) -> Int { @scroll + @frame().bottom }

pub fn Viewport.max_scroll(self, document_length: Length) -> Length {
  max(document_length - @height, 0)
}

// Where to scroll to put a position just below any header, or as near as the document goes. That's
// the scroll target of whatever starts there: a section, the divider or an item's part.
pub fn Viewport.target_for(self, position: Position, document_length: Length) -> Length {
  claim result == max(min(position - @frame().top, document_length - @height), 0)

  (position - @frame().top).clamp(0, @max_scroll(document_length))
}

pub type Side = above | in_view | below

// An extent with no height, such as a bare anchor, is in view while it's on an edge of the frame.
pub fn Viewport.side_of(self, extent: Extent) -> Side {
  claim if extent.size() > 0 and any row: Int { @is_open(row) } {
    (result == :above) == (every row: Int {
      if @is_open(row) { extent.bottom <= @scroll + row }
    })
      and (result == :below) == (every row: Int {
        if @is_open(row) { extent.top > @scroll + row }
      })
  }

  if extent.top < @top() and extent.bottom <= @top() { return :above }
  if extent.top >= @bottom() and extent.bottom > @bottom() { return :below }
  :in_view
}

// How much of this part of the document is on screen and uncovered.
pub fn Viewport.shown(self, extent: Extent) -> Int {
  claim never panics
  claim 0 <= result <= @height
  claim if extent.bottom <= @top() or extent.top >= @bottom() { result == 0 }
  claim result == @open_rows_of(extent)

  spec top = extent.top - @scroll
  spec bottom = extent.bottom - @scroll
  proof overlaps_count_rows(@openings, top, bottom)

  // So the sum never overflows on its way.
  prove every end in 0..=@openings.size {
    0 <= @openings[..end].sum(opening => overlap(opening, top, bottom)) <= @height
  } by {
    overlaps_fit(@openings[..end], top, bottom, @height)
  }

  @openings.sum(opening => {
    max(min(extent.bottom - @scroll, opening.bottom) - max(extent.top - @scroll, opening.top), 0)
  })
}

// Whether this row, counted from the window's top edge, is in the window and under no cover.
pub spec fn Viewport.is_open(self, row: Int) -> Bool {
  0 <= row < @height and not is_in_any(as_taken(@covers, @height), row)
}

// Goes through this part of the document a row at a time, and counts those that are open.
pub spec fn Viewport.open_rows_of(self, extent: Extent) -> Int {
  range_list(extent.top - @scroll, extent.bottom - @scroll).count(row => @is_open(row))
}

pub spec fn Viewport.open_rows(self) -> Int { range_list(0, @height).count(row => @is_open(row)) }

pub spec fn Viewport.hides(self, extent: Extent) -> Bool {
  every row in extent.top - @scroll..extent.bottom - @scroll { not @is_open(row) }
}

spec fn is_in_any(extents: [Extent], row: Int) -> Bool {
  any extent in extents { extent.has(row) }
}

spec fn are_uncovered_rows(openings: [Extent], height: Int, covers: [Extent]) -> Bool {
  every row: Int {
    is_in_any(openings, row) == (0 <= row < height and not is_in_any(covers, row))
  }
}

// Whether this runs from the page's first row to its last, or is the whole window if it has none.
// It's opaque since every Viewport claims it, and few proofs need to look inside.
spec fn is_page(extent: Extent, height: Int, covers: [Extent]) -> Bool {
  opaque

  if every row: Int { not is_page_row(row, height, covers) } {
    return extent.top == 0 and extent.bottom == height
  }

  is_page_row(extent.top, height, covers)
    and is_page_row(extent.bottom - 1, height, covers)
    and every row: Int {
      if is_page_row(row, height, covers) { extent.has(row) }
    }
}

// Whether this row is in the window, and each cover on it hides more than half of the window. It
// shares no code with `is_dialog`, so that a slip there can't change both.
spec fn is_page_row(row: Int, height: Int, covers: [Extent]) -> Bool {
  0 <= row < height and every cover in covers {
    if cover.has(row) { overlap(cover, 0, height) > height / 2 }
  }
}

spec fn are_apart(openings: [Extent]) -> Bool {
  every i in 0..openings.size {
    every j in 0..i { openings[j].bottom <= openings[i].top }
  }
}

spec fn overlap(opening: Extent, top: Int, bottom: Int) -> Int {
  max(min(bottom, opening.bottom) - max(top, opening.top), 0)
}

// Openings don't overlap each other, so adding up what each shows counts no row twice.
proof fn overlaps_count_rows(openings: [Extent], top: Int, bottom: Int) {
  require are_apart(openings)

  claim openings.sum(opening => overlap(opening, top, bottom))
    == range_list(top, bottom).count(row => is_in_any(openings, row))
  decreases max(bottom - top, 0)

  if bottom <= top { return }
  overlaps_count_rows(openings, top, bottom - 1)
}

proof fn overlaps_fit(openings: [Extent], top: Int, bottom: Int, height: Int) {
  require are_apart(openings) and height >= 0
  require every opening in openings { 0 <= opening.top and opening.bottom <= height }

  claim openings.sum(opening => overlap(opening, top, bottom)) <= height
  decreases openings.size

  last = openings.last() else return
  overlaps_fit(openings[..openings.size - 1], top, bottom, last.top)
}
