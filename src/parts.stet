// Divides a long item into parts of nearly equal height, which are read one by one.
import ./geometry { Extent, Position }
import ./items { Exposure, is_rising }
import ./viewport { Viewport }

const max_parts = 1000

pub type PartHeight = Int where it >= 1
pub type PartCount = Int where 0 <= it <= max_parts

// How many parts an item gets when it's divided afresh.
pub fn count_for(extent: Extent, part_height: PartHeight?) -> PartCount {
  spec size = extent.bottom - extent.top

  claim result <= size and (result == 0) == (size == 0)
  claim if part_height is some(height) {
    (result - 1) * height < size and (size <= result * height or result == 1000)
  } else {
    result <= 1
  }

  height = part_height else return min(extent.size(), 1)
  min(extent.size().ceil_div(height), max_parts)
}

// Whether an item can keep this number of parts at a new extent. They only stretch once one is
// finished, since the old height may have been an estimate. Growing by much more than turning a
// phone would explain means that there's new text.
pub fn can_keep(
  count: Size,
  is_any_part_finished: Bool,
  extent: Extent,
  part_height: PartHeight?,
) -> Bool {
  claim result == not is_misfit(count, is_any_part_finished, extent, part_height)

  if extent.size() == 0 { return true }
  fresh = count_for(extent, part_height)
  if is_any_part_finished { count <= extent.size() and fresh <= 3 * count } else { fresh == count }
}

// The parts aren't stored, so they cost nothing until they're looked at.
pub data Parts { whole: Extent, count: PartCount }

pub fn Parts.at(self, index: Int) -> Extent {
  require 0 <= index < @count

  claim result.top == @whole.top + index * @whole.size() / @count
  claim result.bottom == @whole.top + (index + 1) * @whole.size() / @count
  claim @whole.top <= result.top and result.bottom <= @whole.bottom
  claim if @count <= @whole.size() { result.size() > 0 }

  Extent(@edge(index), @edge(index + 1))
}

fn Parts.edge(self, index: Int) -> Position {
  require 0 <= index <= @count and @count > 0

  @whole.top + Int(i128(index) * @whole.size() / @count)
}

// A range of indexes. All the parts before it are above the frame, and all those after it are
// below.
fn Parts.near(self, viewport: Viewport) -> (Size, Size) {
  claim result.0 <= result.1 <= @count
  claim if @whole.size() > 0 {
    every i in 0..result.0 { @at(i).bottom <= viewport.top() }
  }

  claim if @whole.size() > 0 {
    every i in result.1..@count { @at(i).top >= viewport.bottom() }
  }

  size = @whole.size()
  if size == 0 { return (0, 0) }
  top = (viewport.top() - @whole.top).clamp(0, size)
  bottom = (viewport.bottom() - @whole.top).clamp(0, size)
  (Int(i128(top) * @count / size), min(Int(i128(bottom) * @count / size) + 1, @count))
}

// The indexes of the visible parts, from the top down.
pub fn Parts.visible(self, viewport: Viewport, exposure: Exposure) -> List<Size> {
  claim is_rising(result) and every i in result { i < @count }
  claim every i in 0..@count { result.has(i) == @shows(i, viewport, exposure) }
  claim result.is_empty() == not @shows_any(viewport, exposure)

  (start, end) = @near(viewport)
  var indexes = List<Size>()
  for index in start..end {
    invariant is_rising(indexes) and every i in indexes { i < index }
    invariant every i in 0..index { indexes.has(i) == @shows(i, viewport, exposure) }

    if items.is_visible(@at(index), viewport, exposure) { indexes.push(index) }
  }

  indexes
}

// Whether there's such a part, and it's visible.
pub spec fn Parts.shows(self, index: Int, viewport: Viewport, exposure: Exposure) -> Bool {
  opaque

  claim if result { 0 <= index < @count and @whole.size() > 0 }
  claim if result {
    viewport.side_of(@whole) == :in_view and not viewport.hides(@whole)
  }

  0 <= index < @count and items.shows_enough(@at(index), viewport, exposure)
}

pub spec fn Parts.shows_any(self, viewport: Viewport, exposure: Exposure) -> Bool {
  any i in 0..@count { @shows(i, viewport, exposure) }
}

pub spec fn is_misfit(
  count: Int,
  is_any_part_finished: Bool,
  extent: Extent,
  part_height: PartHeight?,
) -> Bool {
  if not is_any_part_finished {
    return extent.top < extent.bottom and count_for(extent, part_height) != count
  }

  count_for(extent, part_height) > 3 * count or 0 < extent.bottom - extent.top < count
}

pub proof fn have_two_heights(parts: Parts, index: Int) {
  require 0 <= index < parts.count

  claim parts.at(index).size() == parts.at(0).size()
    or parts.at(index).size() == parts.at(parts.count - 1).size()

  size = parts.whole.size()
  count = parts.count
  short = size / count
  extra = size % count
  prove index * size / count == index * short + index * extra / count
  prove (index + 1) * size / count == (index + 1) * short + (index + 1) * extra / count
  prove 0 <= (index + 1) * extra / count - index * extra / count <= min(extra, 1)

  // Rounding down makes the first part a short one, and the last a tall one if any is.
  prove parts.at(0).size() == short
  prove parts.at(count - 1).size() == short + min(extra, 1)
}
