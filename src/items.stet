// The messages or paragraphs of one layout, and which of them the reader can see.
import ./geometry { Extent, LayoutError, Length, Percent, Position }
import ./viewport { Viewport }

pub data Item {
  id: Text,
  extent: Extent,
  // Set this for what was read earlier or elsewhere, and for the reader's own messages. While it's
  // set, no time counts toward reading the item.
  is_read: Bool = false,
}

pub type Items {
  pub readonly all: List<Item>,
  index_of: Map<Text, Size>,
  // The lowest bottom among the items up to each one. Items may overlap or sit side by side, so
  // their own bottoms aren't in order and can't be searched.
  reach: List<Position>,
}
  claim is_index(@index_of, @all) and is_searchable(@all, @reach)

pub fn Items.new(length: Length, take all: List<Item>) -> Items fails LayoutError {
  var index_of = Map<Text, Size>(), reach = List<Position>()
  index_of.reserve(all.size)
  for index, item in all {
    if index_of.has(item.id) { fail :duplicate_id(item.id) }
    geometry.check_top(item.id, item.extent.top, all.get(index - 1)?.extent.top, length)
    index_of[item.id] = index
    reach.push(max(reach.last() else item.extent.bottom, item.extent.bottom))
  }

  Items { all, index_of, reach }
}

pub fn Items.find(self, id: Str) -> Size? { @index_of.get(id) }

// A range of indexes. All the items before it are above the frame, and all those after it are
// below.
pub fn Items.near(self, viewport: Viewport) -> (Size, Size) {
  claim result.0 <= result.1 <= @all.size
  claim every i in 0..result.0 { @all[i].extent.bottom < viewport.top() }
  claim every i in result.1..@all.size { @all[i].extent.top > viewport.bottom() }

  top = viewport.top()
  bottom = viewport.bottom()
  start = @reach.partition_point(reach => reach < top)
  (start, start + @all[start..].partition_point(item => item.extent.top <= bottom))
}

// How much of an item's part has to show. Either share is enough, since a tall one may never get
// half of itself on screen. The window's share is of its uncovered rows, or of half its height if
// that's more, so that the space above a keyboard is enough and a sliver beside a dialog isn't.
pub data Exposure { item_percent: Percent = 50, window_percent: Percent = 30 }

pub fn is_visible(extent: Extent, viewport: Viewport, exposure: Exposure) -> Bool {
  claim result == shows_enough(extent, viewport, exposure)

  // By default, a message that fills all that a keyboard leaves can be seen, unless that's a
  // sliver.
  claim if exposure == Exposure {} and viewport.open_rows_of(extent) == viewport.open_rows() {
    result or viewport.open_rows() == 0 or viewport.open_rows() * 100 < viewport.height * 15
  }

  // These are in half rows, so that half of an odd height isn't rounded.
  shown = 2 * viewport.shown(extent)
  whole = 2 * extent.size()
  room = max(2 * viewport.open_height, viewport.height)
  shown > 0 and shown * 100 >= min(whole * exposure.item_percent, room * exposure.window_percent)
}

// The indexes of the items that reach into the frame, from the top down. No other item's parts
// need to be looked at.
pub fn Items.in_view(self, viewport: Viewport) -> List<Size> {
  claim is_rising(result) and every i in result { @near(viewport).0 <= i < @near(viewport).1 }
  claim every i, item in @all { result.has(i) == (viewport.side_of(item.extent) == :in_view) }

  (start, end) = @near(viewport)
  var indexes = List<Size>()
  for index in start..end {
    invariant is_rising(indexes) and every i in indexes { i < index }
    invariant every i in 0..index {
      indexes.has(i) == (viewport.side_of(@all[i].extent) == :in_view)
    }

    if viewport.side_of(@all[index].extent) is :in_view { indexes.push(index) }
  }

  indexes
}

// What it means to be visible, by a count of uncovered rows that shares no code with `is_visible`.
pub spec fn shows_enough(extent: Extent, viewport: Viewport, exposure: Exposure) -> Bool {
  rows = viewport.open_rows_of(extent)
  has_item_share = rows * 100 >= (extent.bottom - extent.top) * exposure.item_percent
  has_window_share = rows * 100 >= viewport.open_rows() * exposure.window_percent
    and rows * 200 >= viewport.height * exposure.window_percent

  rows > 0 and (has_item_share or has_window_share)
}

pub spec fn is_rising(indexes: [Size]) -> Bool {
  every i in 0..indexes.size {
    every j in 0..i { indexes[j] < indexes[i] }
  }
}

spec fn is_index(index_of: Map<Text, Size>, all: [Item]) -> Bool {
  (every i, item in all { index_of.get(item.id) == i })
    and every id, i in index_of { i < all.size and all[i].id == id }
}

spec fn is_searchable(all: [Item], reach: [Position]) -> Bool {
  reach.size == all.size
    and (every i, item in all { item.extent.bottom <= reach[i] })
    and every i in 0..all.size {
      every j in 0..i {
        all[j].extent.top <= all[i].extent.top and reach[j] <= reach[i]
      }
    }
}
