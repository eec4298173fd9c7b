// The unread items of one layout, kept in order so that a scroll can count them by a search.
import ./items { Items, is_rising }
import ./ledger { Ledger }
import ./viewport { Viewport }

// An item that's wholly behind a header is above, and one wholly behind a footer is below.
pub data UnreadCounts { above: Size, in_view: Size, below: Size }

pub type Unread { indexes: List<Size> }

pub fn Unread.new(items: Items, ledger: Ledger) -> Unread {
  claim result.matches(items, ledger)

  var indexes = List<Size>()
  for index, item in items.all {
    invariant is_rising(indexes) and every i in indexes { i < index }
    invariant every i in 0..index { indexes.has(i) == ledger.is_unread(items.all[i]) }

    if ledger.is_unread(item) { indexes.push(index) }
  }

  Unread { indexes }
}

pub fn Unread.first(self) -> Size? { @indexes.first() }

// Only the items near the viewport are looked up, since no others can just have been seen.
pub fn Unread.drop_seen(edit self, items: Items, viewport: Viewport, ledger: Ledger) {
  spec near = items.near(viewport)

  claim if is_rising(old @indexes) { is_rising(@indexes) }
  claim every i in @indexes { (old @indexes).has(i) }
  claim every i in old @indexes {
    @indexes.has(i) == (i < near.0 or i >= near.1 or ledger.is_unread(items.all[i]))
  }

  (start, end) = items.near(viewport)
  @indexes.retain(index => index < start or index >= end or ledger.is_unread(items.all[index]))
}

pub fn Unread.counts(self, items: Items, viewport: Viewport) -> UnreadCounts {
  (start, end) = items.near(viewport)
  before = @indexes.partition_point(index => index < start)
  rest = @indexes[before..]
  near = rest[..rest.partition_point(index => index < end)]
  var counts = UnreadCounts { above: before, in_view: 0, below: rest.size - near.size }
  for index in near {
    match viewport.side_of(items.all[index].extent) {
      :above => counts.above += 1
      :in_view => counts.in_view += 1
      :below => counts.below += 1
    }
  }

  counts
}

// Whether this lists just the unread items, once each and in order.
pub spec fn Unread.matches(self, items: Items, ledger: Ledger) -> Bool {
  is_rising(@indexes)
    and (every i in @indexes { i < items.all.size })
    and every i, item in items.all { @indexes.has(i) == ledger.is_unread(item) }
}
