// The unread items of one layout, kept in order so that a scroll can count them by a search.
import ./items { Item, Items, is_rising }
import ./ledger { Ledger }
import ./viewport { Side, Viewport }

// An item that's wholly behind a header is above, and one wholly behind a footer is below. One with
// no height isn't counted.
pub data UnreadCounts { above: Size, in_view: Size, below: Size }

pub type Unread { pub readonly indexes: List<Size> }

pub fn Unread.new(items: Items, ledger: Ledger) -> Unread {
  claim result.matches(items, ledger)

  var indexes = List<Size>()
  for index, item in items.all {
    if ledger.is_unread(item) { indexes.push(index) }
  }

  Unread { indexes }
}

pub fn Unread.first(self) -> Size? { @indexes.first() }

pub fn Unread.add(edit self, index: Size) {
  proved require is_rising(@indexes)

  claim is_rising(@indexes)
  claim every i: Size { @indexes.has(i) == (i == index or (old @indexes).has(i)) }

  at = @indexes.partition_point(other => other < index)
  if @indexes.get(at) != index { @indexes.insert(at, index) }
}

// Only the items near the viewport are looked up, since no others can just have been read.
pub fn Unread.drop_read_through(edit self, items: Items, viewport: Viewport, ledger: Ledger) {
  spec near = items.near(viewport)

  proved require is_rising(@indexes)

  claim is_rising(@indexes)
  claim every i in @indexes { (old @indexes).has(i) }
  claim every i in old @indexes {
    @indexes.has(i) == (i < near.0 or i >= near.1 or ledger.is_unread(items.all[i]))
  }

  (start, end) = items.near(viewport)
  from = @indexes.partition_point(index => index < start)
  to = @indexes.partition_point(index => index < end)
  still_unread = @indexes[from..to].filter(index => ledger.is_unread(items.all[index]))
  @indexes.replace_range(from, to, still_unread)
}

pub fn Unread.counts(self, items: Items, viewport: Viewport) -> UnreadCounts {
  proved require is_rising(@indexes) and every i in @indexes { i < items.all.size }

  claim result.above == count_on(:above, @indexes, items.all, viewport)
  claim result.in_view == count_on(:in_view, @indexes, items.all, viewport)
  claim result.below == count_on(:below, @indexes, items.all, viewport)

  (start, end) = items.near(viewport)
  before = @indexes.partition_point(index => index < start)
  rest = @indexes[before..]
  near = rest[..rest.partition_point(index => index < end)]
  var counts = UnreadCounts { above: before, in_view: 0, below: rest.size - near.size }
  for done, index in near {
    // Each count has what the searches settled, and the near items so far.
    invariant counts.above == before + count_on(:above, near[..done], items.all, viewport)
    invariant counts.in_view == count_on(:in_view, near[..done], items.all, viewport)
    invariant counts.below
      == rest.size - near.size + count_on(:below, near[..done], items.all, viewport)

    match viewport.side_of(items.all[index].extent) {
      :above => counts.above += 1
      :in_view => counts.in_view += 1
      :below => counts.below += 1
    }
  }

  counts
}

// Whether this lists just the unread items, once each and in order.
pub spec fn Unread.matches(self, items: Items, ledger: Ledger) -> Bool {
  is_rising(@indexes)
    and (every i in @indexes { i < items.all.size })
    and every i, item in items.all { @indexes.has(i) == ledger.is_unread(item) }
}

pub spec fn are_right(
  counts: UnreadCounts,
  items: Items,
  ledger: Ledger,
  viewport: Viewport,
) -> Bool {
  counts.above == unread_on(:above, items.all, ledger, viewport)
    and counts.in_view == unread_on(:in_view, items.all, ledger, viewport)
    and counts.below == unread_on(:below, items.all, ledger, viewport)
}

pub spec fn left_to_read(all: [Item], ledger: Ledger) -> Int {
  all.count(item => {
    item.extent.top < item.extent.bottom
      and not item.is_read
      and (not ledger.has_reported(item.id) or ledger.must_reread(item.id))
  })
}

spec fn unread_on(side: Side, all: [Item], ledger: Ledger, viewport: Viewport) -> Int {
  all.count(item => ledger.is_unread(item) and viewport.side_of(item.extent) == side)
}

spec fn count_on(side: Side, indexes: [Size], all: [Item], viewport: Viewport) -> Int {
  indexes.count(i => i < all.size and viewport.side_of(all[i].extent) == side)
}

// Counting the listed indexes gives the same as going through all the items.
pub proof fn counts_agree(unread: Unread, items: Items, ledger: Ledger, viewport: Viewport) {
  require unread.matches(items, ledger)

  claim are_right(unread.counts(items, viewport), items, ledger, viewport)

  prefix_agrees(:above, unread.indexes, items.all, items.all.size, ledger, viewport)
  prefix_agrees(:in_view, unread.indexes, items.all, items.all.size, ledger, viewport)
  prefix_agrees(:below, unread.indexes, items.all, items.all.size, ledger, viewport)
}

pub proof fn first_agrees(unread: Unread, items: Items, ledger: Ledger) {
  require unread.matches(items, ledger)

  claim unread.first().map(index => items.all[index].id)
    == items.all.first_where(item => ledger.is_unread(item))?.id
}

pub proof fn sides_add_up(all: [Item], ledger: Ledger, viewport: Viewport) {
  claim left_to_read(all, ledger)
    == unread_on(:above, all, ledger, viewport)
      + unread_on(:in_view, all, ledger, viewport)
      + unread_on(:below, all, ledger, viewport)

  if all.size > 0 { sides_add_up(all[..all.size - 1], ledger, viewport) }
}

proof fn prefix_agrees(
  side: Side,
  indexes: [Size],
  all: [Item],
  end: Int,
  ledger: Ledger,
  viewport: Viewport,
) {
  require 0 <= end <= all.size and is_rising(indexes) and every i in indexes { i < end }
  require every i in 0..end { indexes.has(i) == ledger.is_unread(all[i]) }

  claim count_on(side, indexes, all, viewport) == unread_on(side, all[..end], ledger, viewport)
  decreases end

  if end == 0 { return }
  earlier = if indexes.has(end - 1) { indexes[..indexes.size - 1] } else { indexes }
  prefix_agrees(side, earlier, all, end - 1, ledger, viewport)
}
