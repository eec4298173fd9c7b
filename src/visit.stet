// Where the unread divider stands during one visit.
import ./geometry { Position }
import ./items { Items }
import ./ledger { Ledger }

// Draw it just above this item. The position is the item's top.
pub data Divider { item_id: Text, position: Position }

pub type Visit {
  // The first item that was found unread. Once it's set, it never changes.
  pub readonly anchor_id: Text?,
  // The index of the item below the divider, which is the anchor unless that has been deleted.
  index: Size?,
  // Every item that has left the layout in this visit, as in a reload, and whether it was below the
  // divider when it last did.
  was_below: Map<Text, Bool> = Map(),
}

pub fn Visit.new(items: Items, first_unread: Size?) -> Visit {
  Visit { anchor_id: first_unread.map(index => items.all[index].id), index: first_unread }
}

// Gives the visit its divider, unless it has had one.
pub fn Visit.begin_at(edit self, items: Items, first_unread: Size?) {
  proved require @matches(items) and if first_unread is some(first) { first < items.all.size }

  claim @matches(items)

  if @anchor_id is not none { return }
  @anchor_id = first_unread.map(index => items.all[index].id)
  @index = first_unread
}

// Finds the divider's place again in a new layout.
pub fn Visit.follow(edit self, before: Items, after: Items, first_unread: Size?, ledger: Ledger) {
  proved require @matches(before) and if first_unread is some(first) { first < after.all.size }

  claim remembers(old self, before, self, after)
  claim if old @anchor_id is not none { holds_still(old self, before, self, after) }
  claim if old @anchor_id is not none { admits_arrivals(old self, before, self, after, ledger) }

  index = if @anchor_id is some(id) {
    after.find(id) else @stand_in(before, after) else @first_arrival(before, after, ledger)
  } else {
    first_unread
  }

  @note_departures(before, after)
  @index = index
  if @anchor_id is none { @anchor_id = index.map(at => after.all[at].id) }
}

// The new index of the first item that belongs below the divider, whether it stayed or came back.
fn Visit.stand_in(self, before: Items, after: Items) -> Size? {
  claim if result is some(index) {
    index < after.all.size and @has_below(before, after.all[index].id)
  } else {
    every item in after.all { not @has_below(before, item.id) }
  }

  survivor = @first_survivor(before, after)
  higher = after.all[..survivor else after.all.size]
  higher.find_where(item => @left_from_below(item.id) and before.find(item.id) is none)
    else survivor
}

fn Visit.left_from_below(self, id: Str) -> Bool { @was_below.get(id) == true }

// The new index of the first item below the divider that's still there.
fn Visit.first_survivor(self, before: Items, after: Items) -> Size? {
  claim if result is some(index) { index < after.all.size }
  claim if @index is some(index)
      and before.all.get(index) is some(item)
      and after.find(item.id) is not none {
    result == after.find(item.id)
  }

  for item in before.all[try @index..] {
    if after.find(item.id) is some(index) { return index }
  }

  none
}

// The index of the first unread item after all those that this visit has had. A new item that's
// above one of those is older history.
fn Visit.first_arrival(self, before: Items, after: Items, ledger: Ledger) -> Size? {
  claim @is_first_arrival(before, after, ledger, result)

  last_known =
    after.all.find_last_where(item => before.find(item.id) is not none or @was_below.has(item.id))

  start = if last_known is some(index) { index + 1 } else { 0 }
  start + try after.all[start..].find_where(item => ledger.is_unread(item))
}

fn Visit.note_departures(edit self, before: Items, after: Items) {
  claim every id: Text {
    if after.find(id) is none {
      @was_below.has(id) == (old self).has_had(before, id)
        and @left_from_below(id) == (old self).has_below(before, id)
    }
  }

  for index, item in before.all {
    invariant every id: Text {
      if before.find(id) is some(at) and at < index and after.find(id) is none {
        @was_below.get(id) == (old self).has_below(before, id)
      } else {
        @was_below.get(id) == (old @was_below).get(id)
      }
    }

    if after.find(item.id) is not none { continue }
    @was_below[item.id] = @index is some(first) and first <= index
  }
}

pub fn Visit.divider(self, items: Items) -> Divider? {
  item = items.all[try @index]
  Divider { item_id: item.id, position: item.extent.top }
}

pub spec fn Visit.item_id(self, items: Items) -> Text? { items.all.get(try @index)?.id }

// Whether the item is below the divider, or was when it left the layout.
spec fn Visit.has_below(self, items: Items, id: Str) -> Bool {
  index = items.find(id) else return @left_from_below(id)
  @index is some(first) and first <= index
}

// No absent item changes sides. While the anchor is absent, each item that comes back from below
// the divider is below it again, and only such an item takes the divider from one that's still
// there.
pub spec fn holds_still(earlier: Visit, before: Items, later: Visit, after: Items) -> Bool {
  has_stand_in = later.item_id(after) != later.anchor_id
  every id: Text {
    if after.find(id) is none {
      later.has_below(after, id) == earlier.has_below(before, id)
    } else if has_stand_in and earlier.has_lost(before, id) {
      later.has_below(after, id)
    } else if has_stand_in and earlier.item_id(before) == id {
      later.has_below(after, id)
        and later.item_id(after) is some(first)
        and (first == id or earlier.has_lost(before, first))
    } else {
      true
    }
  }
}

spec fn Visit.has_lost(self, items: Items, id: Str) -> Bool {
  items.find(id) is none and @has_below(items, id)
}

// Whether any layout of this visit has had the item, up to and including this one.
pub spec fn Visit.has_had(self, items: Items, id: Str) -> Bool {
  items.find(id) is not none or @was_below.has(id)
}

// Whether the visit knows of this layout's items and no others, as it does when it begins.
pub spec fn Visit.has_had_only(self, items: Items) -> Bool {
  every id: Text { @has_had(items, id) == (items.find(id) is not none) }
}

// A visit learns of each new layout's items, and forgets none.
pub spec fn remembers(earlier: Visit, before: Items, later: Visit, after: Items) -> Bool {
  every id: Text {
    later.has_had(after, id) == (earlier.has_had(before, id) or after.find(id) is not none)
  }
}

// While the layout has the anchor or any item from below the divider, the divider is above one of
// those. Otherwise it's above the first unread arrival, and hidden if there's none.
pub spec fn admits_arrivals(
  earlier: Visit,
  before: Items,
  later: Visit,
  after: Items,
  ledger: Ledger,
) -> Bool {
  if any item in after.all { earlier.keeps_divider(before, item.id) } {
    return later.item_id(after) is some(id) and earlier.keeps_divider(before, id)
  }

  earlier.is_first_arrival(before, after, ledger, later.index)
}

spec fn Visit.keeps_divider(self, items: Items, id: Str) -> Bool {
  @anchor_id == id or @has_below(items, id)
}

// Whether this is the index of the first unread arrival, or is none and there's no such item.
spec fn Visit.is_first_arrival(
  self,
  before: Items,
  after: Items,
  ledger: Ledger,
  index: Int?,
) -> Bool {
  first = index else after.all.size
  (index is none or @is_unread_arrival(before, after, ledger, first))
    and every i in 0..first { not @is_unread_arrival(before, after, ledger, i) }
}

// An arrival is new to the visit, and so is every item that's listed after it.
spec fn Visit.is_unread_arrival(
  self,
  before: Items,
  after: Items,
  ledger: Ledger,
  index: Int,
) -> Bool {
  item = after.all.get(index) else return false
  ledger.is_unread(item)
    and every i in index..after.all.size { not @has_had(before, after.all[i].id) }
}

// Whether the index has been worked out for these items.
pub spec fn Visit.matches(self, items: Items) -> Bool {
  id = @anchor_id else return @index is none
  if items.find(id) is some(anchor) { return @index == anchor }
  if @index is some(index) { index < items.all.size } else { true }
}
