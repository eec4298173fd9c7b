// Where the unread divider stands during one visit.
import ./geometry { Position }
import ./items { Items }

// Draw it just above this item. The position is the item's top.
pub data Divider { item_id: Text, position: Position }

pub type Visit {
  // The first item that was found unread. Once it's set, it never changes.
  pub readonly anchor_id: Text?,
  // The index of the item below the divider, which is the anchor unless that has been deleted.
  index: Size?,
  // The items that were below the divider when they last left the layout, as in a reload.
  lost_ids: Set<Text> = Set(),
}

pub fn Visit.new(items: Items, first_unread: Size?) -> Visit {
  Visit { anchor_id: first_unread.map(index => items.all[index].id), index: first_unread }
}

// Finds the divider's place again in a new layout.
pub fn Visit.follow(edit self, before: Items, after: Items, first_unread: Size?) {
  claim if old @anchor_id is not none { holds_still(old self, before, self, after) }

  if @anchor_id is some(id) {
    index = after.find(id) else @stand_in(before, after)
    @note_departures(before, after)
    @index = index
  } else {
    self = Visit(after, first_unread)
  }
}

// The new index of the first item that belongs below the divider, whether it stayed or came back.
fn Visit.stand_in(self, before: Items, after: Items) -> Size? {
  survivor = @first_survivor(before, after)
  higher = after.all[..survivor else after.all.size]
  higher.find_where(item => @lost_ids.has(item.id) and before.find(item.id) is none) else survivor
}

// The new index of the first item below the divider that's still there.
fn Visit.first_survivor(self, before: Items, after: Items) -> Size? {
  claim if result is some(index) { index < after.all.size }
  claim if @index is some(index)
      and before.all.get(index) is some(item)
      and after.find(item.id) is not none {
    result == after.find(item.id)
  }

  for item in before.all[try @index..] {
    if after.find(item.id) is some(index) { return index }
  }

  none
}

fn Visit.note_departures(edit self, before: Items, after: Items) {
  claim every id: Text {
    if after.find(id) is none { @lost_ids.has(id) == (old self).has_below(before, id) }
  }

  for index, item in before.all {
    invariant every id: Text {
      @lost_ids.has(id)
        == if before.find(id) is some(at) and at < index and after.find(id) is none {
          (old self).has_below(before, id)
        } else {
          (old @lost_ids).has(id)
        }
    }

    if after.find(item.id) is not none { continue }
    if @index is some(first) and first <= index {
      @lost_ids.add(item.id)
    } else {
      _ = @lost_ids.swap_remove(item.id)
    }
  }
}

pub fn Visit.divider(self, items: Items) -> Divider? {
  item = items.all[try @index]
  Divider { item_id: item.id, position: item.extent.top }
}

pub spec fn Visit.item_id(self, items: Items) -> Text? { items.all.get(try @index)?.id }

// Whether the item is below the divider, or was when it left the layout.
spec fn Visit.has_below(self, items: Items, id: Str) -> Bool {
  index = items.find(id) else return @lost_ids.has(id)
  @index is some(first) and first <= index
}

// No absent item changes sides. While the anchor is absent, each item that comes back from below
// the divider is below it again, and only such an item takes the divider from one that's still
// there.
pub spec fn holds_still(earlier: Visit, before: Items, later: Visit, after: Items) -> Bool {
  has_stand_in = later.item_id(after) != later.anchor_id
  every id: Text {
    if after.find(id) is none {
      later.has_below(after, id) == earlier.has_below(before, id)
    } else if has_stand_in and earlier.has_lost(before, id) {
      later.has_below(after, id)
    } else if has_stand_in and earlier.item_id(before) == id {
      later.has_below(after, id)
        and later.item_id(after) is some(first)
        and (first == id or earlier.has_lost(before, first))
    } else {
      true
    }
  }
}

spec fn Visit.has_lost(self, items: Items, id: Str) -> Bool {
  items.find(id) is none and @has_below(items, id)
}

// Whether the index has been worked out for these items.
pub spec fn Visit.matches(self, items: Items) -> Bool {
  id = @anchor_id else return @index is none
  if items.find(id) is some(anchor) { return @index == anchor }
  if @index is some(index) { index < items.all.size } else { true }
}
