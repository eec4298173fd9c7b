// Where the unread divider stands during one visit.
import ./geometry { Position }
import ./items { Items }

// Draw it just above this item. The position is the item's top.
pub data Divider { item_id: Text, position: Position }

pub type Visit {
  // The first item that was found unread. Once it's set, it never changes.
  pub readonly anchor_id: Text?,
  // The index of the item below the divider, which is the anchor unless that has been deleted.
  index: Size?,
  // The items that were below the divider, while all are gone. A reload may bring one back.
  lost_ids: List<Text> = [],
}
  claim @index is none or @lost_ids.is_empty()

pub fn Visit.new(items: Items, first_unread: Size?) -> Visit {
  Visit { anchor_id: first_unread.map(index => items.all[index].id), index: first_unread }
}

// Finds the divider's place again in a new layout.
pub fn Visit.follow(edit self, before: Items, after: Items, first_unread: Size?) {
  if @anchor_id is some(id) {
    index = after.find(id) else @first_survivor(before, after)
    if index is not none {
      @lost_ids = []
    } else if @index is some(last_index) {
      @lost_ids = before.all[last_index..].map(item => item.id)
    }

    @index = index
  } else {
    self = Visit(after, first_unread)
  }
}

// The new index of the first item below the divider that's still there.
fn Visit.first_survivor(self, before: Items, after: Items) -> Size? {
  claim if result is some(index) { index < after.all.size }
  claim if @index is some(index)
      and before.all.get(index) is some(item)
      and after.find(item.id) is not none {
    result == after.find(item.id)
  }

  for id in @lost_ids {
    if after.find(id) is some(index) { return index }
  }

  for item in before.all[try @index..] {
    if after.find(item.id) is some(index) { return index }
  }

  none
}

pub fn Visit.divider(self, items: Items) -> Divider? {
  item = items.all[try @index]
  Divider { item_id: item.id, position: item.extent.top }
}

pub spec fn Visit.item_id(self, items: Items) -> Text? { items.all.get(try @index)?.id }

// Whether the index has been worked out for these items.
pub spec fn Visit.matches(self, items: Items) -> Bool {
  id = @anchor_id else return @index is none
  if items.find(id) is some(anchor) { return @index == anchor }
  if @index is some(index) { index < items.all.size } else { true }
}
