// How long each item has been visible, and which have been reported as seen. It goes by id and
// never forgets, so an item that leaves the layout and comes back isn't reported again.
import ./items { Item }

pub type Ledger { times: Map<Text, Duration>, seen: Set<Text> }

pub fn Ledger.new() -> Ledger { Ledger { times: Map(), seen: Set() } }

pub fn Ledger.visible_time(self, id: Str) -> Duration { @times.get(id) else 0s }

pub fn Ledger.has_seen(self, id: Str) -> Bool { @seen.has(id) }

// An item with no height can't be seen, so it isn't unread until it has some.
pub fn Ledger.is_unread(self, item: Item) -> Bool {
  // The claims on reports, counts and the divider all call this.
  claim result == not (item.is_read or @has_seen(item.id) or item.extent.top == item.extent.bottom)

  not item.is_read and item.extent.size() > 0 and not @has_seen(item.id)
}

// Adds to an item's time, and returns true if that makes it seen.
pub fn Ledger.credit(edit self, item: Item, elapsed: Duration, seen_after: Duration) -> Bool {
  total = @visible_time(item.id) + elapsed
  @times[item.id] = total
  if total < seen_after or not @is_unread(item) { return false }
  @seen.add(item.id)
  true
}
