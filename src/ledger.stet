// How long each item and each of its parts has been visible, and which items have been reported as
// seen. It goes by id and never forgets one, so an item that leaves the layout and comes back keeps
// its progress, and isn't reported again.
import ./items { Exposure, Item, Items }
import ./parts { PartHeight, Parts }
import ./viewport { Viewport }

// How many of an item's parts are finished, and how many it has.
pub data Progress { finished: Size, total: Size }

// How things stand with an item, whatever the layout says of it.
pub type Status =
  // It has never been read through.
  | unreported
  // It has been reported, and hasn't been edited since it was last read through.
  | read_through
  // It was reported and then edited. It's unread again, but won't be reported a second time.
  | to_reread

// What some more time did to an item's status.
pub type Outcome = unchanged | newly_seen | reread

type Division =
  // No part has time, so the item has whatever parts its present height gives.
  | undivided
  // The time that each part has had. The item keeps this many parts.
  | divided(List<Duration>)

fn Division.times(self) -> [Duration] {
  :divided(times) = self else return []
  times
}

// Adds time to the parts with these indexes. If the item is undivided, it first gets `count` parts.
fn Division.add_time(edit self, count: Size, indexes: [Size], elapsed: Duration) {
  proved require items.is_rising(indexes) and every index in indexes { index < count }
  proved require if self is :divided(kept) { kept.size == count }

  claim self is :divided(_) and @times().size == count
  claim every k, time in @times() {
    time == ((old self).times().get(k) else 0s) + if indexes.has(k) { elapsed } else { 0s }
  }

  if self is :undivided { self = :divided(List.filled(count, 0s)) }
  if edit self is :divided(times) {
    for index in indexes { times[index] += elapsed }
  }
}

// The time that one item has had.
data Record {
  visible: Duration = 0s,
  // How much of that has come since the item was last edited, and while it wasn't marked as read.
  countable: ProofOnly<Duration> = proof_only(0s),
  division: Division = :undivided,
}

fn Record.is_finished(self, seen_after: Duration) -> Bool {
  @division is :divided(times) and times.all(time => time >= seen_after)
}

pub type Ledger {
  pub readonly seen_after: Duration,
  pub readonly part_height: PartHeight?,
  // An item gets its record when it's first visible.
  records: Map<Text, Record>,
  // An item that isn't here is unreported. Each new layout looks up every item's status, which is
  // much slower in `records` once the reader has skimmed many items.
  statuses: Map<Text, Status>,
}
  claim @seen_after > 0s
  claim every _, record in @records { record.is_sound(@part_height) }
  // An unread item always has a part to finish.
  claim every id, record in @records {
    if record.is_finished(@seen_after) { @statuses.get(id) is some(:read_through) }
  }

pub fn Ledger.new(seen_after: Duration, part_height: PartHeight?) -> Ledger {
  require seen_after > 0s

  Ledger { seen_after, part_height, records: Map(), statuses: Map() }
}

pub fn Ledger.visible_time(self, id: Str) -> Duration { @records.get(id)?.visible else 0s }

fn Ledger.part_times(self, id: Str) -> [Duration] {
  record = @records.get(id) else return []
  record.division.times()
}

// The number of parts that an item keeps, or none while it's undivided.
pub fn Ledger.kept_count(self, id: Str) -> Size? {
  record = try @records.get(id)
  if record.division is :divided(times) { times.size } else { none }
}

pub fn Ledger.parts_of(self, item: Item) -> Parts {
  claim result.whole == item.extent
  claim result.count
    == if item.extent.size() > 0 and @kept_count(item.id) is some(count) {
      count
    } else {
      parts.count_for(item.extent, @part_height)
    }

  fresh = parts.count_for(item.extent, @part_height)

  // With no part height the number never changes, which saves a lookup on each scroll.
  kept = if @part_height is none or fresh == 0 { none } else { @kept_count(item.id) }
  Parts { whole: item.extent, count: kept else fresh }
}

pub fn Ledger.status(self, id: Str) -> Status { @statuses.get(id) else :unreported }

pub fn Ledger.has_reported(self, id: Str) -> Bool { @status(id) is not :unreported }

// An item with no height can't be seen, so it isn't unread until it has some.
pub fn Ledger.is_unread(self, item: Item) -> Bool {
  // The claims on reports, counts and the divider all call this.
  claim result
    == not (item.is_read
      or (@has_reported(item.id) and not @must_reread(item.id))
      or item.extent.top == item.extent.bottom)

  not item.is_read and item.extent.size() > 0 and @status(item.id) is not :read_through
}

pub fn Ledger.progress(self, item: Item) -> Progress {
  total = @parts_of(item).count
  if not @is_unread(item) { return Progress { finished: total, total } }
  Progress { finished: @part_times(item.id).count(time => time >= @seen_after), total }
}

// The indexes of an unread item's unfinished parts, from the top down.
pub fn Ledger.unfinished_parts(self, item: Item) -> List<Size> {
  proved require @is_unread(item)

  claim not result.is_empty() and items.is_rising(result)
  claim every k in result { @is_unfinished_part(item, k) }
  claim every k in 0..@parts_of(item).count { result.has(k) == @is_unfinished_part(item, k) }

  times = @part_times(item.id)
  var indexes = List<Size>()
  for index in 0..@parts_of(item).count {
    if (times.get(index) else 0s) < @seen_after { indexes.push(index) }
  }

  indexes
}

// If an item has any visible parts, adds to its time, and to theirs unless it's marked as read.
pub fn Ledger.add_time(
  edit self,
  item: Item,
  elapsed: Duration,
  viewport: Viewport,
  exposure: Exposure,
) -> Outcome {
  proved require elapsed > 0s

  claim adds_time_to_item(old self, self, item, elapsed, viewport, exposure)
  claim (result is :newly_seen) == (@has_reported(item.id) and not (old self).has_reported(item.id))
  claim (result is :reread) == ((old self).must_reread(item.id) and not @must_reread(item.id))
  claim every id: Text { id == item.id or agree_on(id, old self, self) }
  claim @seen_after == old @seen_after and @part_height == old @part_height

  divided = @parts_of(item)
  visible = divided.visible(viewport, exposure)
  if visible.is_empty() { return :unchanged }
  status = @status(item.id)
  edit record = @records.get_or_insert(item.id, Record {})
  record.visible += elapsed
  if item.is_read { return :unchanged }
  record.countable = proof_only(record.countable + elapsed)
  record.division.add_time(divided.count, visible, elapsed)
  if status is :read_through or not record.is_finished(@seen_after) { return :unchanged }
  @statuses[item.id] = :read_through
  if status is :unreported { :newly_seen } else { :reread }
}

// Divides afresh each item of a new layout that can't keep its parts.
pub fn Ledger.follow(edit self, items: Items) {
  claim follows(old self, self, items)
  claim every id: Text { @visible_time(id) == (old self).visible_time(id) }
  claim every id: Text { @countable_time(id) == (old self).countable_time(id) }
  claim every id: Text { @status(id) == (old self).status(id) }
  claim @seen_after == old @seen_after and @part_height == old @part_height

  // With no part height, every item has one part at any height, so none need be looked up.
  if @part_height is none { return }
  for done, item in items.all {
    invariant every id: Text { @visible_time(id) == (old self).visible_time(id) }
    invariant every id: Text { @countable_time(id) == (old self).countable_time(id) }
    invariant every id: Text {
      if items.find(id) is some(at) and at < done and (old self).misfits(items.all[at]) {
        @kept_count(id) is none
      } else {
        @part_times(id) == (old self).part_times(id)
      }
    }

    edit record = @records.get(item.id) else continue
    :divided(times) = record.division else continue
    is_any_part_finished = times.any(time => time >= @seen_after)
    if not parts.can_keep(times.size, is_any_part_finished, item.extent, @part_height) {
      record.division = :undivided
    }
  }
}

// Takes all the time from an edited item's parts, which divides it afresh. It has to be read
// again even if it was seen.
pub fn Ledger.start_over(edit self, id: Str) {
  claim @has_started_over(id)
  claim @visible_time(id) == (old self).visible_time(id)
    and @has_reported(id) == (old self).has_reported(id)
  claim every other: Text { other == id or agree_on(other, old self, self) }
  claim @seen_after == old @seen_after and @part_height == old @part_height

  if edit @records.get(id) is some(record) { record = Record { visible: record.visible } }
  if @has_reported(id) { @statuses[id] = :to_reread }
}

// How much more reading would finish a part of an unread item, if any would.
pub fn Ledger.time_to_progress(
  self,
  item: Item,
  viewport: Viewport,
  exposure: Exposure,
) -> Duration? {
  spec divided = @parts_of(item)

  claim if result is some(wait) {
    any k in 0..divided.count {
      divided.shows(k, viewport, exposure)
        and @is_unfinished_part(item, k)
        and wait == @time_left(item.id, k)
    }
  }

  claim every k in 0..divided.count {
    if divided.shows(k, viewport, exposure) and @is_unfinished_part(item, k) {
      result is some(wait) and wait <= @time_left(item.id, k)
    }
  }

  if not @is_unread(item) { return none }
  visible = @parts_of(item).visible(viewport, exposure)
  if visible.is_empty() { return none }
  times = @part_times(item.id)
  var least: Duration? = none
  for index in visible {
    remaining = @seen_after - (times.get(index) else 0s)
    if remaining > 0s { least = min(least else remaining, remaining) }
  }

  least
}

pub spec fn Ledger.must_reread(self, id: Str) -> Bool { @status(id) is :to_reread }

pub spec fn Ledger.part_time(self, id: Str, index: Int) -> Duration {
  @part_times(id).get(index) else 0s
}

// An item's visible time, less any from before its last edit or while it was marked as read.
pub spec fn Ledger.countable_time(self, id: Str) -> Duration {
  record = @records.get(id) else return 0s
  record.countable
}

pub spec fn Ledger.has_started_over(self, id: Str) -> Bool {
  @kept_count(id) is none and @countable_time(id) == 0s and @must_reread(id) == @has_reported(id)
}

// Whether both give the item the same progress, and agree on whether it's unread.
pub spec fn Ledger.has_same_progress(self, other: Ledger, item: Item) -> Bool {
  @progress(item) == other.progress(item) and @is_unread(item) == other.is_unread(item)
}

pub proof fn times_decide(one: Ledger, other: Ledger, item: Item) {
  require one.seen_after == other.seen_after and one.part_height == other.part_height
  require one.is_unread(item) == other.is_unread(item)
  require one.kept_count(item.id) == other.kept_count(item.id)
  require every k: Int { one.part_time(item.id, k) == other.part_time(item.id, k) }

  claim one.has_same_progress(other, item)
}

pub spec fn Ledger.are_all_parts_finished(self, item: Item) -> Bool {
  every k in 0..@parts_of(item).count { @part_time(item.id, k) >= @seen_after }
}

pub spec fn Ledger.is_any_part_finished(self, id: Str) -> Bool {
  @kept_count(id) is some(count) and any k in 0..count { @part_time(id, k) >= @seen_after }
}

// Whether this is an unfinished part of an unread item.
pub spec fn Ledger.is_unfinished_part(self, item: Item, index: Int) -> Bool {
  @is_unread(item)
    and 0 <= index < @parts_of(item).count
    and @part_time(item.id, index) < @seen_after
}

spec fn Ledger.time_left(self, id: Str, index: Int) -> Duration {
  @seen_after - @part_time(id, index)
}

// No part has more than its item's countable time, and with no part height the one part has it all.
spec fn Record.is_sound(self, part_height: PartHeight?) -> Bool {
  0s <= @countable <= @visible and match @division {
    :undivided => part_height is not none or @countable == 0s
    :divided(times) => 1 <= times.size <= 1000
      and (every time in times { 0s <= time <= @countable })
      and (part_height is not none or (times.size == 1 and times[0] == @countable))
  }
}

pub spec fn agree_on(id: Str, before: Ledger, after: Ledger) -> Bool {
  identical(after.records.get(id), before.records.get(id)) and after.status(id) == before.status(id)
}

// The item has gained this time if any part is visible. So has each of those, unless it's marked as
// read.
pub spec fn adds_time_to_item(
  before: Ledger,
  after: Ledger,
  item: Item,
  elapsed: Duration,
  viewport: Viewport,
  exposure: Exposure,
) -> Bool {
  divided = before.parts_of(item)
  if not divided.shows_any(viewport, exposure) { return agree_on(item.id, before, after) }
  gain = if item.is_read { 0s } else { elapsed }
  after.visible_time(item.id) == before.visible_time(item.id) + elapsed
    and after.countable_time(item.id) == before.countable_time(item.id) + gain
    and after.kept_count(item.id)
      == (if item.is_read { before.kept_count(item.id) } else { divided.count })
    and after.must_reread(item.id)
      == (before.must_reread(item.id) and not after.are_all_parts_finished(item))
    and after.has_reported(item.id)
      == (before.has_reported(item.id)
        or (before.is_unread(item) and after.are_all_parts_finished(item)))
    and every k: Int {
      after.part_time(item.id, k)
        == before.part_time(item.id, k)
          + if divided.shows(k, viewport, exposure) { gain } else { 0s }
    }
}

pub spec fn Ledger.misfits(self, item: Item) -> Bool {
  count = @kept_count(item.id) else return false
  parts.is_misfit(count, @is_any_part_finished(item.id), item.extent, @part_height)
}

// Just the items that don't suit their parts in this layout have lost their parts' times.
pub spec fn follows(before: Ledger, after: Ledger, items: Items) -> Bool {
  opaque

  every id: Text {
    if items.find(id) is some(at) and before.misfits(items.all[at]) {
      after.kept_count(id) is none
    } else {
      after.part_times(id) == before.part_times(id)
    }
  }
}

pub spec fn Ledger.has_room_for_parts(self, items: Items) -> Bool {
  opaque

  every item in items.all { @parts_of(item).count <= item.extent.size() }
}

pub spec fn Ledger.goes_by_heights(self, items: Items) -> Bool {
  opaque

  every item in items.all {
    @is_any_part_finished(item.id)
      or @parts_of(item).count == parts.count_for(item.extent, @part_height)
  }
}
