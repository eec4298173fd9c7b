// Where the unread divider stands during one visit.
//
// It belongs above the anchor, which is the first item that was found unread. While a layout lacks
// the anchor, an item from below the divider stands in. If there's none, the divider is lent to an
// arrival, until an item with an earlier right to it comes back.
import ./geometry { Position }
import ./items { Items }
import ./ledger { Ledger }

part proofs/loans

// Draw it just above this item. The position is the item's top.
pub data Divider { item_id: Text, position: Position }

// Loans of the divider are numbered from 0, in the order they were made.
type Loan = Size

// Each item below the divider has a right to stand in for it, which it keeps if it leaves the
// layout. The right says whether the divider was the visit's own, or on loan to an arrival.
type Right = own | borrowed(Loan)

// The visit's own right is earlier than any loan.
fn Right.is_earlier_than(self, other: Right) -> Bool {
  // The claims on the divider all call this.
  claim result == (other is :borrowed(later) and if self is :borrowed(loan) { loan < later })

  match (self, other) {
    (_, :own) => false
    (:own, :borrowed(_)) => true
    (:borrowed(loan), :borrowed(other_loan)) => loan < other_loan
  }
}

// A place for the divider: the index of the item below it, and the right by which it's there. The
// items from there down share that right.
data Spot { right: Right, index: Size }

// The divider goes to the earlier right, and then to the higher item.
fn Spot.beats(self, other: Spot) -> Bool {
  if @right == other.right { @index < other.index } else { @right.is_earlier_than(other.right) }
}

pub type Visit {
  // The first item that was found unread. Once it's set, it never changes.
  pub readonly anchor_id: Text? = none,
  // This is at the anchor, unless that has been deleted.
  spot: Spot? = none,
  next_loan: Loan = 0,
  // Every item that has left the layout in this visit, as in a reload, and its right if it was
  // below the divider when it last did.
  departed: Map<Text, Right?> = Map(),
}
  claim if @spot is some(spot) { spot.right.is_earlier_than(:borrowed(@next_loan)) }
  claim every _, right in @departed { (right else :own).is_earlier_than(:borrowed(@next_loan)) }

pub fn Visit.new(items: Items, first_unread: Size?) -> Visit {
  proved require if first_unread is some(first) { first < items.all.size }

  claim never panics

  var visit = Visit {}
  visit.begin_at(items, first_unread)
  visit
}

// Gives the visit its anchor and divider, unless it has had them or nothing is unread.
pub fn Visit.begin_at(edit self, items: Items, first_unread: Size?) {
  proved require @matches(items) and if first_unread is some(first) { first < items.all.size }

  claim @matches(items)

  if @anchor_id is not none { return }
  index = first_unread else return
  @anchor_id = items.all[index].id
  @spot = Spot { right: :own, index }
}

// Finds the divider's place again in a new layout.
pub fn Visit.follow(edit self, before: Items, after: Items, first_unread: Size?, ledger: Ledger) {
  proved require @matches(before) and if first_unread is some(first) { first < after.all.size }

  claim never panics
  claim @matches(after)
  claim @anchor_id == (old @anchor_id else first_unread.map(index => after.all[index].id))
  claim remembers(old self, before, self, after)
  claim if old @anchor_id is not none { holds_still(old self, before, self, after) }
  claim if old @anchor_id is not none { admits_arrivals(old self, before, self, after, ledger) }

  spot = @choose_spot(before, after, ledger)

  // The items that leave take their rights from the old spot.
  @note_departures(before, after)
  @spot = spot
  proof loans_stay_few(old self, before, self, after)
  @begin_at(after, first_unread)
}

fn Visit.choose_spot(edit self, before: Items, after: Items, ledger: Ledger) -> Spot? {
  proved require @matches(before)

  anchor_id = try @anchor_id
  if after.find(anchor_id) is some(index) { return Spot { right: :own, index } }
  @stand_in(before, after) else @lend(before, after, ledger)
}

// Of the items that belong below the divider, whether they stayed or came back, the first that has
// the earliest right.
fn Visit.stand_in(self, before: Items, after: Items) -> Spot? {
  proved require @matches(before)

  claim @is_best(before, after, result)

  var best = @first_survivor(before, after)
  for index, item in after.all {
    // Nothing further down can beat a spot that isn't borrowed.
    if best is some(spot) and spot.right is :own and spot.index < index { break }
    right = @right_on_leaving(item.id) else continue
    if before.find(item.id) is not none { continue }
    returned = Spot { right, index }
    if best is some(spot) and spot.beats(returned) { continue }
    best = returned
  }

  best
}

// The right that the item had when it last left the layout. It may have come back since.
fn Visit.right_on_leaving(self, id: Str) -> Right? { try @departed.get(id) }

// The new spot of the first item below the divider that's still there.
fn Visit.first_survivor(self, before: Items, after: Items) -> Spot? {
  proved require @matches(before)

  claim never panics
  claim terminates
  claim if result is some(survivor) {
    survivor.index < after.all.size
      and survivor.right == @spot?.right
      and @right_of(before, after.all[survivor.index].id) == survivor.right
  } else {
    every item in after.all {
      before.find(item.id) is none or @right_of(before, item.id) is none
    }
  }

  claim if @item_id(before) is some(id) and after.find(id) is not none {
    result?.index == after.find(id)
  }

  spot = try @spot
  for item in before.all[spot.index..] {
    if after.find(item.id) is some(index) { return Spot { ..spot, index } }
  }

  none
}

// Lends the divider to the first unread arrival, if there is one.
fn Visit.lend(edit self, before: Items, after: Items, ledger: Ledger) -> Spot? {
  proved require @matches(before)

  index = try @first_arrival(before, after, ledger)
  spot = Spot { right: :borrowed(@next_loan), index }
  @next_loan += 1
  spot
}

// The index of the first unread item after all those that this visit has had. A new item that's
// above one of those is older history.
fn Visit.first_arrival(self, before: Items, after: Items, ledger: Ledger) -> Size? {
  claim @is_first_arrival(before, after, ledger, result)

  last_known =
    after.all.find_last_where(item => before.find(item.id) is not none or @departed.has(item.id))

  start = if last_known is some(index) { index + 1 } else { 0 }
  start + try after.all[start..].find_where(item => ledger.is_unread(item))
}

fn Visit.note_departures(edit self, before: Items, after: Items) {
  claim every id: Text {
    if after.find(id) is none {
      @departed.has(id) == (old self).has_had(before, id)
        and @right_on_leaving(id) == (old self).right_of(before, id)
    }
  }

  for index, item in before.all {
    invariant every id: Text {
      if before.find(id) is some(at) and at < index and after.find(id) is none {
        @departed.get(id) == some((old self).right_of(before, id))
      } else {
        @departed.get(id) == (old @departed).get(id)
      }
    }

    if after.find(item.id) is not none { continue }
    @departed[item.id] = if @spot is some(spot) and spot.index <= index { spot.right } else { none }
  }
}

pub fn Visit.divider(self, items: Items) -> Divider? {
  item = items.all[try @spot?.index]
  Divider { item_id: item.id, position: item.extent.top }
}

pub spec fn Visit.item_id(self, items: Items) -> Text? { items.all.get(try @spot?.index)?.id }

// The item's right, if it's below the divider in this layout, or was when it left.
spec fn Visit.right_of(self, items: Items, id: Str) -> Right? {
  index = items.find(id) else return @right_on_leaving(id)
  if @spot is some(spot) and spot.index <= index { spot.right } else { none }
}

// No absent item changes sides, or rights. While the anchor is absent, each item that comes back
// with the divider's right is below it again, and only an item that comes back takes the divider
// from one that's still there.
pub spec fn holds_still(earlier: Visit, before: Items, later: Visit, after: Items) -> Bool {
  opaque

  has_stand_in = later.item_id(after) != later.anchor_id
  every id: Text {
    right = earlier.right_of(before, id)
    is_outranked =
      right is some(held) and later.spot is some(spot) and spot.right.is_earlier_than(held)
    keeps_right = later.right_of(after, id) == right
    if after.find(id) is none {
      keeps_right
    } else if has_stand_in and earlier.is_missing_from_below(before, id) {
      keeps_right or is_outranked
    } else if has_stand_in and earlier.item_id(before) == id {
      (keeps_right or is_outranked)
        and later.item_id(after) is some(first)
        and (first == id or earlier.is_missing_from_below(before, first))
    } else {
      true
    }
  }
}

// Whether this layout lacks the item, and it was below the divider when it left.
spec fn Visit.is_missing_from_below(self, items: Items, id: Str) -> Bool {
  items.find(id) is none and @right_of(items, id) is not none
}

// Whether this is the best spot, of the first survivor's and those of the items that have come
// back from below the divider.
spec fn Visit.is_best(self, before: Items, after: Items, best: Spot?) -> Bool {
  require @matches(before)

  survivor = @first_survivor(before, after)
  has_returned = best is some(spot)
    and after.all.get(spot.index) is some(item)
    and before.find(item.id) is none
    and @right_of(before, item.id) == spot.right

  (best == survivor or has_returned)
    and (if survivor is some(other) { is_no_worse(best, other.right, other.index) })
    and every i, item in after.all {
      if before.find(item.id) is none and @right_of(before, item.id) is some(right) {
        is_no_worse(best, right, i)
      }
    }
}

spec fn is_no_worse(best: Spot?, right: Right, index: Int) -> Bool {
  best is some(spot)
    and (spot.right.is_earlier_than(right) or (spot.right == right and spot.index <= index))
}

// Whether any layout of this visit has had the item, up to and including this one.
pub spec fn Visit.has_had(self, items: Items, id: Str) -> Bool {
  items.find(id) is not none or @departed.has(id)
}

// Whether the visit knows of this layout's items and no others, as it does when it begins.
pub spec fn Visit.has_had_only(self, items: Items) -> Bool {
  every id: Text { @has_had(items, id) == (items.find(id) is not none) }
}

// A visit learns of each new layout's items, and forgets none.
pub spec fn remembers(earlier: Visit, before: Items, later: Visit, after: Items) -> Bool {
  every id: Text {
    later.has_had(after, id) == (earlier.has_had(before, id) or after.find(id) is not none)
  }
}

// While the layout has the anchor or any item from below the divider, the divider is above one of
// those that has the earliest right. Otherwise the first unread arrival gets a right that's later
// than all the others, and the divider is hidden if there's none.
pub spec fn admits_arrivals(
  earlier: Visit,
  before: Items,
  later: Visit,
  after: Items,
  ledger: Ledger,
) -> Bool {
  opaque

  if any item in after.all { earlier.right_of(before, item.id) is not none } {
    return later.item_id(after) is some(id)
      and later.spot is some(spot)
      and earlier.right_of(before, id) == spot.right
      and every item in after.all {
        if earlier.right_of(before, item.id) is some(right) {
          not right.is_earlier_than(spot.right)
        }
      }
  }

  earlier.is_first_arrival(before, after, ledger, later.spot?.index) and every id: Text {
    if earlier.right_of(before, id) is some(right) and later.spot is some(spot) {
      right.is_earlier_than(spot.right)
    }
  }
}

// Whether this is the index of the first unread arrival, or is none and there's no such item.
spec fn Visit.is_first_arrival(
  self,
  before: Items,
  after: Items,
  ledger: Ledger,
  index: Int?,
) -> Bool {
  first = index else after.all.size
  (index is none or @is_unread_arrival(before, after, ledger, first))
    and every i in 0..first { not @is_unread_arrival(before, after, ledger, i) }
}

// An arrival is new to the visit, and so is every item that's listed after it.
spec fn Visit.is_unread_arrival(
  self,
  before: Items,
  after: Items,
  ledger: Ledger,
  index: Int,
) -> Bool {
  item = after.all.get(index) else return false
  ledger.is_unread(item)
    and every i in index..after.all.size { not @has_had(before, after.all[i].id) }
}

// Whether the visit is up to date with these items. The anchor always has the visit's own right.
pub spec fn Visit.matches(self, items: Items) -> Bool {
  if not @has_few_loans(items) { return false }
  id = @anchor_id else return @spot is none
  if items.find(id) is some(index) { return @spot == Spot { right: :own, index } }
  @right_on_leaving(id) == Right.own and if @spot is some(spot) { spot.index < items.all.size }
}

// Whether the visits have the same divider and the same items below it, but for this loan and any
// later ones.
pub spec fn agree_before(loan: Size, one: Visit, other: Visit, items: Items) -> Bool {
  one.anchor_id == other.anchor_id
    and loan <= min(one.next_loan, other.next_loan)
    and (one.spot == other.spot
      or not (predates(one.spot?.right, loan) or predates(other.spot?.right, loan)))
    and every id: Text {
      one.right_of(items, id) == other.right_of(items, id)
        or not (predates(one.right_of(items, id), loan)
          or predates(other.right_of(items, id), loan))
    }
}

spec fn predates(right: Right?, loan: Loan) -> Bool {
  right is some(held) and held.is_earlier_than(:borrowed(loan))
}
