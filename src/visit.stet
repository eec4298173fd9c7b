// Where the unread divider stands during one visit.
import ./geometry { Position }
import ./items { Items }
import ./ledger { Ledger }

part proofs/loans

// Draw it just above this item. The position is the item's top.
pub data Divider { item_id: Text, position: Position }

// An arrival only borrows the divider. Loans are numbered from 1 in the order they were made, and 0
// is for a divider that isn't borrowed.
type Loan = Size

// The index of the item below the divider, and the loan by which the divider is there. The items
// from there down share that loan. Of two spots, the divider goes to the lesser.
data Spot { loan: Loan, index: Size }

Spot is Ordered

pub type Visit {
  // The first item that was found unread. Once it's set, it never changes.
  pub readonly anchor_id: Text?,
  // This is at the anchor, unless that has been deleted.
  spot: Spot?,
  // The arrival that took each loan. Its size numbers them, and can't overflow as a counter could.
  borrowers: List<Text> = [],
  // Every item that has left the layout in this visit, as in a reload, and its loan if it was below
  // the divider when it last did.
  departed: Map<Text, Loan?> = Map(),
}
  claim if @spot is some(spot) { spot.loan <= @borrowers.size }
  claim every _, loan in @departed { (loan else 0) <= @borrowers.size }

pub fn Visit.new(items: Items, first_unread: Size?) -> Visit {
  proved require if first_unread is some(first) { first < items.all.size }

  claim never panics

  Visit {
    anchor_id: first_unread.map(index => items.all[index].id),
    spot: unborrowed(first_unread),
  }
}

fn unborrowed(index: Size?) -> Spot? { Spot { loan: 0, index: try index } }

// Gives the visit its divider, unless it has had one.
pub fn Visit.begin_at(edit self, items: Items, first_unread: Size?) {
  proved require @matches(items) and if first_unread is some(first) { first < items.all.size }

  claim @matches(items)

  if @anchor_id is not none { return }
  @anchor_id = first_unread.map(index => items.all[index].id)
  @spot = unborrowed(first_unread)
}

// Finds the divider's place again in a new layout.
pub fn Visit.follow(edit self, before: Items, after: Items, first_unread: Size?, ledger: Ledger) {
  proved require @matches(before) and if first_unread is some(first) { first < after.all.size }

  claim never panics
  claim @matches(after)
  claim @anchor_id == (old @anchor_id else first_unread.map(index => after.all[index].id))
  claim remembers(old self, before, self, after)
  claim if old @anchor_id is not none { holds_still(old self, before, self, after) }
  claim if old @anchor_id is not none { admits_arrivals(old self, before, self, after, ledger) }

  spot = if @anchor_id is some(id) {
    unborrowed(after.find(id)) else @stand_in(before, after) else @lend(before, after, ledger)
  } else {
    unborrowed(first_unread)
  }

  @note_departures(before, after)
  @spot = spot
  if @anchor_id is none { @anchor_id = first_unread.map(index => after.all[index].id) }
}

// Of the items that belong below the divider, whether they stayed or came back, the first that has
// the earliest loan.
fn Visit.stand_in(self, before: Items, after: Items) -> Spot? {
  proved require @matches(before)

  claim @is_best(before, after, result)

  var best = @first_survivor(before, after)
  for index, item in after.all {
    // Nothing further down can beat a spot that isn't borrowed.
    if best is some(spot) and spot < Spot { loan: 0, index } { break }
    loan = @left_with(item.id) else continue
    returned = Spot { loan, index }
    if before.find(item.id) is none { best = min(best else returned, returned) }
  }

  best
}

fn Visit.left_with(self, id: Str) -> Loan? { try @departed.get(id) }

// The new spot of the first item below the divider that's still there.
fn Visit.first_survivor(self, before: Items, after: Items) -> Spot? {
  proved require @matches(before)

  claim never panics
  claim terminates
  claim if result is some(survivor) {
    survivor.index < after.all.size
      and survivor.loan == @spot?.loan
      and @loan_of(before, after.all[survivor.index].id) == survivor.loan
  } else {
    every item in after.all {
      before.find(item.id) is none or @loan_of(before, item.id) is none
    }
  }

  claim if @item_id(before) is some(id) and after.find(id) is not none {
    result?.index == after.find(id)
  }

  spot = try @spot
  for item in before.all[spot.index..] {
    if after.find(item.id) is some(index) { return Spot { ..spot, index } }
  }

  none
}

fn Visit.lend(edit self, before: Items, after: Items, ledger: Ledger) -> Spot? {
  index = try @first_arrival(before, after, ledger)
  @borrowers.push(after.all[index].id)
  Spot { loan: @borrowers.size, index }
}

// The index of the first unread item after all those that this visit has had. A new item that's
// above one of those is older history.
fn Visit.first_arrival(self, before: Items, after: Items, ledger: Ledger) -> Size? {
  claim @is_first_arrival(before, after, ledger, result)

  last_known =
    after.all.find_last_where(item => before.find(item.id) is not none or @departed.has(item.id))

  start = if last_known is some(index) { index + 1 } else { 0 }
  start + try after.all[start..].find_where(item => ledger.is_unread(item))
}

fn Visit.note_departures(edit self, before: Items, after: Items) {
  claim every id: Text {
    if after.find(id) is none {
      @departed.has(id) == (old self).has_had(before, id)
        and @left_with(id) == (old self).loan_of(before, id)
    }
  }

  for index, item in before.all {
    invariant every id: Text {
      if before.find(id) is some(at) and at < index and after.find(id) is none {
        @departed.get(id) == some((old self).loan_of(before, id))
      } else {
        @departed.get(id) == (old @departed).get(id)
      }
    }

    if after.find(item.id) is not none { continue }
    @departed[item.id] = if @spot is some(spot) and spot.index <= index { spot.loan } else { none }
  }
}

pub fn Visit.divider(self, items: Items) -> Divider? {
  item = items.all[try @spot?.index]
  Divider { item_id: item.id, position: item.extent.top }
}

pub spec fn Visit.item_id(self, items: Items) -> Text? { items.all.get(try @spot?.index)?.id }

// The item's loan, if it's below the divider, or was when it left the layout.
spec fn Visit.loan_of(self, items: Items, id: Str) -> Loan? {
  index = items.find(id) else return @left_with(id)
  if @spot is some(spot) and spot.index <= index { spot.loan } else { none }
}

// No absent item changes sides, or loans. While the anchor is absent, each item that comes back
// with the divider's loan is below it again, and only an item that comes back takes the divider
// from one that's still there.
pub spec fn holds_still(earlier: Visit, before: Items, later: Visit, after: Items) -> Bool {
  opaque

  has_stand_in = later.item_id(after) != later.anchor_id
  every id: Text {
    loan = earlier.loan_of(before, id)
    is_outranked = loan is some(own) and later.spot is some(spot) and spot.loan < own
    keeps_loan = later.loan_of(after, id) == loan
    if after.find(id) is none {
      keeps_loan
    } else if has_stand_in and earlier.has_lost(before, id) {
      keeps_loan or is_outranked
    } else if has_stand_in and earlier.item_id(before) == id {
      (keeps_loan or is_outranked)
        and later.item_id(after) is some(first)
        and (first == id or earlier.has_lost(before, first))
    } else {
      true
    }
  }
}

spec fn Visit.has_lost(self, items: Items, id: Str) -> Bool {
  items.find(id) is none and @loan_of(items, id) is not none
}

// Whether this is the least spot, of the first survivor's and those of the items that have come
// back from below the divider.
spec fn Visit.is_best(self, before: Items, after: Items, best: Spot?) -> Bool {
  require @matches(before)

  survivor = @first_survivor(before, after)
  is_offered = best == survivor
    or (best is some(spot) and @returns_with(before, after, spot.index) == spot.loan)

  is_offered
    and (if survivor is some(other) { best is some(spot) and spot <= other })
    and every i in 0..after.all.size {
      if @returns_with(before, after, i) is some(loan) {
        best is some(spot) and (spot.loan < loan or (spot.loan == loan and spot.index <= i))
      }
    }
}

spec fn Visit.returns_with(self, before: Items, after: Items, index: Int) -> Loan? {
  item = try after.all.get(index)
  if before.find(item.id) is none { @left_with(item.id) } else { none }
}

// Whether any layout of this visit has had the item, up to and including this one.
pub spec fn Visit.has_had(self, items: Items, id: Str) -> Bool {
  items.find(id) is not none or @departed.has(id)
}

// Whether the visit knows of this layout's items and no others, as it does when it begins.
pub spec fn Visit.has_had_only(self, items: Items) -> Bool {
  every id: Text { @has_had(items, id) == (items.find(id) is not none) }
}

// A visit learns of each new layout's items, and forgets none.
pub spec fn remembers(earlier: Visit, before: Items, later: Visit, after: Items) -> Bool {
  every id: Text {
    later.has_had(after, id) == (earlier.has_had(before, id) or after.find(id) is not none)
  }
}

// While the layout has the anchor or any item from below the divider, the divider is above one of
// those that has the earliest loan. Otherwise the first unread arrival takes a loan that's later
// than all the others, and the divider is hidden if there's none.
pub spec fn admits_arrivals(
  earlier: Visit,
  before: Items,
  later: Visit,
  after: Items,
  ledger: Ledger,
) -> Bool {
  opaque

  if any item in after.all { earlier.hold_of(before, item.id) is not none } {
    return later.item_id(after) is some(id)
      and later.spot is some(spot)
      and earlier.hold_of(before, id) == spot.loan
      and every item in after.all {
        if earlier.hold_of(before, item.id) is some(loan) { spot.loan <= loan }
      }
  }

  earlier.is_first_arrival(before, after, ledger, later.spot?.index) and every id: Text {
    if earlier.hold_of(before, id) is some(loan) and later.spot is some(spot) { loan < spot.loan }
  }
}

// The loan by which the item could keep the divider. The anchor needs none.
spec fn Visit.hold_of(self, items: Items, id: Str) -> Loan? {
  if @anchor_id == id { 0 } else { @loan_of(items, id) }
}

// Whether this is the index of the first unread arrival, or is none and there's no such item.
spec fn Visit.is_first_arrival(
  self,
  before: Items,
  after: Items,
  ledger: Ledger,
  index: Int?,
) -> Bool {
  first = index else after.all.size
  (index is none or @is_unread_arrival(before, after, ledger, first))
    and every i in 0..first { not @is_unread_arrival(before, after, ledger, i) }
}

// An arrival is new to the visit, and so is every item that's listed after it.
spec fn Visit.is_unread_arrival(
  self,
  before: Items,
  after: Items,
  ledger: Ledger,
  index: Int,
) -> Bool {
  item = after.all.get(index) else return false
  ledger.is_unread(item)
    and every i in index..after.all.size { not @has_had(before, after.all[i].id) }
}

// Whether the spot has been worked out for these items.
pub spec fn Visit.matches(self, items: Items) -> Bool {
  id = @anchor_id else return @spot is none
  if items.find(id) is some(anchor) { return @spot == unborrowed(anchor) }
  if @spot is some(spot) { spot.index < items.all.size } else { true }
}
