// Why an arrival never moves a divider that would otherwise be showing, in any later layout: what
// happens under one loan has no bearing on the earlier ones.
part of visit

// Gives one more layout to two visits that have been the same up to a loan. Their ledgers may
// differ, so that an arrival borrows the divider in one and not in the other. Nothing calls this.
pub fn follow_both(
  edit one: Visit,
  edit other: Visit,
  last_loan: Size,
  before: Items,
  after: Items,
  ledgers: (Ledger, Ledger),
) {
  proved require one.matches(before) and other.matches(before) and one.anchor_id is not none
  proved require agree_up_to(last_loan, one, other, before)

  claim agree_up_to(last_loan, one, other, after)

  one.follow(before, after, none, ledgers.0)
  other.follow(before, after, none, ledgers.1)
}

// Whether the visits have the same divider and the same items below it, but for later loans.
spec fn agree_up_to(last_loan: Int, one: Visit, other: Visit, items: Items) -> Bool {
  one.anchor_id == other.anchor_id
    and last_loan <= min(one.borrowers.size, other.borrowers.size)
    and (one.spot == other.spot or are_later(last_loan, one.spot?.loan, other.spot?.loan))
    and every id: Text {
      one.loan_of(items, id) == other.loan_of(items, id)
        or are_later(last_loan, one.loan_of(items, id), other.loan_of(items, id))
    }
}

spec fn are_later(last_loan: Int, one: Loan?, other: Loan?) -> Bool {
  (if one is some(loan) { loan > last_loan }) and if other is some(loan) { loan > last_loan }
}
