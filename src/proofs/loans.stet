// Why the count of loans can't overflow: each loan goes to an item that's new to the visit, so
// there are no more of them than there are ids in memory.
part of visit

spec fn Visit.has_few_loans(self, items: Items) -> Bool {
  opaque

  claim if result { @next_loan <= @departed.size + items.all.size }

  @next_loan <= @known_ids(items).size
}

spec fn Visit.known_ids(self, items: Items) -> [Text] {
  opaque

  claim result.size <= @departed.size + items.all.size and result.all_distinct(id => id)
  claim every id: Text { result.has(id) == @has_had(items, id) }

  @departed.keys() + items.all.map(item => item.id).filter(id => not @departed.has(id))
}

proof fn loans_stay_few(earlier: Visit, before: Items, later: Visit, after: Items) {
  spec has_new_item = any item in after.all { not earlier.has_had(before, item.id) }

  require earlier.has_few_loans(before) and remembers(earlier, before, later, after)
  require later.next_loan <= earlier.next_loan + Int(has_new_item)

  claim later.has_few_loans(after)

  pigeonhole(earlier.known_ids(before), id => id, later.known_ids(after))
}
