// What a View's changes add up to.

part of differences

// The sum of the changes for the groups that this one is at least as good as.
spec fn changes_at(group: Int, order: Order, changes: [Int]) -> Int {
  range_list(0, group + 1).sum(other => change_for(group, other, order, changes))
}

spec fn change_for(group: Int, other: Int, order: Order, changes: [Int]) -> Int {
  if is_at_least_in(order, group, other) { changes.get(other) else 0 } else { 0 }
}

proof fn one_change(order: Order, before: [Int], after: [Int], at: Int) {
  require 0 <= at < before.size,
    after.size == before.size,
    after == before.with_item_at(at, after[at])

  claim every group: Int {
    changes_at(group, order, after) - changes_at(group, order, before)
      == if is_at_least_in(order, group, at) { after[at] - before[at] } else { 0 }
  } by {
    if at <= group {
      sum_differs_at(
        range_list(0, group + 1),
        at,
        other => change_for(group, other, order, after),
        other => change_for(group, other, order, before),
      )
    }
  }
}
