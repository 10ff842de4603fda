// Counts the pairs of items that two orders differ on, from how many items are at each place.

part proofs/differences

import ./order { Order, Pair, no_group }

// Its key is a group of the first order and a group of the second, either of which may be
// `no_group`. Its value is the number of items that are in both.
pub type Place = MapEntry<Pair, Int>

// Whether just one of the orders has an item at a to be at least as good as one at b.
pub spec fn differs(first: Order, second: Order, a: Pair, b: Pair) -> Bool {
  is_at_least_in(first, a.0, b.0) != is_at_least_in(second, a.1, b.1)
}

// A proof's numbers have no limit, so they're tested before they're passed to code.
spec fn is_at_least_in(order: Order, a: Int, b: Int) -> Bool {
  0 <= a < order.size() and 0 <= b < order.size() and order.is_at_least(a, b)
}

// The number of items with which an item in these two groups makes a pair that differs.
pub spec fn differences(first: Order, second: Order, groups: Pair, places: [Place]) -> Int {
  places.sum(place => place.value * Int(differs(first, second, groups, place.key)))
}

pub fn count_differences(first: Order, second: Order, places: [Place]) -> Int {
  claim result == places.sum(place => place.value * differences(first, second, place.key, places))

  // There can be a place for each pair of groups, so it's too slow to compare every two places.
  // Those in one group of the first order share that work.
  rows = places.group_by(place => place.key.0)
  var total = 0
  for group, row in rows {
    invariant total == rows.entry_list()[..rows.size - _rest.size()].sum(
      done => done.value.sum(place => place.value * differences(first, second, place.key, places))
    )

    view = view_from(group, first, second, places)
    spec before = total
    for at, place in row {
      invariant total
        == before + row[..at].sum(done => done.value * differences(first, second, done.key, places))

      total += place.value * view.differences_at(place.key.1, second)
    }
  }

  proof sum_by_groups(
    places,
    place => place.key.0,
    rows,
    place => place.value * differences(first, second, place.key, places),
  )
  total
}

// How the items look from one group of the first order.
type View {
  // The number of items that it's at least as good as. Each of those is a difference, unless the
  // second order says the same.
  reached: Int,
  // How that number changes for an item that's at least as good as each group of the second order:
  // it gains 1 for each of the group's items that isn't reached, and loses 1 for each that is.
  changes: List<Int>,
}

fn view_from(group: Int, first: Order, second: Order, places: [Place]) -> View {
  claim every other: Int {
    result.reached + changes_at(other, second, result.changes)
      == differences(first, second, (group, other), places)
  }

  var reached = 0, changes = List.filled(second.size(), 0)
  for at, place in places {
    invariant every other: Int {
      reached + changes_at(other, second, changes)
        == differences(first, second, (group, other), places[..at])
    }

    is_reached = first.is_at_least(group, place.key.0)
    if is_reached { reached += place.value }
    if place.key.1 != no_group {
      spec before = changes
      changes[place.key.1] += if is_reached { -place.value } else { place.value }
      proof one_change(second, before, changes, place.key.1)
    }
  }

  View { reached, changes }
}

// Returns the number of differences for an item that's also in this group of the second order.
fn View.differences_at(self, group: Int, second: Order) -> Int {
  claim result == @reached + changes_at(group, second, @changes)

  var total = @reached
  for other in 0..group + 1 {
    if second.is_at_least(group, other) { total += @changes[other] }
  }

  total
}
