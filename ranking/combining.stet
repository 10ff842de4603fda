// The calls whose verdict on two items depends only on the groups that those are in: `agreement`,
// `filter`, `product` and `break_ties`. Each gives every item a place, which is a group in each of
// two orders, and leaves the rest to `combined` in places.stet.

part of preferences

// Returns what two rankings agree on: the items that both have, and each preference or tie that
// both hold. Every other pair is incomparable.
pub fn Ranking.agreement(self, other: Ranking<T>) -> Ranking<T> {
  claim every item: T { result.has(item) == (@has(item) and other.has(item)) }
  claim every a: T, b: T {
    result.prefers(a, b) == (@prefers(a, b) and other.prefers(a, b))
  }

  claim every a: T, b: T { result.ties(a, b) == (@ties(a, b) and other.ties(a, b)) }

  var places = Map<T, Pair>()
  for item, _ in @groups {
    invariant every key: T {
      places.get(key) == if _rest.has(key) { none } else { @place_in_both(other, key) }
    }

    if @place_in_both(other, item) is some(place) { places[item] = place }
  }

  combined(@order, other.order, :agreement, places)
}

// Returns the ranking of just the items that pass the test. Their verdicts don't change, even those
// that were implied by way of an item that's left out.
pub fn Ranking.filter(self, keep: fn(T) -> Bool) -> Ranking<T> {
  claim every item: T { result.has(item) == (@has(item) and keep(item)) }
  claim every a: T, b: T {
    if result.has(a) and result.has(b) { result.compare(a, b) == @compare(a, b) }
  }

  var places = Map<T, Pair>()
  for item, group in @groups {
    invariant every key: T {
      places.has(key) == (@has(key) and not _rest.has(key) and keep(key))
    }

    invariant every key, place in places { @has(key) and place == (@group_of(key), @group_of(key)) }

    if keep(item) { places[item] = (group, group) }
  }

  // An order agrees with itself on everything, so this changes no verdict. It only leaves out the
  // groups that have lost all their items, and numbers the rest again.
  combined(@order, @order, :agreement, places)
}

// Ranks every pair of an item from this ranking and one from `other`. A pair is at least as good as
// another if both of its parts are, so two pairs that each win on one part are incomparable.
pub fn Ranking.product<T: Key + Copy + Owned, U: Key + Copy + Owned>(
  self,
  other: Ranking<U>,
) -> Ranking<(T, U)> {
  claim every pair: (T, U) { result.has(pair) == (@has(pair.0) and other.has(pair.1)) }
  claim every a: (T, U), b: (T, U) {
    result.is_at_least(a, b) == (@is_at_least(a.0, b.0) and other.is_at_least(a.1, b.1))
  }

  var places = Map<(T, U), Pair>()
  for item, group in @groups {
    invariant every key: (T, U) {
      places.has(key) == (@has(key.0) and not _rest.has(key.0) and other.has(key.1))
    }

    invariant every key, place in places { place == (@group_of(key.0), other.group_of(key.1)) }

    spec before = places
    for other_item, other_group in other.groups {
      invariant every key: (T, U) {
        places.has(key)
          == (before.has(key) or (key.0 == item and other.has(key.1) and not _rest.has(key.1)))
      }

      invariant every key, place in places { place == (@group_of(key.0), other.group_of(key.1)) }

      places[(item, other_item)] = (group, other_group)
    }
  }

  combined(@order, other.order, :product, places)
}

// Returns this ranking's items, with its ties settled by `tiebreaker`. A pair that isn't tied here
// keeps its verdict.
//
// An item is untouched if `tiebreaker` neither prefers it to an item that it's tied with here, nor
// prefers one of those to it. Two untouched items stay tied. Any other tied pair is compared as
// `tiebreaker` compares it, and becomes incomparable if that has no view or lacks either item.
pub fn Ranking.break_ties(self, tiebreaker: Ranking<T>) -> Ranking<T> {
  claim every item: T { result.has(item) == @has(item) }
  claim every a: T, b: T {
    if @prefers(a, b) { result.prefers(a, b) and not result.prefers(b, a) }
  }

  claim every a: T, b: T {
    if @compare(a, b) == :incomparable { result.compare(a, b) == :incomparable }
  }

  claim every a: T, b: T {
    result.compare(a, b)
      == if @ties(a, b) and (@is_touched_by(tiebreaker, a) or @is_touched_by(tiebreaker, b)) {
        some(tiebreaker.compare(a, b) else :incomparable)
      } else {
        @compare(a, b)
      }
  }

  combined(@order, tiebreaker.order, :priority, @places_by(tiebreaker))
}

// Whether `tiebreaker` prefers the item to one that it's tied with here, or one of those to it.
pub spec fn Ranking.is_touched_by(self, tiebreaker: Ranking<T>, item: T) -> Bool {
  any other: T {
    @ties(item, other) and (tiebreaker.prefers(item, other) or tiebreaker.prefers(other, item))
  }
}
