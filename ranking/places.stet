// The workings of the calls in combining.stet.

part of preferences

// Ranks items that each have a place in two orders, by applying the rule to what those say.
fn combined<T: Key + Copy + Owned>(
  first: Order,
  second: Order,
  rule: Rule,
  places: Map<T, Pair>,
) -> Ranking<T> {
  claim every item: T { result.has(item) == places.has(item) }
  claim every a: T, b: T {
    if places.get(a) is some(x) and places.get(b) is some(y) {
      result.compare(a, b) == compare_pairs(first, second, rule, x, y)
    }
  }

  Numbered { groups, values } = number_in_order(places)
  Ranking { groups, order: Order.combined(first, second, rule, values) }
}

fn Ranking.place_in_both(self, other: Ranking<T>, item: T) -> Pair? {
  (try @groups.get(item), try other.groups.get(item))
}

// Returns each item's group here and in `tiebreaker`. An untouched item is placed as if that lacked
// it, so those of one group share a place.
fn Ranking.places_by(self, tiebreaker: Ranking<T>) -> Map<T, Pair> {
  claim every item: T { result.has(item) == @has(item) }
  claim every item, place in result {
    place.0 == @group_of(item)
      and place.1
        == if @is_touched_by(tiebreaker, item) { tiebreaker.group_of(item) } else { no_group }
  }

  // For each group, the tie-breaker's groups that share an item with it.
  var rivals = List.filled(@order.size(), Set<Size>())
  var places = Map<T, Pair>()
  for item, group in @groups {
    invariant rivals.size == @order.size()
    invariant every key: T { places.has(key) == (@has(key) and not _rest.has(key)) }
    invariant every key, place in places { place == (@group_of(key), tiebreaker.group_of(key)) }
    invariant every _, place in places { place.1 == no_group or rivals[place.0].has(place.1) }
    invariant every at, groups in rivals {
      every other in groups { @has_item_at(tiebreaker, at, other) }
    }

    other = tiebreaker.group_of(item)
    places[item] = (group, other)
    if other != no_group { rivals[group].add(other) }
  }

  touched = rivals.map(groups => tiebreaker.order.touched_among(groups.keys()))
  prove every key, place in places {
    @is_touched_by(tiebreaker, key) == (place.1 != no_group and touched[place.0].has(place.1))
  } by {
    prove every other in rivals[place.0].keys() { @has_item_at(tiebreaker, place.0, other) }
    prove every other: T {
      if @ties(key, other) and tiebreaker.groups.get(other) is some(group) {
        rivals[place.0].keys().has(group)
      }
    } by {
      prove places.get(other) is some(there)
        and there.0 == place.0
        and there.1 == tiebreaker.group_of(other)
    }

    touched_as_its_group_is(self, tiebreaker, key, rivals[place.0].keys())
  }

  for _, edit place in places {
    if place.1 != no_group and not touched[place.0].has(place.1) { place.1 = no_group }
  }

  places
}
