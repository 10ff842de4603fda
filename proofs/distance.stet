// Why counting items by their places, as `distance` does, gives the number of pairs that differ.

part of preferences

spec fn Ranking.place_of(self, other: Ranking<T>, item: T) -> Pair {
  (@group_of(item), other.group_of(item))
}

spec fn Ranking.places(self, other: Ranking<T>, items: [T]) -> [Pair] {
  items.map(item => @place_of(other, item))
}

spec fn counts_each_place(counts: Map<Pair, Int>, places: [Pair]) -> Bool {
  every place: Pair { (counts.get(place) else 0) == places.count_of(place) }
}

proof fn one_more_place<T: Key + Copy + Owned>(
  first: Ranking<T>,
  second: Ranking<T>,
  items: [T],
  item: T,
) {
  claim first.places(second, items + [item])
    == first.places(second, items) + [first.place_of(second, item)]
}

proof fn sum_by_count(entries: [MapEntry<Pair, Int>], places: [Pair], f: fn(Pair) -> Int) {
  require entries.all_distinct(entry => entry.key)
  require every place in places {
    any entry in entries { entry.key == place }
  }

  decreases places.size

  claim entries.sum(entry => places.count_of(entry.key) * f(entry.key)) == places.sum(f)

  if places.last() is some(last) {
    before = places[..places.size - 1]
    sum_by_count(entries, before, f)
    if entries.find_where(entry => entry.key == last) is some(at) {
      sum_differs_at(
        entries,
        at,
        entry => places.count_of(entry.key) * f(entry.key),
        entry => before.count_of(entry.key) * f(entry.key),
      )
    }
  }
}

proof fn sum_by_counted_places(counts: Map<Pair, Int>, places: [Pair], f: fn(Pair) -> Int) {
  require counts_each_place(counts, places)

  claim counts.entry_list().sum(entry => entry.value * f(entry.key)) == places.sum(f)

  sum_by_count(counts.entry_list(), places, f)
}

proof fn counts_add_up<T: Key + Copy + Owned>(
  first: Ranking<T>,
  second: Ranking<T>,
  counts: Map<Pair, Int>,
) {
  spec items = first.items_with(second)
  spec entries = counts.entry_list()

  require counts_each_place(counts, first.places(second, items))

  claim entries.sum(
    entry => entry.value * differences(first.order, second.order, entry.key, entries)
  ) == items.sum(a => items.count(b => first.is_at_least(a, b) != second.is_at_least(a, b)))

  sum_by_places(
    first,
    second,
    counts,
    items,
    place => differences(first.order, second.order, place, entries),
  )
  prove every a in items {
    differences(first.order, second.order, first.place_of(second, a), entries)
      == items.count(b => first.is_at_least(a, b) != second.is_at_least(a, b))
  } by {
    sum_by_places(
      first,
      second,
      counts,
      items,
      place => Int(differs(first.order, second.order, first.place_of(second, a), place)),
    )
    count_by_places(first, second, items, a)
  }
}

proof fn sum_by_places<T: Key + Copy + Owned>(
  first: Ranking<T>,
  second: Ranking<T>,
  counts: Map<Pair, Int>,
  items: [T],
  f: fn(Pair) -> Int,
) {
  require counts_each_place(counts, first.places(second, items))

  claim counts.entry_list().sum(entry => entry.value * f(entry.key))
    == items.sum(item => f(first.place_of(second, item)))

  sum_by_counted_places(counts, first.places(second, items), f)
}

proof fn count_by_places<T: Key + Copy + Owned>(
  first: Ranking<T>,
  second: Ranking<T>,
  items: [T],
  a: T,
) {
  claim items.sum(
    b => Int(
      differs(first.order, second.order, first.place_of(second, a), first.place_of(second, b))
    )
  ) == items.count(b => first.is_at_least(a, b) != second.is_at_least(a, b))

  if items.size > 0 { count_by_places(first, second, items[..items.size - 1], a) }
}

proof fn no_distance_is_no_difference<T: Key + Copy + Owned>(
  first: Ranking<T>,
  second: Ranking<T>,
) {
  spec items = first.items_with(second)
  spec total = items.sum(a => items.count(b => first.is_at_least(a, b) != second.is_at_least(a, b)))

  claim (total == 0) == every a: T, b: T { first.compare(a, b) == second.compare(a, b) }

  prove every item: T { items.has(item) == (first.has(item) or second.has(item)) }
  prove (total == 0) == every a in items {
    every b in items { first.is_at_least(a, b) == second.is_at_least(a, b) }
  }

  if total == 0 {
    prove every a: T, b: T { first.is_at_least(a, b) == second.is_at_least(a, b) }
  }
}

proof fn same_verdicts_same_size<T: Key + Copy + Owned>(first: Ranking<T>, second: Ranking<T>) {
  claim if every a: T, b: T { first.compare(a, b) == second.compare(a, b) } {
    first.size() == second.size()
  }

  if every a: T, b: T { first.compare(a, b) == second.compare(a, b) } {
    pigeonhole(first.groups.keys(), item => item, second.groups.keys())

    // And the other way round, so neither has more items.
    pigeonhole(second.groups.keys(), item => item, first.groups.keys())
  }
}
