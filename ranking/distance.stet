// Says whether two rankings differ, and by how much.

part of preferences

// Two rankings are equal if they have the same items and verdicts, however those were stated.
pub Ranking<T: Key + Copy + Owned> is Equal {
  fn equals(self, other: Self) -> Bool {
    claim result == every a: T, b: T { @compare(a, b) == other.compare(a, b) }

    proof same_verdicts_same_size(self, other)
    @size() == other.size() and not @has_tie_missing_from(other) and @distance(other) == 0
  }
}

// Counts the pairs (a, b) for which `is_at_least(a, b)` is true of just one of the rankings. So a
// preference is 1 away from a tie or a gap and 2 from its reverse, and a tie is 2 away from a gap.
// An item that only one of them has counts 1, besides the preferences and ties that it's in.
pub fn Ranking.distance(self, other: Ranking<T>) -> Int {
  spec items = @items_with(other)

  claim result == items.sum(a => items.count(b => @is_at_least(a, b) != other.is_at_least(a, b)))
  claim (result == 0) == every a: T, b: T { @compare(a, b) == other.compare(a, b) }

  // Items that are tied in both rankings differ in the same ways, so they're counted together.
  counts = @count_places(other)
  total = count_differences(@order, other.order, counts.entry_list())
  proof counts_add_up(self, other, counts)
  proof no_distance_is_no_difference(self, other)
  total
}

// The items of either ranking, each once.
pub spec fn Ranking.items_with(self, other: Ranking<T>) -> [T] {
  @items() + other.items().filter(item => not @has(item))
}

// Whether any tie here isn't one in the other ranking. That's quick to find out, and it spares `==`
// the slowest distances, which are between rankings whose ties cut across each other.
fn Ranking.has_tie_missing_from(self, other: Ranking<T>) -> Bool {
  claim if result {
    any a: T, b: T { @ties(a, b) and not other.ties(a, b) }
  }

  var leaders = Map<Size, T>()
  for item, group in @groups {
    invariant @are_leaders(leaders)

    if not other.ties(leaders.get_or_insert(group, item), item) { return true }
  }

  false
}

// Returns how many items each pair of a group of this ranking and a group of the other has.
fn Ranking.count_places(self, other: Ranking<T>) -> Map<Pair, Int> {
  claim counts_each_place(result, @places(other, @items_with(other)))

  var counts = Map<Pair, Int>()
  for item, group in @groups {
    invariant counts_each_place(counts, @places(other, @items()[..@size() - _rest.size()]))

    counts.increment((group, other.group_of(item)))
  }

  spec var counted: [T] = @items()
  for item, group in other.groups {
    invariant counts_each_place(counts, @places(other, counted))
    invariant counted
      == @items() + other.items()[..other.size() - _rest.size()].filter(key => not @has(key))

    if not @has(item) {
      counts.increment((no_group, group))
      proof one_more_place(self, other, counted, item)
      spec counted = counted + [item]
    }
  }

  counts
}
