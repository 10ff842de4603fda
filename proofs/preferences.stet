// The lemmas that merging, pooling and breaking ties are proved by.

part of preferences

// To include a ranking, it's enough to have its items and hold statements that sum it up.
internal proof fn includes_what_follows<T: Key + Copy + Owned>(
  wider: Ranking<T>,
  ranking: Ranking<T>,
  statements: [Statement<T>],
) {
  require ranking.holds_all(statements),
    ranking.follows_from(statements),
    wider.holds_all(statements)
  require every item: T {
    if ranking.has(item) { wider.has(item) }
  }

  claim wider.includes(ranking)

  prove every a: T, b: T {
    if ranking.is_at_least(a, b) {
      wider.prefers(a, b) or (wider.ties(a, b) and ranking.ties(a, b))
    }
  } by {
    by_induction(
      statements,
      a,
      b,
      item => wider.prefers(a, item) or (wider.ties(a, item) and ranking.ties(a, item)),
    )
  }
}

// Whether some item is in this group here, and in that group of the other ranking.
spec fn Ranking.has_item_at(self, other: Ranking<T>, group: Int, other_group: Int) -> Bool {
  any item: T {
    @group_of(item) == group and other.group_of(item) == other_group
  }
}

// Whether an item is touched can be told from the tie-breaker's groups that its own group meets.
proof fn touched_as_its_group_is<T: Key + Copy + Owned>(
  ranking: Ranking<T>,
  tiebreaker: Ranking<T>,
  item: T,
  rivals: [Size],
) {
  require ranking.has(item)
  require every other: T {
    if ranking.ties(item, other) and tiebreaker.groups.get(other) is some(group) {
      rivals.has(group)
    }
  }

  require every group in rivals {
    ranking.has_item_at(tiebreaker, ranking.group_of(item), group)
  }

  spec own = tiebreaker.group_of(item)

  claim ranking.is_touched_by(tiebreaker, item)
    == rivals.any(group => tiebreaker.order.beats(own, group) or tiebreaker.order.beats(group, own))
}
