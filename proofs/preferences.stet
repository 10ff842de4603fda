// The lemmas that the claims of preferences.stet are proved by.

part of preferences

// To include a ranking, it's enough to have its items and hold statements that sum it up.
internal proof fn includes_what_follows<T: Key + Copy + Owned>(
  wider: Ranking<T>,
  ranking: Ranking<T>,
  statements: [Statement<T>],
) {
  require ranking.holds_all(statements),
    ranking.follows_from(statements),
    wider.holds_all(statements)
  require every item: T {
    if ranking.has(item) { wider.has(item) }
  }

  claim wider.includes(ranking)

  prove every a: T, b: T {
    if ranking.is_at_least(a, b) {
      wider.prefers(a, b) or (wider.ties(a, b) and ranking.ties(a, b))
    }
  } by {
    by_induction(
      statements,
      a,
      b,
      item => wider.prefers(a, item) or (wider.ties(a, item) and ranking.ties(a, item)),
    )
  }
}

// Whether some item is in this group here, and in that group of the other ranking.
spec fn Ranking.has_item_at(self, other: Ranking<T>, group: Int, other_group: Int) -> Bool {
  any item: T {
    @group_of(item) == group and other.group_of(item) == other_group
  }
}

// Whether an item is touched can be told from the tie-breaker's groups that its own group meets.
proof fn touched_as_its_group_is<T: Key + Copy + Owned>(
  ranking: Ranking<T>,
  tiebreaker: Ranking<T>,
  item: T,
  rivals: [Size],
) {
  require ranking.has(item)
  require every other: T {
    if ranking.ties(item, other) and tiebreaker.groups.get(other) is some(group) {
      rivals.has(group)
    }
  }

  require every group in rivals {
    ranking.has_item_at(tiebreaker, ranking.group_of(item), group)
  }

  spec own = tiebreaker.group_of(item)

  claim ranking.is_touched_by(tiebreaker, item)
    == rivals.any(group => tiebreaker.order.beats(own, group) or tiebreaker.order.beats(group, own))
}

// The rest is about `fewest_statements`, in which a group's leader is the item that stands for it.

spec fn Ranking.are_leaders(self, leaders: Map<Size, T>) -> Bool {
  every group, leader in leaders { @groups.get(leader) == group }
}

// Whether the item is its group's leader, or is said to be tied with it.
spec fn Ranking.is_led(self, item: T, statements: [Statement<T>], leaders: Map<Size, T>) -> Bool {
  leaders.get(@group_of(item)) is some(leader)
    and (leader == item or statements.has(:tied(leader, item)))
}

// Whether the group's leader is said to be better than that of each group just below it.
spec fn Ranking.is_linked_down(
  self,
  group: Int,
  statements: [Statement<T>],
  leaders: Map<Size, T>,
) -> Bool {
  every next in 0..@order.size() {
    if @order.is_just_above(group, next) {
      leaders.get(group) is some(high)
        and leaders.get(next) is some(low)
        and statements.has(:better(high, low))
    }
  }
}

// Whether each statement is one that `is_led` or `is_linked_down` asks for, and is only made once.
spec fn Ranking.are_all_needed(self, statements: [Statement<T>], leaders: Map<Size, T>) -> Bool {
  statements.all_distinct(said => said) and every said in statements { @is_needed(said, leaders) }
}

spec fn Ranking.is_needed(self, said: Statement<T>, leaders: Map<Size, T>) -> Bool {
  match said {
    :tied(leader, item) => leader != item and @has(item) and leaders.get(@group_of(item)) == leader
    :better(high, low) => leaders.get(@group_of(high)) == high
      and leaders.get(@group_of(low)) == low
      and @order.is_just_above(@group_of(high), @group_of(low))
  }
}

proof fn leaders_imply_all<T: Key + Copy + Owned>(
  ranking: Ranking<T>,
  statements: [Statement<T>],
  leaders: Map<Size, T>,
) {
  require every group in 0..ranking.order.size() {
    leaders.has(group) and ranking.is_linked_down(group, statements, leaders)
  }

  require every item: T {
    if ranking.has(item) { ranking.is_led(item, statements, leaders) }
  }

  claim ranking.follows_from(statements)

  // The chain goes from a to its leader, down to b's leader, and on to b.
  prove every a: T, b: T {
    if ranking.is_at_least(a, b) { implies(statements, a, b) }
  } by {
    high = ranking.groups[a]
    low = ranking.groups[b]
    leader_implies_tie(ranking, statements, leaders, a)
    leader_implies_tie(ranking, statements, leaders, b)  // So b is tied with its leader too.
    if high != low { leaders_imply_order(ranking, statements, leaders, high, low) }
    implies_by_way_of(statements, a, leaders[high], leaders[low])
    implies_by_way_of(statements, a, leaders[low], b)  // The last leg.
  }
}

proof fn leader_implies_tie<T: Key + Copy + Owned>(
  ranking: Ranking<T>,
  statements: [Statement<T>],
  leaders: Map<Size, T>,
  item: T,
) {
  require ranking.is_led(item, statements, leaders)

  claim leaders.get(ranking.group_of(item)) is some(leader)
    and implies(statements, leader, item)
    and implies(statements, item, leader)

  if leaders.get(ranking.group_of(item)) is some(leader) {
    if leader != item { implies_what_was_said(statements, :tied(leader, item)) }
  }
}

proof fn leaders_imply_order<T: Key + Copy + Owned>(
  ranking: Ranking<T>,
  statements: [Statement<T>],
  leaders: Map<Size, T>,
  high: Size,
  low: Size,
) {
  require every group in 0..ranking.order.size() {
    leaders.has(group) and ranking.is_linked_down(group, statements, leaders)
  }

  require ranking.order.beats(high, low)
  decreases high - low

  claim implies(statements, leaders[high], leaders[low])

  if ranking.order.is_just_above(high, low) {
    implies_what_was_said(statements, :better(leaders[high], leaders[low]))
  }

  prove every between in 0..ranking.order.size() {
    if ranking.order.beats(high, between) and ranking.order.beats(between, low) {
      implies(statements, leaders[high], leaders[low])
    }
  } by {
    leaders_imply_order(ranking, statements, leaders, high, between)
    leaders_imply_order(ranking, statements, leaders, between, low)
    implies_by_way_of(statements, leaders[high], leaders[between], leaders[low])
  }
}

proof fn cannot_be_spared<T: Key + Copy + Owned>(
  ranking: Ranking<T>,
  statements: [Statement<T>],
  leaders: Map<Size, T>,
  at: Int,
) {
  require ranking.are_leaders(leaders),
    ranking.are_all_needed(statements, leaders),
    0 <= at < statements.size

  claim not ranking.follows_from(statements.without(at))

  spared = statements[at]
  rest = statements.without(at)
  prove every said in rest { said != spared and ranking.is_needed(said, leaders) }
  prove ranking.is_needed(spared, leaders) and ranking.holds(spared)

  // No other statement mentions the item.
  if spared is :tied(leader, item) and implies(rest, item, leader) {
    by_induction(rest, item, leader, other => other == item)
  }

  // No other statement leads into the lower group from high, or from anything below it.
  if spared is :better(high, low) and implies(rest, high, low) {
    by_induction(
      rest,
      high,
      low,
      other => ranking.is_at_least(high, other) and not ranking.ties(other, low),
    )
  }

  prove ranking.is_at_least(spared.left(), spared.right())
  prove if spared is :tied(leader, item) { ranking.is_at_least(item, leader) }
}
