// Why `fewest_statements` implies all of a ranking, and has nothing to spare. A group's leader is
// the item that stands for it.

part of preferences

spec fn Ranking.are_leaders(self, leaders: Map<Size, T>) -> Bool {
  every group, leader in leaders { @groups.get(leader) == group }
}

// Whether the item is its group's leader, or is said to be tied with it.
spec fn Ranking.is_led(self, item: T, statements: [Statement<T>], leaders: Map<Size, T>) -> Bool {
  leaders.get(@group_of(item)) is some(leader)
    and (leader == item or statements.has(:tied(leader, item)))
}

// Whether the group's leader is said to be better than that of each group just below it.
spec fn Ranking.is_linked_down(
  self,
  group: Int,
  statements: [Statement<T>],
  leaders: Map<Size, T>,
) -> Bool {
  every next in 0..@order.size() {
    if @order.is_just_above(group, next) {
      leaders.get(group) is some(high)
        and leaders.get(next) is some(low)
        and statements.has(:better(high, low))
    }
  }
}

// Whether each statement is one that `is_led` or `is_linked_down` asks for, and is only made once.
spec fn Ranking.are_all_needed(self, statements: [Statement<T>], leaders: Map<Size, T>) -> Bool {
  statements.all_distinct(said => said) and every said in statements { @is_needed(said, leaders) }
}

spec fn Ranking.is_needed(self, said: Statement<T>, leaders: Map<Size, T>) -> Bool {
  match said {
    :tied(leader, item) => leader != item and @has(item) and leaders.get(@group_of(item)) == leader
    :better(high, low) => leaders.get(@group_of(high)) == high
      and leaders.get(@group_of(low)) == low
      and @order.is_just_above(@group_of(high), @group_of(low))
  }
}

// What `ties_to_leaders` has made while the items in `rest` are still to come.
spec fn Ranking.has_ties_so_far(
  self,
  ties: [Statement<T>],
  leaders: Map<Size, T>,
  rest: SpecMap<T, Size>,
) -> Bool {
  @are_leaders(leaders)
    and @are_all_needed(ties, leaders)
    and (every key: T {
      if @has(key) and not rest.has(key) { @is_led(key, ties, leaders) }
    })
    and (every _, leader in leaders { not rest.has(leader) })
    and every said in ties { said is :tied(_, key) and not rest.has(key) }
}

spec fn Ranking.leads_every_item(self, statements: [Statement<T>], leaders: Map<Size, T>) -> Bool {
  every item: T {
    if @has(item) { @is_led(item, statements, leaders) }
  }
}

// Whether every group has a leader and every item is led, with no statement that isn't needed.
spec fn Ranking.is_well_led(self, statements: [Statement<T>], leaders: Map<Size, T>) -> Bool {
  @are_leaders(leaders)
    and @are_all_needed(statements, leaders)
    and @leads_every_item(statements, leaders)
    and every group in 0..@order.size() { leaders.has(group) }
}

spec fn Ranking.has_just_the_ties(self, ties: [Statement<T>], leaders: Map<Size, T>) -> Bool {
  @is_well_led(ties, leaders) and every said in ties { said is :tied(_, _) }
}

// What `with_preferences` has made while the groups in `rest` are still to come.
spec fn Ranking.has_preferences_so_far(
  self,
  statements: [Statement<T>],
  leaders: Map<Size, T>,
  rest: SpecMap<Size, T>,
) -> Bool {
  @is_well_led(statements, leaders)
    and (every done, _ in leaders { rest.has(done) or @is_linked_down(done, statements, leaders) })
    and every said in statements {
      if said is :better(key, _) { not rest.has(@group_of(key)) }
    }
}

spec fn Ranking.has_just_what_is_needed(
  self,
  statements: [Statement<T>],
  leaders: Map<Size, T>,
) -> Bool {
  @is_well_led(statements, leaders)
    and every group in 0..@order.size() { @is_linked_down(group, statements, leaders) }
}

// Whether `after` is `before`, and then that `high` is better than each of these groups' leaders.
spec fn puts_above<T: Key + Copy + Owned>(
  high: T,
  groups: [Size],
  leaders: Map<Size, T>,
  before: [Statement<T>],
  after: [Statement<T>],
) -> Bool {
  after.size == before.size + groups.size
    and after[..before.size] == before
    and every at, group in groups {
      leaders.get(group) is some(low) and after[before.size + at] == :better(high, low)
    }
}

proof fn every_group_is_led<T: Key + Copy + Owned>(
  ranking: Ranking<T>,
  ties: [Statement<T>],
  leaders: Map<Size, T>,
) {
  require ranking.leads_every_item(ties, leaders)

  claim every group in 0..ranking.order.size() { leaders.has(group) } by {
    prove has_member(ranking.groups, group)
  }
}

proof fn none_are_lost<T: Key + Copy + Owned>(
  high: T,
  groups: [Size],
  leaders: Map<Size, T>,
  before: [Statement<T>],
  after: [Statement<T>],
) {
  require puts_above(high, groups, leaders, before, after)

  claim every said in before { after.has(said) }
  claim every i in before.size..after.size {
    after[i] == :better(high, leaders[groups[i - before.size]])
  }

  claim every group in groups { after.has(:better(high, leaders[group])) }
}

proof fn are_fewest<T: Key + Copy + Owned>(
  ranking: Ranking<T>,
  statements: [Statement<T>],
  leaders: Map<Size, T>,
) {
  require ranking.has_just_what_is_needed(statements, leaders)

  claim ranking.holds_all(statements) and ranking.follows_from(statements)
  claim every at in 0..statements.size { not ranking.follows_from(statements.without(at)) } by {
    cannot_be_spared(ranking, statements, leaders, at)
  }

  leaders_imply_all(ranking, statements, leaders)
}

proof fn leaders_imply_all<T: Key + Copy + Owned>(
  ranking: Ranking<T>,
  statements: [Statement<T>],
  leaders: Map<Size, T>,
) {
  require every group in 0..ranking.order.size() {
    leaders.has(group) and ranking.is_linked_down(group, statements, leaders)
  }

  require every item: T {
    if ranking.has(item) { ranking.is_led(item, statements, leaders) }
  }

  claim ranking.follows_from(statements)

  // The chain goes from a to its leader, down to b's leader, and on to b.
  prove every a: T, b: T {
    if ranking.is_at_least(a, b) { implies(statements, a, b) }
  } by {
    high = ranking.groups[a]
    low = ranking.groups[b]
    leader_implies_tie(ranking, statements, leaders, a)
    leader_implies_tie(ranking, statements, leaders, b)  // So b is tied with its leader too.
    if high != low { leaders_imply_order(ranking, statements, leaders, high, low) }
    implies_by_way_of(statements, a, leaders[high], leaders[low])
    implies_by_way_of(statements, a, leaders[low], b)  // The last leg.
  }
}

proof fn leader_implies_tie<T: Key + Copy + Owned>(
  ranking: Ranking<T>,
  statements: [Statement<T>],
  leaders: Map<Size, T>,
  item: T,
) {
  require ranking.is_led(item, statements, leaders)

  claim leaders.get(ranking.group_of(item)) is some(leader)
    and implies(statements, leader, item)
    and implies(statements, item, leader)

  if leaders.get(ranking.group_of(item)) is some(leader) {
    if leader != item { implies_what_was_said(statements, :tied(leader, item)) }
  }
}

proof fn leaders_imply_order<T: Key + Copy + Owned>(
  ranking: Ranking<T>,
  statements: [Statement<T>],
  leaders: Map<Size, T>,
  high: Size,
  low: Size,
) {
  require every group in 0..ranking.order.size() {
    leaders.has(group) and ranking.is_linked_down(group, statements, leaders)
  }

  require ranking.order.beats(high, low)
  decreases high - low

  claim implies(statements, leaders[high], leaders[low])

  if ranking.order.is_just_above(high, low) {
    implies_what_was_said(statements, :better(leaders[high], leaders[low]))
  }

  prove every between in 0..ranking.order.size() {
    if ranking.order.beats(high, between) and ranking.order.beats(between, low) {
      implies(statements, leaders[high], leaders[low])
    }
  } by {
    leaders_imply_order(ranking, statements, leaders, high, between)
    leaders_imply_order(ranking, statements, leaders, between, low)
    implies_by_way_of(statements, leaders[high], leaders[between], leaders[low])
  }
}

proof fn cannot_be_spared<T: Key + Copy + Owned>(
  ranking: Ranking<T>,
  statements: [Statement<T>],
  leaders: Map<Size, T>,
  at: Int,
) {
  require ranking.are_leaders(leaders),
    ranking.are_all_needed(statements, leaders),
    0 <= at < statements.size

  claim not ranking.follows_from(statements.without(at))

  spared = statements[at]
  rest = statements.without(at)
  prove every said in rest { said != spared and ranking.is_needed(said, leaders) }
  prove ranking.is_needed(spared, leaders) and ranking.holds(spared)

  // No other statement mentions the item.
  if spared is :tied(leader, item) and implies(rest, item, leader) {
    by_induction(rest, item, leader, other => other == item)
  }

  // No other statement leads into the lower group from high, or from anything below it.
  if spared is :better(high, low) and implies(rest, high, low) {
    by_induction(
      rest,
      high,
      low,
      other => ranking.is_at_least(high, other) and not ranking.ties(other, low),
    )
  }

  prove ranking.is_at_least(spared.left(), spared.right())
  prove if spared is :tied(leader, item) { ranking.is_at_least(item, leader) }
}
