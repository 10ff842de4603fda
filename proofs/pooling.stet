// The lemmas that the claims about a Pool are proved by.

part of preferences

spec fn Pool.standing(self) -> [Finding<T>] { standing_among(@all_findings()) }

proof fn held_unless_weakest<T: Key + Copy + Owned>(pool: Pool<T>, found: Finding<T>) {
  require pool.all_findings().has(found)

  claim pool.ranking.holds(found.statement) or is_weakest_of_circle(found, pool.all_findings())

  on_circle_with_more(
    found.statement,
    no_weaker_than(found, pool.standing()),
    no_weaker_than(found, pool.all_findings()),
  )
  if not is_weakest_of_circle(found, pool.all_findings()) {
    prove pool.standing().has(found) and without_weak_ties(pool.standing()).has(found)
  }
}

// A finding stands if some ranking could hold it along with every other that's no weaker.
proof fn held_unless_disputed<T: Key + Copy + Owned>(
  pool: Pool<T>,
  found: Finding<T>,
  witness: Ranking<T>,
) {
  spec usable = no_weaker_than(found, pool.all_findings())

  require pool.all_findings().has(found), witness.holds_all(usable)

  claim pool.ranking.holds(found.statement)

  held_unless_weakest(pool, found)
  prove usable.has(found.statement)
  on_circle_if_it_leads_back(found.statement, usable)
  prove every a: T, b: T {
    if witness.has(a) and implies(usable, a, b) { witness.is_at_least(a, b) }
  } by {
    by_induction(usable, a, b, item => witness.is_at_least(a, item))
  }

  prove not implies_strictly(usable, found.statement.right(), found.statement.left())
}

// The weight of the votes that hold the statement.
spec fn support<T: Key + Copy + Owned>(votes: [Vote<T>], said: Statement<T>) -> Int {
  votes.sum(vote => if vote.ranking.holds(said) { vote.weight } else { 0 })
}

internal spec fn are_positive<T: Key + Copy + Owned>(votes: [Vote<T>]) -> Bool {
  every vote in votes { vote.weight > 0 }
}

proof fn support_is_bounded<T: Key + Copy + Owned>(votes: [Vote<T>], said: Statement<T>) {
  require are_positive(votes)

  spec total = votes.sum(vote => vote.weight)

  claim 0 <= support(votes, said) <= total
  claim (support(votes, said) > 0) == any vote in votes { vote.ranking.holds(said) }
  claim (support(votes, said) == total) == every vote in votes { vote.ranking.holds(said) }

  if votes.size > 0 { support_is_bounded(votes[..votes.size - 1], said) }
}

proof fn tally_is_support<T: Key + Copy + Owned>(pool: Pool<T>, votes: [Vote<T>], a: T, b: T) {
  require pool.counts(votes)

  claim if pool.tally(a, b) is some(weights) {
    weights.better == support(votes, :better(a, b))
      and weights.worse == support(votes, :better(b, a))
      and weights.tied == support(votes, :tied(a, b))
  }
}

proof fn margin_is_within_support<T: Key + Copy + Owned>(
  pool: Pool<T>,
  votes: [Vote<T>],
  found: Finding<T>,
) {
  require pool.counts(votes), are_positive(votes), pool.all_findings().has(found)

  claim 0 < found.margin <= support(votes, found.statement)

  prove pool.account.tallies.finds(found)
}

// If some vote holds a statement about two items, and none prefers against it, then it's found.
proof fn unopposed_is_found<T: Key + Copy + Owned>(
  pool: Pool<T>,
  votes: [Vote<T>],
  said: Statement<T>,
) {
  spec a = said.left()
  spec b = said.right()

  require pool.counts(votes), are_positive(votes), a != b
  require any vote in votes { vote.ranking.holds(said) }
  require every vote in votes {
    not vote.ranking.prefers(b, a) and (said is :better(_, _) or not vote.ranking.prefers(a, b))
  }

  claim any found in pool.all_findings() {
    was_said(said, [found.statement]) and found.margin == support(votes, said)
  }

  tally_is_support(pool, votes, a, b)
  support_is_bounded(votes, said)
  support_is_bounded(votes, :better(a, b))
  support_is_bounded(votes, :better(b, a))
  prove pool.ranking.has(a) and pool.ranking.has(b) and pool.tally(a, b) is not none
  if pool.tally(a, b) is some(weights) {
    found = Finding {
      statement: said,
      margin: if said is :better(_, _) { weights.better } else { weights.tied },
    }

    prove pool.account.tallies.finds(found)
    prove is_listed(found, pool.all_findings())
  }
}

internal proof fn unanimous_is_held<T: Key + Copy + Owned>(
  pool: Pool<T>,
  votes: [Vote<T>],
  said: Statement<T>,
) {
  require pool.counts(votes), are_positive(votes), votes.size > 0
  require every vote in votes { vote.ranking.holds(said) }

  claim pool.ranking.holds(said)

  spec first = votes[0].ranking
  prove first.holds(said)
  if said.left() != said.right() {
    unopposed_is_found(pool, votes, said)
    support_is_bounded(votes, said)

    // Only a unanimous finding is as strong as this one.
    prove every other in pool.all_findings() {
      if other.margin >= support(votes, said) { first.holds(other.statement) }
    } by {
      margin_is_within_support(pool, votes, other)
      support_is_bounded(votes, other.statement)
    }

    prove every found in pool.all_findings() {
      if found.margin == support(votes, said) { pool.ranking.holds(found.statement) }
    } by {
      held_unless_disputed(pool, found, first)
    }
  }
}

internal proof fn remaining_are_found<T: Key + Copy + Owned>(pool: Pool<T>) {
  spec said = pool.all_findings().map(each => each.statement)

  claim pool.ranking.follows_from(said)

  prove every a: T, b: T {
    if pool.ranking.is_at_least(a, b) { implies(said, a, b) }
  } by {
    implies_with_more(remaining_among(pool.all_findings()), said, a, b)
  }
}

internal proof fn reconciled_are_held<T: Key + Copy + Owned>(
  pool: Pool<T>,
  votes: [Vote<T>],
  witness: Ranking<T>,
) {
  require pool.counts(votes), are_positive(votes)
  require every vote in votes { witness.includes(vote.ranking) }

  claim witness.includes(pool.ranking)
  claim every vote in votes { pool.ranking.includes(vote.ranking) }

  prove every found in pool.all_findings() { witness.holds(found.statement) } by {
    margin_is_within_support(pool, votes, found)
    support_is_bounded(votes, found.statement)
  }

  includes_what_follows(witness, pool.ranking, remaining_among(pool.all_findings()))
  prove every found in pool.all_findings() { pool.ranking.holds(found.statement) } by {
    held_unless_disputed(pool, found, witness)
  }

  prove every vote in votes {
    every said: Statement<T> {
      if vote.ranking.holds(said) { pool.ranking.holds(said) }
    }
  } by {
    prove witness.holds(said)
    if said.left() != said.right() { unopposed_is_found(pool, votes, said) }
  }

  prove every vote in votes { pool.ranking.includes(vote.ranking) } by {
    includes_by_statements(pool.ranking, vote.ranking)
  }
}

proof fn includes_by_statements<T: Key + Copy + Owned>(wider: Ranking<T>, ranking: Ranking<T>) {
  require every said: Statement<T> {
    if ranking.holds(said) { wider.holds(said) }
  }

  claim wider.includes(ranking)

  prove every a: T, b: T {
    if ranking.holds(:better(a, b)) { wider.holds(:better(a, b)) }
  }

  prove every a: T, b: T {
    if ranking.holds(:tied(a, b)) { wider.holds(:tied(a, b)) }
  }
}

proof fn same_tallies<T: Key + Copy + Owned>(
  pool: Pool<T>,
  votes: [Vote<T>],
  other: Pool<T>,
  reordered: [Vote<T>],
) {
  require pool.counts(votes), other.counts(reordered), is_permutation(votes, reordered)

  claim every item: T { pool.ranking.has(item) == other.ranking.has(item) }
  claim every a: T, b: T { pool.tally(a, b) == other.tally(a, b) }
}

internal proof fn reordered_is_included<T: Key + Copy + Owned>(
  pool: Pool<T>,
  votes: [Vote<T>],
  other: Pool<T>,
  reordered: [Vote<T>],
) {
  require pool.counts(votes), other.counts(reordered), is_permutation(votes, reordered)

  claim other.ranking.includes(pool.ranking)

  same_tallies(pool, votes, other, reordered)
  prove every found: Finding<T> {
    pool.account.tallies.finds(found) == other.account.tallies.finds(found)
  } by {
    prove pool.tally(found.statement.left(), found.statement.right())
      == other.tally(found.statement.left(), found.statement.right())
  }

  same_are_set_aside(pool.all_findings(), other.all_findings())
  same_are_set_aside(other.all_findings(), pool.all_findings())
  same_are_set_aside(pool.standing(), other.standing())
  prove every said in remaining_among(pool.all_findings()) {
    was_said(said, remaining_among(other.all_findings()))
  }

  includes_what_follows(other.ranking, pool.ranking, remaining_among(pool.all_findings()))
}
