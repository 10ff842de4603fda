// The lemmas that the claims about a Pool are proved by.

part of preferences

proof fn held_unless_weakest<T: Key + Copy + Owned>(pool: Pool<T>, found: Finding<T>) {
  require pool.findings.has(found)

  claim pool.ranking.holds(found.statement) or is_weakest_of_circle(found, pool.findings)

  on_circle_with_more(
    found.statement,
    no_weaker_than(found, pool.standing),
    no_weaker_than(found, pool.findings),
  )
  if not is_weakest_of_circle(found, pool.findings) {
    prove pool.standing.has(found) and without_weak_ties(pool.standing).has(found)
    prove remaining_among(pool.findings).has(found.statement)
  }
}
