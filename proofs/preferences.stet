// The lemmas that the claims of preferences.stet are proved by.

part of preferences

// To include a ranking, it's enough to have its items and hold statements that sum it up.
internal proof fn includes_what_follows<T: Key + Copy + Owned>(
  wider: Ranking<T>,
  ranking: Ranking<T>,
  statements: [Statement<T>],
) {
  require ranking.holds_all(statements),
    ranking.follows_from(statements),
    wider.holds_all(statements)
  require every item: T {
    if ranking.has(item) { wider.has(item) }
  }

  claim wider.includes(ranking)

  prove every a: T, b: T {
    if ranking.is_at_least(a, b) {
      wider.prefers(a, b) or (wider.ties(a, b) and ranking.ties(a, b))
    }
  } by {
    by_induction(
      statements,
      a,
      b,
      item => wider.prefers(a, item) or (wider.ties(a, item) and ranking.ties(a, item)),
    )
  }
}
