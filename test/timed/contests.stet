// Pools the judges of contests with many entries, checks the answers and the times, and prints the
// times. test/contests.sh runs it.

import preferences { Finding, Pool, Ranking, Statement, Vote }
import random
import ./pool_check { check_pool }
import ./timer { check }

const entrant_count = 40_000

// Each entrant of a contest ranks about ten of the entries. `score` is given an entry, and a large
// number that's as good as random.
fn contest(score: fn(Int, Int) -> Int) -> List<Ranking<Int>> {
  var drawn = 1
  List.filled_by(entrant_count, _ => {
    var scores = Map<Int, Int>()
    for _ in 0..10 {
      drawn = drawn * 48_271 % 2_147_483_647
      entry = drawn % entrant_count
      if not scores.has(entry) { scores[entry] = score(entry, drawn / entrant_count) }
    }

    Ranking.by_score(scores.keys(), entry => scores[entry])
  })
}

fn has_sizes(pool: Pool<Int>, items: Size, overruled: Size, best: Size) -> Bool {
  (pool.ranking.size(), pool.overruled().size, pool.ranking.best().size) == (items, overruled, best)
}

// Without ties, this says what `==` does, which takes ten times as long as the pool at this size.
fn is_made_of(ranking: Ranking<Int>, items: Set<Int>, fewest: Set<Statement<Int>>) -> Bool {
  Set.of(ranking.items()) == items and Set.of(ranking.fewest_statements()) == fewest
}

fn check_contests() {
  noisy = contest((entry, noise) => entry + noise % 400)
  check("contest: noisy judges", () => has_sizes(Pool.of(noisy), 39_998, 14, 495))

  exact = contest((entry, _) => entry)
  merged = Ranking.of(exact.flat_map(ranking => ranking.fewest_statements()))
  (items, fewest) = (Set.of(merged.items()), Set.of(merged.fewest_statements()))
  check("contest: nobody disagrees", () => {
    pool = Pool.of(exact)
    has_sizes(pool, 39_998, 0, 508) and is_made_of(pool.ranking, items, fewest)
  })

  dissent: Statement<Int> = :better(100, 39_900)
  votes =
    exact.map(ranking => Vote { ranking, weight: 2 }) + [Vote { ranking: Ranking.of([dissent]) }]
  check("contest: one dissenter is outvoted", () => {
    pool = Pool.of_weighted(votes)
    pool.overruled() == [Finding { statement: dissent, margin: 1 }]
      and is_made_of(pool.ranking, items, fewest)
  })
}

// A pool's time goes by its pairs, however far its judges agree, tie and differ in weight, and
// whether a circle through nearly every item is closed by the strongest finding or the weakest.
fn check_drawn_contests() {
  var rng = random.new(1)
  dissent = Ranking<Int>.of([:better(100, entrant_count - 100)])
  for (spread, levels) in [(1, entrant_count), (1, 1_000), (400, 1_000), (50_000, entrant_count)] {
    rankings = contest((entry, noise) => (entry + noise % spread) * levels / entrant_count)
    for most_weight in [1, 1_000_000_000] {
      votes = rankings.map(ranking => Vote { ranking, weight: 1 + rng.below(most_weight) })
      for weight in Set.of([1, most_weight]) {
        check_pool(
          "a contest, noise {spread}, {levels} levels, weights to {most_weight}, dissent {weight}",
          copy votes + [Vote { ranking: copy dissent, weight }],
          100,
        )
      }
    }
  }
}

pub fn check_all() {
  check_contests()
  check_drawn_contests()
}
