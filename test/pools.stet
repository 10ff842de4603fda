// Pools large panels of several shapes, checks the answers and the times, and prints the times.

import preferences { Finding, Pool, Ranking, Statement, Vote }
import random
import ./timing { check, numbers }

// Each judge scores `size` of the items at random, and fewer `levels` make more ties. Weights of up
// to a billion give nearly every finding a margin of its own.
fn drawn_votes(
  count: Size,
  size: Size,
  item_count: Size,
  levels: Size,
  most_weight: Size,
) -> List<Vote<Int>> {
  var rng = random.new(1), items = numbers(0, item_count)
  List.filled_by(count, _ => {
    rng.shuffle(edit items)
    ranking = Ranking.by_score(items[..size], _ => rng.below(levels))
    Vote { ranking, weight: 1 + rng.below(most_weight) }
  })
}

fn is_turned_round(step: Finding<Int>, tie: Finding<Int>) -> Bool {
  tie.statement is :tied(a, b) and step == Finding { statement: :tied(b, a), margin: tie.margin }
}

// Pools the votes, lists the overruled findings, and explains the first and the last of those.
fn check_pool(step: Str, votes: [Vote<Int>]) {
  check("pool: {step}", () => {
    pool = Pool.of_weighted(votes)
    overruled = pool.overruled()
    votes.all(vote => vote.ranking.items().all(item => pool.ranking.has(item)))
      and (overruled.first_items(1) + overruled.last_items(1)).all(weakest => {
        pool.circle_for(weakest.statement) is some(circle)
          and circle.steps.any(each => each == weakest or is_turned_round(each, weakest))
          and circle.steps.all(each => each.margin >= weakest.margin)
      })
  })
}

fn check_pools(count: Size, size: Size, item_count: Size) {
  for levels in [1, 3, 1_000_000] {
    for most_weight in [1, 1_000_000_000] {
      check_pool(
        "{count} of {size} in {item_count}, {levels} levels, weights to {most_weight}",
        drawn_votes(count, size, item_count, levels, most_weight),
      )
    }
  }
}

// Each judge sees one pair, so every finding can have a margin of its own, whatever its kind.
fn check_pool_of_duels(size: Size) {
  var rng = random.new(1), votes = List<Vote<Int>>()
  for a in 0..size {
    for b in 0..a {
      said: Statement<Int> = match rng.below(3) {
        0 => :better(a, b)
        1 => :better(b, a)
        else => :tied(a, b)
      }

      votes.push(Vote { ranking: Ranking.of([said]), weight: 1 + rng.below(1_000_000_000) })
    }
  }

  check_pool("a duel for each pair of {size}", votes)
}

const entrant_count = 40_000

// Each entrant of a contest ranks about ten of the entries. `score` is given an entry, and a large
// number that's as good as random.
fn contest(score: fn(Int, Int) -> Int) -> List<Ranking<Int>> {
  var drawn = 1
  List.filled_by(entrant_count, _ => {
    var scores = Map<Int, Int>()
    for _ in 0..10 {
      drawn = drawn * 48_271 % 2_147_483_647
      entry = drawn % entrant_count
      if not scores.has(entry) { scores[entry] = score(entry, drawn / entrant_count) }
    }

    Ranking.by_score(scores.keys(), entry => scores[entry])
  })
}

fn has_sizes(pool: Pool<Int>, items: Size, overruled: Size, best: Size) -> Bool {
  (pool.ranking.size(), pool.overruled().size, pool.ranking.best().size) == (items, overruled, best)
}

fn check_contests() {
  noisy = contest((entry, noise) => entry + noise % 400)
  check("contest: noisy judges", () => has_sizes(Pool.of(noisy), 39_998, 14, 495))

  exact = contest((entry, _) => entry)
  merged = Ranking.of(exact.flat_map(ranking => ranking.fewest_statements()))
  check("contest: nobody disagrees", () => {
    pool = Pool.of(exact)
    has_sizes(pool, 39_998, 0, 508) and pool.ranking == merged
  })

  dissent: Statement<Int> = :better(100, 39_900)
  votes =
    exact.map(ranking => Vote { ranking, weight: 2 }) + [Vote { ranking: Ranking.of([dissent]) }]
  check("contest: one dissenter is outvoted", () => {
    pool = Pool.of_weighted(votes)
    pool.overruled() == [Finding { statement: dissent, margin: 1 }] and pool.ranking == merged
  })
}

// A pool's time goes by its pairs, however far its judges agree, tie and differ in weight, and
// whether a circle through nearly every item is closed by the strongest finding or the weakest.
fn check_drawn_contests() {
  var rng = random.new(1)
  dissent = Ranking<Int>.of([:better(100, entrant_count - 100)])
  for (spread, levels) in [(1, entrant_count), (1, 1_000), (400, 1_000), (50_000, entrant_count)] {
    rankings = contest((entry, noise) => (entry + noise % spread) * levels / entrant_count)
    for most_weight in [1, 1_000_000_000] {
      votes = rankings.map(ranking => Vote { ranking, weight: 1 + rng.below(most_weight) })
      for weight in Set.of([1, most_weight]) {
        check_pool(
          "a contest, noise {spread}, {levels} levels, weights to {most_weight}, dissent {weight}",
          votes + [Vote { ranking: dissent, weight }],
        )
      }
    }
  }
}

fn main() {
  check_pools(10_000, 50, 50)
  check_pools(20, 500, 500)
  check_pools(20, 500, 1_000)
  check_pools(2_500, 5, 5_000)
  check_pool_of_duels(500)
  check_drawn_contests()
  check_contests()
}
