// Pools large panels of several shapes, checks the answers and the times, and prints the times.

import preferences { Pool, Ranking, Statement, Tally, Vote }
import random
import ./timed/items { numbers }
import ./timed/pool_check { check_pool }
import ./timed/timer { check }

// A circle should cost what its own search passes, and not what the whole pool holds.
const explained_count = 5_000

// Each judge scores `size` of the items at random, and fewer `levels` make more ties. Weights of up
// to a billion give nearly every finding a margin of its own.
fn drawn_votes(
  count: Size,
  size: Size,
  item_count: Size,
  levels: Size,
  most_weight: Size,
) -> List<Vote<Int>> {
  var rng = random.new(1), items = numbers(0, item_count)
  List.filled_by(count, _ => {
    rng.shuffle(edit items)
    ranking = Ranking.by_score(items[..size], _ => rng.below(levels))
    Vote { ranking, weight: 1 + rng.below(most_weight) }
  })
}

fn check_pools(count: Size, size: Size, item_count: Size) {
  for levels in [1, 3, 1_000_000] {
    for most_weight in [1, 1_000_000_000] {
      check_pool(
        "{count} of {size} in {item_count}, {levels} levels, weights to {most_weight}",
        drawn_votes(count, size, item_count, levels, most_weight),
        explained_count,
      )
    }
  }
}

// Each judge sees one pair, so every finding can have a margin of its own, whatever its kind.
fn check_pool_of_duels(size: Size) {
  var rng = random.new(1), votes = List<Vote<Int>>()
  for a in 0..size {
    for b in 0..a {
      said: Statement<Int> = match rng.below(3) {
        0 => :better(a, b)
        1 => :better(b, a)
        else => :tied(a, b)
      }

      votes.push(Vote { ranking: Ranking.of([said]), weight: 1 + rng.below(1_000_000_000) })
    }
  }

  check_pool("a duel for each pair of {size}", votes, explained_count)
}

const catalogue_size = 10_000

// Each voter states one preference, and lists the whole catalogue.
fn check_catalogue() {
  catalogue = numbers(0, catalogue_size)
  rankings = numbers(0, 1_000).map(item => Ranking.of([:better(item + 1, item)], catalogue))
  check("pool: one preference each, in a catalogue", () => {
    pool = Pool.of(rankings)
    pool.ranking.size() == catalogue_size
      and pool.overruled().is_empty()
      and pool.ranking.prefers(1_000, 0)
      and pool.tally(1_000, 0) == Tally { better: 0, worse: 0, tied: 0 }
      and pool.ranking.best().sorted() == catalogue[1_000..]
  })
}

// A pool pays for the pairs that a voter has a view on, even if every item is in one of them.
fn check_few_views() {
  others = numbers(1, catalogue_size - 1)
  twos = numbers(0, catalogue_size / 2).map(at => (2 * at, 2 * at + 1))
  shapes: List<(Text, List<Statement<Int>>)> = [
    ("a favorite", others.map(item => :better(0, item))),
    ("a least favorite", others.map(item => :better(item, 0))),
    ("tied in twos", twos.map(((a, b)) => :tied(a, b))),
    ("some duels", twos.filter(((a, _)) => a % 10 == 0).map(((a, b)) => :better(a, b))),
  ]

  for (name, said) in shapes {
    ranking = Ranking.of(said, numbers(0, catalogue_size))
    copies = List.filled(500, ranking)
    check("pool: {name}, in a catalogue", () => {
      pool = Pool.of(copies)
      pool.ranking == ranking and said.all(each => {
        pool.tally(each.left(), each.right())
          == if each is :tied(_, _) { Tally { tied: 500 } } else { Tally { better: 500 } }
      })
    })
  }
}

fn power_modulo(base: Int, exponent: Size, modulus: Int) -> Int {
  var power = 1
  for _ in 0..exponent { power = power * base % modulus }

  power
}

fn check_report() {
  rankings = numbers(0, 20).map(judge => {
    Ranking.by_score(numbers(0, 500), item => power_modulo(item + 1, 2 * judge + 3, 503))
  })

  check("pool: a circle for each overruled finding", () => {
    pool = Pool.of(rankings)
    circles = pool.overruled().filter_map(each => pool.circle_for(each.statement))
    (pool.ranking.best().size, pool.overruled().size, circles.size) == (8, 60_296, 60_296)
      and circles.sum(circle => circle.steps.size) == 231_423
  })
}

// One preference overrules every tie, and each search begins among all of those.
fn check_overruled_ties(size: Size) {
  tie = Ranking.by_score(numbers(0, size), _ => 0)
  dissent = Ranking<Int>.of([:better(size - 1, size - 2)])
  check_pool(
    "one tie of {size}, and a dissenter",
    [Vote { ranking: tie }, Vote { ranking: dissent }],
    2 * explained_count,
  )
}

fn main() {
  check_pools(10_000, 50, 50)
  check_pools(20, 500, 500)
  check_pools(20, 500, 1_000)
  check_pools(2_500, 5, 5_000)
  check_pool_of_duels(500)
  check_few_views()
  check_catalogue()
  check_report()
  check_overruled_ties(500)
}
