// Runs each operation on large rankings of several shapes, checks the answers and the times, and
// prints the times.

import preferences { Ranking, Statement }
import random
import ./timed/items { numbers }
import ./timed/timer { check }

const distinct_count = 10_000
const tied_count = 500_000
const layer_size = 1_000
const shape_size = 100_000

fn check_chain(size: Size) {
  links: List<Statement<Int>> = numbers(1, size - 1).map(item => :better(item, item - 1))
  chain = Ranking.of(links)
  reverse_chain = Ranking.by_score(chain.items(), item => -item)
  check("chain: of", () => Ranking.of(links).prefers(size - 1, 0))
  check("chain: best", () => chain.best() == [size - 1])
  check("chain: tiers", () => chain.tiers().size == size)
  check("chain: fewest_statements", () => Set.of(chain.fewest_statements()) == Set.of(links))
  check("chain: distance", () => chain.distance(reverse_chain) == size * (size - 1))
  check("chain: agreement", () => chain.agreement(reverse_chain).best().size == size)
  check("chain: break_ties", () => chain.break_ties(reverse_chain).prefers(1, 0))
  check("chain: filter", () => chain.filter(item => item % 2 == 0).prefers(2, 0))
  check("chain: merge", () => chain.merge(chain).prefers(size - 1, 0))
  check("chain: stack_above", () => {
    chain.stack_above(Ranking.of([], numbers(size, size))).prefers(0, size)
  })

  check("chain: a circle of every item", () => {
    closing = Ranking<Int>.of([:better(0, size - 1)])
    _ = chain.merge(closing) catch refusal { return refusal.circle.size == size }
    false
  })
}

fn check_grid(side: Size) {
  line = Ranking.by_score(numbers(0, side), item => item)
  check("grid: product", () => line.product(line).prefers((1, 1), (0, 1)))
  grid = line.product(line)
  check("grid: tiers", () => grid.tiers().size == 2 * side - 1)
  check("grid: fewest_statements", () => grid.fewest_statements().size == 2 * side * (side - 1))
}

fn check_ties(size: Size) {
  stars = Ranking.by_score(numbers(0, size), item => item % 5)
  price = Ranking.by_score(numbers(0, size), item => item % 101)
  check("ties: break_ties", () => stars.break_ties(price).tiers().size == 505)
  check("ties: best", () => stars.best().size == size / 5)
  check("ties: merge", () => stars.merge(stars) == stars)

  rows = Ranking.by_score(numbers(0, size), item => item * distinct_count / size)
  columns = Ranking.by_score(numbers(0, size), item => item % distinct_count)
  check("ties: ==", () => rows != columns and columns != rows)
}

// Every item is in one tied group, and the tie-breaker touches all of them, a few or none.
fn check_one_tie(size: Size, tiebreaker_size: Size) {
  tie = Ranking.by_score(numbers(0, size), _ => 0)
  items = numbers(0, tiebreaker_size)
  duels: List<Statement<Int>> =
    numbers(0, tiebreaker_size / 2).map(at => :better(2 * at, 2 * at + 1))
  tiebreakers: List<(Text, Ranking<Int>, Int)> = [
    ("a score", Ranking.by_score(tie.items(), item => item % tiebreaker_size), tiebreaker_size),
    ("many duels", Ranking.of(duels), tiebreaker_size + 1),
    ("one duel", Ranking.of(duels[..1], items), 3),
    ("no view", Ranking.of([], tie.items()), 1),
  ]

  for (name, tiebreaker, group_count) in tiebreakers {
    check(
      "one tie, {name}: break_ties",
      () => tie.break_ties(tiebreaker).tied_groups().size == group_count,
    )
  }
}

fn check_tolerances(size: Size) {
  items = numbers(0, size)
  check("close pairs: by_score_within", () => {
    pairs = Ranking.by_score_within(items, item => item / 2 * 100 + item % 2, 1)
    tiers = pairs.tiers()
    tiers.size == size / 2 and tiers.all(tier => tier is [a, b] and pairs.ties(a, b))
  })

  // The scores are one long run. Only those that are close to all the others can be tied.
  for tolerance in [0, 1, 100, size / 4, size * 3 / 4, size] {
    check("a run, within {tolerance}: by_score_within", () => {
      run = Ranking.by_score_within(items, item => item, tolerance)
      run.best() == items.last_items(tolerance + 1)
        and run.tiers().size == size.ceil_div(tolerance + 1)
        and run.tied_groups().size == min(size, max(1, 2 * (size - tolerance) - 1))
    })
  }
}

// Two layers with no view inside either are the shape that needs the most statements.
fn check_layers(size: Size) {
  layers = Ranking.of([], numbers(0, size)).stack_above(Ranking.of([], numbers(size, size)))
  check("layers: fewest_statements", () => layers.fewest_statements().size == size * size)
  check("layers: merge", () => layers.merge(Ranking<Int>.of([:better(0, 1)])).tiers().size == 3)
}

fn stacked_from_the_top(pieces: [Ranking<Int>]) -> Ranking<Int> {
  var stack = Ranking<Int>.of([])
  for piece in pieces { stack = stack.stack_above(piece) }

  stack
}

fn stacked_from_the_bottom(pieces: [Ranking<Int>]) -> Ranking<Int> {
  var stack = Ranking<Int>.of([])
  for piece in reverse pieces { stack = piece.stack_above(stack) }

  stack
}

fn check_stack_of_items(size: Size) {
  pieces = numbers(0, size).map(item => Ranking.of([], [item]))
  from_the_bottom = stacked_from_the_bottom(pieces)
  check("a stack of single items", () => {
    stack = stacked_from_the_top(pieces)
    stack.tiers().size == size and stack.best() == [0] and stack == from_the_bottom
  })
}

// Whatever the pieces are like, a stack costs about the same from either end. The first piece is
// large, and what each of its items beats is scattered.
fn check_drawn_stack(first_size: Size, piece_count: Size) {
  var rng = random.new(1), pieces = List<Ranking<Int>>(), used = 0
  for at in 0..piece_count {
    items = numbers(used, if at == 0 { first_size } else { 1 + rng.below(5) })
    levels = 1 + items.size
    one = Ranking.by_score(items, _ => rng.below(levels))
    pieces.push(one.agreement(Ranking.by_score(items, _ => rng.below(levels))))
    used += items.size
  }

  check("a stack of pieces with ties and gaps", () => {
    stacked_from_the_top(pieces) == stacked_from_the_bottom(pieces)
  })
}

// Rankings with many ties. Between them, their groups match, nest, cut across each other and have
// no item in common.
fn tied_shapes(size: Size) -> List<(Text, Ranking<Int>)> {
  items = numbers(0, size)
  side = size.isqrt()
  rows = Ranking.by_score(items, item => item / side)
  columns = Ranking.by_score(items, item => item % side)
  bands = Ranking.by_score(items, item => item * 17 / size)
  stripes = Ranking.by_score(items, item => item % 17)
  [
    ("rows", rows),
    ("columns", columns),
    ("some columns", columns.filter(item => item % 3 == 0)),
    ("with gaps", bands.agreement(stripes)),
    ("one tie", Ranking.by_score(items, _ => 0)),
    ("other items", Ranking.by_score(numbers(size, size), item => item % side)),
  ]
}

// However the ties of two rankings fall, a call is quick if its answer is small. That leaves out
// `agreement`, `break_ties` and `product`, whose results can have a group for each pair of groups.
fn check_pairs_of_shapes(size: Size) {
  shapes = tied_shapes(size)
  for (name, a) in shapes {
    for (other_name, b) in shapes {
      is_same = name == other_name
      check("{name}, {other_name}: distance", () => (a.distance(b) == 0) == is_same)
      check("{name}, {other_name}: ==", () => (a == b) == is_same)
      check("{name}, {other_name}: merge", () => {
        merged = a.merge(b) catch refusal {
          return refusal.circle.all(step => a.holds(step.statement) or b.holds(step.statement))
        }

        (a.fewest_statements() + b.fewest_statements()).all(said => merged.holds(said))
      })

      check("{name}, {other_name}: stack_above", () => {
        stack = a.stack_above(b) catch refusal {
          return refusal.items == a.items().filter(item => b.has(item))
        }

        stack.best() == a.best()
      })
    }
  }
}

fn main() {
  check_chain(distinct_count)
  check_grid(distinct_count.isqrt())
  check_ties(tied_count)
  check_one_tie(tied_count, distinct_count)
  check_tolerances(distinct_count)
  check_layers(layer_size)
  check_drawn_stack(4_000, 1_000)
  check_stack_of_items(5_000)
  check_pairs_of_shapes(shape_size)
}
