// Runs each operation on large rankings of several shapes, checks the answers, and prints the
// times.

import preferences { Ranking, Statement }

const distinct_count = 10_000
const tied_count = 500_000
const layer_size = 1_000

data WrongAnswer { step: Text }

fn check(
  step: Str,
  is_right: fn() -> Bool fails preferences.Contradiction<Int> | preferences.Conflict<Int> | preferences.Overlap<Int>,
) {
  start = Clock.monotonic()
  if not is_right() { fail WrongAnswer { step } }
  Console.print("{step.pad_end(44)} {(Clock.monotonic() - start).ms()} ms")
}

fn numbers(from: Size, count: Size) -> List<Int> { List.filled_by(count, at => from + at) }

fn check_chain(size: Size) {
  links: List<Statement<Int>> = numbers(1, size - 1).map(item => :better(item, item - 1))
  chain = Ranking.of(links)
  reverse_chain = Ranking.by_score(chain.items(), item => -item)
  check("chain: of", () => Ranking.of(links).prefers(size - 1, 0))
  check("chain: best", () => chain.best() == [size - 1])
  check("chain: tiers", () => chain.tiers().size == size)
  check("chain: fewest_statements", () => Set.of(chain.fewest_statements()) == Set.of(links))
  check("chain: distance", () => chain.distance(reverse_chain) == size * (size - 1))
  check("chain: agreement", () => chain.agreement(reverse_chain).best().size == size)
  check("chain: break_ties", () => chain.break_ties(reverse_chain).prefers(1, 0))
  check("chain: filter", () => chain.filter(item => item % 2 == 0).prefers(2, 0))
  check("chain: merge", () => chain.merge(chain).prefers(size - 1, 0))
  check("chain: stack_above", () => {
    chain.stack_above(Ranking.of([], numbers(size, size))).prefers(0, size)
  })

  check("chain: a circle of every item", () => {
    closing = Ranking<Int>.of([:better(0, size - 1)])
    _ = chain.merge(closing) catch refusal { return refusal.circle.size == size }
    false
  })
}

fn check_grid(side: Size) {
  line = Ranking.by_score(numbers(0, side), item => item)
  check("grid: product", () => line.product(line).prefers((1, 1), (0, 1)))
  grid = line.product(line)
  check("grid: tiers", () => grid.tiers().size == 2 * side - 1)
  check("grid: fewest_statements", () => grid.fewest_statements().size == 2 * side * (side - 1))
}

fn check_ties(size: Size) {
  stars = Ranking.by_score(numbers(0, size), item => item % 5)
  price = Ranking.by_score(numbers(0, size), item => item % 101)
  check("ties: break_ties", () => stars.break_ties(price).tiers().size == 505)
  check("ties: best", () => stars.best().size == size / 5)
  check("ties: merge", () => stars.merge(stars) == stars)
}

// Two layers with no view inside either are the shape that needs the most statements.
fn check_layers(size: Size) {
  layers = Ranking.of([], numbers(0, size)).stack_above(Ranking.of([], numbers(size, size)))
  check("layers: fewest_statements", () => layers.fewest_statements().size == size * size)
  check("layers: merge", () => layers.merge(Ranking<Int>.of([:better(0, 1)])).tiers().size == 3)
}

fn main() {
  check_chain(distinct_count)
  check_grid(distinct_count.isqrt())
  check_ties(tied_count)
  check_layers(layer_size)
}
