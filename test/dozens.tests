// Rankings, stacks and pools of 90 items, for what the models' seven items are too few to show:
// long chains, many circles at once, more groups than one word of a BitSet holds, and votes that
// have a view on few of their pairs.

import preferences { Pool, Ranking, Statement, Tally, Vote }
import random

const item_count = 90

fn all_items() -> List<Int> { List.filled_by(item_count, item => item) }

// Statements that follow hidden scores, and up to three that needn't.
fn draw_statements(edit rng: random.Rng) -> List<Statement<Int>> {
  level_count = 1 + rng.below(item_count)
  scores = List.filled_by(item_count, _ => rng.below(level_count))
  var said = List<Statement<Int>>()
  for _ in 0..rng.below(4 * item_count) {
    (a, b) = (rng.below(item_count), rng.below(item_count))
    if scores[a] == scores[b] {
      said.push(:tied(a, b))
    } else {
      said.push(if scores[a] > scores[b] { :better(a, b) } else { :better(b, a) })
    }
  }

  for _ in 0..rng.below(4) {
    (a, b) = (rng.below(item_count), rng.below(item_count))
    said.push(if rng.below(2) == 0 { :tied(a, b) } else { :better(a, b) })
  }

  rng.shuffle(edit said)
  said
}

// facts[a][b] is whether a chain of the statements leads from a to b.
fn facts_of(statements: [Statement<Int>]) -> List<List<Bool>> {
  var facts = List.filled_by(item_count, a => List.filled_by(item_count, b => a == b))
  for said in statements {
    facts[said.left()][said.right()] = true
    if said is :tied(a, b) { facts[b][a] = true }
  }

  for via in 0..item_count {
    for a in 0..item_count {
      if not facts[a][via] { continue }
      for b in 0..item_count {
        if facts[via][b] { facts[a][b] = true }
      }
    }
  }

  facts
}

fn facts_in(ranking: Ranking<Int>) -> List<List<Bool>> {
  all_items().map(a => all_items().map(b => ranking.is_at_least(a, b)))
}

test "many statements give just what follows, or a circle that passes no item twice" (seed: Int) {
  var rng = random.new(seed)
  said = draw_statements(edit rng)
  facts = facts_of(said)
  is_consistent = not said.any(each => each is :better(a, b) and facts[b][a])
  ranking = Ranking.of(said, all_items()) catch refusal {
    expect not is_consistent
    expect Set.of(refusal.circle.map(step => step.left())).size == refusal.circle.size
    return
  }

  expect is_consistent
  expect facts_in(ranking) == facts
  expect facts_of(ranking.fewest_statements()) == facts
  expect ranking.fewest_statements().size <= said.size
}

test "the distance and == of two such rankings go by their facts" (seed: Int) {
  var rng = random.new(seed)
  first = Ranking.of(draw_statements(edit rng)) catch _ { return }
  second = Ranking.of(draw_statements(edit rng)) catch _ { return }
  (ours, theirs) = (facts_in(first), facts_in(second))
  expect first.distance(second)
    == all_items().sum(a => all_items().count(b => ours[a][b] != theirs[a][b]))
  expect (first == second) == (ours == theirs)
  expect first == Ranking.of(first.fewest_statements().reversed(), first.items().reversed())
}

test "a few large groups of ties are broken as the facts say" (seed: Int) {
  var rng = random.new(seed)
  said = draw_statements(edit rng)
  tiebreaker = Ranking.of(said[..rng.below(said.size + 1)], all_items()) catch _ { return }
  split = rng.below(item_count)
  first = Ranking.by_score(all_items(), item => Int(item < split))
  (ours, theirs) = (facts_in(first), facts_in(tiebreaker))
  is_untouched = all_items().map(a => {
    all_items().all(b => not (ours[a][b] and ours[b][a]) or theirs[a][b] == theirs[b][a])
  })

  expected = all_items().map(a => all_items().map(b => {
    ours[a][b] and (not ours[b][a] or theirs[a][b] or (is_untouched[a] and is_untouched[b]))
  }))

  expect facts_in(first.break_ties(tiebreaker)) == expected
}

test "a stack keeps the facts of both rankings, wherever in a word the lower one ends" (seed: Int) {
  var rng = random.new(seed)
  upper = Ranking.of(draw_statements(edit rng), all_items()) catch _ { return }
  below = List.filled_by(each(0, 1, 63, 64, 65, 128, rng.below(200)), at => item_count + at)
  stack = upper.stack_above(Ranking.of([], below))
  expect facts_in(stack) == facts_in(upper)
  for low in below {
    expect all_items().all(high => stack.prefers(high, low))
    expect not below.any(other => stack.prefers(other, low))
  }
}

test "a pool tallies just the verdicts of rankings with few views or many" (seed: Int) {
  var rng = random.new(seed), votes = List<Vote<Int>>()
  for weight in [1, 10, 100] {
    said = draw_statements(edit rng)
    ranking = Ranking.of(said[..rng.below(said.size + 1)], all_items()) catch _ { continue }
    votes.push(Vote { ranking, weight })
  }

  pool = Pool.of_weighted(votes)
  for a in pool.ranking.items() {
    for b in 0..a {
      expect pool.tally(a, b) == Tally {
        better: support(votes, :better(a, b)),
        worse: support(votes, :better(b, a)),
        tied: support(votes, :tied(a, b)),
      }
    }
  }
}

fn support(votes: [Vote<Int>], said: Statement<Int>) -> Int {
  votes.sum(vote => if vote.ranking.holds(said) { vote.weight } else { 0 })
}

test "a pool sets aside just the weakest steps of circles" (seed: Int) {
  var rng = random.new(seed)

  // Each pair is judged at most once, so each statement is a finding, and its weight is its margin.
  var judged = Set<(Int, Int)>(), findings = List<(Statement<Int>, Int)>()
  for said in draw_statements(edit rng) + draw_statements(edit rng).first_items(rng.below(30)) {
    (a, b) = (said.left(), said.right())
    if a != b and judged.add((min(a, b), max(a, b))) { findings.push((said, 1 + rng.below(3))) }
  }

  var standing = findings.filter(((said, _)) => said is :tied(_, _)), kept = List<Statement<Int>>()
  for margin in reverse 1..4 {
    facts = facts_of(steps_from(findings, margin, margin + 1))
    for (said, weight) in findings {
      if weight == margin and said is :better(a, b) and not facts[b][a] {
        standing.push((said, weight))
        kept.push(said)
      }
    }

    usable = steps_from(standing, margin, margin)
    onward = facts_of(usable)
    for (said, weight) in findings {
      if weight == margin and said is :tied(a, b) {
        is_on_circle =
          usable.any(step => step is :better(high, low) and onward[b][high] and onward[low][a])
        if not is_on_circle { kept.push(said) }
      }
    }
  }

  votes = findings.map(((said, weight)) => Vote { ranking: Ranking.of([said]), weight })
  pool = Pool.of_weighted(votes + [Vote { ranking: Ranking.of([], all_items()) }])
  expect facts_in(pool.ranking) == facts_of(kept)
}

// The preferences and the ties that have at least these margins.
fn steps_from(
  findings: [(Statement<Int>, Int)],
  preferred_by: Int,
  tied_by: Int,
) -> List<Statement<Int>> {
  findings
    .filter(((said, margin)) => margin >= if said is :tied(_, _) { tied_by } else { preferred_by })
    .map(((said, _)) => said)
}
