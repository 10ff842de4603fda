import preferences { Ranking, Statement }
import ./models/history { Step, stated_by }
import ./models/model {
  Item, Person, all_items, expect_circle, expect_same, is_consistent, model_of,
}

fn merged(first: Ranking<Item>?, second: Ranking<Item>?) -> Ranking<Item>? {
  (try first).merge(try second) catch _ { return none }
}

test "neither agreeing nor merging depends on who goes first" (
  ann: Person,
  bob: Person,
  cat: Person,
) {
  (a, b, c) = (ann.ranking(), bob.ranking(), cat.ranking())
  expect a.agreement(b) == b.agreement(a)
  expect a.agreement(b).agreement(c) == a.agreement(b.agreement(c))
  expect merged(a, b) == merged(b, a)
  expect merged(merged(a, b), c) == merged(a, merged(b, c))
}

test "an agreement adds nothing to a ranking, and a merge takes nothing away" (
  ann: Person,
  bob: Person,
) {
  (a, b) = (ann.ranking(), bob.ranking())
  expect a.merge(a.agreement(b)) == a
  if merged(a, b) is some(both) { expect both.agreement(a) == a }
}

// Scores from 0 to 6 can give every ranking of the seven items that has no gaps.
test "tie-breakers of the same items with no gaps can be grouped either way" (
  ann: Person,
  first_scores: [Item; 7],
  second_scores: [Item; 7],
) {
  a = ann.ranking_of_all()
  b = Ranking.by_score(all_items(), item => first_scores[item])
  c = Ranking.by_score(all_items(), item => second_scores[item])
  expect a.break_ties(b).break_ties(c) == a.break_ties(b.break_ties(c))
}

test "neither a ranking itself nor an empty one breaks any of its ties" (ann: Person) {
  a = ann.ranking_of_all()
  expect a.break_ties(a) == a and a.break_ties(Ranking<Item>.of([])) == a
}

test "any result is the model's, and can be rebuilt from its fewest statements" (
  start: Person,
  steps: [Step; 4],
) {
  var made = stated_by(start)
  for step in steps {
    made = made.after(step)
    ranking = made.ranking
    expect_same(ranking, made.model)
    expect_same(ranking, model_of(ranking.fewest_statements(), ranking.items()))
    expect ranking.tiers().all(tier => not tier.is_empty())
  }
}

test "every way to speak of the pairs of four items gives the model's answer" {
  set_time_limit(120s)
  pairs: List<(Item, Item)> = [(0, 1), (0, 2), (0, 3), (1, 2), (1, 3), (2, 3)]
  var distinct = Set<List<Bool>>()
  for code in 0..1 << (2 * pairs.size) {
    var said = List<Statement<Item>>()
    for at, (a, b) in pairs {
      match (code >> (2 * at)) & 3 {
        0 => said.push(:better(a, b))
        1 => said.push(:better(b, a))
        2 => said.push(:tied(a, b))
        else => {}
      }
    }

    ranking = Ranking<Item>.of(said, [0, 1, 2, 3]) catch refusal {
      expect not is_consistent(said)
      expect_circle(refusal.circle)
      continue
    }

    expect is_consistent(said)
    expect_same(ranking, model_of(said, [0, 1, 2, 3]))
    expect ranking.fewest_statements().size <= said.size
    distinct.add(pairs.flat_map(((a, b)) => [ranking.is_at_least(a, b), ranking.is_at_least(b, a)]))
  }

  // This is the known number of preorders on four items (OEIS A000798).
  expect distinct.size == 355
}
