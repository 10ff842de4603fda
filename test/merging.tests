import preferences { Citation, Conflict, Ranking }
import ./helpers { refusal_text }
import ./models/history { History, Made, stated_by }
import ./models/model { all_items, expect_circle, expect_same, is_consistent, model_of, was_said }

test "a merge holds what neither ranking implies alone" {
  ann = Ranking<Text>.of([:better("a", "b"), :tied("c", "d")], items: ["z"])
  bob = Ranking<Text>.of([:tied("b", "c"), :better("d", "e")])
  merged = ann.merge(bob)
  expect merged.prefers("a", "e") and merged.ties("b", "d")
  expect merged.compare("z", "e") == :incomparable
}

test "a tie contradicts a strict preference" {
  ann = Ranking<Int>.of([:better(1, 2)])
  bob = Ranking<Int>.of([:tied(1, 2)])
  expect ann.merge(bob) fails Conflict {
    circle: [
      Citation { statement: :better(1, 2), source: :first },
      Citation { statement: :tied(2, 1), source: :second },
    ],
  }
}

test "a refusal quotes what was said, even after an earlier merge" {
  ann = Ranking<Text>.of([:tied("a", "b"), :better("b", "c")])
  bob = Ranking<Text>.of([:better("c", "d"), :better("x", "y")])
  cat = Ranking<Text>.of([:better("d", "a"), :tied("b", "a")])
  expect refusal_text(() => ann.merge(bob).merge(cat))
    == "the rankings contradict each other: b > c (first), c > d (first), d > a (second), a ~ b (both)"
}

test "a ranking that nobody stated is quoted by its fewest statements" {
  stack = Ranking<Text>.of([:better("a", "b")]).stack_above(Ranking<Text>.of([], items: ["c"]))
  expect refusal_text(() => stack.merge(Ranking<Text>.of([:better("c", "a")])))
    == "the rankings contradict each other: a > b (first), b > c (first), c > a (second)"
}

test "a second ranking that nobody stated is quoted by its fewest statements too" {
  sizes = Ranking<Text>.by_score(["fig", "yam", "pear"], word => word.size)
  expect refusal_text(() => Ranking<Text>.of([:better("yam", "pear")]).merge(sizes))
    == "the rankings contradict each other: yam > pear (first), pear > fig (second), fig ~ yam (second)"
}

test "merging a ranking with itself again and again doesn't make it grow" {
  var ranking = Ranking<Int>.of([:better(1, 2), :tied(2, 3)])
  for _ in 0..100 { ranking = ranking.merge(ranking) }
  expect ranking.tiers() == [[1], [2, 3]]
}

fn expect_merge_as_modeled(first: Made, second: Made) {
  (said, modeled) = (first.quoted + second.quoted, first.model.merge(second.model))
  merged = first.ranking.merge(second.ranking) catch refusal {
    expect modeled is none and not is_consistent(said)
    expect_circle(refusal.circle.map(step => step.statement))
    for step in refusal.circle {
      expect was_said(step.statement, first.quoted) == (step.source != :second)
      expect was_said(step.statement, second.quoted) == (step.source != :first)
    }

    return
  }

  items = all_items().filter(item => first.model.has(item) or second.model.has(item))
  both = model_of(said, items)
  expect modeled == both and is_consistent(said)
  expect_same(merged, both)
}

test "a merge does what the model does or cites a circle, however its two rankings were made" (
  ann: History,
  bob: History,
) {
  expect_merge_as_modeled(ann.made(), bob.made())

  // Few histories have no steps, so the rankings that they start from are merged too.
  (first, second) = (stated_by(ann.start), stated_by(bob.start))
  expect_merge_as_modeled(first, second)

  // Agreeing with itself changes nothing but the statements that a ranking is quoted by.
  derived = first.ranking.agreement(first.ranking)
  expect_merge_as_modeled(
    Made { ..first, ranking: derived, quoted: derived.fewest_statements() },
    second,
  )
}
