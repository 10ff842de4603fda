import preferences { InvalidTolerance, Ranking }
import random
import ./helpers { refusal_text, scored }
import ./models/model { Item, all_items, all_pairs, expect_same, model_within }

test "close scores tie, so that a tie-breaker gets its say" {
  battery = scored([("a", 601), ("b", 600), ("c", 540)], within: 5)
  expect battery.ties("a", "b") and battery.prefers("a", "c") and battery.prefers("b", "c")
  expect battery.best() == ["a", "b"]

  price = Ranking<Text>.of([:better("c", "b"), :better("b", "a")])
  expect battery.break_ties(price) == Ranking<Text>.of([:better("b", "a"), :better("a", "c")])
}

test "a lead of just the tolerance is a tie" {
  expect scored([("a", 10), ("b", 7)], within: 3).ties("a", "b")
  expect scored([("a", 10), ("b", 7)], within: 2).prefers("a", "b")
}

test "the tolerance 0 gives the ranking by score" {
  by_score = Ranking<Text>.by_score(["a", "b", "c"], name => if name == "c" { 1 } else { 2 })
  expect scored([("a", 2), ("b", 2), ("c", 1)], within: 0) == by_score
}

test "no items give an empty ranking" { expect scored([], within: 5).items().is_empty() }

test "a negative tolerance is refused, even with no items" {
  expect scored([("a", 2), ("b", 2), ("c", 1)], within: -1) fails InvalidTolerance { tolerance: -1 }
  expect scored([], within: -1) fails InvalidTolerance { tolerance: -1 }
}

test "a refusal reads as a sentence, and comes before any item is scored" {
  var calls = List<Int>()
  refusal = refusal_text(
    () => Ranking<Int>.by_score_within([1, 2], item => {
      calls.push(item)
      item
    }, -7)
  )

  expect refusal == "the tolerance is -7, but it has to be 0 or more"
  expect calls.is_empty()
}

test "each distinct item is scored once, and listed where it was first met" {
  scores = Map<Text, Int>.of_pairs([("a", 3), ("b", -1), ("c", -18), ("d", -20)])
  var calls = List<Text>()
  ranking = Ranking<Text>.by_score_within(["d", "a", "c", "b", "a"], name => {
    calls.push(name)
    scores[name]
  }, 4)

  expect calls == ["d", "a", "c", "b"] and ranking.items() == calls
  expect ranking.tiers() == [["a", "b"], ["d", "c"]]
  expect ranking.ties("a", "b") and ranking.ties("d", "c")
}

test "scores can be any distance apart" {
  (top, bottom) = (Int.max_value(), Int.min_value())
  expect scored([("a", top), ("b", bottom)], within: each(1, top)).prefers("a", "b")
  expect scored([("a", top), ("b", 0)], within: top).ties("a", "b")
  expect scored([("a", -1), ("b", bottom)], within: top).ties("a", "b")
  expect scored([("a", 0), ("b", bottom)], within: top).prefers("a", "b")
}

test "a score that's close to two that are far apart is tied with neither" {
  ranking = scored([("a", 10), ("b", 7), ("c", 4)], within: 3)
  expect ranking.prefers("a", "c")
  expect ranking.compare("a", "b") == :incomparable and ranking.compare("b", "c") == :incomparable
  expect ranking.tiers() == [["a", "b"], ["c"]]

  // A tie-breaker never fills a gap.
  expect ranking.break_ties(Ranking<Text>.of([:better("b", "a")])) == ranking
}

test "a merge can tie one of two gaps between close scores, but not both" {
  ranking = scored([("a", 10), ("b", 7), ("c", 4)], within: 3)
  expect ranking.merge(Ranking<Text>.of([:tied("a", "b")]))
    == Ranking<Text>.of([:tied("a", "b"), :better("b", "c")])
  expect refusal_text(() => ranking.merge(Ranking<Text>.of([:tied("a", "b"), :tied("b", "c")])))
    == "the rankings contradict each other: a > c (first), c ~ b (second), b ~ a (second)"
}

test "a run of close scores keeps the ties that it can, and doesn't disturb others" {
  ranking =
    scored([("a", 11), ("b", 10), ("c", 8), ("d", 8), ("e", 5), ("f", 1), ("g", 0)], within: 3)
  expect ranking.tied_groups() == [["a", "b"], ["c", "d"], ["e"], ["f", "g"]]
  expect ranking.prefers("b", "e") and ranking.prefers("e", "f")
}

// These are near enough to each other to make runs of close scores.
type Score = Int where -8 <= it <= 8

test "a ranking of near scores is the model's, in any order" (
  items: List<Item>,
  scores: [Score; 7],
  tolerance: Item,
  seed: Int,
) {
  ranking = Ranking.by_score_within(items, item => scores[item], tolerance)
  expect_same(ranking, model_within(items, scores.map(score => Int(score)), tolerance))
  expect ranking.items() == Set.of(items).keys()

  var rng = random.new(seed), shuffled = copy items
  rng.shuffle(edit shuffled)
  expect Ranking.by_score_within(shuffled, item => scores[item], tolerance) == ranking
}

test "any scores and tolerance give the model's ranking, or a refusal" (
  scores: [Int; 7],
  tolerance: Int,
) {
  ranking = Ranking.by_score_within(all_items(), item => scores[item], tolerance) catch refusal {
    expect tolerance < 0 and refusal.tolerance == tolerance
    return
  }

  expect tolerance >= 0
  expect_same(ranking, model_within(all_items(), scores, tolerance))
}

test "the tolerance 0 changes nothing" (items: List<Item>, scores: [Score; 7]) {
  expect Ranking.by_score_within(items, item => scores[item], 0)
    == Ranking.by_score(items, item => scores[item])
}

test "scores in clusters that are far apart tie every close pair" (
  clusters: [Item; 7],
  noise: [Item; 7],
) {
  ranking = Ranking.by_score_within(all_items(), item => 13 * clusters[item] + noise[item], 6)
  for (a, b) in all_pairs() { expect ranking.ties(a, b) == (clusters[a] == clusters[b]) }
}
