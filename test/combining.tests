// Agreements, products, stacks and filters.

import preferences { Overlap, Ranking }
import ./helpers { refusal_text }
import ./models/model { Item, Model, Person, all_items, all_pairs, expect_same }

test "an agreement keeps what both imply, though neither stated it" {
  ann = Ranking<Text>.of([:better("a", "b"), :better("b", "z"), :tied("z", "y")])
  bob = Ranking<Text>.of([:better("a", "c"), :better("c", "y"), :tied("z", "y")])
  agreed = ann.agreement(bob)
  expect agreed.items() == ["a", "z", "y"]
  expect agreed.prefers("a", "z") and agreed.ties("y", "z")
}

test "a disagreement leaves a gap, and not a tie" {
  ann = Ranking<Int>.of([:better(1, 2)])
  bob = Ranking<Int>.of([each(:better(2, 1), :tied(1, 2))])
  expect ann.agreement(bob).compare(1, 2) == :incomparable
}

test "an agreement has just the verdicts that both models give" (ann: Person, bob: Person) {
  agreed = ann.ranking().agreement(bob.ranking())
  (first, second) = (ann.model(), bob.model())
  for item in all_items() {
    expect agreed.has(item) == (first.has(item) and second.has(item))
  }

  for (a, b) in all_pairs() {
    verdict = agreed.compare(a, b) else continue
    is_shared = first.compare(a, b) == second.compare(a, b)
    expect some(verdict) == if is_shared { first.compare(a, b) } else { :incomparable }
  }
}

test "a product ranks pairs, and has no view on a trade-off" {
  cabins = Ranking<Text>.of([:better("window", "aisle"), :tied("aisle", "middle")])
  stops = Ranking<Int>.of([:better(0, 1)])
  trips = cabins.product(stops)
  expect trips.size() == 6
  expect trips.prefers(("window", 0), ("aisle", 0)) and trips.prefers(("middle", 0), ("aisle", 1))
  expect trips.ties(("aisle", 1), ("middle", 1))
  expect trips.compare(("window", 1), ("aisle", 0)) == :incomparable
}

test "a merge can settle a product's trade-off, but can't undo its preferences" {
  product = Ranking<Text>.of([:better("a", "b")]).product(Ranking<Int>.of([:better(1, 2)]))
  expect product.tiers() == [[("a", 1)], [("a", 2), ("b", 1)], [("b", 2)]]

  settled = product.merge(Ranking<(Text, Int)>.of([:better(("b", 1), ("a", 2))]))
  expect settled.tiers() == [[("a", 1)], [("b", 1)], [("a", 2)], [("b", 2)]]
  expect settled.distance(product) == 1

  expect refusal_text(() => product.merge(Ranking<(Text, Int)>.of([:tied(("b", 1), ("a", 1))])))
    == "the rankings contradict each other: "
      + `("a", 1) > ("b", 1) (first), ("b", 1) ~ ("a", 1) (second)`
}

test "a product has a fact where both models have one" (ann: Person, bob: Person) {
  product = ann.ranking().product(bob.ranking())
  (first, second) = (ann.model(), bob.model())
  for a in all_pairs() {
    for b in all_pairs() {
      expect product.is_at_least(a, b)
        == (first.facts.has((a.0, b.0)) and second.facts.has((a.1, b.1)))
    }
  }
}

test "a stack puts all of one ranking above all of another, and keeps their gaps" {
  fruit = Ranking<Text>.of([:better("fig", "plum")], items: ["pear"])
  nuts = Ranking<Text>.of([:tied("pecan", "cashew")])
  snacks = fruit.stack_above(nuts)
  expect snacks.items() == ["pear", "fig", "plum", "pecan", "cashew"]
  expect snacks.prefers(each("pear", "fig", "plum"), each("pecan", "cashew"))
  expect snacks.compare("pear", "plum") == :incomparable and snacks.ties("pecan", "cashew")
}

test "a stack is refused with the items that both rankings have" {
  upper = Ranking<Int>.of([:better(1, 2), :better(2, 3)])
  lower = Ranking<Int>.of([:better(3, 4), :tied(4, 1)])
  expect upper.stack_above(lower) fails Overlap { items: [1, 3] }
  expect refusal_text(() => upper.stack_above(lower))
    == "these items can't be stacked above themselves: 1, 3"
}

test "a stack does what the model does" (ann: Person, bob: Person, split: Item) {
  upper = ann.about(item => item < split)
  lower = bob.about(item => item >= split)
  (first, second) = (upper.model(), lower.model())
  var facts = first.facts.union(second.facts)
  facts.extend(all_pairs().filter(((a, b)) => first.has(a) and second.has(b)))
  expect_same(upper.ranking().stack_above(lower.ranking()), Model { facts })
}

test "a filter keeps what was implied through the items that it drops" {
  left =
    Ranking<Int>.of([:better(0, 1), :better(1, 2), :better(2, 3)]).filter(item => item % 2 == 1)
  expect left.best() == [1] and left.fewest_statements() == [:better(1, 3)]
}

test "a filter that keeps nothing gives the empty ranking" {
  ranking = Ranking<Text>.of([:better("a", "b")])
  empty = ranking.filter(_ => false)
  expect empty == Ranking<Text>.of([]) and empty.distance(ranking) == 3
  expect ranking.product(empty).items().is_empty()
  expect empty.stack_above(ranking) == ranking and ranking.stack_above(empty) == ranking
}

test "a filter keeps the model's facts about the items that pass" (
  person: Person,
  kept: List<Item>,
) {
  facts = person.model().facts.filter(((a, b)) => kept.has(a) and kept.has(b))
  expect_same(person.ranking().filter(item => kept.has(item)), Model { facts })
}
