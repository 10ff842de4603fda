import preferences { Ranking }
import ./models/history { History }
import ./models/model { Item, Person, all_pairs, model_of }

test "an item's tier is set by the longest chain above it" {
  ranking = Ranking<Text>.of(
    [:better("a", "d"), :better("a", "b"), :better("b", "d"), :tied("b", "c"), :better("e", "d")],
    items: ["f"],
  )

  expect ranking.best() == ["f", "a", "e"]
  expect ranking.tiers() == [["f", "a", "e"], ["b", "c"], ["d"]]
  expect ranking.tied_groups() == [["f"], ["a"], ["d"], ["b", "c"], ["e"]]
}

test "an empty ranking has no best items and no tiers" {
  empty = Ranking<Int>.of([])
  expect empty.best().is_empty() and empty.tiers().is_empty() and empty.tied_groups().is_empty()
}

test "each tier is the best of what's left" (person: Person) {
  (ranking, model) = (person.ranking(), person.model())
  var left = ranking.items(), tiers = List<List<Item>>()
  while not left.is_empty() {
    best = left.filter(item => not left.any(other => model.compare(other, item) == :better))
    left.retain(item => not best.has(item))
    tiers.push(best)
  }

  expect ranking.tiers() == tiers
  expect ranking.best() == tiers.first_items(1).flat_map(tier => tier)
}

test "items share a group exactly when they're tied" (person: Person) {
  (groups, model) = (person.ranking().tied_groups(), person.model())
  for (a, b) in all_pairs() {
    expect groups.count(group => group.has(a) and group.has(b)) == Int(model.compare(a, b) == :tied)
  }
}

test "the fewest statements leave out whatever is implied" {
  ranking = Ranking<Int>.of(
    [:better(1, 2), :better(1, 4), :tied(2, 3), :tied(3, 2), :better(3, 4), :better(1, 3)],
    items: [9],
  )

  expect ranking.fewest_statements() == [:tied(2, 3), :better(1, 2), :better(2, 4)]
  expect ranking.holds(:better(1, 4)) and not ranking.holds(:tied(1, 9))
}

test "the fewest statements imply the rest, and none can be spared" (person: Person) {
  (ranking, model) = (person.ranking(), person.model())
  fewest = ranking.fewest_statements()
  expect model_of(fewest, ranking.items()) == model
  expect fewest.size <= person.statements().size
  for at in 0..fewest.size {
    expect model_of(fewest[..at] + fewest[at + 1..], ranking.items()) != model
  }
}

fn first_met(items: [Item]) -> List<Item> {
  var met = List<Item>()
  for item in items { met.push_unique(item) }

  met
}

test "a ranking meets the listed items first, and then those in its statements" (person: Person) {
  mentioned = person.statements().flat_map(said => [said.left(), said.right()])
  expect person.ranking().items() == first_met(person.shown + mentioned)
  expect Ranking.by_score(mentioned, item => item).items() == first_met(mentioned)
}

test "combining rankings keeps their items in order, the first one's first" (
  ann: History,
  bob: History,
) {
  (a, b) = (ann.made().ranking, bob.made().ranking)
  rest = b.filter(item => not a.has(item))
  expect rest.items() == b.items().filter(item => not a.has(item))
  expect a.agreement(b).items() == a.items().filter(item => b.has(item))
  expect a.break_ties(b).items() == a.items()
  expect a.stack_above(rest).items() == a.items() + rest.items()
  expect a.product(b).items() == a.items().flat_map(x => b.items().map(y => (x, y)))

  merged = a.merge(b) catch _ { return }
  expect merged.items() == a.items() + rest.items()
}

test "the best items, each tier and each group are in the order of the items" (history: History) {
  ranking = history.made().ranking
  for listed in [ranking.best()] + ranking.tiers() + ranking.tied_groups() {
    expect listed == ranking.items().filter(item => listed.has(item))
  }
}
