import preferences { Contradiction, Ranking, Statement }
import ./helpers { refusal_text }
import ./models/model { Item, Model, Person, expect_circle, expect_same, is_consistent, was_said }

test "a ranking holds what its statements imply" {
  drinks =
    Ranking<Text>.of([:better("tea", "juice"), :tied("juice", "milk"), :better("milk", "cola")])
  expect drinks.prefers("tea", "cola") and drinks.prefers("tea", "milk")
  expect drinks.compare("cola", "juice") == :worse
  expect drinks.items() == ["tea", "juice", "milk", "cola"]
}

test "a tie, a gap and an unknown item are three different answers" {
  drinks = Ranking<Text>.of([:tied("tea", "coffee")], items: ["water"])
  expect drinks.compare("coffee", "tea") == :tied and drinks.ties("coffee", "tea")
  expect drinks.compare("tea", "water") == :incomparable and not drinks.ties("tea", "water")
  expect drinks.compare("tea", "wine") is none and not drinks.ties("wine", "wine")
  expect drinks.size() == 3 and drinks.has("water") and not drinks.has("wine")
}

data Flight { airline: Text, number: Int }

test "items can be records" {
  early = Flight { airline: "AB", number: 1 }
  late = Flight { airline: "AB", number: 2 }
  expect Ranking<Flight>.of([:better(late, early)]).prefers(late, early)
}

test "a circle has just the statements that are responsible" {
  expect Ranking<Int>.of([
    :better(9, 1),
    :better(1, 2),
    :tied(3, 2),
    :better(3, 8),
    :better(3, 1),
  ]) fails Contradiction { circle: [:better(1, 2), :tied(2, 3), :better(3, 1)] }
}

test "an item can be tied with itself, but can't beat itself" {
  expect Ranking<Int>.of([:tied(1, 1)]).items() == [1]
  expect Ranking<Int>.of([:better(1, 1)]) fails Contradiction { circle: [:better(1, 1)] }
}

test "a contradiction reads as a sentence" {
  expect refusal_text(() => Ranking<Text>.of([:better("a", "b"), :tied("a", "b")]))
    == "these statements go round in a circle: a > b, b ~ a"
}

test "a ranking holds what the model does, and no more" (person: Person) {
  expect_same(person.ranking(), person.model())
}

test "only contradictions are refused, with a circle of what was said" (
  said: List<Statement<Item>>,
) {
  _ = Ranking.of(said) catch refusal {
    expect_circle(refusal.circle)
    expect refusal.circle.all(each => was_said(each, said))
    return
  }

  expect is_consistent(said)
}

test "scores rank every pair, and equal ones tie" {
  words = Ranking<Text>.by_score(["fig", "melon", "yam", "pear", "fig"], word => word.size)
  expect words.tiers() == [["melon"], ["pear"], ["fig", "yam"]] and words.ties("fig", "yam")
}

test "a tuple score goes by its first part, and breaks ties by the next" {
  results = Map<Text, (Int, Int)>.of_pairs([
    ("ann", (3, 1)),
    ("bob", (3, 2)),
    ("cat", (3, 2)),
    ("dan", (4, -5)),
  ])
  league = Ranking<Text>.by_score(results.keys(), team => results[team])
  expect league.tiers() == [["dan"], ["bob", "cat"], ["ann"]] and league.ties("bob", "cat")

  by_points = Ranking<Text>.by_score(results.keys(), team => results[team].0)
  by_goals = Ranking<Text>.by_score(results.keys(), team => results[team].1)
  expect league == by_points.break_ties(by_goals)
}

test "text scores are compared as text, and not as numbers" {
  marks = Map<Text, Text>.of_pairs([("a", "10"), ("b", "9"), ("c", ""), ("d", "9")])
  ranking = Ranking<Text>.by_score(marks.keys(), name => copy marks[name])
  expect ranking.tiers() == [["b", "d"], ["a"], ["c"]] and ranking.ties("b", "d")
}

test "each distinct item is scored once" {
  var scored = List<Int>()
  _ = Ranking<Int>.by_score([3, 1, 3, 2, 1], item => {
    scored.push(item)
    item
  })

  expect scored == [3, 1, 2]
}

test "a ranking by score follows the scores" (items: List<Item>, scores: [i8; 7]) {
  facts = items.flat_map(a => items.filter(b => scores[a] >= scores[b]).map(b => (a, b)))
  expect_same(Ranking.by_score(items, item => scores[item]), Model { facts: Set.of(facts) })
}
