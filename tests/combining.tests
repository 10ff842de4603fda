import preferences { Ranking }
import ./model { Person, all_items, all_pairs }

test "an agreement keeps what both imply, though neither stated it" {
  ann = Ranking<Text>.of([:better("a", "b"), :better("b", "z"), :tied("z", "y")])
  bob = Ranking<Text>.of([:better("a", "c"), :better("c", "y"), :tied("z", "y")])
  agreed = ann.agreement(bob)
  expect agreed.items() == ["a", "z", "y"]
  expect agreed.prefers("a", "z") and agreed.ties("y", "z")
}

test "a disagreement leaves a gap, and not a tie" {
  ann = Ranking<Int>.of([:better(1, 2)])
  bob = Ranking<Int>.of([each(:better(2, 1), :tied(1, 2))])
  expect ann.agreement(bob).compare(1, 2) == :incomparable
}

test "an agreement has just the verdicts that both models give" (ann: Person, bob: Person) {
  agreed = ann.ranking().agreement(bob.ranking())
  (first, second) = (ann.model(), bob.model())
  for item in all_items() {
    expect agreed.has(item) == (first.has(item) and second.has(item))
  }

  for (a, b) in all_pairs() {
    verdict = agreed.compare(a, b) else continue
    is_shared = first.compare(a, b) == second.compare(a, b)
    expect some(verdict) == if is_shared { first.compare(a, b) } else { :incomparable }
  }
}
