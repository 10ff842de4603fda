import preferences { Ranking, Statement }
import ./models/model { Person }

fn of_two(statements: [Statement<Int>]) -> Ranking<Int> { Ranking.of(statements, items: [1, 2]) }

test "what each kind of difference on one pair counts" {
  (preference, tie, gap) = (of_two([:better(1, 2)]), of_two([:tied(1, 2)]), of_two([]))
  expect preference.distance(tie) == 1 and preference.distance(gap) == 1
  expect preference.distance(of_two([:better(2, 1)])) == 2 and tie.distance(gap) == 2
}

test "an item that only one ranking has counts too" {
  expect of_two([]).distance(of_two([:tied(3, 3)])) == 1
  expect of_two([]).distance(of_two([:better(3, 1)])) == 2
}

test "equality ignores how a ranking was stated" {
  one = Ranking<Int>.of([:better(1, 2), :tied(2, 3)])
  expect one == Ranking<Int>.of([:tied(3, 2), :better(1, 3), :better(1, 2)])
  expect one != Ranking<Int>.of([:better(1, 2), :better(1, 3)])
}

test "the distance counts the facts that just one model has" (ann: Person, bob: Person) {
  (first, second) = (ann.model().facts, bob.model().facts)
  expect ann.ranking().distance(bob.ranking())
    == first.difference(second).size + second.difference(first).size
  expect (ann.ranking() == bob.ranking()) == (first == second)
}

test "the distance is a metric" (ann: Person, bob: Person, cat: Person) {
  (a, b, c) = (ann.ranking(), bob.ranking(), cat.ranking())
  expect a.distance(a) == 0 and a.distance(b) == b.distance(a)
  expect a.distance(c) <= a.distance(b) + b.distance(c)
}

test "two rankings whose ties cut across each other are compared in good time" {
  side = 200
  seats = List.filled_by(side * side, at => (at / side, at % side))
  by_row = Ranking.by_score(seats, seat => seat.0)
  by_column = Ranking.by_score(seats, seat => seat.1)

  // A pair differs if it's at least as good in just one part.
  (at_least, worse) = (side * (side + 1) / 2, side * (side - 1) / 2)
  expect by_row.distance(by_column) == 2 * at_least * worse
  expect by_row != by_column
}
