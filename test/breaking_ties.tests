// Which ties a tie-breaker settles, which it keeps, and which become gaps.

import preferences { Ranking }
import ./helpers { scored }
import ./models/model { Model, Person, all_items, all_pairs, expect_same }

fn all_tied(items: [Text]) -> Ranking<Text> { Ranking<Text>.by_score(items, _ => 0) }

test "a tie-breaker settles ties, and leaves preferences and gaps alone" {
  taste = Ranking<Text>.of([:tied("a", "b"), :better("b", "c")], items: ["d"])
  price =
    Ranking<Text>.of([:better("d", "c"), :better("c", "b"), :better("b", "a"), :better("a", "e")])
  both = taste.break_ties(price)
  expect both.prefers("b", "a") and both.prefers("a", "c")
  expect both.compare("d", "a") == :incomparable and not both.has("e")
}

test "a tie stands if the tie-breaker has neither item, and is a gap if it touches just one" {
  taste = Ranking<Int>.of([:tied(1, 2), :tied(2, 3), :tied(3, 4)])
  both = taste.break_ties(Ranking<Int>.of([:better(1, 2)]))
  expect both.prefers(1, 2) and both.ties(3, 4)
  expect both.compare(each(1, 2), each(3, 4)) == :incomparable
}

test "a preference over an outsider leaves a tie alone" {
  broken = all_tied(["a", "b"]).break_ties(Ranking<Text>.of([:better("a", "z")]))
  expect broken.items() == ["a", "b"] and broken.ties("a", "b")
}

test "a tie that one tie-breaker has no view on is left for the next" {
  once = all_tied(["a", "b"]).break_ties(Ranking<Text>.of([], items: ["a", "b"]))
  expect once.ties("a", "b")
  expect once.break_ties(Ranking<Text>.of([:better("b", "a")])).prefers("b", "a")
}

test "a tournament goes by points, then by games, then by rating" {
  points = scored([("ann", 3), ("bob", 3), ("cat", 1), ("dan", 1)])
  games = Ranking<Text>.of([:better("ann", "cat"), :better("bob", "dan"), :better("dan", "cat")])
  ratings = scored([("ann", 2000), ("bob", 2100), ("cat", 1900), ("dan", 1800)])
  expect points.break_ties(games).break_ties(ratings)
    == Ranking<Text>.of([:better("bob", "ann"), :better("ann", "dan"), :better("dan", "cat")])
}

test "the untouched items of a group stay tied, and are incomparable with the rest" {
  tiebreaker = Ranking<Text>.of([:better("a", "b"), :better("c", "z")], items: ["d"])
  broken = all_tied(["a", "b", "c", "d", "e"]).break_ties(tiebreaker)
  expect broken.prefers("a", "b")
  expect broken.compare(each("c", "d", "e"), each("a", "b")) == :incomparable
  expect broken.tied_groups() == [["a"], ["b"], ["c", "d", "e"]]
}

test "a preference that the tie-breaker only implies breaks a tie" {
  first = Ranking<Text>.of([:better("z", "a"), :tied("a", "b")])
  expect first.break_ties(Ranking<Text>.of([:better("a", "z"), :better("z", "b")]))
    == Ranking<Text>.of([:better("z", "a"), :better("a", "b")])
}

test "two touched items stay tied only if the tie-breaker ties them" {
  first = all_tied(["a", "b", "c"])
  apart = first.break_ties(Ranking<Text>.of([:better("a", "c"), :better("b", "c")]))
  expect apart.prefers("a", "c") and apart.prefers("b", "c")
  expect apart.compare("a", "b") == :incomparable

  together = first.break_ties(Ranking<Text>.of([:better("a", "c"), :tied("a", "b")]))
  expect together.prefers("a", "c") and together.prefers("b", "c") and together.ties("a", "b")
}

test "a preference between two groups touches neither" {
  first = Ranking<Text>.of([:tied("a", "b"), :tied("c", "d")])
  expect first.break_ties(Ranking<Text>.of([:better("a", "c")])) == first
}

test "an item can be untouched though the tie-breaker ties it with a touched one of another group" {
  first = Ranking<Text>.of([:tied("a", "b"), :tied("c", "d")])
  broken = first.break_ties(Ranking<Text>.of([:better("a", "b"), :tied("a", "c")]))
  expect broken == Ranking<Text>.of([:better("a", "b"), :tied("c", "d")])
}

test "tie-breakers with gaps apply in the order in which they're given" {
  first = all_tied(["a", "b", "c"])
  silent = Ranking<Text>.of([], items: ["a", "b", "c"])
  last = scored([("a", 3), ("b", 2), ("c", 1)])
  expect first.break_ties(silent).break_ties(last) == last
  expect first.break_ties(silent.break_ties(last)) == first
}

test "breaking ties does what the model does" (ann: Person, bob: Person) {
  expect_same(ann.ranking().break_ties(bob.ranking()), ann.model().break_ties(bob.model()))
}

// Generated statements seldom make a large group, so these groups come from two or three scores.
type Score = Int where 0 <= it <= 2

test "large groups are broken as the model breaks them" (scores: [Score; 7], bob: Person) {
  first = Ranking.by_score(all_items(), item => scores[item])
  facts = Set.of(all_pairs().filter(((a, b)) => scores[a] >= scores[b]))
  expect_same(first.break_ties(bob.ranking()), Model { facts }.break_ties(bob.model()))
}
