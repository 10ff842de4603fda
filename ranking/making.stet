// Makes a ranking from statements or from scores.

part of preferences

// Why scores weren't ranked: the tolerance is negative.
pub data InvalidTolerance { tolerance: Int }

InvalidTolerance is Shown {
  fn text(self) -> Text { "the tolerance is {@tolerance}, but it has to be 0 or more" }
}

// Returns the ranking that holds these statements and all that they imply. It has the items that
// they mention, and any others in `items`, on which it has no view.
pub fn Ranking.of(statements: [Statement<T>], items: [T] = []) -> Ranking<T>
    fails Contradiction<T> {
  claim if succeeds {
    result.holds_all(statements) and result.follows_from(statements)
  }

  claim if succeeds {
    every item: T {
      result.has(item) == (items.has(item) or mentions(statements, item))
    }
  }

  claim if succeeds { result.grounds() == statements }
  claim if fails inference.Contradiction { circle } { is_circle_of(circle, statements) }

  inference.Inferred { groups, order } = inference.infer(items, statements)
  Ranking { groups, order, stated: copy statements }
}

// Returns the ranking in which a higher score is better, equal scores are tied, and there are no
// gaps. It calls `score` once for each distinct item.
pub fn Ranking.by_score<T: Key + Copy + Owned, S: Ordered + Key + Copy + Owned>(
  items: [T],
  score: fn(T) -> S,
) -> Ranking<T> {
  claim every item: T { result.has(item) == items.has(item) }
  claim every a in items {
    every b in items {
      result.prefers(a, b) == (score(a) > score(b)) and result.ties(a, b) == (score(a) == score(b))
    }
  }

  Numbered { groups, values } = number_in_order(score_each(items, score))
  Ranking { groups, order: Order.chain(values.size) }
}

// Returns the ranking in which an item is preferred to another if its score leads by more than the
// tolerance. It calls `score` once for each distinct item.
//
// Items whose scores are within the tolerance are tied, unless a third is within it of just one of
// them. Then a tie wouldn't be transitive, so they're incomparable.
pub fn Ranking.by_score_within(items: [T], score: fn(T) -> Int, tolerance: Int) -> Ranking<T>
    fails InvalidTolerance {
  claim fails == (tolerance < 0)
  claim if fails InvalidTolerance { tolerance: refused } { refused == tolerance }
  claim if succeeds {
    every item: T { result.has(item) == items.has(item) }
  }

  claim if succeeds {
    every a in items {
      every b in items { result.prefers(a, b) == (score(a) - score(b) > tolerance) }
    }
  }

  claim if succeeds {
    every a in items {
      every b in items {
        result.ties(a, b) == every c in items {
          is_close(score(a), score(c), tolerance) == is_close(score(b), score(c), tolerance)
        }
      }
    }
  }

  if tolerance < 0 { fail InvalidTolerance { tolerance } }

  scores = score_each(items, score)
  prove every value in scores.values() {
    any item in items { score(item) == value }
  }

  prove every item in items { scores.values().has(score(item)) }
  prove every a in items {
    every b in items {
      are_alike(scores[a], scores[b], scores.values(), tolerance) == every c in items {
        is_close(score(a), score(c), tolerance) == is_close(score(b), score(c), tolerance)
      }
    }
  }

  leveled = level_ties(scores, tolerance)
  Numbered { groups, values } = number_in_order(leveled)
  prove every a in items {
    every b in items { (groups[a] == groups[b]) == (leveled[a] == leveled[b]) }
  }

  heights = values.map(value => count_led(value, values, tolerance))
  Ranking { groups, order: Order.staircase(heights) }
}

// Scores each distinct item once, in the order in which they're first met.
fn score_each<T: Key + Copy + Owned, S: Key + Copy + Owned>(
  items: [T],
  score: fn(T) -> S,
) -> Map<T, S> {
  claim every item: T { result.has(item) == items.has(item) }
  claim every item, value in result { value == score(item) }

  distinct = Set.of(items)
  var scores = Map<T, S>()
  for item in distinct {
    invariant every key: T {
      scores.has(key) == (distinct.has(key) and not _rest.has(key))
    }

    invariant every key, value in scores { value == score(key) }

    scores[item] = score(item)
  }

  scores
}
