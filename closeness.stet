// Compares scores with a tolerance. Two are close if neither leads the other by more than that.
//
// Ties are transitive and closeness isn't: a can be close to b, and b to c, while a leads c. So
// scores are only tied if they're close to just the same scores.

pub spec fn is_close(a: Int, b: Int, tolerance: Int) -> Bool { -tolerance <= a - b <= tolerance }

// Whether a and b are close to just the same of these scores.
pub spec fn are_alike(a: Int, b: Int, scores: [Int], tolerance: Int) -> Bool {
  every other in scores {
    is_close(a, other, tolerance) == is_close(b, other, tolerance)
  }
}

// Whether a leads b by more than the tolerance. Two Ints can be further apart than an Int can hold.
fn outscores(a: Int, b: Int, tolerance: Int) -> Bool { i128(a) - i128(b) > i128(tolerance) }

// Returns how many of the sorted scores this one leads. Those are the first ones.
pub fn count_led(score: Int, sorted: [Int], tolerance: Int) -> Size {
  claim result <= sorted.size
  claim if sorted.is_sorted() {
    every at, other in sorted { (at < result) == (score - other > tolerance) }
  }

  sorted.partition_point(other => outscores(score, other, tolerance))
}

// Where a run of sorted scores starts and ends.
type Run = (Size, Size)

fn run_close_to(score: Int, sorted: [Int], tolerance: Int) -> Run {
  claim result.0 <= sorted.size and result.1 <= sorted.size
  claim if sorted.is_sorted() {
    every at, other in sorted {
      (result.0 <= at < result.1) == is_close(score, other, tolerance)
    }
  }

  end = sorted.partition_point(other => not outscores(other, score, tolerance))
  (count_led(score, sorted, tolerance), end)
}

// Gives the items that are tied the same score, which is that of the first of them. That doesn't
// change which items lead which.
pub fn level_ties<T: Key + Copy + Owned>(scores: Map<T, Int>, tolerance: Int) -> Map<T, Int> {
  require tolerance >= 0

  claim every item: T { result.has(item) == scores.has(item) }
  claim every a, first in result {
    every b, second in result {
      (first - second > tolerance) == (scores[a] - scores[b] > tolerance)
    }
  }

  claim every a, first in result {
    every b, second in result {
      (first == second) == are_alike(scores[a], scores[b], scores.values(), tolerance)
    }
  }

  sorted = scores.values().sorted()
  var firsts = Map<Run, Int>(), leveled = Map<T, Int>()
  for item, score in scores {
    invariant every key: T { leveled.has(key) == (scores.has(key) and not _rest.has(key)) }
    invariant every run, first in firsts {
      sorted.has(first) and run_close_to(first, sorted, tolerance) == run
    }

    invariant every key, first in leveled {
      firsts.get(run_close_to(scores[key], sorted, tolerance)) == first
    }

    leveled[item] = firsts.get_or_insert(run_close_to(score, sorted, tolerance), score)
  }

  prove every a, first in leveled {
    every b, second in leveled {
      if first != second { not are_alike(scores[a], scores[b], sorted, tolerance) }
    }
  } by {
    alike_share_a_run(scores[a], scores[b], sorted, tolerance)
  }

  leveled
}

proof fn alike_share_a_run(a: Int, b: Int, sorted: [Int], tolerance: Int) {
  require tolerance >= 0, sorted.is_sorted(), sorted.has(a), sorted.has(b)

  spec ours = run_close_to(a, sorted, tolerance)
  spec theirs = run_close_to(b, sorted, tolerance)

  claim if are_alike(a, b, sorted, tolerance) { ours == theirs }

  // A score is close to itself, so neither run is empty.
  prove ours.0 < ours.1 and theirs.0 < theirs.1
}
