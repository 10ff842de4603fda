// Compares scores with a tolerance. Two are close if neither leads the other by more than that.
//
// Ties are transitive and closeness isn't: a can be close to b, and b to c, while a leads c. So
// scores are only tied if they're close to just the same scores.

// Two Ints can be further apart than an Int can hold.
fn leads(a: Int, b: Int, tolerance: Int) -> Bool { i128(a) - i128(b) > i128(tolerance) }

// Returns how many of the sorted scores this one leads. Those are the first ones.
pub fn count_led(score: Int, sorted: [Int], tolerance: Int) -> Size {
  sorted.partition_point(other => leads(score, other, tolerance))
}

// Where a run of sorted scores starts and ends.
type Run = (Size, Size)

fn run_close_to(score: Int, sorted: [Int], tolerance: Int) -> Run {
  end = sorted.partition_point(other => not leads(other, score, tolerance))
  (count_led(score, sorted, tolerance), end)
}

// Gives the items that are tied the same score, which is that of the first of them. That doesn't
// change which items lead which.
pub fn level_ties<T: Key + Copy + Owned>(scores: Map<T, Int>, tolerance: Int) -> Map<T, Int> {
  sorted = scores.values().sorted()
  var firsts = Map<Run, Int>(), leveled = Map<T, Int>()
  for item, score in scores {
    leveled[item] = firsts.get_or_insert(run_close_to(score, sorted, tolerance), score)
  }

  leveled
}
