// Adds up the weight that's behind each view of each pair of items.

import ./finding { Finding }
import ./order { Order }
import ./verdict { Verdict }

// The weights of the rankings that hold one item to be better than another, worse, and tied.
pub data Tally { better: Int = 0, worse: Int = 0, tied: Int = 0 }

fn Tally.add(edit self, verdict: Verdict, weight: Int) {
  match verdict {
    :better => @better += weight
    :worse => @worse += weight
    :tied => @tied += weight
    :incomparable => {}
  }
}

// Returns the tally of the same two items, taken the other way round.
fn Tally.reversed(self) -> Tally { Tally { better: @worse, worse: @better, tied: @tied } }

// Returns what this tally of a against b finds, if anything.
fn Tally.finding<T: Copy>(self, a: T, b: T) -> Finding<T>? {
  if @better > @worse {
    Finding { statement: :better(a, b), margin: @better - @worse }
  } else if @worse > @better {
    Finding { statement: :better(b, a), margin: @worse - @better }
  } else if @tied > @better {
    Finding { statement: :tied(a, b), margin: @tied - @better }
  } else {
    none
  }
}

// The key is two positions in a set of items, with the lower one first. A pair on which nobody has
// a view is left out, since rankings that each see a few of many items leave most pairs so.
type Counts = Map<(Size, Size), Tally>

pub type Tallies<T: Key + Copy + Owned> { pub readonly items: Set<T>, counts: Counts }

pub fn Tallies.new(items: [T]) -> Tallies<T> { Tallies { items: Set.of(items), counts: Map() } }

// Returns none unless a and b are two different items.
pub fn Tallies.get(self, a: T, b: T) -> Tally? {
  (first, second) = (try @items.position(a), try @items.position(b))
  if first == second { return none }
  if first < second {
    tally_at(@counts, first, second)
  } else {
    tally_at(@counts, second, first).reversed()
  }
}

fn tally_at(counts: Counts, first: Size, second: Size) -> Tally {
  counts.get((first, second)) else Tally {}
}

// Returns the finding of each pair that has one, strongest first.
pub fn Tallies.findings(self) -> List<Finding<T>> {
  var findings = List<Finding<T>>()
  for (first, second), tally in @counts {
    if tally.finding(@items.key_at(first), @items.key_at(second)) is some(finding) {
      findings.push(finding)
    }
  }

  findings.sort_by_int(finding => -finding.strength())
  findings
}

// Counts the verdicts of the ranking that has these groups and this order.
pub fn Tallies.add(edit self, groups: Map<T, Size>, order: Order, weight: Int) {
  // Each item is looked up once, and not for every pair that it's in.
  var groups_at = Map<Size, Size>()
  for item, group in groups {
    groups_at[@items.position(item) else panic("the tallies were made for every item")] = group
  }

  count_pairs(edit @counts, groups_at, order, weight)
}

fn count_pairs(edit counts: Counts, groups_at: Map<Size, Size>, order: Order, weight: Int) {
  for first, first_group in groups_at {
    for second, second_group in groups_at {
      if first >= second { continue }
      verdict = order.compare(first_group, second_group)
      if verdict != :incomparable {
        counts.get_or_insert((first, second), Tally {}).add(verdict, weight)
      }
    }
  }
}
