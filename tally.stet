// Adds up the weight that's behind each view of each pair of items.

import ./chains { was_said }
import ./finding { Finding, is_listed, is_strongest_first }
import ./order { Order }
import ./partners { Entry, Partners }
import ./statement { Statement }
import ./verdict { Verdict }

// The weights of the rankings that hold one item to be better than another, worse, and tied.
pub data Tally { better: Int = 0, worse: Int = 0, tied: Int = 0 }

// Whether this is the earlier tally with one more ranking, which has this verdict if any.
pub spec fn Tally.is_after(self, earlier: Tally, verdict: Verdict?, weight: Int) -> Bool {
  @better == earlier.better + (if verdict == :better { weight } else { 0 })
    and @worse == earlier.worse + (if verdict == :worse { weight } else { 0 })
    and @tied == earlier.tied + (if verdict == :tied { weight } else { 0 })
}

fn Tally.add(edit self, verdict: Verdict, weight: Int) {
  match verdict {
    :better => @better += weight
    :worse => @worse += weight
    :tied => @tied += weight
    :incomparable => {}
  }
}

// Returns the tally of the same two items, taken the other way round.
fn Tally.reversed(self) -> Tally { Tally { better: @worse, worse: @better, tied: @tied } }

// Returns what this tally of a against b finds, if anything.
fn Tally.finding<T: Copy>(self, a: T, b: T) -> Finding<T>? {
  if @better > @worse {
    Finding { statement: :better(a, b), margin: @better - @worse }
  } else if @worse > @better {
    Finding { statement: :better(b, a), margin: @worse - @better }
  } else if @tied > @better {
    Finding { statement: :tied(a, b), margin: @tied - @better }
  } else {
    none
  }
}

// The key is two positions in a set of items, with the lower one first. A pair on which nobody has
// a view is left out, since rankings that each see a few of many items leave most pairs so.
type Counts = Map<(Size, Size), Tally>

pub type Tallies<T: Key + Copy + Owned> { pub readonly items: Set<T>, counts: Counts }
  claim every pair, _ in @counts { pair.0 < pair.1 < @items.size }

pub fn Tallies.new(items: [T]) -> Tallies<T> {
  claim every item: T { result.items.has(item) == items.has(item) }
  claim every a: T, b: T {
    if result.get(a, b) is some(tally) { tally == Tally {} }
  }

  Tallies { items: Set.of(items), counts: Map() }
}

// Returns none unless a and b are two different items.
pub fn Tallies.get(self, a: T, b: T) -> Tally? {
  (first, second) = (try @items.position(a), try @items.position(b))
  if first == second { return none }
  if first < second {
    tally_at(@counts, first, second)
  } else {
    tally_at(@counts, second, first).reversed()
  }
}

// Returns the finding that says this, if there is one. A tie names first the item that's first
// here.
pub fn Tallies.finding_that_says(self, said: Statement<T>) -> Finding<T>? {
  claim if result is some(found) { @finds(found) and was_said(said, [found.statement]) }
  claim every found: Finding<T> {
    if @finds(found) and was_said(said, [found.statement]) { result is not none }
  }

  (a, b) = (said.left(), said.right())
  is_in_order = (try @items.position(a)) < (try @items.position(b))
  found = try if is_in_order {
    (try @get(a, b)).finding(a, b)
  } else {
    (try @get(b, a)).finding(b, a)
  }

  if found.turned_to_leave(a).statement == said { found } else { none }
}

fn tally_at(counts: Counts, first: Size, second: Size) -> Tally {
  counts.get((first, second)) else Tally {}
}

// Whether this is the finding of its two items. A tie is one either way round.
pub spec fn Tallies.finds(self, finding: Finding<T>) -> Bool {
  @get(finding.statement.left(), finding.statement.right()) is some(tally)
    and finding.margin > 0
    and match finding.statement {
      :better(_, _) => finding.margin == tally.better - tally.worse
      :tied(_, _) => tally.better == tally.worse and finding.margin == tally.tied - tally.better
    }
}

// Whether the list has every finding and nothing else, with each tie at least one way round.
pub spec fn Tallies.are_summed_up_by(self, findings: [Finding<T>]) -> Bool {
  (every finding in findings { @finds(finding) }) and every finding: Finding<T> {
    if @finds(finding) { is_listed(finding, findings) }
  }
}

// Returns the finding of each pair that has one, strongest first.
pub fn Tallies.findings(self) -> List<Finding<T>> {
  claim @are_summed_up_by(result) and is_strongest_first(result)

  var findings = List<Finding<T>>()
  for (first, second), tally in @counts {
    invariant every finding in findings { @finds(finding) }
    invariant every pair, done in @counts {
      if not _rest.has(pair)
          and done.finding(@items.key_at(pair.0), @items.key_at(pair.1)) is some(finding) {
        findings.has(finding)
      }
    }

    if tally.finding(@items.key_at(first), @items.key_at(second)) is some(finding) {
      findings.push(finding)
    }
  }

  findings.sort_with((a, b) => a.strength() > b.strength())
  findings
}

// Counts the verdicts of the ranking that has these groups and this order.
pub fn Tallies.add(edit self, groups: Map<T, Size>, order: Order, weight: Int) {
  claim identical(@items, old @items)
  claim every a: T, b: T {
    if (old self).get(a, b) is some(earlier) {
      @get(a, b) is some(tally) and tally.is_after(earlier, verdict_of(groups, order, a, b), weight)
    }
  }

  // Each item is looked up once, and not for every pair that it's in.
  var groups_at = Map<Size, Size>()
  for item, group in groups {
    invariant every at, _ in groups_at { at < @items.size }
    invariant every key: T {
      if @items.position(key) is some(at) {
        groups_at.get(at) == if _rest.has(key) { none } else { groups.get(key) }
      }
    }

    groups_at[@items.position(item) else panic("the tallies were made for every item")] = group
  }

  count_pairs(edit @counts, groups_at, order, weight)
}

pub spec fn verdict_of<T: Key>(groups: Map<T, Size>, order: Order, a: T, b: T) -> Verdict? {
  order.compare(try groups.get(a), try groups.get(b))
}

// Counts the verdict on each pair of the items. `groups_at` has the group of each one's position.
fn count_pairs(edit counts: Counts, groups_at: Map<Size, Size>, order: Order, weight: Int) {
  claim every pair, _ in counts {
    (old counts).has(pair) or (pair.0 < pair.1 and groups_at.has(pair.1))
  }

  claim every a: Size, b: Size {
    if a < b {
      tally_at(counts, a, b)
        .is_after(tally_at(old counts, a, b), verdict_of(groups_at, order, a, b), weight)
    }
  }

  entries = groups_at.map((at, group) => (at, group))
  prove entries.all_distinct(entry => entry.0)
  partners = Partners.of(entries, order)
  for first, first_group in groups_at {
    invariant every pair, _ in counts {
      (old counts).has(pair) or (pair.0 < pair.1 and groups_at.has(pair.1))
    }

    invariant every a: Size, b: Size {
      tally_at(counts, a, b).is_after(
        tally_at(old counts, a, b),
        if a < b and not _rest.has(a) { verdict_of(groups_at, order, a, b) } else { none },
        weight,
      )
    }

    seconds = partners.of_group(first_group)
    prove seconds.all_distinct(entry => entry.0)
    prove every entry in seconds { groups_at.get(entry.0) == entry.1 }

    count_against(edit counts, (first, first_group), seconds, order, weight)
  }
}

// Counts the verdicts on one item against each of the others whose position is higher.
fn count_against(edit counts: Counts, first: Entry, seconds: [Entry], order: Order, weight: Int) {
  claim if seconds.all_distinct(entry => entry.0) {
    are_counted(counts, old counts, first, seconds, order, weight)
  }

  for at, second in seconds {
    invariant if seconds.all_distinct(entry => entry.0) {
      are_counted(counts, old counts, first, seconds[..at], order, weight)
    }

    if first.0 >= second.0 { continue }
    verdict = order.compare(first.1, second.1)
    if verdict != :incomparable {
      counts.get_or_insert((first.0, second.0), Tally {}).add(verdict, weight)
    }
  }
}

// Whether the counts have gained just those verdicts.
spec fn are_counted(
  counts: Counts,
  before: Counts,
  first: Entry,
  seconds: [Entry],
  order: Order,
  weight: Int,
) -> Bool {
  (every a: Size, b: Size {
    (a == first.0 and a < b and seconds.any(second => second.0 == b))
      or counts.get((a, b)) == before.get((a, b))
  })
    and every second in seconds {
      if first.0 < second.0 {
        tally_at(counts, first.0, second.0)
          .is_after(tally_at(before, first.0, second.0), order.compare(first.1, second.1), weight)
      }
    }
}
