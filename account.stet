// How a pool gets from its tallies to the findings that remain, kept so that it can show the circle
// that set any other aside.

import ./circles { Circle, Kind, set_aside, standing_among, without_weak_ties }
import ./finding { Finding, is_listed, is_strongest_first }
import ./link { links_of, node_of }
import ./routes { Routes }
import ./statement { Statement }
import ./tally { Tallies }

// Every finding goes through the sieve for preferences, and all that's left goes through the one
// for ties. In both, an item's node is its position in the tallies' items.
pub type Account<T: Key + Copy + Owned> {
  pub readonly tallies: Tallies<T>,
  preferences: Sieve<T>,
  ties: Sieve<T>,
}
  claim @tallies.are_summed_up_by(@findings()) and is_strongest_first(@findings())
  claim @ties.findings == standing_among(@findings())

// The findings that one kind was set aside from, and the ways through them. If none was set aside,
// there's no circle to ask for, so it doesn't pay to make the routes.
type Sieve<T> { findings: List<Finding<T>>, routes: Routes? }

// Returns the account of the tallies, and the statements of the findings that aren't set aside.
pub fn settle<T: Key + Copy + Owned>(take tallies: Tallies<T>) -> (Account<T>, List<Statement<T>>) {
  claim identical(result.0.tallies, old tallies)
  claim result.1 == remaining_among(result.0.findings())

  (preferences, standing) = sift(:preferences, tallies.findings(), tallies.items)
  (ties, remaining) = sift(:ties, standing, tallies.items)
  (Account { tallies, preferences, ties }, remaining.map(each => each.statement))
}

// The statements of the findings that aren't set aside.
pub spec fn remaining_among<T: Key + Copy>(findings: [Finding<T>]) -> [Statement<T>] {
  without_weak_ties(standing_among(findings)).map(each => each.statement)
}

// Sets aside the findings of one kind, and returns the sieve and those that are left.
fn sift<T: Key + Copy + Owned>(
  kind: Kind,
  take findings: List<Finding<T>>,
  items: Set<T>,
) -> (Sieve<T>, List<Finding<T>>) {
  claim result.0.findings == old findings
  claim if is_strongest_first(old findings) { result.1 == kind.left_among(old findings) }

  left = set_aside(kind, findings, items)
  if left.size == findings.size { return (Sieve { findings, routes: none }, left) }

  routes = Routes.of(items.size, links_of(findings, items))
  (Sieve { findings, routes }, left)
}

// Returns every finding, strongest first.
pub fn Account.findings(self) -> [Finding<T>] { @preferences.findings }

// Returns the sieve that could have set this finding aside. Its circle is made of what went in
// there.
fn Account.sieve_for(self, finding: Finding<T>) -> read Sieve<T> {
  if finding.is_preference() { @preferences } else { @ties }
}

// Returns a shortest circle that has `weakest` as a step, and no weaker one. It has to be a finding
// that was set aside.
pub fn Account.circle_through(self, weakest: Finding<T>) -> Circle<T> {
  spec usable = if weakest.is_preference() { @findings() } else { standing_among(@findings()) }

  claim if is_listed(weakest, usable) { result.sets_aside(weakest, usable) }

  // A tie is tried both ways, since going round the wrong way could pass it three times.
  ways_round = weakest.steps().map(first => @shortest_way_round(first))
  steps = ways_round.min_by(way => way.size) else panic("a finding is at least one step")
  start = steps.find_where(step => step.is_preference()) else panic("a circle has a preference")
  Circle { steps: steps[start..] + steps[..start] }
}

// Returns the fewest steps that begin with `first`, end where it begins, and have a preference and
// nothing weaker than `first`.
fn Account.shortest_way_round(self, first: Finding<T>) -> List<Finding<T>> {
  claim result.size > 0 and result[0] == first and goes_round(result)
  claim every step in result {
    step == first
      or (is_listed(step, @sieve_for(first).findings) and not step.is_weaker_than(first))
  }

  sieve = @sieve_for(first)
  routes = sieve.routes else panic("a sieve that set a finding aside has routes")
  from = node_of(first.statement.right(), @tallies.items)
  to = node_of(first.statement.left(), @tallies.items)
  usable = sieve.findings.partition_point(each => each.strength() >= first.strength())
  way_back = routes.shortest(from, to, not first.is_preference(), usable) else {
    panic("a finding that was set aside is on a circle")
  }

  // The search isn't proved, so its way is checked here.
  var steps: List<Finding<T>> = [first]
  for id in way_back {
    if sieve.findings[id].strength() < first.strength() { panic("a way has no weaker step") }
    steps.push(sieve.findings[id].turned_to_leave(steps[steps.size - 1].statement.right()))
  }

  if not goes_round(steps) { panic("a way's steps join up") }
  steps
}

// Whether each step leads to the next, and the last to the first.
fn goes_round<T: Key + Copy>(steps: [Finding<T>]) -> Bool {
  every at, step in steps {
    step.statement.right() == steps[if at + 1 == steps.size { 0 } else { at + 1 }].statement.left()
  }
}
