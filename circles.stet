// Sets aside the findings that are the weakest step of a circle, and finds such a circle.

part proofs/circles

import ./chains { is_circle, is_circle_of, on_circle_either_way, on_circle_with_more, was_said }
import ./finding { Finding, is_listed, is_strongest_first }
import ./link { links_of, node_of }
import ./routes { Routes }
import ./statement { Statement }
import ./weakest_steps { is_weakest_of_circle, no_weaker_than, find_weakest_steps }

// Preferences are set aside first, since a tie's circle can't use one that was.
pub type Kind = preferences | ties

fn Kind.covers<T>(self, finding: Finding<T>) -> Bool {
  finding.is_preference() == (self == :preferences)
}

// The findings, less the preferences that are set aside.
pub spec fn standing_among<T: Key + Copy>(findings: [Finding<T>]) -> [Finding<T>] {
  findings.filter(
    each => not (each.statement is :better(_, _) and is_weakest_of_circle(each, findings))
  )
}

// The findings, less the ties that a circle of them sets aside.
pub spec fn without_weak_ties<T: Key + Copy>(findings: [Finding<T>]) -> [Finding<T>] {
  findings.filter(
    each => not (each.statement is :tied(_, _) and is_weakest_of_circle(each, findings))
  )
}

// Returns the findings, less those of this kind that are a step of a circle of them with no weaker
// step. They have to come strongest first, and be about these items.
pub fn set_aside<T: Key + Copy + Owned>(
  kind: Kind,
  findings: [Finding<T>],
  items: Set<T>,
) -> List<Finding<T>> {
  spec is_sorted = is_strongest_first(findings)

  claim if is_sorted {
    result
      == if kind == :preferences { standing_among(findings) } else { without_weak_ties(findings) }
  }

  if not findings.any(finding => kind.covers(finding)) { return copy findings }

  weakest = find_weakest_steps(findings, items)
  var kept = List<Finding<T>>()
  for at, finding in findings {
    invariant if is_sorted {
      kept == findings[..at].filter(
        each => not (kind.covers(each) and is_weakest_of_circle(each, findings))
      )
    }

    if not (kind.covers(finding) and weakest.has(at)) { kept.push(finding) }
  }

  kept
}

// Findings that can't all be true. Each one's right item is the next one's left, the last leads
// back to the first, and the first is a preference. A tie may be turned round to fit.
pub data Circle<T> { steps: List<Finding<T>> }

Circle<T: Shown> is Shown {
  fn text(self) -> Text {
    "these findings go round in a circle: {@steps.map(step => "{step}").join(", ")}"
  }
}

// Whether this is a real circle of the findings, with `weakest` as a step and no weaker one.
pub spec fn Circle.sets_aside<T: Key + Copy>(
  self,
  weakest: Finding<T>,
  findings: [Finding<T>],
) -> Bool {
  is_circle(@steps.map(step => step.statement))
    and is_listed(weakest, @steps)
    and every step in @steps {
      is_listed(step, findings) and not step.is_weaker_than(weakest)
    }
}

// Returns what `circle_through` needs to search these findings, which is nothing if all were kept.
pub fn routes_of<T: Key + Copy + Owned>(
  findings: [Finding<T>],
  kept_count: Size,
  items: Set<T>,
) -> Routes {
  if kept_count == findings.size { return Routes.of(0, []) }
  Routes.of(items.size, links_of(findings, items))
}

// Returns a shortest circle of the findings that has `weakest` as a step, and no weaker one. They
// have to come strongest first. It panics if there's none.
pub fn circle_through<T: Key + Copy + Owned>(
  weakest: Finding<T>,
  findings: [Finding<T>],
  routes: Routes,
  items: Set<T>,
) -> Circle<T> {
  claim if is_listed(weakest, findings) { result.sets_aside(weakest, findings) }

  // A tie is tried both ways, since going round the wrong way could pass it three times.
  ways_round = weakest.steps().map(first => shortest_way_round(first, findings, routes, items))
  steps = ways_round.min_by(way => way.size) else panic("a finding is at least one step")
  start = steps.find_where(step => step.is_preference()) else panic("a circle has a preference")
  Circle { steps: steps[start..] + steps[..start] }
}

// Returns the fewest steps that begin with `first`, end where it begins, and have a preference and
// nothing weaker than `first`.
fn shortest_way_round<T: Key + Copy + Owned>(
  first: Finding<T>,
  findings: [Finding<T>],
  routes: Routes,
  items: Set<T>,
) -> List<Finding<T>> {
  claim result.size > 0 and result[0] == first and goes_round(result)
  claim every step in result {
    step == first or (is_listed(step, findings) and not step.is_weaker_than(first))
  }

  (from, to) = (node_of(first.statement.right(), items), node_of(first.statement.left(), items))
  usable = findings.partition_point(each => each.strength() >= first.strength())
  way_back = routes.shortest(from, to, not first.is_preference(), usable) else {
    panic("a finding that was set aside is on a circle")
  }

  // The search isn't proved, so its way is checked here.
  var steps: List<Finding<T>> = [first]
  for id in way_back {
    if findings[id].strength() < first.strength() { panic("a way has no weaker step") }
    steps.push(findings[id].turned_to_leave(steps[steps.size - 1].statement.right()))
  }

  if not goes_round(steps) { panic("a way's steps join up") }
  steps
}

// Whether each step leads to the next, and the last to the first.
fn goes_round<T: Key + Copy>(steps: [Finding<T>]) -> Bool {
  every at, step in steps {
    step.statement.right() == steps[if at + 1 == steps.size { 0 } else { at + 1 }].statement.left()
  }
}
