// Sets aside the findings that are the weakest step of a circle, and says what such a circle is.

part proofs/circles

import ./chains { is_circle, is_circle_of, on_circle_either_way, on_circle_with_more, was_said }
import ./finding { Finding, is_listed, is_strongest_first }
import ./statement { Statement }
import ./weakest_steps { is_weakest_of_circle, no_weaker_than, find_weakest_steps }

// Preferences are set aside first, since a tie's circle can't use one that was.
pub type Kind = preferences | ties

fn Kind.covers<T>(self, finding: Finding<T>) -> Bool {
  finding.is_preference() == (self == :preferences)
}

// The findings, less the preferences that are set aside.
pub spec fn standing_among<T: Key + Copy>(findings: [Finding<T>]) -> [Finding<T>] {
  findings.filter(
    each => not (each.statement is :better(_, _) and is_weakest_of_circle(each, findings))
  )
}

// The findings, less the ties that a circle of them sets aside.
pub spec fn without_weak_ties<T: Key + Copy>(findings: [Finding<T>]) -> [Finding<T>] {
  findings.filter(
    each => not (each.statement is :tied(_, _) and is_weakest_of_circle(each, findings))
  )
}

// The findings, less those of this kind that are set aside.
pub spec fn Kind.left_among<T: Key + Copy>(self, findings: [Finding<T>]) -> [Finding<T>] {
  if self == :preferences { standing_among(findings) } else { without_weak_ties(findings) }
}

// Returns the findings, less those of this kind that are a step of a circle of them with no weaker
// step. They have to come strongest first, and be about these items.
pub fn set_aside<T: Key + Copy + Owned>(
  kind: Kind,
  findings: [Finding<T>],
  items: Set<T>,
) -> List<Finding<T>> {
  spec is_sorted = is_strongest_first(findings)

  claim if is_sorted { result == kind.left_among(findings) }

  if not findings.any(finding => kind.covers(finding)) { return copy findings }

  weakest = find_weakest_steps(findings, items)
  var kept = List<Finding<T>>()
  for at, finding in findings {
    invariant if is_sorted {
      kept == findings[..at].filter(
        each => not (kind.covers(each) and is_weakest_of_circle(each, findings))
      )
    }

    if not (kind.covers(finding) and weakest.has(at)) { kept.push(finding) }
  }

  kept
}

// Findings that can't all be true. Each one's right item is the next one's left, the last leads
// back to the first, and the first is a preference. A tie may be turned round to fit.
pub data Circle<T> { steps: List<Finding<T>> }

Circle<T: Shown> is Shown {
  fn text(self) -> Text {
    "these findings go round in a circle: {@steps.map(step => "{step}").join(", ")}"
  }
}

// Whether this is a real circle of the findings, with `weakest` as a step and no weaker one.
pub spec fn Circle.sets_aside<T: Key + Copy>(
  self,
  weakest: Finding<T>,
  findings: [Finding<T>],
) -> Bool {
  is_circle(@steps.map(step => step.statement))
    and is_listed(weakest, @steps)
    and every step in @steps {
      is_listed(step, findings) and not step.is_weaker_than(weakest)
    }
}
