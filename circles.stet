// Sets aside the findings that are the weakest step of a circle.

import ./finding { Finding }
import ./reach { Reach }

// Preferences are set aside first, since a tie's circle can't use one that was.
pub type Kind = preferences | ties

fn Kind.covers<T>(self, finding: Finding<T>) -> Bool {
  finding.is_preference() == (self == :preferences)
}

// Returns the findings, less those of this kind that are a step of a circle of them with no weaker
// step. They have to come strongest first, and be about these items.
pub fn set_aside<T: Key + Copy + Owned>(
  kind: Kind,
  findings: [Finding<T>],
  items: Set<T>,
) -> List<Finding<T>> {
  var reach = Reach.new(items), added = 0, kept = List<Finding<T>>()
  for finding in findings {
    if kind.covers(finding) {
      while added < findings.size and findings[added].strength() >= finding.strength() {
        reach.add(findings[added].statement)
        added += 1
      }

      if reach.is_on_circle(finding.statement) { continue }
    }

    kept.push(finding)
  }

  kept
}
