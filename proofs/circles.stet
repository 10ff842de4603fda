// The lemmas that the claims of circles.stet are proved by.

part of circles

// Whether the two lists have the same findings, counting a tie either way round.
pub spec fn are_same_findings<T: Key + Copy>(ours: [Finding<T>], theirs: [Finding<T>]) -> Bool {
  (every finding in ours { is_listed(finding, theirs) })
    and every finding in theirs { is_listed(finding, ours) }
}

proof fn same_circles<T: Key + Copy>(
  ours: [Finding<T>],
  theirs: [Finding<T>],
  finding: Finding<T>,
) {
  require are_same_findings(ours, theirs), is_listed(finding, ours)

  claim is_weakest_of_circle(finding, ours) == is_weakest_of_circle(finding, theirs)
  claim if finding.statement is :tied(a, b) {
    is_weakest_of_circle(finding, ours)
      == is_weakest_of_circle(Finding { statement: :tied(b, a), margin: finding.margin }, theirs)
  }

  on_circle_with_more(
    finding.statement,
    no_weaker_than(finding, ours),
    no_weaker_than(finding, theirs),
  )
  on_circle_with_more(
    finding.statement,
    no_weaker_than(finding, theirs),
    no_weaker_than(finding, ours),
  )
  if finding.statement is :tied(a, b) {
    turned = Finding { statement: :tied(b, a), margin: finding.margin }
    on_circle_either_way(a, b, no_weaker_than(finding, theirs))
    on_circle_with_more(
      turned.statement,
      no_weaker_than(finding, theirs),
      no_weaker_than(turned, theirs),
    )
    on_circle_with_more(
      turned.statement,
      no_weaker_than(turned, theirs),
      no_weaker_than(finding, theirs),
    )
  }
}

// Neither the order of the findings nor the way round of a tie changes what's set aside.
pub proof fn same_are_set_aside<T: Key + Copy>(ours: [Finding<T>], theirs: [Finding<T>]) {
  require are_same_findings(ours, theirs)

  claim every finding in standing_among(ours) { is_listed(finding, standing_among(theirs)) }
  claim every finding in without_weak_ties(ours) { is_listed(finding, without_weak_ties(theirs)) }

  prove every finding in standing_among(ours) { is_listed(finding, standing_among(theirs)) } by {
    same_circles(ours, theirs, finding)
  }

  prove every finding in without_weak_ties(ours) {
    is_listed(finding, without_weak_ties(theirs))
  } by {
    same_circles(ours, theirs, finding)
  }
}

// A circle's weakest step would have been set aside.
pub proof fn no_circle_remains<T: Key + Copy>(findings: [Finding<T>], circle: [Statement<T>]) {
  spec standing = standing_among(findings)
  spec remaining = without_weak_ties(standing)

  require is_strongest_first(findings)

  claim not is_circle_of(circle, remaining.map(each => each.statement))

  if is_circle_of(circle, remaining.map(each => each.statement)) {
    prove is_strongest_first(remaining)
    last_is_weakest(remaining, circle, circle[0])
    if remaining.get(last_on_circle(remaining, circle)) is some(weakest) {
      prove every step in circle {
        any each in remaining {
          was_said(step, [each.statement]) and not each.is_weaker_than(weakest)
        }
      } by {
        last_is_weakest(remaining, circle, step)
      }

      prove every each in remaining { standing.has(each) and findings.has(each) }
      circle_shows_weakest(weakest, circle, remaining, standing)
      circle_shows_weakest(weakest, circle, remaining, findings)
    }
  }
}

// Returns the position of the last finding that's a step of the circle, and so of its weakest.
spec fn last_on_circle<T: Key + Copy>(findings: [Finding<T>], circle: [Statement<T>]) -> Int {
  findings.find_last_where(each => was_said(each.statement, circle)) else -1
}

proof fn last_is_weakest<T: Key + Copy>(
  findings: [Finding<T>],
  circle: [Statement<T>],
  step: Statement<T>,
) {
  require is_strongest_first(findings),
    circle.has(step),
    was_said(step, findings.map(each => each.statement))

  spec last = last_on_circle(findings, circle)

  claim 0 <= last < findings.size and was_said(findings[last].statement, circle)
  claim any each in findings {
    was_said(step, [each.statement]) and not each.is_weaker_than(findings[last])
  }
}

// One circle in which no step is weaker is enough to meet the definition, `is_weakest_of_circle`.
proof fn circle_shows_weakest<T: Key + Copy>(
  weakest: Finding<T>,
  circle: [Statement<T>],
  some_of: [Finding<T>],
  findings: [Finding<T>],
) {
  require is_circle(circle), was_said(weakest.statement, circle), findings.has(weakest)
  require every each in some_of { findings.has(each) }
  require every step in circle {
    any each in some_of {
      was_said(step, [each.statement]) and not each.is_weaker_than(weakest)
    }
  }

  spec usable = no_weaker_than(weakest, findings)

  claim is_weakest_of_circle(weakest, findings)

  prove every each in some_of { each.is_weaker_than(weakest) or usable.has(each.statement) }
  prove is_circle_of(circle, usable)

  // The circle may have a tie the other way round.
  if weakest.statement is :tied(a, b) { on_circle_either_way(a, b, usable) }
}
