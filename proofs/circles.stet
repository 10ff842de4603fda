// The lemmas that the claims of circles.stet are proved by.

part of circles

proof fn no_weaker_come_first<T: Key + Copy>(findings: [Finding<T>], at: Int, count: Int) {
  require is_strongest_first(findings), 0 <= at < findings.size, 0 <= count <= findings.size
  require count == 0 or not findings[count - 1].is_weaker_than(findings[at])
  require count == findings.size or findings[count].is_weaker_than(findings[at])

  spec first = findings[..count].map(each => each.statement)

  claim first.has(findings[at].statement)
  claim is_weakest_of_circle(findings[at], findings)
    == is_step_of_circle(findings[at].statement, first)

  prove at < count and first[at] == findings[at].statement
  prove every i in 0..findings.size { (i < count) == not findings[i].is_weaker_than(findings[at]) }
  on_circle_with_more(findings[at].statement, first, no_weaker_than(findings[at], findings))
  on_circle_with_more(findings[at].statement, no_weaker_than(findings[at], findings), first)
}

// Whether the two lists have the same findings, counting a tie either way round.
pub spec fn are_same_findings<T: Key + Copy>(ours: [Finding<T>], theirs: [Finding<T>]) -> Bool {
  (every finding in ours { is_listed(finding, theirs) })
    and every finding in theirs { is_listed(finding, ours) }
}

proof fn same_circles<T: Key + Copy>(
  ours: [Finding<T>],
  theirs: [Finding<T>],
  finding: Finding<T>,
) {
  require are_same_findings(ours, theirs), is_listed(finding, ours)

  claim is_weakest_of_circle(finding, ours) == is_weakest_of_circle(finding, theirs)
  claim if finding.statement is :tied(a, b) {
    is_weakest_of_circle(finding, ours)
      == is_weakest_of_circle(Finding { statement: :tied(b, a), margin: finding.margin }, theirs)
  }

  on_circle_with_more(
    finding.statement,
    no_weaker_than(finding, ours),
    no_weaker_than(finding, theirs),
  )
  on_circle_with_more(
    finding.statement,
    no_weaker_than(finding, theirs),
    no_weaker_than(finding, ours),
  )
  if finding.statement is :tied(a, b) {
    turned = Finding { statement: :tied(b, a), margin: finding.margin }
    on_circle_either_way(a, b, no_weaker_than(finding, theirs))
    on_circle_with_more(
      turned.statement,
      no_weaker_than(finding, theirs),
      no_weaker_than(turned, theirs),
    )
    on_circle_with_more(
      turned.statement,
      no_weaker_than(turned, theirs),
      no_weaker_than(finding, theirs),
    )
  }
}

// Neither the order of the findings nor the way round of a tie changes what's set aside.
pub proof fn same_are_set_aside<T: Key + Copy>(ours: [Finding<T>], theirs: [Finding<T>]) {
  require are_same_findings(ours, theirs)

  claim every finding in standing_among(ours) { is_listed(finding, standing_among(theirs)) }
  claim every finding in without_weak_ties(ours) { is_listed(finding, without_weak_ties(theirs)) }

  prove every finding in standing_among(ours) { is_listed(finding, standing_among(theirs)) } by {
    same_circles(ours, theirs, finding)
  }

  prove every finding in without_weak_ties(ours) {
    is_listed(finding, without_weak_ties(theirs))
  } by {
    same_circles(ours, theirs, finding)
  }
}
