// The lemmas that the claims of circles.stet are proved by.

part of circles

proof fn no_weaker_come_first<T: Key + Copy>(findings: [Finding<T>], at: Int, count: Int) {
  require is_strongest_first(findings), 0 <= at < findings.size, 0 <= count <= findings.size
  require count == 0 or not findings[count - 1].is_weaker_than(findings[at])
  require count == findings.size or findings[count].is_weaker_than(findings[at])

  spec first = findings[..count].map(each => each.statement)

  claim first.has(findings[at].statement)
  claim is_weakest_of_circle(findings[at], findings)
    == is_step_of_circle(findings[at].statement, first)

  prove at < count and first[at] == findings[at].statement
  prove every i in 0..findings.size { (i < count) == not findings[i].is_weaker_than(findings[at]) }
  on_circle_with_more(findings[at].statement, first, no_weaker_than(findings[at], findings))
  on_circle_with_more(findings[at].statement, no_weaker_than(findings[at], findings), first)
}
