// What a pool finds about one pair of items, and how strongly.

import ./statement { Statement }

// The view of a pair that has the most support, and by how much weight.
pub data Finding<T> { statement: Statement<T>, margin: Int }

Finding<T: Shown> is Shown {
  fn text(self) -> Text { "{@statement} ({@margin})" }
}

pub fn Finding.is_preference(self) -> Bool { @statement is :better(_, _) }

// A smaller margin is weaker, and at equal margins, a tie is weaker than a preference.
pub spec fn Finding.is_weaker_than(self, other: Finding<T>) -> Bool {
  @margin < other.margin
    or (@margin == other.margin and @statement is :tied(_, _) and other.statement is :better(_, _))
}

// A key that's lower for a weaker finding.
internal fn Finding.strength(self) -> (Int, Bool) { (@margin, @is_preference()) }

// Returns the finding as each step that it can be in a circle, since a tie leads both ways.
internal fn Finding.steps<T: Copy>(self) -> List<Finding<T>> {
  :tied(left, right) = @statement else return [self]
  [self, Finding { statement: :tied(right, left), margin: @margin }]
}

// Returns the finding, turned round if it's a tie that ends at this item.
internal fn Finding.turned_to_leave<T: Key + Copy>(self, item: T) -> Finding<T> {
  if @statement is :tied(left, right) and right == item {
    return Finding { statement: :tied(right, left), margin: @margin }
  }

  self
}

pub spec fn is_strongest_first<T: Key + Copy>(findings: [Finding<T>]) -> Bool {
  every i in 0..findings.size {
    every j in 0..i { not findings[j].is_weaker_than(findings[i]) }
  }
}

// Whether this is one of the findings, counting a tie either way round.
pub spec fn is_listed<T: Key + Copy>(finding: Finding<T>, findings: [Finding<T>]) -> Bool {
  findings.has(finding)
    or (finding.statement is :tied(left, right)
      and findings.has(Finding { statement: :tied(right, left), margin: finding.margin }))
}
