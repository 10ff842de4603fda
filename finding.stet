// What a pool finds about one pair of items, and how strongly.

import ./statement { Statement }

// The view of a pair that has the most support, and by how much weight.
pub data Finding<T> { statement: Statement<T>, margin: Int }

Finding<T: Shown> is Shown {
  fn text(self) -> Text { "{@statement} ({@margin})" }
}

pub fn Finding.is_preference(self) -> Bool { @statement is :better(_, _) }

// A smaller margin is weaker, and at equal margins, a tie is weaker than a preference.
internal fn Finding.strength(self) -> Int { 2 * @margin + Int(@is_preference()) }

// Returns the finding as each step that it can be in a circle, since a tie leads both ways.
internal fn Finding.steps<T: Copy>(self) -> List<Finding<T>> {
  :tied(left, right) = @statement else return [self]
  [self, Finding { statement: :tied(right, left), margin: @margin }]
}
