// Says who is responsible for a merge that was refused.

import ./chains { was_said }
import ./statement { Statement }

// Which of the two rankings in `first.merge(second)` a statement comes from.
pub type Source = first | second | both

pub data Citation<T> { statement: Statement<T>, source: Source }

// A circle like a Contradiction's, with the source of each statement.
pub data Conflict<T> { circle: List<Citation<T>> }

Conflict<T: Shown> is Shown {
  fn text(self) -> Text {
    steps = @circle.map(step => "{step.statement} ({step.source.name})")
    "the rankings contradict each other: {steps.join(", ")}"
  }
}

// Whether the source names just the lists that have the statement.
pub spec fn Citation.is_right<T: Key + Copy>(
  self,
  first: [Statement<T>],
  second: [Statement<T>],
) -> Bool {
  was_said(@statement, first) == (@source != :second)
    and was_said(@statement, second) == (@source != :first)
}

// Each statement in the circle has to be in one of the two lists.
pub fn attribute<T: Key + Copy + Owned>(
  circle: [Statement<T>],
  first: [Statement<T>],
  second: [Statement<T>],
) -> Conflict<T> {
  claim result.circle.map(step => step.statement) == circle
  claim every step in result.circle { step.is_right(first, second) }

  (in_first, in_second) = (Set.of(first), Set.of(second))
  cited = circle.map(statement => {
    source: Source = match (statement.is_among(in_first), statement.is_among(in_second)) {
      (true, true) => :both
      (true, false) => :first
      (false, true) => :second
      (false, false) => panic("a circle is made of the statements that were merged")
    }

    Citation { statement, source }
  })

  Conflict { circle: cited }
}
