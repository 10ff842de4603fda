// Merges two rankings, or says which of their statements conflict.

part of preferences

// Returns the items, preferences and ties of both rankings, with all that they imply together. It's
// refused if that would reverse a strict preference, or turn one into a tie.
pub fn Ranking.merge(self, other: Ranking<T>) -> Ranking<T> fails Conflict<T> {
  claim if succeeds { result.includes(self) and result.includes(other) }
  claim if succeeds {
    every item: T { result.has(item) == (@has(item) or other.has(item)) }
  }

  // It adds nothing that could be avoided.
  claim if succeeds {
    every wider: Ranking<T> {
      if wider.includes(self) and wider.includes(other) { wider.includes(result) }
    }
  }

  // A later refusal quotes the same words.
  claim if succeeds {
    every said: Statement<T> {
      result.grounds().has(said) == (@grounds().has(said) or other.grounds().has(said))
    }
  }

  claim if fails conflict.Conflict { circle } {
    is_circle(circle.map(step => step.statement))
      and every step in circle { step.is_right(@grounds(), other.grounds()) }
  }

  // Nobody is blamed for a view that they don't hold.
  claim if fails conflict.Conflict { circle } {
    every step in circle {
      (step.source == :second or @holds(step.statement))
        and (step.source == :first or other.holds(step.statement))
    }
  }

  (ours, theirs) = (@grounds(), other.grounds())

  // Repeats are dropped, or merging rankings that share a past would double them each time.
  statements = Set.of(ours + theirs).into_list()
  prove every said: Statement<T> { statements.has(said) == (ours.has(said) or theirs.has(said)) }
  merged = Ranking.of(statements, @items() + other.items()) catch contradiction {
    // So `attribute` can't panic.
    prove every said in contradiction.circle { was_said(said, ours) or was_said(said, theirs) }
    fail conflict.attribute(contradiction.circle, ours, theirs)
  }

  prove every item: T { merged.has(item) == (@has(item) or other.has(item)) }
  proof includes_what_follows(merged, self, ours)
  proof includes_what_follows(merged, other, theirs)
  prove every wider: Ranking<T> {
    if wider.includes(self) and wider.includes(other) { wider.includes(merged) }
  } by {
    includes_what_follows(wider, merged, statements)
  }

  merged
}

// Returns statements that imply all of the ranking, in their author's words where it has those.
fn Ranking.grounds(self) -> List<Statement<T>> {
  claim @holds_all(result) and @follows_from(result)

  @stated else @fewest_statements()
}
