// What it means for statements to follow on from each other. This file is only for claims, and
// none of it runs.

part proofs/chains

import ./statement { Statement }

// Whether this is one of the statements, counting a tie either way round.
pub spec fn was_said<T: Key + Copy>(said: Statement<T>, statements: [Statement<T>]) -> Bool {
  statements.has(said) or (said is :tied(left, right) and statements.has(:tied(right, left)))
}

// Whether the steps lead from one item to the other, each beginning where the one before it ended.
pub spec fn is_chain<T: Key + Copy>(steps: [Statement<T>], from: T, to: T) -> Bool {
  if steps.size == 0 { return from == to }

  steps[0].left() == from
    and steps[steps.size - 1].right() == to
    and every at in 1..steps.size { steps[at - 1].right() == steps[at].left() }
}

// Whether the steps begin with a strict preference, and lead back to the item that it prefers.
pub spec fn is_circle<T: Key + Copy>(steps: [Statement<T>]) -> Bool {
  steps.size > 0 and steps[0] is :better(start, _) and is_chain(steps, start, start)
}

// Whether the steps are a circle, and each is one of the statements.
pub spec fn is_circle_of<T: Key + Copy>(steps: [Statement<T>], statements: [Statement<T>]) -> Bool {
  is_circle(steps) and every step in steps { was_said(step, statements) }
}

pub spec data Chain<T> { steps: List<Statement<T>> }

pub spec fn Chain.links<T: Key + Copy>(self, statements: [Statement<T>], from: T, to: T) -> Bool {
  is_chain(@steps, from, to) and every step in @steps { was_said(step, statements) }
}

// Whether it follows from the statements that a is at least as good as b.
pub spec fn implies<T: Key + Copy>(statements: [Statement<T>], a: T, b: T) -> Bool {
  opaque

  any chain: Chain<T> { chain.links(statements, a, b) }
}

// Whether a chain leads from `from` to `to`, and has a strict preference in it.
pub spec fn implies_strictly<T: Key + Copy>(statements: [Statement<T>], from: T, to: T) -> Bool {
  any said in statements {
    said is :better(high, low) and implies(statements, from, high) and implies(statements, low, to)
  }
}

// Whether some circle of the statements has this one as a step. It may pass an item twice.
pub spec fn is_step_of_circle<T: Key + Copy>(
  said: Statement<T>,
  statements: [Statement<T>],
) -> Bool {
  opaque

  any chain: Chain<T> {
    is_circle_of(chain.steps, statements) and chain.steps.has(said)
  }
}

pub spec fn mentions<T: Key + Copy>(statements: [Statement<T>], item: T) -> Bool {
  any said in statements { said.left() == item or said.right() == item }
}
