// The rules for reasoning about `implies`, so that no other proof has to look at a chain.

part of chains

proof fn implied_by<T: Key + Copy>(chain: Chain<T>, statements: [Statement<T>], a: T, b: T) {
  require chain.links(statements, a, b)

  claim implies(statements, a, b)
}

pub proof fn implies_itself<T: Key + Copy>(statements: [Statement<T>], a: T) {
  claim implies(statements, a, a)

  // The empty chain will do.
  implied_by(Chain<T> { steps: [] }, statements, a, a)
}

pub proof fn implies_what_was_said<T: Key + Copy>(statements: [Statement<T>], said: Statement<T>) {
  require was_said(said, statements)

  claim implies(statements, said.left(), said.right())
  claim if said is :tied(left, right) { implies(statements, right, left) }

  implied_by(Chain<T> { steps: [said] }, statements, said.left(), said.right())
  if said is :tied(left, right) {
    implied_by(Chain<T> { steps: [:tied(right, left)] }, statements, right, left)
  }
}

pub proof fn implies_by_way_of<T: Key + Copy>(statements: [Statement<T>], a: T, b: T, c: T) {
  claim if implies(statements, a, b) and implies(statements, b, c) { implies(statements, a, c) }

  unfold implies(statements, a, b)
  unfold implies(statements, b, c)
  prove every first: Chain<T>, second: Chain<T> {
    if first.links(statements, a, b) and second.links(statements, b, c) {
      implies(statements, a, c)
    }
  } by {
    implied_by(Chain<T> { steps: first.steps + second.steps }, statements, a, c)
  }
}

// Whether no statement leads from an item that passes the test to one that doesn't.
pub spec fn stay_within<T: Key + Copy>(statements: [Statement<T>], test: fn(T) -> Bool) -> Bool {
  every said in statements {
    match said {
      :better(left, right) => not test(left) or test(right)
      :tied(left, right) => test(left) == test(right)
    }
  }
}

// What each statement passes on, a chain of them passes on.
pub proof fn by_induction<T: Key + Copy>(
  statements: [Statement<T>],
  a: T,
  b: T,
  test: fn(T) -> Bool,
) {
  require implies(statements, a, b), test(a), stay_within(statements, test)

  claim test(b)

  prove every chain: Chain<T> {
    if chain.links(statements, a, b) { test(b) }
  } by {
    if chain.steps.size > 0 {
      along_chain(chain, statements, a, b, test, chain.steps.size - 1)
    }
  }
}

proof fn along_chain<T: Key + Copy>(
  chain: Chain<T>,
  statements: [Statement<T>],
  a: T,
  b: T,
  test: fn(T) -> Bool,
  at: Int,
) {
  require chain.links(statements, a, b),
    test(a),
    stay_within(statements, test),
    0 <= at < chain.steps.size

  claim test(chain.steps[at].right())

  if at > 0 { along_chain(chain, statements, a, b, test, at - 1) }
}
