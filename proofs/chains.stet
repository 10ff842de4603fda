// The rules for reasoning about `implies`, so that no other proof has to look at a chain.

part of chains

proof fn implied_by<T: Key + Copy>(chain: Chain<T>, statements: [Statement<T>], a: T, b: T) {
  require chain.links(statements, a, b)

  claim implies(statements, a, b)
}

pub proof fn implies_itself<T: Key + Copy>(statements: [Statement<T>], a: T) {
  claim implies(statements, a, a)

  // The empty chain will do.
  implied_by(Chain<T> { steps: [] }, statements, a, a)
}

pub proof fn implies_what_was_said<T: Key + Copy>(statements: [Statement<T>], said: Statement<T>) {
  require was_said(said, statements)

  claim implies(statements, said.left(), said.right())
  claim if said is :tied(left, right) { implies(statements, right, left) }

  implied_by(Chain<T> { steps: [said] }, statements, said.left(), said.right())
  if said is :tied(left, right) {
    implied_by(Chain<T> { steps: [:tied(right, left)] }, statements, right, left)
  }
}

pub proof fn implies_by_way_of<T: Key + Copy>(statements: [Statement<T>], a: T, b: T, c: T) {
  claim if implies(statements, a, b) and implies(statements, b, c) { implies(statements, a, c) }

  unfold implies(statements, a, b)
  unfold implies(statements, b, c)
  prove every first: Chain<T>, second: Chain<T> {
    if first.links(statements, a, b) and second.links(statements, b, c) {
      implies(statements, a, c)
    }
  } by {
    implied_by(Chain<T> { steps: first.steps + second.steps }, statements, a, c)
  }
}

// Whether no statement leads from an item that passes the test to one that doesn't.
pub spec fn stay_within<T: Key + Copy>(statements: [Statement<T>], test: fn(T) -> Bool) -> Bool {
  every said in statements {
    match said {
      :better(left, right) => not test(left) or test(right)
      :tied(left, right) => test(left) == test(right)
    }
  }
}

// What each statement passes on, a chain of them passes on.
pub proof fn by_induction<T: Key + Copy>(
  statements: [Statement<T>],
  a: T,
  b: T,
  test: fn(T) -> Bool,
) {
  require implies(statements, a, b), test(a), stay_within(statements, test)

  claim test(b)

  prove every chain: Chain<T> {
    if chain.links(statements, a, b) { test(b) }
  } by {
    if chain.steps.size > 0 {
      along_chain(chain, statements, a, b, test, chain.steps.size - 1)
    }
  }
}

proof fn along_chain<T: Key + Copy>(
  chain: Chain<T>,
  statements: [Statement<T>],
  a: T,
  b: T,
  test: fn(T) -> Bool,
  at: Int,
) {
  require chain.links(statements, a, b),
    test(a),
    stay_within(statements, test),
    0 <= at < chain.steps.size

  claim test(chain.steps[at].right())

  if at > 0 { along_chain(chain, statements, a, b, test, at - 1) }
}

// What follows from some statements follows from more.
pub proof fn implies_with_more<T: Key + Copy>(
  fewer: [Statement<T>],
  more: [Statement<T>],
  a: T,
  b: T,
) {
  require every said in fewer { was_said(said, more) }

  claim if implies(fewer, a, b) { implies(more, a, b) }
}

pub proof fn implies_is_transitive<T: Key + Copy>(statements: [Statement<T>]) {
  claim every a: T { implies(statements, a, a) }
  claim every a: T, b: T, c: T {
    if implies(statements, a, b) and implies(statements, b, c) { implies(statements, a, c) }
  }

  claim every said in statements {
    implies(statements, said.left(), said.right())
      and if said is :tied(left, right) { implies(statements, right, left) }
  }

  prove every a: T, b: T, c: T {
    if implies(statements, a, b) and implies(statements, b, c) { implies(statements, a, c) }
  } by {
    implies_by_way_of(statements, a, b, c)
  }

  prove every said in statements {
    implies(statements, said.left(), said.right())
      and if said is :tied(left, right) { implies(statements, right, left) }
  } by {
    implies_what_was_said(statements, said)
  }
}

pub proof fn on_circle_if_it_leads_back<T: Key + Copy>(
  said: Statement<T>,
  statements: [Statement<T>],
) {
  require was_said(said, statements)

  claim is_step_of_circle(said, statements)
    == implies_strictly(statements, said.right(), said.left())

  prove every chain: Chain<T> {
    if is_circle_of(chain.steps, statements) and chain.steps.has(said) {
      implies_strictly(statements, said.right(), said.left())
    }
  } by {
    if chain.steps.find(said) is some(at) { circle_leads_back(chain, statements, at) }
  }

  prove every strict in statements {
    if strict is :better(high, low)
        and implies(statements, said.right(), high)
        and implies(statements, low, said.left()) {
      is_step_of_circle(said, statements)
    }
  } by {
    chains_make_circle(said, strict, statements)
  }
}

proof fn circle_leads_back<T: Key + Copy>(chain: Chain<T>, statements: [Statement<T>], at: Int) {
  require is_circle_of(chain.steps, statements), 0 <= at < chain.steps.size

  spec steps = chain.steps

  claim implies_strictly(statements, steps[at].right(), steps[at].left())

  implied_by(Chain<T> { steps: steps[at + 1..] }, statements, steps[at].right(), steps[0].left())
  if at > 0 {
    implied_by(Chain<T> { steps: steps[1..at] }, statements, steps[0].right(), steps[at].left())
  }
}

proof fn chains_make_circle<T: Key + Copy>(
  said: Statement<T>,
  strict: Statement<T>,
  statements: [Statement<T>],
) {
  require was_said(said, statements), statements.has(strict), strict is :better(_, _)
  require implies(statements, strict.right(), said.left()),
    implies(statements, said.right(), strict.left())

  claim is_step_of_circle(said, statements)

  unfold implies(statements, strict.right(), said.left())
  unfold implies(statements, said.right(), strict.left())
  prove every there: Chain<T>, back: Chain<T> {
    if there.links(statements, strict.right(), said.left())
        and back.links(statements, said.right(), strict.left()) {
      is_step_of_circle(said, statements)
    }
  } by {
    first = Chain<T> { steps: [strict] + there.steps }
    second = Chain<T> { steps: [said] + back.steps }
    prove first.links(statements, strict.left(), said.left())
    prove second.links(statements, said.left(), strict.left())
    prove (first.steps + second.steps)[first.steps.size] == said
    shown_by_circle(Chain<T> { steps: first.steps + second.steps }, said, statements)
  }
}

proof fn shown_by_circle<T: Key + Copy>(
  chain: Chain<T>,
  said: Statement<T>,
  statements: [Statement<T>],
) {
  require is_circle_of(chain.steps, statements), chain.steps.has(said)

  claim is_step_of_circle(said, statements)
}

// A circle of some statements is a circle of more.
pub proof fn on_circle_with_more<T: Key + Copy>(
  said: Statement<T>,
  fewer: [Statement<T>],
  more: [Statement<T>],
) {
  require every each in fewer { was_said(each, more) }

  claim if is_step_of_circle(said, fewer) { is_step_of_circle(said, more) }

  // The same circle will do.
  prove every chain: Chain<T> {
    if is_circle_of(chain.steps, fewer) and chain.steps.has(said) { is_step_of_circle(said, more) }
  }
}

// A tie is on a circle one way round if it is the other way, since a circle can pass it twice.
pub proof fn on_circle_either_way<T: Key + Copy>(a: T, b: T, statements: [Statement<T>]) {
  require was_said(:tied(a, b), statements)

  claim is_step_of_circle(:tied(a, b), statements) == is_step_of_circle(:tied(b, a), statements)

  on_circle_if_it_leads_back(:tied(a, b), statements)
  implies_is_transitive(statements)
}
