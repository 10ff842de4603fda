// Carries what statements imply from nodes to items, and from items to groups.

part of inference

// Whether the statements imply that each item of one group is at least as good as each of another.
pub spec fn implies_of_groups<T: Key + Copy + Owned>(
  statements: [Statement<T>],
  groups: Map<T, Size>,
  high: Int,
  low: Int,
) -> Bool {
  opaque

  every a: T, b: T {
    if groups.get(a) is some(x) and groups.get(b) is some(y) and x == high and y == low {
      implies(statements, a, b)
    }
  }
}

proof fn groups_by_way_of<T: Key + Copy + Owned>(
  statements: [Statement<T>],
  groups: Map<T, Size>,
  high: Int,
  middle: Int,
  low: Int,
) {
  require has_member(groups, middle)
  require implies_of_groups(statements, groups, high, middle),
    implies_of_groups(statements, groups, middle, low)

  claim implies_of_groups(statements, groups, high, low)

  if groups.entry_list().first_where(entry => entry.value == middle) is some(via) {
    prove every a: T, b: T {
      if groups.get(a) is some(x) and groups.get(b) is some(y) and x == high and y == low {
        implies(statements, a, b)
      }
    } by {
      implies_by_way_of(statements, a, via.key, b)
    }
  }
}

proof fn groups_of_said<T: Key + Copy + Owned>(
  statements: [Statement<T>],
  groups: Map<T, Size>,
  said: Statement<T>,
) {
  require statements.has(said), groups.has(said.left()), groups.has(said.right())
  require ties_are_implied(statements, groups)

  claim implies_of_groups(statements, groups, groups[said.left()], groups[said.right()])

  implies_what_was_said(statements, said)
  prove every a: T, b: T {
    if groups.get(a) == groups[said.left()] and groups.get(b) == groups[said.right()] {
      implies(statements, a, b)
    }
  } by {
    implies_by_way_of(statements, a, said.left(), said.right())
  }
}

// Whether the two statements are the same, but that the first has each item's position in `nodes`.
spec fn is_numbered<T: Key + Copy + Owned>(
  numbered: Statement<Int>,
  said: Statement<T>,
  nodes: Set<T>,
) -> Bool {
  (numbered is :better(_, _)) == (said is :better(_, _))
    and 0 <= numbered.left() < nodes.size
    and 0 <= numbered.right() < nodes.size
    and nodes.key_at(numbered.left()) == said.left()
    and nodes.key_at(numbered.right()) == said.right()
}

proof fn implies_by_name<T: Key + Copy + Owned>(
  numbered: [Statement<Int>],
  statements: [Statement<T>],
  nodes: Set<T>,
  from: Int,
  to: Int,
) {
  require numbered.size == statements.size, 0 <= from < nodes.size, 0 <= to < nodes.size
  require every at, each in numbered { is_numbered(each, statements[at], nodes) }
  require implies(numbered, from, to)

  claim implies(statements, nodes.key_at(from), nodes.key_at(to))

  start = nodes.key_at(from)
  prove every said in statements {
    (if implies(statements, start, said.left()) { implies(statements, start, said.right()) })
      and (if said is :tied(left, right) and implies(statements, start, right) {
        implies(statements, start, left)
      })
  } by {
    implies_what_was_said(statements, said)
    implies_by_way_of(statements, start, said.left(), said.right())
  }

  by_induction(
    numbered,
    from,
    to,
    node => 0 <= node < nodes.size and implies(statements, start, nodes.key_at(node)),
  )
}
