// Ties a Reach's sets of bits to the statements that were added to it.

part of reach

spec fn are_links_of<T: Key + Copy + Owned>(
  links: Links,
  items: Set<T>,
  added: [Statement<T>],
) -> Bool {
  links.below.size == items.size
    and (every said in added { items.has(said.left()) and items.has(said.right()) })
    and every a in 0..items.size {
      every b in 0..items.size {
        holds_pair(links.below, a, b) == implies(added, items.key_at(a), items.key_at(b))
      }
    }
}

// Whether the item leads to a marked node that leads back to it.
spec fn meets_mark<T: Key + Copy + Owned>(
  circled: BitSet,
  items: Set<T>,
  added: [Statement<T>],
  item: T,
) -> Bool {
  any node in 0..items.size {
    circled.has(node)
      and implies(added, item, items.key_at(node))
      and implies(added, items.key_at(node), item)
  }
}

// Whether each marked node is on a circle, and each preference that's on a circle meets one.
spec fn marks_circles<T: Key + Copy + Owned>(
  circled: BitSet,
  items: Set<T>,
  added: [Statement<T>],
) -> Bool {
  (every node: Int {
    if circled.has(node) {
      0 <= node < items.size and implies_strictly(added, items.key_at(node), items.key_at(node))
    }
  })
    and every said in added {
      if said is :better(high, low) and implies(added, low, high) {
        meets_mark(circled, items, added, high)
      }
    }
}

proof fn nothing_follows_from_nothing<T: Key + Copy>(none_yet: [Statement<T>]) {
  require none_yet.size == 0

  claim every a: T, b: T { implies(none_yet, a, b) == (a == b) }
}

proof fn links_with_one_more<T: Key + Copy + Owned>(
  before: Links,
  after: Links,
  items: Set<T>,
  added: [Statement<T>],
  said: Statement<T>,
  left: Size,
  right: Size,
) {
  require are_links_of(before, items, added), after.below.size == items.size
  require items.position(said.left()) == Int(left), items.position(said.right()) == Int(right)
  require every a: Int, b: Int {
    holds_pair(after.below, a, b)
      == (holds_pair(before.below, a, b)
        or (holds_pair(before.below, a, left) and holds_pair(before.below, right, b))
        or (said is :tied(_, _)
          and holds_pair(before.below, a, right)
          and holds_pair(before.below, left, b)))
  }

  claim are_links_of(after, items, added + [said])

  prove every a in 0..items.size {
    every b in 0..items.size {
      holds_pair(after.below, a, b) == implies(added + [said], items.key_at(a), items.key_at(b))
    }
  } by {
    implies_with_one_more(added, said, items.key_at(a), items.key_at(b))
  }
}

spec fn closes_circle<T: Key + Copy>(added: [Statement<T>], said: Statement<T>) -> Bool {
  match said {
    :better(left, right) => implies(added, right, left)
    :tied(left, right) => implies(added, left, right) != implies(added, right, left)
  }
}

proof fn marks_with_one_more<T: Key + Copy + Owned>(
  before: BitSet,
  after: BitSet,
  items: Set<T>,
  added: [Statement<T>],
  said: Statement<T>,
  left: Size,
) {
  require marks_circles(before, items, added), left < items.size, items.key_at(left) == said.left()
  require every node: Int {
    after.has(node) == (before.has(node) or (node == left and closes_circle(added, said)))
  }

  spec more = added + [said]

  claim marks_circles(after, items, more)

  prove every a: T, b: T {
    if implies(added, a, b) { implies(more, a, b) }
  } by {
    implies_with_one_more(added, said, a, b)
  }

  prove every node in 0..items.size {
    if before.has(node) {
      implies_strictly(more, items.key_at(node), items.key_at(node))
    }
  }

  if closes_circle(added, said) { closed_circle(added, said) }
  prove every strict in more {
    if strict is :better(high, low) and implies(more, low, high) {
      meets_mark(after, items, more, high)
    }
  } by {
    if not (added.has(strict) and implies(added, strict.right(), strict.left())) {
      new_circle(added, said, strict)
    }
  }
}

proof fn closed_circle<T: Key + Copy>(added: [Statement<T>], said: Statement<T>) {
  require closes_circle(added, said)

  spec more = added + [said]

  claim implies_strictly(more, said.left(), said.left())

  prove every a: T, b: T { implies(more, a, b) == implies_across(added, said, a, b) } by {
    implies_with_one_more(added, said, a, b)
  }

  implies_itself(added, said.left())
  if said is :tied(left, right) {
    if implies(added, left, right) {
      one_way_is_strict(added, left, right)
    } else {
      one_way_is_strict(added, right, left)
    }
  }
}

// A preference that's on a circle only now is on one that the new statement closed.
proof fn new_circle<T: Key + Copy>(
  added: [Statement<T>],
  said: Statement<T>,
  strict: Statement<T>,
) {
  spec more = added + [said]

  require more.has(strict), strict is :better(_, _), implies(more, strict.right(), strict.left())
  require not (added.has(strict) and implies(added, strict.right(), strict.left()))

  claim closes_circle(added, said)
  claim implies(more, strict.left(), said.left()) and implies(more, said.left(), strict.left())

  implies_with_one_more(added, said, strict.right(), strict.left())
  implies_is_transitive(added)
}

proof fn on_circle_by_marks<T: Key + Copy + Owned>(
  circled: BitSet,
  items: Set<T>,
  added: [Statement<T>],
  said: Statement<T>,
) {
  require marks_circles(circled, items, added), added.has(said)

  claim if said is :better(left, right) {
    is_step_of_circle(said, added) == implies(added, right, left)
  }

  claim if said is :tied(left, _) {
    is_step_of_circle(said, added) == meets_mark(circled, items, added, left)
  }

  on_circle_if_it_leads_back(said, added)
  implies_is_transitive(added)
}
