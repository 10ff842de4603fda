// Why each half of the rounds has the same circles without the other's links.

part of weakest_steps

// Whether a link with this id, from round `first` on, is on a circle by the end of its own round.
spec fn has_circled(links: [Link], first: Int, id: Int) -> Bool {
  any link in links {
    link.id == id and link.round >= first and is_circled(link, links)
  }
}

spec fn are_component_leaders(leaders: [u32], links: [Link], round: Int) -> Bool {
  (every node, leader in leaders {
    leader < leaders.size
      and leads(links, round, node, leader)
      and leads(links, round, leader, node)
  })
    and every a in 0..leaders.size {
      every b in 0..leaders.size {
        (leaders[a] == leaders[b]) == (leads(links, round, a, b) and leads(links, round, b, a))
      }
    }
}

// Whether the set has just the leaders that both ends of a strict link share.
spec fn are_circled(circled: BitSet, leaders: [u32], links: [Link], round: Int) -> Bool {
  (every link in links {
    if link.round <= round and link.is_strict {
      link.from < leaders.size and link.to < leaders.size
    }
  })
    and every leader: u32 {
      circled.has(leader) == any link in links {
        link.round <= round
          and link.is_strict
          and leaders.get(link.from) == leader
          and leaders.get(link.to) == leader
      }
    }
}

proof fn circled_are_on_circles(circled: BitSet, leaders: [u32], links: [Link], round: Int) {
  require are_component_leaders(leaders, links, round), are_circled(circled, leaders, links, round)

  claim every node, leader in leaders {
    circled.has(leader) == leads_strictly(links, round, node, node)
  }

  leads_is_transitive(links, round)
}

spec fn Tangles.are_those_of(self, links: [Link], round: Int) -> Bool {
  are_component_leaders(@leaders, links, round) and every node, leader in @leaders {
    @circled.has(leader) == leads_strictly(links, round, node, node)
  }
}

spec fn Tangles.cover(self, link: Link) -> Bool {
  link.from < @leaders.size and link.to < @leaders.size
}

spec fn Tangles.leader_of(self, node: Int) -> Int {
  if 0 <= node < @leaders.size { @leaders[node] } else { node }
}

// Whether `earlier` has just the encircled links before the middle round, and `later` has just
// those that aren't encircled, shrunk.
spec fn Tangles.divide(self, links: [Link], middle: Int, earlier: [Link], later: [Link]) -> Bool {
  (every link in links {
    @cover(link)
      and if @encircle(link) {
        link.round >= middle or earlier.has(link)
      } else {
        later.has(@shrink(link))
      }
  })
    and (every link in earlier { links.has(link) and link.round < middle })
    and every shrunk in later {
      any link in links {
        @cover(link) and not @encircle(link) and shrunk == @shrink(link)
      }
    }
}

// Whether one of the links that go to neither half has this id.
spec fn Tangles.settle(self, links: [Link], middle: Int, id: Int) -> Bool {
  any link in links {
    link.id == id and link.round >= middle and @cover(link) and @encircle(link)
  }
}

proof fn halves_keep_circles(
  links: [Link],
  tangles: Tangles,
  first: Int,
  middle: Int,
  earlier: [Link],
  later: [Link],
) {
  require first <= middle,
    tangles.are_those_of(links, middle),
    tangles.divide(links, middle, earlier, later)

  claim every id: Int {
    has_circled(links, first, id)
      == (has_circled(earlier, first, id)
        or tangles.settle(links, middle, id)
        or has_circled(later, middle + 1, id))
  }

  prove every link in links {
    is_circled(link, links)
      == if not tangles.encircle(link) {
        link.round > middle and is_circled(tangles.shrink(link), later)
      } else {
        link.round >= middle or is_circled(link, earlier)
      }
  } by {
    encircled_by_middle(link, links, tangles, middle)
    if link.round < middle and tangles.encircle(link) {
      earlier_keep_circles(link, links, tangles, middle, earlier, later)
    }

    if link.round > middle and not tangles.encircle(link) {
      shrinking_adds_no_circle(link, links, tangles, middle, earlier, later)
      shrinking_keeps_circles(link, links, tangles, middle, earlier, later)
    }
  }

  prove every link in earlier {
    if is_circled(link, earlier) { is_circled(link, links) }
  }
}

proof fn encircled_by_middle(link: Link, links: [Link], tangles: Tangles, middle: Int) {
  require tangles.are_those_of(links, middle), links.has(link), tangles.cover(link)

  claim if link.round <= middle and is_circled(link, links) { tangles.encircle(link) }
  claim if link.round >= middle and tangles.encircle(link) { is_circled(link, links) }

  encircled_if_on_circle(link, links, tangles, middle)
  if link.round <= middle { leads_with_more(links, link.round, links, middle) }
  if link.round >= middle { leads_with_more(links, middle, links, link.round) }
}

// Every link of an early circle is encircled.
proof fn earlier_keep_circles(
  link: Link,
  links: [Link],
  tangles: Tangles,
  middle: Int,
  earlier: [Link],
  later: [Link],
) {
  require tangles.are_those_of(links, middle), tangles.divide(links, middle, earlier, later)
  require links.has(link), link.round < middle

  spec round = Int(link.round)

  claim is_circled(link, links) == is_circled(link, earlier)

  if is_circled(link, links) {
    prove every step in links {
      if step.round <= round
          and leads(links, round, link.to, step.from)
          and leads(links, round, step.to, link.from) {
        earlier.has(step)
      }
    } by {
      on_same_circle(link, step, links, round)
      leads_with_more(links, round, links, middle)
      encircled_if_on_circle(step, links, tangles, middle)
    }

    keeps_ways_between(links, earlier, round, link.to, link.from)
  }
}

proof fn on_same_circle(link: Link, step: Link, links: [Link], round: Int) {
  require links.has(link), link.round <= round, leads_strictly(links, round, link.to, link.from)
  require leads(links, round, link.to, step.from), leads(links, round, step.to, link.from)

  claim leads_strictly(links, round, step.to, step.from)

  leads_is_transitive(links, round)
}

proof fn encircled_if_on_circle(link: Link, links: [Link], tangles: Tangles, middle: Int) {
  require tangles.are_those_of(links, middle), links.has(link), tangles.cover(link)

  claim tangles.encircle(link)
    == (leads(links, middle, link.from, link.to)
      and leads_strictly(links, middle, link.to, link.from))
  claim link.round > middle or leads(links, middle, link.from, link.to)

  leads_is_transitive(links, middle)
}

// A way from `start` to `end` only needs the links that lie between them.
proof fn keeps_ways_between(links: [Link], kept: [Link], round: Int, start: Int, end: Int) {
  require leads_strictly(links, round, start, end)
  require every step in links {
    if step.round <= round
        and leads(links, round, start, step.from)
        and leads(links, round, step.to, end) {
      kept.has(step)
    }
  }

  claim leads_strictly(kept, round, start, end)

  leads_is_transitive(links, round)
  leads_is_transitive(kept, round)
  prove every a: Int, b: Int {
    if leads(links, round, start, a) and leads(links, round, a, b) and leads(links, round, b, end) {
      leads(kept, round, a, b)
    }
  } by {
    along_links(
      links,
      round,
      a,
      b,
      node => leads(links, round, start, node)
        and (leads(kept, round, a, node) or not leads(links, round, node, end)),
    )
  }
}

// Each shrunk link stands for a way between two leaders.
proof fn shrinking_adds_no_circle(
  link: Link,
  links: [Link],
  tangles: Tangles,
  middle: Int,
  earlier: [Link],
  later: [Link],
) {
  require tangles.are_those_of(links, middle), tangles.divide(links, middle, earlier, later)
  require links.has(link), link.round > middle

  spec round = Int(link.round)

  claim if is_circled(tangles.shrink(link), later) { is_circled(link, links) }

  leads_with_more(links, middle, links, round)
  prove every shrunk in later {
    if shrunk.round <= round {
      leads(links, round, shrunk.from, shrunk.to)
        and (not shrunk.is_strict or leads_strictly(links, round, shrunk.from, shrunk.to))
    }
  } by {
    leads_is_transitive(links, round)
  }

  ways_are_followed(later, round, links, round, node => node)
}

// A circle may lose its strict link inside a tangle, but then it leaves that by a strict one.
proof fn shrinking_keeps_circles(
  link: Link,
  links: [Link],
  tangles: Tangles,
  middle: Int,
  earlier: [Link],
  later: [Link],
) {
  require tangles.are_those_of(links, middle), tangles.divide(links, middle, earlier, later)
  require links.has(link), not tangles.encircle(link)

  spec round = Int(link.round)
  spec shrunk = tangles.shrink(link)

  claim if is_circled(link, links) { is_circled(shrunk, later) }

  leads_is_transitive(later, round)
  ways_are_followed(links, round, later, round, node => tangles.leader_of(node))
  prove every strict in links {
    if strict.is_strict
        and strict.round <= round
        and leads(links, round, link.to, strict.from)
        and leads(links, round, strict.to, link.from) {
      is_circled(shrunk, later)
    }
  } by {
    if tangles.encircle(strict) {
      start = tangles.leader_of(strict.to)

      leaves_strictly(later, round, start, shrunk.from)
    }
  }
}

proof fn leaves_strictly(links: [Link], round: Int, start: Int, end: Int) {
  require leads(links, round, start, end),
    every link in links {
      if link.from == start { link.is_strict }
    }

  claim end == start or leads_strictly(links, round, start, end)

  leads_is_transitive(links, round)
  along_links(
    links,
    round,
    start,
    end,
    node => node == start or leads_strictly(links, round, start, node),
  )
}

proof fn renumbering_keeps_circles(before: [Link], after: [Link], nodes: Set<u32>) {
  require after.size == before.size,
    every at, link in before {
      after[at] == Link { ..link, from: after[at].from, to: after[at].to }
        and nodes.position(link.from) == Int(after[at].from)
        and nodes.position(link.to) == Int(after[at].to)
    }

  claim every at, link in before { is_circled(after[at], after) == is_circled(link, before) }

  prove every at, link in before { is_circled(after[at], after) == is_circled(link, before) } by {
    round = Int(link.round)
    leads_is_transitive(before, round)
    leads_is_transitive(after, round)
    ways_are_followed(before, round, after, round, node => number_of(node, nodes))
    ways_are_followed(after, round, before, round, number => numbered(number, nodes))
    prove every i in 0..before.size {
      number_of(before[i].from, nodes) == after[i].from
        and number_of(before[i].to, nodes) == after[i].to
        and numbered(after[i].from, nodes) == before[i].from
        and numbered(after[i].to, nodes) == before[i].to
    }
  }
}

spec fn number_of(node: Int, nodes: Set<u32>) -> Int {
  if 0 <= node <= u32.max_value() and nodes.position(u32(node)) is some(number) {
    number
  } else {
    -1
  }
}

spec fn numbered(number: Int, nodes: Set<u32>) -> Int {
  if 0 <= number < nodes.size { nodes.key_at(number) } else { -1 }
}

proof fn circled_if_weakest<T: Key + Copy + Owned>(
  link: Link,
  links: [Link],
  findings: [Finding<T>],
  items: Set<T>,
) {
  require stand_for(links, findings, items), has_rounds_of(links, findings), links.has(link)

  spec finding = findings[link.id]
  spec usable = no_weaker_than(finding, findings)

  claim is_circled(link, links) == is_weakest_of_circle(finding, findings)

  links_are_usable(link, links, findings, items)
  leads_if_implied(links, link.round, usable, items)
  implied_if_leads(links, link.round, usable, items)
  prove usable.has(finding.statement)
  on_circle_if_it_leads_back(finding.statement, usable)
  prove is_circled(link, links)
    == implies_strictly(usable, items.key_at(link.to), items.key_at(link.from))

  // A tie is on a circle one way round if it is the other way.
  prove implies_strictly(usable, items.key_at(link.to), items.key_at(link.from))
      == implies_strictly(usable, finding.statement.right(), finding.statement.left()) by {
    implies_is_transitive(usable)
  }
}

// Whether the links so far are just the steps of the statements.
spec fn are_steps_of<T: Key + Copy + Owned>(
  links: [Link],
  round: Int,
  statements: [Statement<T>],
  items: Set<T>,
) -> Bool {
  (every link in links {
    if link.round <= round {
      any said in statements {
        link.is_step_of(said, items, false) or link.is_step_of(said, items, true)
      }
    }
  })
    and every said in statements {
      (any link in links { link.round <= round and link.is_step_of(said, items, false) })
        and (said is :better(_, _)
          or any link in links { link.round <= round and link.is_step_of(said, items, true) })
    }
}

proof fn links_are_usable<T: Key + Copy + Owned>(
  link: Link,
  links: [Link],
  findings: [Finding<T>],
  items: Set<T>,
) {
  require stand_for(links, findings, items), has_rounds_of(links, findings), links.has(link)

  spec usable = no_weaker_than(findings[link.id], findings)

  claim are_steps_of(links, link.round, usable, items)

  prove every other in links {
    if other.round <= link.round { usable.has(findings[other.id].statement) }
  }
}

proof fn implied_if_leads<T: Key + Copy + Owned>(
  links: [Link],
  round: Int,
  statements: [Statement<T>],
  items: Set<T>,
) {
  require are_steps_of(links, round, statements, items)

  claim every a in 0..items.size {
    every b in 0..items.size {
      if leads(links, round, a, b) { implies(statements, items.key_at(a), items.key_at(b)) }
    }
  }

  implies_is_transitive(statements)
  prove every a in 0..items.size {
    every b in 0..items.size {
      if leads(links, round, a, b) { implies(statements, items.key_at(a), items.key_at(b)) }
    }
  } by {
    along_links(
      links,
      round,
      a,
      b,
      node => 0 <= node < items.size and implies(statements, items.key_at(a), items.key_at(node)),
    )
  }
}

proof fn leads_if_implied<T: Key + Copy + Owned>(
  links: [Link],
  round: Int,
  statements: [Statement<T>],
  items: Set<T>,
) {
  require are_steps_of(links, round, statements, items)

  claim every a in 0..items.size {
    every b in 0..items.size {
      if implies(statements, items.key_at(a), items.key_at(b)) { leads(links, round, a, b) }
    }
  }

  leads_is_transitive(links, round)
  prove every a in 0..items.size {
    every b in 0..items.size {
      if implies(statements, items.key_at(a), items.key_at(b)) { leads(links, round, a, b) }
    }
  } by {
    by_induction(
      statements,
      items.key_at(a),
      items.key_at(b),
      item => items.position(item) is some(node) and leads(links, round, a, node),
    )
  }
}
