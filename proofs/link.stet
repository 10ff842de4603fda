// The rules for reasoning about `leads`, so that no other proof has to look inside it.

part of link

pub proof fn leads_is_transitive(links: [Link], round: Int) {
  claim every a: Int { leads(links, round, a, a) }
  claim every a: Int, b: Int, c: Int {
    if leads(links, round, a, b) and leads(links, round, b, c) { leads(links, round, a, c) }
  }

  claim every link in links {
    if link.round <= round { leads(links, round, link.from, link.to) }
  }

  implies_is_transitive(statements_of(links, round))
}

// What each link passes on, a way along them passes on.
pub proof fn along_links(links: [Link], round: Int, a: Int, b: Int, test: fn(Int) -> Bool) {
  require leads(links, round, a, b), test(a)
  require every link in links {
    if link.round <= round and test(link.from) { test(link.to) }
  }

  claim test(b)

  by_induction(statements_of(links, round), a, b, node => test(node))
}

// Whether `theirs` has a way for each of our links so far, once its nodes are renamed.
pub spec fn are_followed(
  ours: [Link],
  round: Int,
  theirs: [Link],
  their_round: Int,
  rename: fn(Int) -> Int,
) -> Bool {
  every link in ours {
    if link.round <= round {
      leads(theirs, their_round, rename(link.from), rename(link.to))
    }
  }
}

// Then it has one for each of our ways.
pub proof fn ways_are_followed(
  ours: [Link],
  round: Int,
  theirs: [Link],
  their_round: Int,
  rename: fn(Int) -> Int,
) {
  require are_followed(ours, round, theirs, their_round, rename)

  claim every a: Int, b: Int {
    if leads(ours, round, a, b) { leads(theirs, their_round, rename(a), rename(b)) }
  }

  leads_is_transitive(theirs, their_round)
  prove every a: Int, b: Int {
    if leads(ours, round, a, b) { leads(theirs, their_round, rename(a), rename(b)) }
  } by {
    along_links(ours, round, a, b, node => leads(theirs, their_round, rename(a), rename(node)))
  }
}

// More links, or more rounds, take no way away.
pub proof fn leads_with_more(fewer: [Link], round: Int, more: [Link], later: Int) {
  require round <= later, every link in fewer { more.has(link) }

  claim every a: Int, b: Int {
    if leads(fewer, round, a, b) { leads(more, later, a, b) }
  }

  claim every a: Int, b: Int {
    if leads_strictly(fewer, round, a, b) { leads_strictly(more, later, a, b) }
  }

  leads_is_transitive(more, later)
  ways_are_followed(fewer, round, more, later, node => node)
}

// Whether the link is a step of the statement, and leads from its left item unless it's `turned`.
pub spec fn Link.is_step_of<T: Key + Copy + Owned>(
  self,
  said: Statement<T>,
  items: Set<T>,
  turned: Bool,
) -> Bool {
  items.position(said.left()) == Int(if turned { @to } else { @from })
    and items.position(said.right()) == Int(if turned { @from } else { @to })
    and @is_strict == (said is :better(_, _))
    and not (turned and @is_strict)
}

// Whether the links are just the steps of the findings.
pub spec fn stand_for<T: Key + Copy + Owned>(
  links: [Link],
  findings: [Finding<T>],
  items: Set<T>,
) -> Bool {
  (every link in links {
    link.id < findings.size
      and (link.is_step_of(findings[link.id].statement, items, false)
        or link.is_step_of(findings[link.id].statement, items, true))
  })
    and every at, finding in findings {
      (any link in links {
        link.id == at and link.is_step_of(finding.statement, items, false)
      })
        and (finding.is_preference() or any link in links {
          link.id == at and link.is_step_of(finding.statement, items, true)
        })
    }
}

// Whether a link is in a later round exactly when its finding is weaker.
pub spec fn has_rounds_of<T: Key + Copy + Owned>(links: [Link], findings: [Finding<T>]) -> Bool {
  every a in links {
    every b in links {
      a.id < findings.size
        and b.id < findings.size
        and (a.round > b.round) == findings[a.id].is_weaker_than(findings[b.id])
    }
  }
}
