// The rules for reasoning about `leads`, so that no other proof has to look inside it.

part of link

pub proof fn leads_is_transitive(links: [Link], round: Int) {
  claim every a: Int { leads(links, round, a, a) }
  claim every a: Int, b: Int, c: Int {
    if leads(links, round, a, b) and leads(links, round, b, c) { leads(links, round, a, c) }
  }

  claim every link in links {
    if link.round <= round { leads(links, round, link.from, link.to) }
  }

  implies_is_transitive(statements_of(links, round))
  prove every a: Int, b: Int {
    leads(links, round, a, b) == implies(statements_of(links, round), a, b)
  } by {
    unfold leads(links, round, a, b)
  }

  prove every link in links {
    if link.round <= round { statements_of(links, round).has(statement_of(link)) }
  }
}

// What each link passes on, a way along them passes on.
pub proof fn along_links(links: [Link], round: Int, a: Int, b: Int, test: fn(Int) -> Bool) {
  require leads(links, round, a, b), test(a)
  require every link in links {
    if link.round <= round and test(link.from) { test(link.to) }
  }

  claim test(b)

  unfold leads(links, round, a, b)
  by_induction(statements_of(links, round), a, b, node => test(node))
}
