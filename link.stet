// The steps that circles are made of, between numbered nodes. They're added in rounds.

import ./chains { implies }
import ./statement { Statement }

// A step that only leads one way, so a tie is two of them. `id` says what it stands for.
pub data Link { from: u32, to: u32, is_strict: Bool, round: u32, id: u32 }

// Whether the links that have been added by the end of this round lead from a to b.
pub spec fn leads(links: [Link], round: Int, a: Int, b: Int) -> Bool {
  opaque

  implies(statements_of(links, round), a, b)
}

spec fn statements_of(links: [Link], round: Int) -> [Statement<Int>] {
  links.filter(link => link.round <= round).map(link => statement_of(link))
}

spec fn statement_of(link: Link) -> Statement<Int> { :better(Int(link.from), Int(link.to)) }
