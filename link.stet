// The steps that circles are made of, between numbered nodes. They're added in rounds.

part proofs/link

import ./chains { by_induction, implies, implies_is_transitive }
import ./finding { Finding, is_strongest_first }
import ./statement { Statement }

// A step that only leads one way, so a tie is two of them. `id` names the finding that it's from.
pub data Link { from: u32, to: u32, is_strict: Bool, round: u32, id: u32 }

// Returns the findings' links, with a round for each strength. An item's node is its position in
// `items`, and a link's id is its finding's position.
pub fn links_of<T: Key + Copy + Owned>(findings: [Finding<T>], items: Set<T>) -> List<Link> {
  claim stand_for(result, findings, items)
  claim if is_strongest_first(findings) { has_rounds_of(result, findings) }
  claim every link in result { link.round <= result[result.size - 1].round }

  var links = List<Link>(), round = u32(0)
  for at, finding in findings {
    invariant stand_for(links, findings[..at], items)
    invariant every link in links { link.round <= round }
    invariant links.size == 0 or links[links.size - 1].round == round
    invariant if is_strongest_first(findings) {
      has_rounds_of(links, findings) and every link in links {
        (link.round < round) == findings[at - 1].is_weaker_than(findings[link.id])
      }
    }

    if at > 0 and finding.strength() < findings[at - 1].strength() { round += 1 }
    (from, to) =
      (node_of(finding.statement.left(), items), node_of(finding.statement.right(), items))
    link = Link { from, to, is_strict: finding.is_preference(), round, id: u32(at) }
    links.push(link)
    if not link.is_strict { links.push(Link { ..link, from: to, to: from }) }
  }

  links
}

pub fn node_of<T: Key + Copy + Owned>(item: T, items: Set<T>) -> u32 {
  u32(items.position(item) else panic("findings are about the given items"))
}

// Whether the links that have been added by the end of this round lead from a to b.
pub spec fn leads(links: [Link], round: Int, a: Int, b: Int) -> Bool {
  opaque

  implies(statements_of(links, round), a, b)
}

// Whether they lead from a to b by way of a strict link.
pub spec fn leads_strictly(links: [Link], round: Int, a: Int, b: Int) -> Bool {
  any link in links {
    link.is_strict
      and link.round <= round
      and leads(links, round, a, link.from)
      and leads(links, round, link.to, b)
  }
}

// Whether the link is on a circle by the end of its own round.
pub spec fn is_circled(link: Link, links: [Link]) -> Bool {
  leads_strictly(links, link.round, link.to, link.from)
}

spec fn statements_of(links: [Link], round: Int) -> [Statement<Int>] {
  links.filter(link => link.round <= round).map(link => statement_of(link))
}

spec fn statement_of(link: Link) -> Statement<Int> { :better(Int(link.from), Int(link.to)) }
