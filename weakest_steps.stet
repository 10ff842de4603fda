// Finds the findings that are a step of a circle in which no step is weaker.
//
// Think of adding the findings in rounds, strongest first. Those wanted are on a circle by the end
// of their own round. A search after each round would be far too slow, so there's one after the
// middle round. It shows which links matter to the earlier rounds and which to the later, and none
// matters to both. So each link is in one search for each time that the rounds can be halved.

part proofs/weakest_steps

import bitset { BitSet }
import ./chains {
  by_induction, implies, implies_is_transitive, implies_strictly, is_step_of_circle,
  on_circle_if_it_leads_back,
}
import ./components { component_leaders }
import ./finding { Finding, is_strongest_first }
import ./link {
  Link, along_links, has_rounds_of, is_circled, leads, leads_is_transitive, leads_strictly,
  leads_with_more, links_of, node_of, stand_for, ways_are_followed,
}
import ./statement { Statement }

// The statements of the findings that are no weaker than this one.
pub spec fn no_weaker_than<T: Key + Copy>(
  weakest: Finding<T>,
  findings: [Finding<T>],
) -> [Statement<T>] {
  findings.filter(each => not each.is_weaker_than(weakest)).map(each => each.statement)
}

// Whether it's a step of a circle of the findings in which no step is weaker.
pub spec fn is_weakest_of_circle<T: Key + Copy>(
  finding: Finding<T>,
  findings: [Finding<T>],
) -> Bool {
  is_step_of_circle(finding.statement, no_weaker_than(finding, findings))
}

// Returns the positions of the findings that are the weakest step of a circle. They have to come
// strongest first, and be about these items.
pub fn find_weakest_steps<T: Key + Copy + Owned>(findings: [Finding<T>], items: Set<T>) -> BitSet {
  claim if is_strongest_first(findings) {
    every at, finding in findings { result.has(at) == is_weakest_of_circle(finding, findings) }
  }

  links = links_of(findings, items)
  proof if is_strongest_first(findings) {
    prove every link in links {
      is_circled(link, links) == is_weakest_of_circle(findings[link.id], findings)
    } by {
      circled_if_weakest(link, links, findings, items)
    }
  }

  var found = BitSet.new()
  if links.last() is some(last) { add_circled(edit found, links, items.size, 0, last.round) }
  found
}

// Adds the id of each link, from round `first` on, that's on a circle by the end of its own round.
// No link may be later than `last`.
fn add_circled(
  edit found: BitSet,
  take links: List<Link>,
  node_count: Size,
  first: Int,
  last: Int,
) {
  decreases last - first + 1

  claim if every link in old links { link.round <= last } {
    every id: Int {
      found.has(id) == ((old found).has(id) or has_circled(old links, first, id))
    }
  }

  if first > last or not links.any(link => link.round >= first) { return }

  // A search takes time for every node, even one that has no links left.
  size = if node_count > 2 * links.size { renumber(edit links) } else { node_count }
  middle = (first + last) / 2
  tangles = Tangles.of(size, links, middle)
  var earlier = List<Link>(), later = List<Link>()
  later.reserve(links.size)
  spec all = links
  for at, link in take links {
    invariant tangles.divide(all[..at], middle, earlier, later)
    invariant every id: Int {
      found.has(id) == ((old found).has(id) or tangles.settle(all[..at], middle, id))
    }

    if not tangles.encircle(link) {
      later.push(tangles.shrink(link))
    } else if link.round < middle {
      earlier.push(link)
    } else {
      found.add(link.id)
    }
  }

  proof halves_keep_circles(all, tangles, first, middle, earlier, later)
  add_circled(edit found, earlier, size, first, middle - 1)
  add_circled(edit found, later, size, middle + 1, last)
}

// Numbers the nodes that have links from 0, and returns how many there are.
fn renumber(edit links: List<Link>) -> Size {
  claim links.size == (old links).size and every at, link in old links {
    links[at].round == link.round
      and links[at].id == link.id
      and is_circled(links[at], links) == is_circled(link, old links)
  }

  nodes = Set.of(links.map(link => link.from) + links.map(link => link.to))
  links =
    links.map(link => Link { ..link, from: node_of(link.from, nodes), to: node_of(link.to, nodes) })
  proof renumbering_keeps_circles(old links, links, nodes)
  nodes.size
}

// The sets of nodes that lead to each other by the end of some round. Each has a leader, which is
// in `circled` if the set has a strict link, and so isn't just tied.
data Tangles { leaders: List<u32>, circled: BitSet }

fn Tangles.of(node_count: Size, links: [Link], round: Int) -> Tangles {
  claim result.are_those_of(links, round)

  leaders = component_leaders(node_count, links, round)
  var circled = BitSet.new()
  for link in links {
    if link.round <= round and link.is_strict and leaders[link.from] == leaders[link.to] {
      circled.add(leaders[link.from])
    }
  }

  proof circled_are_on_circles(circled, leaders, links, round)
  Tangles { leaders, circled }
}

// Whether both ends of the link are on one circle.
fn Tangles.encircle(self, link: Link) -> Bool {
  @leaders[link.from] == @leaders[link.to] and @circled.has(@leaders[link.from])
}

// Returns what the link becomes when each tangle is shrunk to its leader. One that leaves a circle
// could go round that first, so it counts as strict.
fn Tangles.shrink(self, link: Link) -> Link {
  (from, to) = (@leaders[link.from], @leaders[link.to])
  Link { ..link, from, to, is_strict: link.is_strict or @circled.has(from) }
}
