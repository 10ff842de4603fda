// Finds the findings that are a step of a circle in which no step is weaker.
//
// Think of adding the findings in rounds, strongest first. Those wanted are on a circle by the end
// of their own round. A search after each round would be far too slow, so there's one after the
// middle round. It shows which links matter to the earlier rounds and which to the later, and none
// matters to both. So each link is in one search for each time that the rounds can be halved.

import bitset { BitSet }
import ./components { leaders_of }
import ./finding { Finding }
import ./link { Link, links_of, node_of }

// Returns the positions of those findings. They have to come strongest first, and be about these
// items.
pub fn weakest_of_circles<T: Key + Copy + Owned>(findings: [Finding<T>], items: Set<T>) -> BitSet {
  links = links_of(findings, items)
  var found = BitSet.new()
  if links.last() is some(last) { add_circled(edit found, links, items.size, 0, last.round) }
  found
}

// Adds the id of each link, from round `first` on, that's on a circle by the end of its own round.
// No link may be later than `last`.
fn add_circled(
  edit found: BitSet,
  take links: List<Link>,
  node_count: Size,
  first: Int,
  last: Int,
) {
  decreases last - first + 1

  if first > last or not links.any(link => link.round >= first) { return }

  // A search takes time for every node, even one that has no links left.
  size = if node_count > 2 * links.size { renumber(edit links) } else { node_count }
  middle = (first + last) / 2
  tangles = Tangles.of(size, links, middle)
  var earlier = List<Link>(), later = List<Link>()
  for link in take links {
    if not tangles.encircle(link) {
      later.push(tangles.shrink(link))
    } else if link.round < middle {
      earlier.push(link)
    } else {
      found.add(link.id)
    }
  }

  add_circled(edit found, earlier, size, first, middle - 1)
  add_circled(edit found, later, size, middle + 1, last)
}

// Numbers the nodes that have links from 0, and returns how many there are.
fn renumber(edit links: List<Link>) -> Size {
  nodes = Set.of(links.map(link => link.from) + links.map(link => link.to))
  links =
    links.map(link => Link { ..link, from: node_of(link.from, nodes), to: node_of(link.to, nodes) })
  nodes.size
}

// The sets of nodes that lead to each other by the end of some round. Each has a leader, which is
// in `circled` if the set has a strict link, and so isn't just tied.
data Tangles { leaders: List<u32>, circled: BitSet }

fn Tangles.of(node_count: Size, links: [Link], round: Int) -> Tangles {
  leaders = leaders_of(node_count, links, round)
  var circled = BitSet.new()
  for link in links {
    if link.round <= round and link.is_strict and leaders[link.from] == leaders[link.to] {
      circled.add(leaders[link.from])
    }
  }

  Tangles { leaders, circled }
}

// Whether both ends of the link are on one circle.
fn Tangles.encircle(self, link: Link) -> Bool {
  @leaders[link.from] == @leaders[link.to] and @circled.has(@leaders[link.from])
}

// Returns what the link becomes when each tangle is shrunk to its leader. One that leaves a circle
// could go round that first, so it counts as strict.
fn Tangles.shrink(self, link: Link) -> Link {
  (from, to) = (@leaders[link.from], @leaders[link.to])
  Link { ..link, from, to, is_strict: link.is_strict or @circled.has(from) }
}
