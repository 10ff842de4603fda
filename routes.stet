// Finds shortest ways through a pool's findings. They're indexed once, so a search only pays for
// the links that it tries, and it tries few, since it works from both ends until they meet.

import bitset { BitSet }
import ./link { Link }

// A link, and the node at its far end.
data Exit { to: u32, id: u32 }

// The links of each node in order of their ids, with a list for the strict ones and one for the
// rest, where `slot_of` says.
type Exits = List<List<Exit>>

// Each node has two slots, one for what's strict and one for what isn't.
fn slot_of(node: u32, is_strict: Bool) -> Size { 2 * Int(node) + Int(is_strict) }

pub type Routes { forward: Exits, backward: Exits }

// The links have to come in order of their ids.
pub fn Routes.of(node_count: Size, links: [Link]) -> Routes {
  Routes {
    forward: exits_of(node_count, links, link => (link.from, link.to)),
    backward: exits_of(node_count, links, link => (link.to, link.from)),
  }
}

fn exits_of(node_count: Size, links: [Link], ends: fn(Link) -> (u32, u32)) -> Exits {
  var counts = List<Size>.filled(2 * node_count, 0)
  for link in links { counts[slot_of(ends(link).0, link.is_strict)] += 1 }

  var exits = List.filled(counts.size, List<Exit>())
  for slot, count in counts { exits[slot].reserve(count) }

  for link in links {
    (from, to) = ends(link)
    exits[slot_of(from, link.is_strict)].push(Exit { to, id: link.id })
  }

  exits
}

// Returns the ids of the fewest links that lead from one node to another, among those whose ids are
// below `end`. With `needs_strict`, one of the links has to be strict.
pub fn Routes.shortest(self, from: u32, to: u32, needs_strict: Bool, end: Size) -> List<u32>? {
  var ahead = Side.at(from, not needs_strict), behind = Side.at(to, not needs_strict)
  while ahead.edge_size() > 0 and behind.edge_size() > 0 {
    if ahead.edge_size() <= behind.edge_size() {
      if ahead.advance(@forward, end, behind) is some((ours, theirs)) {
        return ours.reversed() + theirs
      }
    } else if behind.advance(@backward, end, ahead) is some((ours, theirs)) {
      return theirs.reversed() + ours
    }
  }

  none
}

// A node that was reached from an earlier visit by the link with this id, and whether the way there
// has a strict link.
data Visit { node: u32, is_strict: Bool, id: u32, earlier: Size }

// The search from one end. Its visits come nearest first, and the farthest begin at `edge`.
type Side { visits: List<Visit>, edge: Size, seen: BitSet }

fn Side.at(node: u32, is_strict: Bool) -> Side {
  start = Visit { node, is_strict, id: 0, earlier: 0 }
  Side { visits: [start], edge: 0, seen: BitSet.of([slot_of(node, is_strict)]) }
}

fn Side.edge_size(self) -> Int { @visits.size - @edge }

// Goes one link farther. If that meets the other side, it returns the ways back to both ends.
fn Side.advance(edit self, exits: Exits, end: Size, other: Side) -> (List<u32>, List<u32>)? {
  (first, last) = (@edge, @visits.size)
  @edge = last

  // Strict links go first, since a large group of ties has many links that lead nowhere new.
  for by_strict in [true, false] {
    for earlier in first..last {
      is_strict = by_strict or @visits[earlier].is_strict
      for exit in exits[slot_of(@visits[earlier].node, by_strict)] {
        if exit.id >= end { break }
        if not @seen.add(slot_of(exit.to, is_strict)) { continue }

        @visits.push(Visit { node: exit.to, is_strict, id: exit.id, earlier })
        if other.meeting_at(exit.to, is_strict) is some(met) {
          return (@way_back(@visits.size - 1), other.way_back(met))
        }
      }
    }
  }

  none
}

// Returns the nearest visit to the node that would make a whole way with a strict link.
fn Side.meeting_at(self, node: u32, is_strict: Bool) -> Size? {
  if not (@seen.has(slot_of(node, true)) or (is_strict and @seen.has(slot_of(node, false)))) {
    return none
  }

  @visits.find_where(visit => visit.node == node and (is_strict or visit.is_strict))
}

fn Side.way_back(self, from: Size) -> List<u32> {
  var ids = List<u32>(), at = from
  while at > 0 {
    ids.push(@visits[at].id)
    at = @visits[at].earlier
  }

  ids
}
