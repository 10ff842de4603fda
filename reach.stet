// Keeps track of which statements are on a circle, while they're added one at a time.
//
// A pool asks that after each of its findings, so a new search each time would be far too slow.

part proofs/reach

import bitset { BitSet }
import ./chains {
  implies, implies_across, implies_is_transitive, implies_itself, implies_strictly,
  implies_with_one_more, is_step_of_circle, on_circle_if_it_leads_back, one_way_is_strict,
}
import ./statement { Statement }

// Which nodes lead to which. below[a] has each node that a leads to, and above[a] each that leads
// to a. Every node leads to itself.
type Links { below: List<BitSet>, above: List<BitSet> }
  claim @below.size == @above.size
  claim every a: Int, b: Int { holds_pair(@below, a, b) == holds_pair(@above, b, a) }
  claim every a in 0..@below.size { holds_pair(@below, a, a) }
  claim every a: Int, b: Int, c: Int {
    if holds_pair(@below, a, b) and holds_pair(@below, b, c) { holds_pair(@below, a, c) }
  }

spec fn holds_pair(sets: [BitSet], a: Int, b: Int) -> Bool { 0 <= a < sets.size and sets[a].has(b) }

fn Links.new(size: Size) -> Links {
  claim result.below.size == size
  claim every a: Int, b: Int { holds_pair(result.below, a, b) == (0 <= a < size and a == b) }

  alone = List.filled_by(size, node => BitSet.of([node]))
  Links { below: alone, above: alone }
}

fn Links.leads(self, a: Size, b: Size) -> Bool { @below[a].has(b) }

// Makes all that leads to `from` lead to all that `to` leads to.
fn Links.add(edit self, from: Size, to: Size) {
  require from < @below.size, to < @below.size

  claim @below.size == old @below.size
  claim every a: Int, b: Int {
    holds_pair(@below, a, b)
      == (holds_pair(old @below, a, b)
        or (holds_pair(old @below, a, from) and holds_pair(old @below, to, b)))
  }

  if @leads(from, to) { return }

  // Only the sets that gain a node are touched, which limits the work of all the calls together.
  sources = difference(@above[from], @above[to])
  targets = difference(@below[to], @below[from])
  add_to_each(edit @below, sources, targets)
  add_to_each(edit @above, targets, sources)
}

// Whether the node leads to one of these that leads back to it.
fn Links.goes_round_by(self, node: Size, stops: BitSet) -> Bool {
  claim result == any stop: Int {
    stops.has(stop) and holds_pair(@below, node, stop) and holds_pair(@below, stop, node)
  }

  var reached = copy stops
  reached.retain_all(@below[node])
  reached.has_any(@above[node])
}

fn difference(take kept: BitSet, dropped: BitSet) -> BitSet {
  kept.remove_all(dropped)
  kept
}

fn add_to_each(edit sets: List<BitSet>, chosen: BitSet, more: BitSet) {
  claim sets.size == old sets.size
  claim every a in 0..sets.size {
    every b: Int {
      sets[a].has(b) == ((old sets)[a].has(b) or (chosen.has(a) and more.has(b)))
    }
  }

  // Adding a whole set takes time for every node that there is, however few it has.
  (listed, nodes) = (chosen.list(), more.list())
  is_sparse = nodes.size <= sets.size / 64
  for done, at in listed {
    invariant every a in 0..sets.size {
      every b: Int {
        sets[a].has(b) == ((old sets)[a].has(b) or (listed[..done].has(a) and more.has(b)))
      }
    }

    if is_sparse { add_one_by_one(edit sets[at], nodes) } else { sets[at].add_all(more) }
  }
}

fn add_one_by_one(edit set: BitSet, nodes: [Size]) {
  claim every b: Int {
    set.has(b) == ((old set).has(b) or nodes.any(node => node == b))
  }

  for node in nodes { set.add(node) }
}

pub type Reach<T: Key + Copy + Owned> {
  // An item's node is its position here.
  items: Set<T>,
  links: Links,
  // Nodes that lead to each other are either all on a circle, or just tied. This has at least one
  // node of each such set that's on a circle, and none of the others.
  circled: BitSet,
  pub readonly added: ProofOnly<List<Statement<T>>> = proof_only([]),
}
  claim are_links_of(@links, @items, @added) and marks_circles(@circled, @items, @added)

pub fn Reach.new(items: Set<T>) -> Reach<T> {
  claim result.added.size == 0

  proof nothing_follows_from_nothing(List<Statement<T>>())
  Reach { items, links: Links.new(items.size), circled: BitSet.new() }
}

fn Reach.node_of(self, item: T) -> Size {
  @items.position(item) else panic("statements are about the given items")
}

pub fn Reach.add(edit self, said: Statement<T>) {
  claim @added == old @added + [said]

  (left, right) = (@node_of(said.left()), @node_of(said.right()))
  (leads_down, leads_back) = (@links.leads(left, right), @links.leads(right, left))
  @links.add(left, right)
  match said {
    :better(_, _) => if leads_back { @circled.add(left) }
    :tied(_, _) => {
      @links.add(right, left)

      // A chain that only leads one way has a preference in it.
      if leads_down != leads_back { @circled.add(left) }
    }
  }

  proof links_with_one_more(old @links, @links, @items, @added, said, left, right)
  proof marks_with_one_more(old @circled, @circled, @items, @added, said, left)
  @added = proof_only(@added + [said])
}

// Whether a statement that was added is a step of a circle of those, which may pass an item twice.
pub fn Reach.is_on_circle(self, said: Statement<T>) -> Bool {
  claim if @added.has(said) { result == is_step_of_circle(said, @added) }

  proof if @added.has(said) { on_circle_by_marks(@circled, @items, @added, said) }
  match said {
    :better(left, right) => @links.leads(@node_of(right), @node_of(left))
    :tied(left, _) => @links.goes_round_by(@node_of(left), @circled)
  }
}
