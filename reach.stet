// Keeps track of which statements are on a circle, while they're added one at a time.
//
// A pool asks that after each of its findings, so a new search each time would be far too slow.

import bitset { BitSet }
import ./statement { Statement }

// Which nodes lead to which. below[a] has each node that a leads to, and above[a] each that leads
// to a. Every node leads to itself.
type Links { below: List<BitSet>, above: List<BitSet> }

fn Links.new(size: Size) -> Links {
  alone = List.filled_by(size, node => BitSet.of([node]))
  Links { below: alone, above: alone }
}

fn Links.leads(self, a: Size, b: Size) -> Bool { @below[a].has(b) }

// Makes all that leads to `from` lead to all that `to` leads to.
fn Links.add(edit self, from: Size, to: Size) {
  if @leads(from, to) { return }

  // Only the sets that gain a node are touched, which limits the work of all the calls together.
  sources = difference(@above[from], @above[to])
  targets = difference(@below[to], @below[from])
  add_to_each(edit @below, sources, targets)
  add_to_each(edit @above, targets, sources)
}

// Whether the node leads to one of these that leads back to it.
fn Links.goes_round_by(self, node: Size, stops: BitSet) -> Bool {
  var reached = copy stops
  reached.retain_all(@below[node])
  reached.has_any(@above[node])
}

fn difference(take kept: BitSet, dropped: BitSet) -> BitSet {
  kept.remove_all(dropped)
  kept
}

fn add_to_each(edit sets: List<BitSet>, chosen: BitSet, more: BitSet) {
  for at in chosen.list() { sets[at].add_all(more) }
}

pub type Reach<T: Key + Copy + Owned> {
  // An item's node is its position here.
  items: Set<T>,
  links: Links,
  // Nodes that lead to each other are either all on a circle, or just tied. This has at least one
  // node of each such set that's on a circle, and none of the others.
  circled: BitSet,
}

pub fn Reach.new(items: Set<T>) -> Reach<T> {
  Reach { items, links: Links.new(items.size), circled: BitSet.new() }
}

fn Reach.node_of(self, item: T) -> Size {
  @items.position(item) else panic("statements are about the given items")
}

pub fn Reach.add(edit self, said: Statement<T>) {
  (left, right) = (@node_of(said.left()), @node_of(said.right()))
  (leads_down, leads_back) = (@links.leads(left, right), @links.leads(right, left))
  @links.add(left, right)
  match said {
    :better(_, _) => if leads_back { @circled.add(left) }
    :tied(_, _) => {
      @links.add(right, left)

      // A chain that only leads one way has a preference in it.
      if leads_down != leads_back { @circled.add(left) }
    }
  }
}

// Whether a statement that was added is a step of a circle of those, which may pass an item twice.
pub fn Reach.is_on_circle(self, said: Statement<T>) -> Bool {
  match said {
    :better(left, right) => @links.leads(@node_of(right), @node_of(left))
    :tied(left, _) => @links.goes_round_by(@node_of(left), @circled)
  }
}
