// Works out what follows from a list of statements, or finds a circle that they contradict
// themselves by.
//
// Both come from one graph, with an edge from each item to those that it's stated to be at least as
// good as. Items that can reach each other are tied, unless a strict statement lies between them.

import graph { Components, Graph }
import ./chains { is_chain, is_circle_of, was_said }
import ./numbering { fills_groups, has_member }
import ./order { Order }
import ./statement { Statement }

// Statements that can't all be true. Each one's right item is the next one's left, the last leads
// back to the first, and the first is strict. A tie may be turned round to fit.
pub data Contradiction<T> { circle: List<Statement<T>> }

Contradiction<T: Shown> is Shown {
  fn text(self) -> Text {
    "these statements go round in a circle: {@circle.map(each => "{each}").join(", ")}"
  }
}

// Each item's group of tied items, and the order among those groups.
pub data Inferred<T: Key + Copy + Owned> { groups: Map<T, Size>, order: Order }

pub spec fn Inferred.holds(self, said: Statement<T>) -> Bool {
  @groups.get(said.left()) is some(left)
    and @groups.get(said.right()) is some(right)
    and if said is :better(_, _) { @order.beats(left, right) } else { left == right }
}

// The statements may mention items that aren't listed.
pub fn infer<T: Key + Copy + Owned>(items: [T], statements: [Statement<T>]) -> Inferred<T> {
  claim if succeeds {
    every _, group in result.groups { group < result.order.size() }
  }

  claim if succeeds { fills_groups(result.groups, result.order.size()) }
  claim if succeeds {
    every said in statements { result.holds(said) }
  }

  claim if fails Contradiction { circle } { is_circle_of(circle, statements) }

  (groups, group_count) = group_ties(items, statements)
  var lower = List.filled(group_count, List<Size>())
  for at, said in statements {
    invariant every done in statements[..at] {
      groups.get(done.left()) is some(high)
        and groups.get(done.right()) is some(low)
        and if done is :better(_, _) { lower[high].has(low) } else { high == low }
    }

    match said {
      :better(left, right) => lower[groups[left]].push(groups[right])
      :tied(left, right) => if groups[left] != groups[right] {
        panic("tied items reach each other")
      }
    }
  }

  var order = Order.new()
  for group, beaten in lower {
    invariant order.size() == group
    invariant every high in 0..group {
      every low in lower[high] { order.beats(high, low) }
    }

    order.push(beaten)
  }

  Inferred { groups, order }
}

// Returns each item's group, and the number of groups. An item's group has a higher number than
// those of the items that it beats, as an Order needs.
fn group_ties<T: Key + Copy + Owned>(
  items: [T],
  statements: [Statement<T>],
) -> (Map<T, Size>, Size) {
  claim if succeeds {
    every _, group in result.0 { group < result.1 }
  }

  claim if succeeds { fills_groups(result.0, result.1) }
  claim if fails Contradiction { circle } { is_circle_of(circle, statements) }

  var nodes = Set.of(items)
  for each in statements {
    nodes.add(each.left())
    nodes.add(each.right())
  }

  numbered = statements.map(each => each.map(item => {
    nodes.position(item) else panic("every item was added")
  }))

  prove every at, each in numbered { is_numbered(each, statements[at], nodes) }

  links = graph_of(nodes.size, numbered)
  components = links.strongly_connected_components()
  labels = components.labels
  for each in numbered {
    if each is :better(high, low) and labels[high] == labels[low] {
      circle = circle_through(high, low, links, numbered)
      named = circle.map(step => step.map(node => copy nodes.key_at(node)))
      prove every at, step in circle { is_numbered(step, named[at], nodes) }
      prove every step in named { was_said(step, statements) }
      fail Contradiction { circle: named }
    }
  }

  leaders = leaders_of(components)
  var groups = Map<T, Size>()
  for node in 0..nodes.size {
    invariant every done in 0..node { groups.get(nodes.key_at(done)) == Int(labels[done]) }

    groups[nodes.key_at(node)] = labels[node]
  }

  prove every group in 0..components.count { has_member(groups, group) } by {
    prove groups.get(nodes.key_at(leaders[group])) == group
  }

  (groups, components.count)
}

// Whether the two statements are the same, but that the first has each item's position in `nodes`.
spec fn is_numbered<T: Key + Copy + Owned>(
  numbered: Statement<Int>,
  said: Statement<T>,
  nodes: Set<T>,
) -> Bool {
  (numbered is :better(_, _)) == (said is :better(_, _))
    and 0 <= numbered.left() < nodes.size
    and 0 <= numbered.right() < nodes.size
    and nodes.key_at(numbered.left()) == said.left()
    and nodes.key_at(numbered.right()) == said.right()
}

// Returns a node of each component.
fn leaders_of(components: Components) -> List<Size> {
  claim result.size == components.count
  claim every label, leader in result {
    leader < components.labels.size and components.labels[leader] == label
  }

  var leaders = List<Size>()
  for label in 0..components.count {
    leader = components.members(label)[0]
    if components.labels[leader] != label { panic("a component's members have its label") }
    leaders.push(leader)
  }

  leaders
}

fn graph_of(node_count: Size, statements: [Statement<Int>]) -> Graph {
  var edges = List<(Int, Int)>()
  for each in statements {
    edges.push((each.left(), each.right()))
    if each is :tied(left, right) { edges.push((right, left)) }
  }

  Graph.from_edges(node_count, edges) else panic("a graph has room for 2^30 nodes and edges")
}

// Returns a shortest circle that begins with the statement that high is better than low.
fn circle_through(
  high: Int,
  low: Int,
  links: Graph,
  statements: [Statement<Int>],
) -> List<Statement<Int>> {
  proved require statements.has(:better(high, low))

  claim is_circle_of(result, statements)

  var circle: List<Statement<Int>> = [:better(high, low)]
  if high == low { return circle }

  way_back = links.shortest_path(low, node => node == high) else panic("they're in one component")
  stated = Set.of(statements)
  var left = low
  for right in way_back[1..] {
    invariant circle.size > 0 and circle[0] == :better(high, low) and is_chain(circle, high, left)
    invariant every step in circle { was_said(step, statements) }

    step: Statement<Int> = if stated.has(:better(left, right)) {
      :better(left, right)
    } else {
      :tied(left, right)
    }

    if not step.is_among(stated) { panic("a path only follows statements") }
    circle.push(step)
    left = right
  }

  if left != high { panic("a path ends at its goal") }
  circle
}
