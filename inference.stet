// Works out what follows from a list of statements, or finds a circle that they contradict
// themselves by.
//
// Both come from one graph, with an edge from each item to those that it's stated to be at least as
// good as. Items that can reach each other are tied, unless a strict statement lies between them.

import graph { Graph }
import ./order { Order }
import ./statement { Statement }

// Statements that can't all be true. Each one's right item is the next one's left, the last leads
// back to the first, and the first is strict. A tie may be turned round to fit.
pub data Contradiction<T> { circle: List<Statement<T>> }

Contradiction<T: Shown> is Shown {
  fn text(self) -> Text {
    "these statements go round in a circle: {@circle.map(each => "{each}").join(", ")}"
  }
}

// Each item's group of tied items, and the order among those groups.
pub data Inferred<T: Key + Owned> { groups: Map<T, Size>, order: Order }

// The statements may mention items that aren't listed.
pub fn infer<T: Key + Copy + Owned>(items: [T], statements: [Statement<T>]) -> Inferred<T> {
  claim if succeeds {
    every _, group in result.groups { group < result.order.size() }
  }

  var nodes = Set.of(items)
  for each in statements {
    nodes.add(each.left())
    nodes.add(each.right())
  }

  numbered = statements.map(each => each.map(item => {
    nodes.position(item) else panic("every item was added")
  }))

  links = graph_of(nodes.size, numbered)

  // A component's number is greater than that of any other that it reaches, as an Order needs.
  components = links.strongly_connected_components()
  labels = components.labels
  var lower = List.filled(components.count, List<Size>())
  for each in numbered {
    :better(high, low) = each else continue
    if labels[high] == labels[low] {
      circle = circle_through(high, low, links, numbered)
      fail Contradiction { circle: circle.map(step => step.map(node => copy nodes.key_at(node))) }
    }

    lower[labels[high]].push(labels[low])
  }

  var order = Order.new(), groups = Map<T, Size>()
  for group, beaten in lower {
    invariant order.size() == group

    order.push(beaten)
  }

  for node in 0..nodes.size {
    invariant every _, group in groups { group < components.count }

    groups[nodes.key_at(node)] = labels[node]
  }

  Inferred { groups, order }
}

fn graph_of(node_count: Size, statements: [Statement<Int>]) -> Graph {
  var edges = List<(Int, Int)>()
  for each in statements {
    edges.push((each.left(), each.right()))
    if each is :tied(left, right) { edges.push((right, left)) }
  }

  Graph.from_edges(node_count, edges) else panic("a graph has room for 2^30 nodes and edges")
}

// Returns a shortest circle that begins with the statement that high is better than low.
fn circle_through(
  high: Int,
  low: Int,
  links: Graph,
  statements: [Statement<Int>],
) -> List<Statement<Int>> {
  var circle: List<Statement<Int>> = [:better(high, low)]
  if high == low { return circle }

  way_back = links.shortest_path(low, node => node == high) else panic("they're in one component")
  stated = Set.of(statements)
  for at in 1..way_back.size {
    left = way_back[at - 1]
    right = way_back[at]
    circle.push(
      if stated.has(:better(left, right)) { :better(left, right) } else { :tied(left, right) }
    )
  }

  circle
}
