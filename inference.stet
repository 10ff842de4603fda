// Works out what follows from a list of statements, or finds a circle that they contradict
// themselves by.
//
// Both come from one graph, with an edge from each item to those that it's stated to be at least as
// good as. Items that can reach each other are tied, unless a strict statement lies between them.
//
// The graph library's components and paths aren't proved. So what the claims here need of them is
// checked as they're used, and a wrong one is a panic and never a wrong answer.
//
// components.stet has a proved search, but it only says which nodes share a component. An Order
// also needs each component numbered above those that it beats, as the library's are. Those numbers
// set the order of `fewest_statements`, and so can decide which circle a merge is refused with,
// which means that another search could change what callers see.

part proofs/inference

import graph { Components, Graph, UnionFind }
import ./chains {
  by_induction, implies, implies_by_way_of, implies_what_was_said, is_chain, is_circle_of, mentions,
  was_said,
}
import ./numbering { fills_groups, has_member }
import ./order { Order }
import ./statement { Statement }

// Statements that can't all be true. Each one's right item is the next one's left, the last leads
// back to the first, and the first is strict. A tie may be turned round to fit.
pub data Contradiction<T> { circle: List<Statement<T>> }

Contradiction<T: Shown> is Shown {
  fn text(self) -> Text {
    "these statements go round in a circle: {@circle.map(each => "{each}").join(", ")}"
  }
}

// Each item's group of tied items, and the order among those groups.
pub data Inferred<T: Key + Copy + Owned> { groups: Map<T, Size>, order: Order }

pub spec fn Inferred.holds(self, said: Statement<T>) -> Bool {
  @groups.get(said.left()) is some(left)
    and @groups.get(said.right()) is some(right)
    and if said is :better(_, _) { @order.beats(left, right) } else { left == right }
}

spec fn ties_are_implied<T: Key + Copy + Owned>(
  statements: [Statement<T>],
  groups: Map<T, Size>,
) -> Bool {
  every a: T, b: T {
    if groups.has(a) and groups.get(a) == groups.get(b) { implies(statements, a, b) }
  }
}

// The statements may mention items that aren't listed.
pub fn infer<T: Key + Copy + Owned>(items: [T], statements: [Statement<T>]) -> Inferred<T> {
  claim if succeeds {
    every _, group in result.groups { group < result.order.size() }
  }

  claim if succeeds { fills_groups(result.groups, result.order.size()) }
  claim if succeeds {
    every said in statements { result.holds(said) }
  }

  claim if succeeds {
    every item: T {
      result.groups.has(item) == (items.has(item) or mentions(statements, item))
    }
  }

  claim if succeeds {
    every a: T, b: T {
      if result.groups.get(a) is some(high)
          and result.groups.get(b) is some(low)
          and result.order.is_at_least(high, low) {
        implies(statements, a, b)
      }
    }
  }

  claim if fails Contradiction { circle } { is_circle_of(circle, statements) }

  (groups, group_count) = group_ties(items, statements)
  var lower = List.filled(group_count, List<Size>())
  for at, said in statements {
    invariant every done in statements[..at] {
      groups.get(done.left()) is some(high)
        and groups.get(done.right()) is some(low)
        and if done is :better(_, _) { lower[high].has(low) } else { high == low }
    }

    invariant every high, beaten in lower {
      every low in beaten { implies_of_groups(statements, groups, high, low) }
    }

    proof groups_of_said(statements, groups, said)
    match said {
      :better(left, right) => lower[groups[left]].push(groups[right])
      :tied(left, right) => if groups[left] != groups[right] {
        panic("tied items reach each other")
      }
    }
  }

  var order = Order.new()
  for group, beaten in lower {
    invariant order.size() == group
    invariant every high in 0..group {
      every low in lower[high] { order.beats(high, low) }
    }

    invariant every high: Int, low: Int {
      if order.beats(high, low) { implies_of_groups(statements, groups, high, low) }
    }

    prove every middle in beaten {
      every low: Int {
        if order.beats(middle, low) { implies_of_groups(statements, groups, group, low) }
      }
    } by {
      groups_by_way_of(statements, groups, group, middle, low)
    }

    order.push(beaten)
  }

  Inferred { groups, order }
}

// Returns each item's group, and the number of groups. An item's group has a higher number than
// those of the items that it beats, as an Order needs.
fn group_ties<T: Key + Copy + Owned>(
  items: [T],
  statements: [Statement<T>],
) -> (Map<T, Size>, Size) {
  claim if succeeds {
    every _, group in result.0 { group < result.1 }
  }

  claim if succeeds { fills_groups(result.0, result.1) }
  claim if succeeds { ties_are_implied(statements, result.0) }
  claim if succeeds {
    every item: T {
      result.0.has(item) == (items.has(item) or mentions(statements, item))
    }
  }

  claim if fails Contradiction { circle } { is_circle_of(circle, statements) }

  var nodes = Set.of(items)
  for at, each in statements {
    invariant every item: T {
      nodes.has(item) == (items.has(item) or mentions(statements[..at], item))
    }

    nodes.add(each.left())
    nodes.add(each.right())
  }

  numbered = statements.map(each => each.map(item => {
    nodes.position(item) else panic("every item was added")
  }))

  prove every at, each in numbered { is_numbered(each, statements[at], nodes) }

  links = graph_of(nodes.size, numbered)
  components = links.strongly_connected_components()
  labels = components.labels
  for each in numbered {
    if each is :better(high, low) and labels[high] == labels[low] {
      circle = circle_beginning_with(high, low, links, numbered)
      named = circle.map(step => step.map(node => copy nodes.key_at(node)))
      prove every at, step in circle { is_numbered(step, named[at], nodes) }
      prove every step in named { was_said(step, statements) }
      fail Contradiction { circle: named }
    }
  }

  members = one_member_of_each(components)
  check_ties(labels, members, numbered)
  var groups = Map<T, Size>()
  for node in 0..nodes.size {
    invariant every done in 0..node { groups.get(nodes.key_at(done)) == Int(labels[done]) }
    invariant every item: T {
      groups.has(item) == (nodes.position(item) is some(done) and done < node)
    }

    groups[nodes.key_at(node)] = labels[node]
  }

  prove every group in 0..components.count { has_member(groups, group) } by {
    prove groups.get(nodes.key_at(members[group])) == group
  }

  prove every a: T, b: T {
    if groups.has(a) and groups.get(a) == groups.get(b) { implies(statements, a, b) }
  } by {
    if nodes.position(a) is some(from) and nodes.position(b) is some(to) {
      prove labels[from] == labels[to]
      implies_by_name(numbered, statements, nodes, from, to)
    }
  }

  (groups, components.count)
}

// Panics unless the nodes that share a label are linked by ties.
fn check_ties(labels: [u32], members: [Size], statements: [Statement<Int>]) {
  claim every a in 0..labels.size {
    every b in 0..labels.size {
      if labels[a] == labels[b] { implies(statements, a, b) }
    }
  }

  var tied = UnionFind.new()
  for each in statements {
    // Nodes only share a set if a chain of the statements leads from each to the other.
    invariant every a: Int, b: Int {
      if tied.smallest_in_set(a) == tied.smallest_in_set(b) { implies(statements, a, b) }
    }

    if each is :tied(left, right) {
      _ = tied.union(left, right)

      // A chain between the two sets crosses the new tie.
      prove every a: Int, b: Int {
        if tied.smallest_in_set(a) == tied.smallest_in_set(b) { implies(statements, a, b) }
      } by {
        implies_what_was_said(statements, each)
        implies_by_way_of(statements, a, left, right)
      }
    }
  }

  roots = tied.labels(labels.size)
  for node, label in labels {
    if roots[node] != roots[members[label]] {
      panic("a component with no strict statement is linked by ties")
    }
  }
}

// Returns a node of each component.
fn one_member_of_each(components: Components) -> List<Size> {
  claim result.size == components.count
  claim every label, member in result {
    member < components.labels.size and components.labels[member] == label
  }

  var members = List<Size>()
  for label in 0..components.count {
    member = components.members(label)[0]
    if components.labels[member] != label { panic("a component's members have its label") }
    members.push(member)
  }

  members
}

fn graph_of(node_count: Size, statements: [Statement<Int>]) -> Graph {
  var edges = List<(Int, Int)>()
  for each in statements {
    edges.push((each.left(), each.right()))
    if each is :tied(left, right) { edges.push((right, left)) }
  }

  Graph.from_edges(node_count, edges) else panic("a graph has room for 2^30 nodes and edges")
}

// Returns a shortest circle that begins with the statement that high is better than low.
fn circle_beginning_with(
  high: Int,
  low: Int,
  links: Graph,
  statements: [Statement<Int>],
) -> List<Statement<Int>> {
  claim if statements.has(:better(high, low)) { is_circle_of(result, statements) }

  var circle: List<Statement<Int>> = [:better(high, low)]
  if high == low { return circle }

  way_back = links.shortest_path(low, node => node == high) else panic("they're in one component")
  stated = Set.of(statements)
  var left = low
  for right in way_back[1..] {
    invariant circle.size > 0 and circle[0] == :better(high, low) and is_chain(circle, high, left)

    step: Statement<Int> = if stated.has(:better(left, right)) {
      :better(left, right)
    } else {
      :tied(left, right)
    }

    if not step.is_among(stated) { panic("a path only follows statements") }
    circle.push(step)
    left = right
  }

  if left != high { panic("a path ends at its goal") }
  circle
}
