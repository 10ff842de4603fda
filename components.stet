// Finds the nodes that lead to each other, by Gabow's path-based search.
//
// The graph library has such a search, but it isn't proved, and what a pool sets aside has to be.

import ./link { Link, leads }

// An open node has its position in `open`, and a closed one has its component's leader.
type State = unseen | open(Size) | closed(u32)

// Open nodes that are known to lead to each other. They begin at `start` in `open`, and the nodes
// that they've still to visit begin at `todo_start` in `todo`. Each ends where the next begins.
data Stretch { start: Size, todo_start: Size }

type Search {
  // The nodes that each node has a link to.
  targets: List<List<u32>>,
  states: List<State>,
  // The nodes that have been seen, but whose components may still grow.
  open: List<u32> = [],
  // Each stretch leads to the next.
  path: List<Stretch> = [],
  todo: List<u32>,
}

// Returns a leader for each node, which two nodes share exactly when they lead to each other by the
// end of this round.
pub fn leaders_of(node_count: Size, links: [Link], round: Int) -> List<u32> {
  claim result.size == node_count
  claim every node, leader in result {
    leader < node_count and leads(links, round, node, leader) and leads(links, round, leader, node)
  }

  claim every a in 0..node_count {
    every b in 0..node_count {
      (result[a] == result[b]) == (leads(links, round, a, b) and leads(links, round, b, a))
    }
  }

  var search = Search.new(node_count, links, round)
  while not (search.todo.is_empty() and search.path.is_empty()) { search.advance() }

  search.states.map(state => {
    :closed(leader) = state else panic("the search closes every node")
    leader
  })
}

fn Search.new(node_count: Size, links: [Link], round: Int) -> Search {
  var targets = List.filled(node_count, List<u32>())
  for link in links {
    if link.round <= round { targets[link.from].push(link.to) }
  }

  Search {
    targets,
    states: List.filled(node_count, State.unseen),
    todo: List.filled_by(node_count, node => u32(node)),
  }
}

fn Search.advance(edit self) {
  if @path.last() is some(last) and last.todo_start == @todo.size {
    @close_last()
  } else {
    @visit_next()
  }
}

fn Search.visit_next(edit self) {
  node = @todo.pop() else panic("there's a node to visit")
  match @states[node] {
    :unseen => {
      @path.push(Stretch { start: @open.size, todo_start: @todo.size })
      @states[node] = :open(@open.size)
      @open.push(node)
      @todo.extend(@targets[node])
    }

    // This closes a circle, which joins the node's stretch with all those after it.
    :open(at) => while @path[@path.size - 1].start > at { _ = @path.pop() }
    :closed(_) => {}
  }
}

// The last stretch has nowhere left to go, so it's a whole component.
fn Search.close_last(edit self) {
  last = @path.pop() else panic("there's a stretch to close")
  leader = @open[last.start]
  for node in @open[last.start..] { @states[node] = :closed(leader) }

  @open.truncate(last.start)
}
