// Finds the nodes that lead to each other, by Gabow's path-based search.
//
// The graph library has such a search, but it isn't proved, and what a pool sets aside has to be.
// inference.stet uses the library's all the same, and says why.

part proofs/components

import ./link { Link, along_links, leads, leads_is_transitive }

// An open node has its position in `open`, and a closed one has its component's leader.
type State = unseen | open(Size) | closed(u32)

// Open nodes that are known to lead to each other. They begin at `start` in `open`, and the nodes
// that they've still to visit begin at `todo_start` in `todo`. Each ends where the next begins.
data Stretch { start: Size, todo_start: Size }

type Search {
  // The nodes that each node has a link to.
  targets: List<List<u32>>,
  states: List<State>,
  // The nodes that have been seen, but whose components may still grow.
  open: List<u32> = [],
  // Each stretch leads to the next.
  path: List<Stretch> = [],
  // The nodes to visit, last first. It begins with all of them, so that none is missed.
  todo: List<u32>,
  // What's being searched, for the claims.
  links: ProofOnly<List<Link>>,
  round: ProofOnly<Int>,
}
  claim @has_targets() and @is_well_formed()
  claim @stretches_lead_on() and @stretches_lead_back() and @loses_no_target()
  claim @closed_are_components()

// Returns a leader for each node, which two nodes share exactly when they lead to each other by the
// end of this round.
pub fn component_leaders(node_count: Size, links: [Link], round: Int) -> List<u32> {
  claim result.size == node_count
  claim every node, leader in result {
    leader < node_count and leads(links, round, node, leader) and leads(links, round, leader, node)
  }

  claim every a in 0..node_count {
    every b in 0..node_count {
      (result[a] == result[b]) == (leads(links, round, a, b) and leads(links, round, b, a))
    }
  }

  var search = Search.new(node_count, links, round)
  while not (search.todo.is_empty() and search.path.is_empty()) { search.advance() }

  proof leads_is_transitive(links, round)

  // So this panic is never reached.
  prove every state in search.states { state is :closed(_) }
  search.states.map(state => {
    :closed(leader) = state else panic("the search closes every node")
    leader
  })
}

fn Search.new(node_count: Size, links: [Link], round: Int) -> Search {
  claim result.links == links and result.round == round and result.states.size == node_count

  proof leads_is_transitive(links, round)
  var targets = List.filled(node_count, List<u32>())
  for at, link in links {
    invariant every from, nodes in targets {
      every to in nodes { leads(links, round, from, to) }
    }

    invariant every done in links[..at] {
      if done.round <= round { done.from < node_count and targets[done.from].has(done.to) }
    }

    if link.round <= round { targets[link.from].push(link.to) }
  }

  Search {
    targets,
    states: List.filled(node_count, State.unseen),
    todo: List.filled_by(node_count, node => u32(node)),
    links: proof_only(links),
    round: proof_only(round),
  }
}

fn Search.advance(edit self) {
  claim @links == old @links and @round == old @round and @states.size == old @states.size

  if @is_last_done() { @close_last() } else { @visit_next() }
}

// Whether there's a stretch, and the last has nowhere left to go.
fn Search.is_last_done(self) -> Bool {
  @path.last() is some(last) and last.todo_start == @todo.size
}

fn Search.visit_next(edit self) {
  require not @is_last_done()

  claim @links == old @links and @round == old @round and @states.size == old @states.size

  node = @todo.pop() else panic("there's a node to visit")
  match @states[node] {
    :unseen => {
      @path.push(Stretch { start: @open.size, todo_start: @todo.size })
      @states[node] = :open(@open.size)
      @open.push(node)
      @todo.extend(@targets[node])
    }

    // This closes a circle, which joins the node's stretch with all those after it.
    :open(at) => while @path[@path.size - 1].start > at {
      invariant @path.size <= (old @path).size and @path == (old @path)[..@path.size]
      invariant @path.size == (old @path).size or (old @path)[@path.size].start > at

      _ = @path.pop()
    }
    :closed(_) => {}
  }

  proof leads_is_transitive(@links, @round)
}

// The last stretch is a whole component.
fn Search.close_last(edit self) {
  require @is_last_done()

  claim @links == old @links and @round == old @round and @states.size == old @states.size

  proof last_is_component(self)
  spec before = @states
  last = @path.pop() else panic("there's a stretch to close")
  leader = @open[last.start]
  for at in last.start..@open.size {
    invariant every node, state in before {
      @states[node]
        == if state is :open(position) and last.start <= position < at {
          State.closed(leader)
        } else {
          state
        }
    }

    @states[@open[at]] = :closed(leader)
  }

  @open.truncate(last.start)
}
