// What a Search knows at each step.

part of components

spec fn Search.reaches(self, a: Int, b: Int) -> Bool { leads(@links, @round, a, b) }

spec fn Search.has_targets(self) -> Bool {
  @targets.size == @states.size
    and (every from, nodes in @targets {
      every to in nodes { @reaches(from, to) }
    })
    and every link in @links {
      if link.round <= @round {
        link.from < @targets.size and @targets[link.from].has(link.to)
      }
    }
}

spec fn Search.is_well_formed(self) -> Bool {
  (every node, state in @states {
    (if state is :open(at) { at < @open.size and @open[at] == node })
      and (if state is :unseen {
        any waiting in @todo { waiting == node }
      })
  })
    and (every at, node in @open { node < @states.size and @states[node] == :open(at) })
    and (if @path.size == 0 { @open.size == 0 } else { @path[0].start == 0 })
    and (every stretch in @path {
      stretch.start < @open.size and stretch.todo_start <= @todo.size
    })
    and every j in 0..@path.size {
      every i in 0..j {
        @path[i].start < @path[j].start and @path[i].todo_start <= @path[j].todo_start
      }
    }
}

// A stretch's first node leads to every open node after it, and all that those have still to visit.
spec fn Search.stretches_lead_on(self) -> Bool {
  every stretch in @path {
    stretch.start < @open.size
      and (every at in stretch.start..@open.size { @reaches(@open[stretch.start], @open[at]) })
      and every at in stretch.todo_start..@todo.size { @reaches(@open[stretch.start], @todo[at]) }
  }
}

// Every node of a stretch, or before it, leads to its first node.
spec fn Search.stretches_lead_back(self) -> Bool {
  every i, stretch in @path {
    every at, node in @open {
      if i + 1 == @path.size or at < @path[i + 1].start {
        stretch.start < @open.size and @reaches(node, @open[stretch.start])
      }
    }
  }
}

// No link that has been followed leads from a stretch to an earlier one.
spec fn Search.loses_no_target(self) -> Bool {
  every stretch in @path {
    every at in stretch.start..@open.size {
      @open[at] < @targets.size and every node in @targets[@open[at]] {
        @is_done_from(stretch.start, node)
          or any waiting in stretch.todo_start..@todo.size { @todo[waiting] == node }
      }
    }
  }
}

// Whether the node is closed, or is open at this position or later.
spec fn Search.is_done_from(self, start: Int, node: Int) -> Bool {
  0 <= node < @states.size
    and (@states[node] is :closed(_) or (@states[node] is :open(at) and at >= start))
}

spec fn Search.closed_are_components(self) -> Bool {
  every a, state in @states {
    if state is :closed(leader) {
      leader < @states.size and @reaches(a, leader) and @reaches(leader, a) and every b: Int {
        if @reaches(a, b) {
          0 <= b < @states.size
            and @states[b] is :closed(other)
            and (other == leader or not @reaches(b, a))
        }
      }
    }
  }
}

proof fn last_is_component(search: Search) {
  require search.is_last_done()

  spec start = search.path[search.path.size - 1].start

  claim every at in start..search.open.size {
    every b: Int {
      if search.reaches(search.open[at], b) { search.is_done_from(start, b) }
    }
  }

  prove every at in start..search.open.size {
    every b: Int {
      if search.reaches(search.open[at], b) { search.is_done_from(start, b) }
    }
  } by {
    along_links(
      search.links,
      search.round,
      search.open[at],
      b,
      node => search.is_done_from(start, node),
    )
  }
}
