import /link { Link }
import /components { component_leaders }

type Node = u32 where it <= 7
data Drawn { from: Node, to: Node, is_late: Bool }

fn drawn_links(drawn: [Drawn]) -> List<Link> {
  drawn.map(each => {
    Link { from: each.from, to: each.to, is_strict: true, round: u32(Int(each.is_late)), id: 0 }
  })
}

fn reached_from(start: u32, links: [Link]) -> Set<u32> {
  var reached = Set.of([start])
  for _ in 0..8 {
    for link in links {
      if reached.has(link.from) { reached.add(link.to) }
    }
  }

  reached
}

test "nodes share a leader exactly when the links so far lead from each to the other" (
  drawn: List<Drawn>,
) {
  (links, round) = (drawn_links(drawn), each(0, 1))
  so_far = links.filter(link => link.round <= round)
  reached = List.filled_by(8, node => reached_from(u32(node), so_far))
  leaders = component_leaders(8, links, round)
  for a, leader in leaders {
    expect leaders[leader] == leader
    for b in 0..8 {
      expect (leaders[b] == leader) == (reached[a].has(u32(b)) and reached[b].has(u32(a)))
    }
  }
}

test "a circle can be longer than the stack is deep" {
  size = 200_000
  ring = List.filled_by(size, node => {
    Link { from: u32(node), to: u32((node + 1) % size), is_strict: true, round: 0, id: 0 }
  })

  expect Set.of(component_leaders(size, ring, 0)).size == 1
}
