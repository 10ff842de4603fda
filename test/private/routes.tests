import random
import /link { Link }
import /routes { Routes }

// The fewest links that lead from one node to the other, by trying every walk of each length.
fn fewest_links(links: [Link], from: u32, to: u32, needs_strict: Bool) -> Int? {
  var walks = Set.of([(from, not needs_strict)])
  for size in 1..=2 * links.size {
    walks = Set.of(links.flat_map(link => {
      onward = walks.keys().filter(((end, _)) => end == link.from)
      onward.map(((_, is_strict)) => (link.to, is_strict or link.is_strict))
    }))

    if walks.has((to, true)) { return size }
  }

  none
}

test "a way is real and shortest, and has a strict link if it needs one" (seed: Int) {
  var rng = random.new(seed)
  (node_count, tenths_strict) = (2 + rng.below(14), rng.below(11))
  links = List.filled_by(rng.below(3 * node_count), id => {
    (from, to) = (u32(rng.below(node_count)), u32(rng.below(node_count)))
    Link { from, to, is_strict: rng.below(10) < tenths_strict, round: 0, id: u32(id) }
  })

  (end, needs_strict) = (links.size - rng.below(1 + links.size / 4), each(false, true))
  routes = Routes.of(node_count, links)
  for node in 1..node_count {
    way = routes.shortest(0, u32(node), needs_strict, end)
    expect way.map(ids => Int(ids.size)) == fewest_links(links[..end], 0, u32(node), needs_strict)

    ids = way else continue
    steps = ids.map(id => links[..end][id])
    expect steps.map(step => step.from) + [u32(node)] == [u32(0)] + steps.map(step => step.to)
    expect not needs_strict or steps.any(step => step.is_strict)
  }
}
