// Pools many rankings into one, by how much weight supports each view.

part of preferences

const max_weight = 1_000_000_000

// A ranking that counts as `weight` copies of itself.
pub data Vote<T: Key + Copy + Owned> { ranking: Ranking<T>, weight: Int = 1 }

// Why votes were refused. `position` counts from 0, and is that of the first whose weight is wrong.
pub data InvalidWeight { position: Size, weight: Int }

InvalidWeight is Shown {
  fn text(self) -> Text {
    "the ranking at position {@position} (counting from 0) has the weight {@weight}, "
      + "which isn't from 1 to {max_weight.with_commas()}"
  }
}

// Many rankings pooled into one, with an account of how that was reached.
pub type Pool<T: Key + Copy + Owned> {
  // It holds the findings that weren't set aside, and all that follows from them.
  pub readonly ranking: Ranking<T>,
  account: Account<T>,
}
  claim @ranking.holds_all(remaining_among(@all_findings()))
    and @ranking.follows_from(remaining_among(@all_findings()))

// Whether the pool has just the items of these votes, and its tallies add up their weights.
pub spec fn Pool.counts(self, votes: [Vote<T>]) -> Bool {
  (every item: T {
    @ranking.has(item) == any vote in votes { vote.ranking.has(item) }
  })
    and every a: T, b: T {
      (@tally(a, b) is not none) == (a != b and @ranking.has(a) and @ranking.has(b))
        and if @tally(a, b) is some(weights) { adds_up(weights, votes, a, b) }
    }
}

pub spec fn adds_up<T: Key + Copy + Owned>(weights: Tally, votes: [Vote<T>], a: T, b: T) -> Bool {
  weights.better == votes.sum(vote => if vote.ranking.prefers(a, b) { vote.weight } else { 0 })
    and weights.worse == votes.sum(vote => if vote.ranking.prefers(b, a) { vote.weight } else { 0 })
    and weights.tied == votes.sum(vote => if vote.ranking.ties(a, b) { vote.weight } else { 0 })
}

// Pools rankings that all have the weight 1.
pub fn Pool.of(rankings: [Ranking<T>]) -> Pool<T> {
  claim result.counts(rankings.map(ranking => Vote { ranking, weight: 1 }))

  pooled(rankings.map(ranking => Vote { ranking }))
}

// Pools rankings by their weights, each of which has to be from 1 to a billion.
pub fn Pool.of_weighted(votes: [Vote<T>]) -> Pool<T> fails InvalidWeight {
  claim fails == any vote in votes { vote.weight < 1 or vote.weight > 1_000_000_000 }
  claim if fails InvalidWeight { position, weight } {
    position < votes.size
      and weight == votes[position].weight
      and (weight < 1 or weight > 1_000_000_000)
      and every vote in votes[..position] { 1 <= vote.weight <= 1_000_000_000 }
  }

  claim if succeeds { result.counts(votes) }

  if votes.find_where(vote => not (1 <= vote.weight <= max_weight)) is some(position) {
    fail InvalidWeight { position, weight: votes[position].weight }
  }

  pooled(votes)
}

fn pooled<T: Key + Copy + Owned>(votes: [Vote<T>]) -> Pool<T> {
  claim result.counts(votes)

  (account, remaining) = settle(tallies_of(votes))
  items = account.tallies.items
  inference.Inferred { groups, order } = inference.infer(items.keys(), remaining) catch refusal {
    // So this panic is never reached.
    prove false by { no_circle_remains(account.findings(), refusal.circle) }
    panic("every circle has lost its weakest step")
  }

  // No finding brings in an item.
  prove every said in remaining { items.has(said.left()) and items.has(said.right()) }

  prove every item: T { groups.has(item) == items.has(item) }

  // Nobody stated the findings, so a later refusal quotes the result by its fewest statements.
  Pool { ranking: Ranking { groups, order }, account }
}

fn tallies_of<T: Key + Copy + Owned>(votes: [Vote<T>]) -> Tallies<T> {
  claim every item: T {
    result.items.has(item) == any vote in votes { vote.ranking.has(item) }
  }

  claim every a: T, b: T {
    if result.get(a, b) is some(weights) { adds_up(weights, votes, a, b) }
  }

  var tallies = Tallies<T>.new(votes.flat_map(vote => vote.ranking.items()))
  spec items = tallies.items
  for at, vote in votes {
    invariant identical(tallies.items, items)
    invariant every a: T, b: T {
      if tallies.get(a, b) is some(weights) { adds_up(weights, votes[..at], a, b) }
    }

    tallies.add(vote.ranking.groups, vote.ranking.order, vote.weight)
  }

  tallies
}

// Returns the weights of the rankings that prefer a, that prefer b and that tie them, or none
// unless a and b are two different items of the pool.
pub fn Pool.tally(self, a: T, b: T) -> Tally? { @account.tallies.get(a, b) }

// The finding of each pair that has one, with each tie one way round.
pub spec fn Pool.all_findings(self) -> [Finding<T>] { @account.findings() }

// Returns the findings that the pool's ranking doesn't hold, strongest first.
pub fn Pool.overruled(self) -> List<Finding<T>> {
  claim every each: Finding<T> {
    result.has(each) == (@all_findings().has(each) and not @ranking.holds(each.statement))
  }

  claim is_strongest_first(result)
  claim every each in result { is_weakest_of_circle(each, @all_findings()) }

  prove every each in @all_findings() {
    @ranking.holds(each.statement) or is_weakest_of_circle(each, @all_findings())
  } by {
    held_unless_weakest(self, each)
  }

  @account.findings().filter(each => not @ranking.holds(each.statement))
}

// Returns a shortest circle that set a finding aside, or none unless this is the statement of an
// overruled finding. A tie can be given either way round.
pub fn Pool.circle_for(self, said: Statement<T>) -> Circle<T>? {
  claim (result is not none) == any each in @all_findings() {
    was_said(said, [each.statement]) and not @ranking.holds(each.statement)
  }

  claim if result is some(circle) {
    any weakest in @all_findings() {
      was_said(said, [weakest.statement])
        and circle.sets_aside(
          weakest,
          if said is :better(_, _) { @all_findings() } else { standing_among(@all_findings()) },
        )
    }
  }

  if @ranking.holds(said) { return none }
  weakest = try @account.tallies.finding_that_says(said)
  prove is_listed(weakest, @all_findings())
  @account.circle_through(weakest)
}
