// Three friends choose where to have dinner. Nobody has tried every place.

import preferences { Pool, Ranking, Vote }

fn print_tiers(title: Str, ranking: Ranking<Text>) {
  Console.print("{title}: {ranking.tiers().map(tier => tier.join(", ")).join(" | ")}")
}

fn main() {
  ann = Ranking<Text>.of([
    :tied("thai", "sushi"),
    :better("sushi", "pizza"),
    :better("pizza", "diner"),
  ])
  bob = Ranking<Text>.of([:better("thai", "diner"), :better("tacos", "pizza")])
  cat = Ranking<Text>.of([:better("diner", "tacos")])

  Console.print("Ann and Bob agree that: {ann.agreement(bob).fewest_statements()}")
  Console.print("Their distance: {ann.distance(bob)}")

  both = ann.merge(bob)
  print_tiers("Merged", both)
  for place in ["sushi", "tacos", "diner"] {
    if both.compare("thai", place) is some(verdict) {
      Console.print("  thai against {place}: {verdict.name}")
    }
  }

  minutes_away = Map<Text, Int>.of_pairs([("diner", 2), ("sushi", 5), ("thai", 20)])
  nearness = Ranking<Text>.by_score(minutes_away.keys(), place => -minutes_away[place])
  choice = both.break_ties(nearness)
  print_tiers("With the nearer place winning a tie", choice)
  print_tiers("With a last resort", choice.stack_above(Ranking<Text>.of([], items: ["toast"])))

  evenings = choice.product(Ranking<Text>.of([:better("Friday", "Monday")]))
  Console.print("The best evenings: {evenings.best()}")

  _ = both.merge(cat) catch conflict { Console.print("Cat can't join, as {conflict}") }

  // They vote instead, and it's Cat's birthday.
  pool = Pool.of_weighted([
    Vote { ranking: ann },
    Vote { ranking: bob },
    Vote { ranking: cat, weight: 2 },
  ])
  print_tiers("Pooled", pool.ranking)
  if pool.overruled().first() is some(finding)
      and pool.circle_for(finding.statement) is some(circle) {
    Console.print("Overruled {finding}, as {circle}")
  }
}
