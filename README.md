# preferences
This package lets a Stet program rank things when some are equally good, and some have never been compared. You state the preferences that you have, and a `Ranking` holds them with all that they imply. You can then combine it with other people's rankings, and ask which items are best.

A ranking keeps two cases apart. Two items are *tied* if they're equally good, and *incomparable* if there's no view on them, which is also called a *gap*. Items can be of any type that can be a Map's key and owns its data, such as Text, Int, a tuple or your own record.

## State, merge and read rankings
Add the package to your project with `stet add PATH_TO_THIS_FOLDER local/preferences`. Then save this as src/main.stet, and run it with `stet run`. Its comments show what it prints.

```stet
import local/preferences { Ranking }

fn main() {
  // Ann likes tea as much as coffee, and coffee more than cola. Bob has only compared two drinks.
  ann = Ranking<Text>.of([:tied("tea", "coffee"), :better("coffee", "cola")])
  bob = Ranking<Text>.of([:better("juice", "cola")])

  // The merge holds what both said, and all that follows.
  both = ann.merge(bob)
  Console.print("{both.prefers("tea", "cola")}")  // true
  Console.print("{both.compare("tea", "juice") == :incomparable}")  // true
  Console.print("{both.best()}")  // ["tea", "coffee", "juice"]
  Console.print("{both.tiers()}")  // [["tea", "coffee", "juice"], ["cola"]]

  // Cat disagrees, so her merge is refused with the statements that are responsible.
  cat = Ranking<Text>.of([:better("cola", "tea")])
  _ = both.merge(cat) catch conflict {
    // the rankings contradict each other: coffee > cola (first), cola > tea (second), tea ~ coffee (first)
    Console.print("{conflict}")
  }
}
```
To get one ranking from people who disagree, [pool](#pooling) their rankings instead. demo/main.stet is a longer example, which uses every way of combining them.

## What you can trust
- **Most answers are proved.** Every ranking is transitive, and breaking ties never reverses a preference. Rankings by score, agreements, stacks, products, filters, best items, tiers, distances and a pool's tallies are proved to be as this page describes them.
- **`of`, `merge` and a pool's result and circles are checked on every call.** They use searches that aren't proved, so they check what those find, and panic sooner than give a ranking that breaks their rules or a circle that isn't real.
- **The rest is only tested,** mostly against slow, plain models. That includes the order of each list, that a circle or a list of statements is as short as it can be, the text of a refusal, and that calls don't panic.

The proofs are for Int items with Int or Text scores. Other items, and tuple scores, run the same code and are tested. [The guarantees in full](#the-guarantees-in-full) has each rule, and the limits of the proofs.

## Calls
Rankings are values, and no call changes one. To add a statement, merge with a ranking of it.

| To make one | |
|-|-|
| `Ranking.of(statements, items)` | A statement is `:better(a, b)` or `:tied(a, b)`. `items` is optional, and adds items that no statement mentions. Statements that can't all be true fail with a `Contradiction`, whose `circle` lists those responsible. |
| `Ranking.by_score(items, score)` | Higher scores are better, and equal ones tie. A score can be an integer, a text or a tuple, but not a float. Texts are compared as text, so "9" beats "10". A tuple goes by its first part, and each later part breaks the ties that are left. |
| `Ranking.by_score_within(items, score, tolerance)` | It ranks by Int scores, where a lead of the tolerance or less doesn't count, as [Close scores](#close-scores) says. A negative tolerance fails with an `InvalidTolerance`, which has that `tolerance`, even if there are no items. |
| `a.filter(keep)` | It keeps some of the items, and all that's known about them. |

| To combine two | |
|-|-|
| `a.agreement(b)` | The result has the items that both have, with the preferences and ties that both hold. Every other pair is incomparable, even if one prefers where the other ties. |
| `a.merge(b)` | The result has the items, preferences and ties of both, and all that follows. If that would reverse a strict preference or make it a tie, it fails with a `Conflict`. Each step of its `circle` has a `statement` and a `source`, which is `:first`, `:second` or `:both`. The source says who is quoted, and not who merely implies the statement. |
| `a.break_ties(b)` | The result has a's items, with a's ties settled by b, as [Breaking ties](#breaking-ties) says. |
| `a.stack_above(b)` | All of a is preferred to all of b. If they share items it fails with an `Overlap`, which lists them. Use `filter` to drop them from one side. |
| `a.product(b)` | It ranks the pairs `(x, y)` of an item from each, whose types may differ. A pair is at least as good as another if both of its parts are, so there's no view on a trade-off. |

| To read one | |
|-|-|
| `compare(x, y)` | It returns `:better`, `:worse`, `:tied` or `:incomparable`, or none if the ranking lacks either item. |
| `prefers(x, y)`, `ties(x, y)`, `is_at_least(x, y)`, `holds(statement)` | These give the same answer as a Bool, which is false if the ranking lacks either item. |
| `items()`, `size()`, `has(x)` | These list its items, count them, and look for one. |
| `best()` | It lists the items that nothing is preferred to. |
| `tiers()` | It lists the best items, then the best of the rest, and so on. Items that share a tier may be tied or incomparable. |
| `tied_groups()` | It groups the items by their ties. |
| `fewest_statements()` | It returns a shortest list that implies the rest, so `Ranking.of(a.fewest_statements(), a.items()) == a`. |
| `a.distance(b)` | It counts the pairs (x, y) for which `is_at_least` is true in just one of them. A preference is 1 away from a tie or a gap and 2 from its reverse, and a tie is 2 away from a gap. An item that only one has counts 1, besides its preferences and ties. |
| `a == b` | They're equal if they have the same items and verdicts, which is when their distance is 0. |

## Breaking ties
`a.break_ties(b)` changes only the pairs that a ties. An item is *untouched* if b neither prefers it to another item of its own tied group, nor prefers one of those to it. Preferences that b only implies count too, and an item that b lacks is untouched.
- The untouched items of a group stay tied with one another, so a later tie-breaker can still settle them.
- Any other pair in the group is compared as b compares it. If b has no view on the pair, or lacks one of the two, they become incomparable, and no later tie-breaker fills that gap.

So if w, x, y and z are tied, and b only says that w beats x, then y and z stay tied, and each is incomparable with w and with x.

To apply several tie-breakers in turn, chain the calls, with the most important first:

```stet
import local/preferences { Ranking }

fn main() {
  points = Map<Text, Int>.of_pairs([("ann", 3), ("bob", 3), ("cat", 1), ("dan", 1)])
  ratings = Map<Text, Int>.of_pairs([("ann", 2000), ("bob", 2100), ("cat", 1900), ("dan", 1800)])
  by_points = Ranking<Text>.by_score(points.keys(), player => points[player])
  by_games = Ranking<Text>.of([:better("ann", "cat"), :better("bob", "dan"), :better("dan", "cat")])
  by_rating = Ranking<Text>.by_score(ratings.keys(), player => ratings[player])

  // The games put dan above cat. They say nothing of ann against bob, so the ratings decide.
  standings = by_points.break_ties(by_games).break_ties(by_rating)
  Console.print("{standings.tiers()}")  // [["bob"], ["ann"], ["dan"], ["cat"]]
}
```
`a.break_ties(b).break_ties(c)` may differ from `a.break_ties(b.break_ties(c))`, in which c only settles the ties of b. They're equal when all three have the same items, and b and c have no gaps.

## Close scores
Measured scores are noisy, so `Ranking.by_score_within` takes a *tolerance* of 0 or more. Two scores are *close* if they differ by the tolerance or less.
- One item is preferred to another exactly when its score leads by more than the tolerance.
- Items with close scores are tied, unless a third item's score is close to just one of the two. Then they're incomparable.

With the tolerance 0, that's the same as `by_score`. Scores can be negative, and any distance apart. Each distinct item is scored once, and the order of the items never changes a verdict.

```stet
import local/preferences { Ranking }

fn main() {
  minutes = Map<Text, Int>.of_pairs([("air", 601), ("book", 600), ("cube", 540)])
  prices = Map<Text, Int>.of_pairs([("air", 1200), ("book", 900), ("cube", 700)])
  by_battery = Ranking<Text>.by_score_within(minutes.keys(), laptop => minutes[laptop], 5)
  by_price = Ranking<Text>.by_score(prices.keys(), laptop => -prices[laptop])

  Console.print("{by_battery.tiers()}")  // [["air", "book"], ["cube"]]
  Console.print("{by_battery.break_ties(by_price).tiers()}")  // [["book"], ["air"], ["cube"]]
}
```

**Careful: in a run of close scores whose ends are far apart, many pairs are incomparable, and a tie-breaker can't settle those.** If cube had 595 minutes, air would beat it, and book would be close to both. Tying book with either would make it beat cube or lose to air, so it's incomparable with both, and the price changes nothing. To let the price choose among the best items anyway, take `best = by_battery.best()`, and then `by_price.filter(laptop => best.has(laptop)).best()`.

## Pooling
A `Pool` makes one ranking out of many, by how much support each view has, and says what it overruled and why. Disagreement is never refused.

```stet
import local/preferences { Pool, Ranking, Vote }

fn main() {
  // A committee of nine, in three camps, chooses what to build.
  parents = Ranking<Text>.of([:better("school", "park"), :better("park", "road")])
  walkers = Ranking<Text>.of([:better("park", "road"), :better("road", "school")])
  drivers = Ranking<Text>.of([:better("road", "school"), :better("school", "park")])
  pool = Pool.of_weighted([
    Vote { ranking: parents, weight: 4 },
    Vote { ranking: walkers, weight: 3 },
    Vote { ranking: drivers, weight: 2 },
  ])

  Console.print("{pool.ranking.tiers()}")  // [["school"], ["park"], ["road"]]
  if pool.tally("road", "school") is some(tally) {
    Console.print("{tally.better} to {tally.worse}")  // 5 to 4
  }

  Console.print("{pool.overruled()}")  // [road > school (1)]
  if pool.circle_for(:better("road", "school")) is some(circle) {
    // these findings go round in a circle: road > school (1), school > park (3), park > road (5)
    Console.print("{circle}")
  }
}
```

| Call | |
|-|-|
| `Pool.of(rankings)` | Each ranking has the weight 1. |
| `Pool.of_weighted(votes)` | A `Vote` has a `ranking`, and a `weight` that's 1 unless you give it. It counts as that many copies. A weight that isn't from 1 to a billion fails with an `InvalidWeight`, which has the `position` of the first such vote, counting from 0, and its `weight`. |
| `pool.ranking` | This is the result, which is an ordinary ranking. It keeps no margins, so in another pool it counts like any other. |
| `pool.tally(x, y)` | It returns the weights that hold x to be `better` than y, `worse`, and `tied`. It's none unless they're two different items of the result. |
| `pool.overruled()` | It lists the findings that the result doesn't hold, strongest first. Each has a `statement` and a `margin`. |
| `pool.circle_for(statement)` | It returns a shortest circle that set an overruled finding aside, or none for any other statement. Its `steps` are findings. The first is a preference and each leads to the next, so a tie may be turned round. A preference's circle passes no item twice. |

The rule is this:
1. **Tallies.** For two items x and y, add up the weights of the rankings that prefer x, those that prefer y, and those that tie them. Implied verdicts count. A ranking that has no view on the pair, or lacks either item, abstains.
2. **Findings.** If more weight prefers x than y, the finding is x > y, and its *margin* is the difference, however much weight ties them. If equal weight prefers each, perhaps none, and more than that ties them, the finding is x ~ y, and its margin is the weight that ties them less the weight that prefers x. Otherwise the pair has no finding. A finding with a smaller margin is *weaker*, and at equal margins, a tie is weaker than a preference.
3. **Circles.** A preference is set aside if it's a step of a circle of findings in which no step is weaker than it, even if the other steps are set aside too. So is a tie, but its circle can't use a preference that was set aside, and may pass an item or a tie twice. A circle has at least one preference.
4. **The result** has the items of all the rankings, in the order in which they're first met. It holds the remaining findings and all that follows from them, and every other pair is incomparable. A finding that was set aside isn't overruled if it follows from the rest.

**Careful: when each judge sees only a few items, many margins are equal, and many pairs end incomparable.** A circle loses all of its steps that are equally weakest, so one whose margins are all 1 leaves nothing. Have the judges see more of the same items, and expect `best()` to list several.

## Size
All times are for one core, in an optimized build. *Numbers* are Int items, and *texts* are Text items of about 20 bytes. Longer items cost more wherever texts do.

`compare` takes constant time. Ties are cheap, since the cost goes by the number of *groups* of tied items: g groups take about g²/16 bytes, and most other calls take time in proportion to g². With numbers or texts, those calls took under a second for 10,000 untied items, and up to 17 seconds for 40,000. For three million items in 300 groups, they took up to 2 seconds with numbers, and 6 with texts. These can cost more:
- **`product`, `agreement` and `break_ties`** cost what their result's groups do. A product has a group for each pair of groups, and the other two have at most one for each pair that shares an item. So breaking the ties of three million items in 300 groups, by an unrelated score with 300 values, made 90,000 groups. That took 20 seconds with either kind of item, and 1.3 GB with numbers.
- **`distance`** takes time in proportion to g for each pair of groups that shares an item. For three million numbers or texts and two unrelated scores, that was half a second with 300 groups each, and 3 seconds with 1,000. `==` doesn't have this cost.
- **`stack_above`** copies both rankings, so a stack that's built a piece at a time pays for all of it at every step. It costs about the same from the top down as from the bottom up. Stacking 10,000 single items took 3 seconds with numbers and up to 5 with texts, and 20,000 numbers took 20 to 30 seconds. `by_score` makes such a list in one step.
- **`merge`** takes time and memory for each statement, which holds copies of its two items. A ranking that didn't come from `of` or `merge` is merged, and quoted in a `Conflict`, by its fewest statements. m incomparable items stacked above n others need m × n of those, and a long run of close scores needs many too:

| Merging one statement into | Statements | With numbers | With texts |
|-|-|-|-|
| The scores 0 to 9,999, with the tolerance 3,333 | 17 million | 3 s and 1.4 GB | 10 s and 6 GB |
| 5,000 items above 5,000 | 25 million | 4 s and 2.1 GB | 17 s and 9.3 GB |
| 10,000 items above 10,000 | 100 million | 20 s and 8.5 GB | Not run, but expect 37 GB |

`by_score_within` makes at most one group for each distinct score. With numbers or texts, it took under 10 ms for 10,000 items, and up to 4 seconds for three million with 10,000 distinct scores.

A pool's cost goes by the pairs of *items* that each ranking has a view on, whether that's a preference or a tie, and stated or implied. How far the rankings agree matters little. A pair that has a finding takes 300 to 600 bytes with texts, and about half that with numbers. The result costs what any ranking does.

Pairs with no view aren't paid for, though each item that a ranking lists is. 1,000 rankings that each state one preference, and list the same 10,000 numbers, were pooled in under a second.

Each `circle_for` searches from both ends of its finding, until the two searches meet. A circle of a few steps takes microseconds, so a report of all that was overruled costs about that much for each finding. A long circle can take up to a pass through all the findings: those of about nine steps, among 1.8 million findings, took 0.4 ms each.

These are for texts, with weights of up to a billion. The rankings are in random orders, except in the last row.

| Rankings | Pairs | Pooling | Memory | Overruled | `overruled` | Each `circle_for` |
|-|-|-|-|-|-|-|
| 10,000 of the same 50 items | 12 million | 0.3 s | 110 MB | 400 | under 1 ms | under 3 µs |
| 20 of the same 500 items | 2.5 million | 0.1 s | 40 MB | 50,000 | 10 ms | 5 µs |
| 20 of the same 2,000 items | 40 million | 4 s | 600 MB | 940,000 | 0.4 s | 10 µs |
| 20 that each have 500 of 10,000 items | 2.5 million | 1 s | 820 MB | 2.2 million | 0.4 s | 15 µs |
| 10,000 that each have 50 of 1,000 items | 12 million | 1.5 s | 270 MB | 430,000 | 0.1 s | 5 µs |
| 10,000 that each have 50 of 10,000 items | 12 million | 8 s | 3.6 GB | 10 million | 2.7 s | 10 µs |
| 40,000 that each have 10 of 40,000 items | 1.8 million | 1.5 s | 750 MB | 1.6 million | 0.4 s | 20 µs |
| The same, but they mostly agree | 1.8 million | 4 s | 1.1 GB | 8 | 0.3 s | under 0.2 ms |

`of` and `merge` panic beyond 2^30 items or statements, where a tie counts as two. So can a pool beyond that many findings.

## The guarantees in full
Each rule below is one of three kinds:
- A *proved* rule holds for every input, within the limits that follow.
- A rule that's *checked on every call* rests on a search that isn't proved. `of`, `merge` and a pool get their groups of tied items and their circles from such searches, most of them in Stet's graph library. A call panics if its checks fail, and it's proved that one which passes them keeps the rule. That the checks always pass is only tested.
- A rule that's *only tested* is tried on generated rankings of up to seven items, unless it says otherwise.

The first two kinds share these limits:
- They're proved for Int items. Other items run the same code, and texts, tuples and records are tested.
- They're proved for Int and Text scores. Tuple scores run the same code, and are only tested, by an example.
- They assume that a `score` or `keep` function gives the same answer whenever it's given the same item.
- They say what a call returns, or why it's refused. They don't rule out a panic, or running out of memory (see [Size](#size)), and they trust the claims of Stet's own libraries.

Except for `fewest_statements`, it's only tested that calls don't panic.

The claims stand at the top of each function, proved.stet has the laws that relate several calls, and chains.stet says what "follows from" and "a circle" mean.

### Reading a ranking
These are proved:
- Every ranking is transitive, however it was made. A chain of ties is a tie, and a chain with a strict step is strict.
- Two items are tied exactly when each is at least as good as the other, and incomparable exactly when neither is.
- `best` has exactly the items that nothing is preferred to, each once.
- Each item is in exactly one tier: the first that's below every item that beats it. Tied items share a tier, and no tier is empty.
- `tied_groups` has just the ranking's items, each once, and two share a group exactly when they're tied. No group is empty.
- The fewest statements are true of the ranking and imply all of its preferences and ties, and none of them can be spared. `fewest_statements` never panics, given enough memory.
- `distance` is the count that's described above. It's 0, and `==` is true, exactly when the rankings have the same items and verdicts.

These are only tested:
- No other list that implies a ranking is shorter than its fewest statements. That's also tried on rankings of 90 items, and on every way to give one statement or none for each pair of four items.
- Each list has its items in the order in which the ranking first met them.

### Scoring and combining
These are proved:
- `by_score`, `by_score_within`, `filter`, `agreement`, `break_ties`, `stack_above` and `product` give exactly the items and verdicts that are described above.
- Breaking ties never reverses or drops a strict preference, and never fills a gap. A tied group stays tied if the tie-breaker prefers none of its items to another.
- `a.break_ties(b).break_ties(c)` equals `a.break_ties(b.break_ties(c))` if all three have the same items, and b and c have no gaps.
- `by_score_within` is refused exactly when the tolerance is negative, and the refusal gives it. The order of the items never changes a verdict, and the tolerance 0 gives the verdicts of `by_score`.
- With a tolerance, a lower score is never preferred, equal scores are always tied, and scores that aren't close are never tied. Close scores may be incomparable, but only where no ranking with the same preferences could tie them.
- A stack is refused exactly when the rankings share an item, and the refusal lists just those, each once.

Only examples test that `by_score` and `by_score_within` score each item once.

### Stating and merging
These are checked on every call:
- A ranking from `of` has just the items that were listed or mentioned, and holds every statement. It holds nothing that doesn't follow from them, so a gap is never reported as a tie or a preference.
- A merge has just the items of both rankings, keeps every preference and tie of both, and adds only what follows.
- `of` is refused only if no ranking could hold all of the statements, and `merge` only if none could keep both rankings.
- A refusal's circle is real: it begins with a strict statement, each one leads to the next, and the last leads back to the first.
- A `Contradiction` quotes only statements that were given.
- A `Conflict` never blames a ranking for a statement that it doesn't hold. A ranking from `of`, or a merge of such rankings, is quoted only by statements that were given. A step's source is `:both` only if both rankings are quoted by that very statement.

These are only tested:
- A refusal's circle passes no item twice, so it has no statement to spare. That's also tried on rankings of 90 items, and on every way to give one statement or none for each pair of four items.
- A ranking that didn't come from `of` or `merge` is quoted by its fewest statements.

Only examples test the text of a refusal.

### Pools
These are proved:
- A pool is refused exactly when a weight isn't from 1 to a billion, and the refusal names the first such vote.
- A pool's tallies, its findings and the ones that it sets aside are exactly as the rule says. The findings that remain never contradict each other.

These are checked on every call:
- A pool's result has just the items of its rankings. It holds the remaining findings, and nothing that doesn't follow from them.
- `overruled` has exactly the findings that the result doesn't hold, strongest first. Each is a step of a real circle of findings in which no step is weaker.
- The result holds every preference and tie that all the rankings hold. If the rankings can all be merged, the result equals their merge.
- The order of a pool's rankings never changes a verdict.
- `circle_for` gives a circle for each overruled finding, and none for any other statement. The circle is real, is made of findings with their margins, and has that finding and no weaker one. A tie's circle has no preference that was set aside.

These are only tested:
- A pool's circle is a shortest one. A preference's passes no item twice, and a tie's passes no item or tie more than twice.
- `overruled` lists no finding twice.

Only examples test the text of a pool's circle.

## Where the tests are
`stet test` runs the tests, and `--scripts` adds the timed ones. They're all in test/, except that demo/main.tests checks what the demo prints.

| In test/ | What's there |
|-|-|
| stating, tolerance, reading, distance, combining, merging, breaking_ties and pooling.tests | Examples of the public calls, and comparisons with the models on generated input. |
| laws.tests | The rules that relate several calls. |
| dozens.tests | Comparisons on 90 items, which is more than the models take. |
| helpers.tests | Short ways to write an example's ranking, and to read its refusal. |
| models/ | The slow, plain ranking and pool that answers are compared with, and their generated inputs. |
| private/ | Tests of the private modules, each named for its module. |
| large.stet | A timed script that runs most calls on 10,000 untied items, or up to 500,000 with ties, and builds stacks of thousands of pieces from both ends. |
| pools.stet | A timed script that pools 10,000 rankings of 50 items, 20 of 500, and voters with few views on 10,000 items, and asks for tens of thousands of circles. |
| contests.sh | A timed script that pools 40,000 judges of 40,000 items, who agree, tie and dissent in several ways. Its code is in timed/contests.stet. |
| timed/ | The code that those scripts use, with the timer that limits each check to 10 seconds. |
