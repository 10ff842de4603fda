# Reviews

## 2027-01-09, at c0c5d84
**No bug found.**

### What was tried
All of it went through a separate program that imports the package.
- 56,000 random calls, each fed with earlier results, against an independent model written from README.md and NOTES.md. They had up to 140 Text items (16 in pools), and scores out to both ends of Int. They covered every way to make a ranking but `product`, and compared the verdicts, the order of each list, the tiers, the number of fewest statements, distances, refusals and 29,000 circles of pools. Nothing differed.
- README.md's four examples, which print what they say.
- Odd items (empty text, NUL, optionals, lists, variants, records and products of products) and odd scores (tuples, lists, records, u64, i128 and decimals).
- A million ties in a chain or a star, in either direction, and a circle of a million statements, each in under half a second. Runs of close scores (tolerances up to 300), random agreements and pooled rings of 40,000 items each took at most 16 seconds a call.

### For the owner to decide
README.md or NOTES.md names each of these, so none is counted as a bug. The likeliest to hurt is first.
1. **With many scores, a tolerance ties almost nothing, so the tie-breaker gets no say.** The ticket ties any two close scores. With air 601, book 600 and cube 540, the tolerance 5 and then the price, the cheaper book wins. With cube at 595, air and book are incomparable and both are best. At 594, book wins again. For random scores from 400 to 699 and the tolerance 5, just 16 of the 156 close, unequal pairs were tied among 100 items, and 30 of 16,643 among 1,000. This is the open question in NOTES.md.
2. **Merging a run of close scores takes gigabytes, and four times as many with Text items as README.md's figure.** Take the scores 0 to 9,999 with the tolerance 3,333, and merge in one statement. That took 2 seconds and 1.4 GB with Int items, but 8 seconds and 6.2 GB with texts of 20 bytes. README.md gives 1.7 GB, and doesn't say for which items. With 20,000 Int items and the tolerance 6,666, it took 5.7 GB.
3. **A pool pays for pairs on which nobody has a view.** 1,000 rankings that each state one preference, and list the same 10,000 items in `items`, took 76 seconds to build and pool. Pooling 200 of them took 17 seconds, and under 1 ms without the lists. A pool of one ranking of 5,000 items in five tied groups took 2.3 GB.
4. **Judges who each see a few items leave many best items.** 500 judges each ranked 10 of 1,000 items, by the item's number plus a noise below 200. The pool overruled 19,951 findings, and had 334 best items.
5. **One preference outweighs any number of ties.** Pool a > b at the weight 1 with a ~ b at the weight a billion. The result is a > b, and nothing is listed as overruled. The owner has settled this rule.
6. **A tie-breaker with gaps can block the next one.** Tie w, x, y and z, and break that by w > x and then by z > y > x > w. The best items are w and z, though the second tie-breaker puts w last. The owner has settled this rule too.

## 2027-01-09, at 54c910a
**One bug found: a pool of many items can take minutes.** No answer was wrong, and nothing panicked.

### Bug: pooling 40,000 items takes over two minutes if the judges mostly agree
**Input.** 40,000 judges each rank about 10 of 40,000 items, as when every entrant of a contest reviews ten others.

```stet
import local/preferences { Pool, Ranking }
import random

fn main() {
  var rng = random.new(1)
  judges = List.filled_by(40_000, _ => {
    seen = List.filled_by(10, _ => rng.below(40_000))
    Ranking<Int>.by_score(seen, item => item + rng.below(400))
  })

  Console.print("{Pool.of(judges).overruled().size}")
}
```

**The right answer** is the same pool, in seconds. README.md says that a pool "takes time for every pair in each ranking". These have 1.8 million pairs, and its table gives 8 seconds for 12 million. NOTES.md takes some tens of thousands of groups as a size to support. The pooling ticket's own sizes are smaller, and weren't found to be slow.

**What it did.** Built with `stet build`, it printed 43 after 135 seconds, and used 1 GB. With the score just `item`, so that nobody disagrees, and the same number of judges and pairs:

| Items | `Pool.of` | `Ranking.of` on all the judges' fewest statements, which gave an equal ranking |
|-|-|-|
| 5,000 | 0.7 s | 0.05 s |
| 10,000 | 2 s | 0.05 s |
| 20,000 | 13 s | 0.07 s |
| 40,000 | 70 s | 0.09 s |

Judges who rank at random took 18 seconds for 40,000 items. A million judges who agree, and each see one pair of those, took 74 seconds. Weights of up to 1,000 made no difference.

### What was tried
This review looked where the one above didn't, again from a separate program that imports the package.
- 14,775 random products, some of rankings by tuple scores, against an independent model. Their results went on through 4,925 each of `agreement`, `break_ties`, `stack_above`, `distance`, `merge` and pools, with 1,725 refusals and 10,408 circles of pools. Nothing differed.
- Items that are `()`, Bools, u8s, and ranged or distinct Ints. Scores that are Bools, Durations and Moments. A `score` or `keep` whose answer changes with each call, a ranking as a constant, one read by four tasks at once, and the text of refusals of records and pairs. The importing program also passed `stet release`.
- Times for pools of many small rankings, rankings built a step at a time, a million items with keys that might hash alike, every pair of 4,000 items stated in three orders, and arguments swapped.

### For the owner to decide
These follow from what README.md or NOTES.md says, so none is counted as a bug. The six above still stand.
1. **Stacking one item at a time takes minutes from the top down, and a second from the bottom up.** `ranking = ranking.stack_above(next)` for 10,000 single items took 183 seconds. Building the same stack by `next.stack_above(ranking)` took 1.2 seconds. Each call is within README.md's g², but nothing tells a user which way to go.
2. **Explaining all that a pool overruled takes minutes.** 20 random rankings of 500 items had 65,848 overruled findings, and a `circle_for` of each took 123 seconds in all. README.md says that each is a new search.
3. **A tie that nobody disputes can be lost to a circle elsewhere.** Pool a > b, b > c, c ~ a and a ~ d. The only view of d is that it ties with a, yet that's overruled, and d ends incomparable with everything. Its circle just goes out and back, by a ~ d and d ~ a. The owner has settled this rule.
