# Notes

## Open questions about the spec
None.

## Rules that must always hold
1. Every ranking is transitive: if I like a at least as much as b, and b at least as much as c, then I like a at least as much as c, and strictly so if either step was strict.
2. A ranking holds all that I stated and all that follows from it, and nothing else. Having no view is never reported as a tie.
3. Breaking ties never reverses or drops a strict preference, and never makes a preference or a tie out of a gap.
4. A merge keeps every preference and every tie of both rankings. If it can't, it's refused, with a real circle of their statements.
5. An agreement says nothing that either ranking doesn't say.
6. Nothing beats a best item, and no item is in a tier above one that beats it.
7. The fewest statements give the same ranking back, and none of them can be spared.
8. If a tie-breaker prefers no item of a tied group to another of that group, the group stays tied.
9. Every finding that a pool overrules is a step of a real circle of findings in which no step is weaker, and the pool's result holds nothing that doesn't follow from the findings.
10. A pool's result holds every preference and tie that all of its rankings hold. If they can all be merged, it equals their merge.
11. The order of the rankings in a pool never changes a verdict.
12. In a ranking by score with a tolerance, one item is preferred to another exactly when its score leads by more than the tolerance.
13. The order in which the items are given to such a ranking never changes a verdict.

## Rules that the owner has settled
- An item is *untouched* if the tie-breaker neither prefers it to another item of its own tied group, nor prefers one of those to it. Implied preferences count, and an item that the tie-breaker lacks is untouched. The untouched items of a group stay tied with one another. Any other pair in the group is compared as the tie-breaker compares it, and becomes incomparable if it has no view on the pair or lacks one of the two.
- Tie-breakers apply in the order in which they're given. `a.break_ties(b).break_ties(c)` may differ from `a.break_ties(b.break_ties(c))`, but they're equal when all three have the same items and b and c have no gaps.
- A preference and a tie agree on nothing, so their agreement is a gap.
- A product ranks pairs, and has no view on a trade-off.
- A distance counts the facts "at least as good as" that just one ranking holds.
- Some tens of thousands of tied groups is large enough. Don't redesign for more, and keep the measured costs in README.md.
- A step's source says who is quoted, and not who agrees. It's `:both` only if both rankings are quoted by that very statement, and not if one of them merely implies it.
- In a pool, a ranking counts as many times as its weight, which is 1 unless it's given. A weight that isn't from 1 to a billion is refused, naming the first such ranking. Disagreement is never refused.
- A pair's *finding* is the preference that has more weight than its reverse, by that *margin*, however much weight ties them. If the two have equal weight and more than that ties them, it's a tie, by the excess. Implied verdicts count, and a ranking with no view abstains. A smaller margin is *weaker*, and at equal margins a tie is weaker than a preference.
- A preference is set aside if it's a step of a circle of findings with no weaker step, even if the others are set aside too. So is a tie, but its circle can't use a preference that was set aside, and may pass an item or a tie twice. The result holds the remaining findings and what follows. A finding is *overruled* only if the result doesn't hold it.
- A tolerance is a whole number, and scores can be any distance apart. With 0, the result equals the ranking by score. A negative one is refused, even with no items, and the refusal gives it.
- Two scores are *close* if they differ by the tolerance or less. Items with close scores are tied if they're close to just the same items. Otherwise they can't be tied without breaking rule 1 or 12, so they're incomparable, and a tie-breaker doesn't fill that gap.

## Other rules
- Lists of items come in the order in which the ranking first met them.
- Stating that an item is tied with itself only adds the item. Stating that it's better than itself is a circle of one statement.
- If a refusal has several circles, just one is reported. No item is passed twice in it, so each of its statements is needed for that contradiction.
- A circle begins with a strict statement, and each statement ends at the item that the next begins with, so a tie may be quoted the other way round.
- A pool's overruled findings that are equally strong come in no promised order, and an overruled tie names first the item that was met first.
- The circle for an overruled finding is a shortest one, and a preference's circle begins with that preference.
- No item is scored if the tolerance is refused.
