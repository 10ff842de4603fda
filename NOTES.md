# Notes

## Open questions about the spec
None.

## Rules that must always hold
1. Every ranking is transitive: if I like a at least as much as b, and b at least as much as c, then I like a at least as much as c, and strictly so if either step was strict.
2. A ranking holds all that I stated and all that follows from it, and nothing else. Having no view is never reported as a tie.
3. Breaking ties never reverses or drops a strict preference, and never makes a preference or a tie out of a gap. If the tie-breaker prefers no item of a tied group to another of that group, the group stays tied.
4. A merge keeps every preference and every tie of both rankings. If it can't, it's refused, with a real circle of their statements.
5. An agreement says nothing that either ranking doesn't say.
6. Nothing beats a best item, and no item is in a tier above one that beats it.
7. The fewest statements give the same ranking back, and none of them can be spared.
8. Every finding that a pool overrules is a step of a real circle of findings in which no step is weaker, and the pool's result holds nothing that doesn't follow from the findings.
9. A pool's result holds every preference and tie that all of its rankings hold. If they can all be merged, it equals their merge.
10. In a ranking by score with a tolerance, one item is preferred to another exactly when its score leads by more than the tolerance.
11. No verdict depends on the order of the rankings in a pool, or of the items that are ranked by score with a tolerance.

## Other rules
- Some tens of thousands of tied groups is large enough. The owner wants no redesign for more, and wants the measured costs kept in README.md.
- Lists of items come in the order in which the ranking first met them.
- Stating that an item is tied with itself only adds the item. Stating that it's better than itself is a circle of one statement.
- If a refusal has several circles, just one is reported. A tie in it may be quoted the other way round, so that each statement leads to the next.
- A pool's overruled findings that are equally strong come in no promised order, and an overruled tie names first the item that was met first.
- The circle for an overruled preference begins with that preference.
- No item is scored if the tolerance is refused.
