# Notes

## Open questions about the spec
None.

## Rules that must always hold
1. Every ranking is transitive: if I like a at least as much as b, and b at least as much as c, then I like a at least as much as c, and strictly so if either step was strict.
2. A ranking holds all that I stated and all that follows from it, and nothing else. Having no view is never reported as a tie.
3. Breaking ties never reverses or drops a strict preference, and never makes a preference or a tie out of a gap.
4. A merge keeps every preference and every tie of both rankings. If it can't, it's refused, with a real circle of their statements.
5. An agreement says nothing that either ranking doesn't say.
6. Nothing beats a best item, and no item is in a tier above one that beats it.
7. The fewest statements give the same ranking back, and none of them can be spared.
8. If a tie-breaker prefers no item of a tied group to another of that group, the group stays tied.

## Rules that the owner has settled
- An item is *untouched* if the tie-breaker neither prefers it to another item of its own tied group, nor prefers one of those to it. Implied preferences count, and an item that the tie-breaker lacks is untouched. The untouched items of a group stay tied with one another. Any other pair in the group is compared as the tie-breaker compares it, and becomes incomparable if it has no view on the pair or lacks one of the two.
- Tie-breakers apply in the order in which they're given. `a.break_ties(b).break_ties(c)` may differ from `a.break_ties(b.break_ties(c))`, but they're equal when all three have the same items and b and c have no gaps.
- A preference and a tie agree on nothing, so their agreement is a gap.
- A product ranks pairs, and has no view on a trade-off.
- A distance counts the facts "at least as good as" that just one ranking holds.
- Some tens of thousands of tied groups is large enough. Don't redesign for more, and keep the measured costs in README.md.
- A step's source says who is quoted, and not who agrees. It's `:both` only if both rankings are quoted by that very statement, and not if one of them merely implies it.

## Other rules
- Lists of items come in the order in which the ranking first met them.
- Stating that an item is tied with itself only adds the item. Stating that it's better than itself is a circle of one statement.
- If there are several circles, just one is reported. No item is passed twice in it, so each of its statements is needed for that contradiction.
- A circle begins with a strict statement, and each statement ends at the item that the next begins with, so a tie may be quoted the other way round.
