# Notes

## Open questions about the spec
- **Do "a is better than b" and "a is tied with b" agree on anything?** We say no, and the agreement leaves that pair incomparable. Keeping "a is better" would put words in the second ranking's mouth.
- **What becomes of a tie that the tie-breaker has no view on?** It stays a tie if the tie-breaker has neither item. If it has just one of them, or finds them incomparable, they become incomparable. They can't always stay tied: if a, b and c are tied and the tie-breaker only says that a beats c, then b can't be tied with both. But our rule also drops a tie that could have stayed: if a and b are tied, and the tie-breaker only says that a beats z, then a and b become incomparable. The alternative is to leave a group of tied items alone unless the tie-breaker prefers one of them to another.
- **What is a product?** The spec only names it. We rank pairs, and one pair beats another if it's better in one part and at least tied in the other.
- **Which distance?** We count the facts "a is at least as good as b" that just one of the rankings holds. For rankings of the same items with no gaps, that's Kemeny's distance.
- **How large must a ranking be able to get?** The spec gives no size, and we assume up to some tens of thousands of groups of tied items. Two things can use up a machine's memory sooner than a user would expect (README.md has the numbers): merging a stack of two wide layers, and `agreement` or `break_ties` of two rankings whose ties cut across each other. The alternative is to keep a combined ranking as its parts, and not as a table of all its verdicts, which means redesigning `merge` and its proofs.

## Rules that must always hold
1. Every ranking is transitive: if I like a at least as much as b, and b at least as much as c, then I like a at least as much as c, and strictly so if either step was strict.
2. A ranking holds all that I stated and all that follows from it, and nothing else. Having no view is never reported as a tie.
3. Breaking ties never reverses or drops a strict preference, and never fills a gap.
4. A merge keeps every preference and every tie of both rankings. If it can't, it's refused, with a real circle of their statements.
5. An agreement says nothing that either ranking doesn't say.
6. Nothing beats a best item, and no item is in a tier above one that beats it.
7. The fewest statements give the same ranking back, and none of them can be spared.

## Other rules
- Lists of items come in the order in which the ranking first met them.
- Stating that an item is tied with itself only adds the item. Stating that it's better than itself is a circle of one statement.
- If there are several circles, just one is reported. No item is passed twice in it, so each of its statements is needed for that contradiction.
- A circle begins with a strict statement, and each statement ends at the item that the next begins with, so a tie may be quoted the other way round.
- A step's source says who is quoted, and not who agrees. It's `:both` only if both rankings are quoted by that very statement, and not if one of them merely implies it.
