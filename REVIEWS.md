# Reviews

## 2027-01-09, at c0c5d84
**No bug found.**

### What was tried
All of it went through a separate program that imports the package.
- 56,000 random calls, each fed with earlier results, against an independent model written from README.md and NOTES.md. They had up to 140 Text items (16 in pools), and scores out to both ends of Int. They covered every way to make a ranking but `product`, and compared the verdicts, the order of each list, the tiers, the number of fewest statements, distances, refusals and 29,000 circles of pools. Nothing differed.
- README.md's four examples, which print what they say.
- Odd items (empty text, NUL, optionals, lists, variants, records and products of products) and odd scores (tuples, lists, records, u64, i128 and decimals).
- A million ties in a chain or a star, in either direction, and a circle of a million statements, each in under half a second. Runs of close scores (tolerances up to 300), random agreements and pooled rings of 40,000 items each took at most 16 seconds a call.

### For the owner to decide
README.md or NOTES.md names each of these, so none is counted as a bug. The likeliest to hurt is first.
1. **With many scores, a tolerance ties almost nothing, so the tie-breaker gets no say.** The ticket ties any two close scores. With air 601, book 600 and cube 540, the tolerance 5 and then the price, the cheaper book wins. With cube at 595, air and book are incomparable and both are best. At 594, book wins again. For random scores from 400 to 699 and the tolerance 5, just 16 of the 156 close, unequal pairs were tied among 100 items, and 30 of 16,643 among 1,000. This is the open question in NOTES.md.
2. **Merging a run of close scores takes gigabytes, and four times as many with Text items as README.md's figure.** Take the scores 0 to 9,999 with the tolerance 3,333, and merge in one statement. That took 2 seconds and 1.4 GB with Int items, but 8 seconds and 6.2 GB with texts of 20 bytes. README.md gives 1.7 GB, and doesn't say for which items. With 20,000 Int items and the tolerance 6,666, it took 5.7 GB.
3. **A pool pays for pairs on which nobody has a view.** 1,000 rankings that each state one preference, and list the same 10,000 items in `items`, took 76 seconds to build and pool. Pooling 200 of them took 17 seconds, and under 1 ms without the lists. A pool of one ranking of 5,000 items in five tied groups took 2.3 GB.
4. **Judges who each see a few items leave many best items.** 500 judges each ranked 10 of 1,000 items, by the item's number plus a noise below 200. The pool overruled 19,951 findings, and had 334 best items.
5. **One preference outweighs any number of ties.** Pool a > b at the weight 1 with a ~ b at the weight a billion. The result is a > b, and nothing is listed as overruled. The owner has settled this rule.
6. **A tie-breaker with gaps can block the next one.** Tie w, x, y and z, and break that by w > x and then by z > y > x > w. The best items are w and z, though the second tie-breaker puts w last. The owner has settled this rule too.
