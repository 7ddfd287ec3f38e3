# Reviews

## 2027-01-08, at 276ca9c
**No bug found.**

### What was tried
A separate program imported the package, and its answers were compared with a model in Python's exact fractions.
- About 20,500 random networks of 0 to 600 places, through all four calls. They had many ties, free links, repeated offers, junctions, idle links, members at the source, weights up to 1,000,000 and costs on both sides of the largest Int. The links, bills, exact shares, floats and rounded shares all matched.
- Every subgroup of those with up to 7 members, against its own network, in exact and in rounded shares. None was overcharged.
- About 147,000 grants from 0 to the whole cost, and others outside that range. All matched.
- Shares that print as up to 57,000 digits, far longer than the fractions that `gcd` and `to_float` are tested on. They were exact, in lowest terms, and had the nearest float.
- A million members at one price on a star, a street and a binary tree, and 2,000 with every pair at one price. Each call took under a second. A line of 100,000 links with 100,000 members at its end took 2 s.
- Counts on both sides of the wild limit, a link given twice in a tree, and README.md's three examples.

### For the owner to decide
None of these is counted as a bug, but each could hurt a user.
1. **A grant isn't always divided by weight.** With 0-1 at 1 and 0-2 at 99, a grant of 10 leaves 0 and 90, where the ticket's rule gives -4 and 94. A member at the source gets none of a grant. This is the open question in NOTES.md.
2. **Many different weights take gigabytes, even if no exact share is read.** A tree in which each member has its own link to the source, with random weights up to 1,000,000, took 175 MB for 10,000 members, 580 MB for 20,000 and 1.9 GB for 40,000, though every share is a whole number. With weights up to 5, the last took about 20 MB. A planned grid of 100,000 with weights from 500 to 5,000, like square feet, took 3.4 GB. NOTES.md accepts the memory that README.md reports, but README.md's weighted table stops at 5,000 members.
3. **A larger grant can raise a bill.** With 0-1 at 1400 and members (1, 6), (1, 6) and (1, 2), a grant of 10 leaves member 3 with 198 to pay, and a grant of 11 leaves it with 199. That follows from the ticket's rule, and NOTES.md says so.
4. **Among equals, the lowest numbers always pay the odd units.** With 0-1 at 100, and 1-2 and 1-3 free, the rounded shares are 34, 33 and 33. That matters only if the unit is large.
5. **A count below 0 or above 2^56 panics, and isn't refused.** A caller that passes an Int of -1 or 9223372036854775807 as the count compiles, and then stops on its own line with "not a valid Size". The parameter's type rules those counts out, but rule 12 in NOTES.md reads as if any wild count were refused. A count of 2^56 gets `too_few_links`.

## 2027-01-08, at 971efe2
**No bug found.** This review looked where the one above didn't.

### What was tried
Separate programs added the package and called it.
- 60,000 small inputs through all four calls, with bad links, bad members, missing links, loops and the extremes of an Int mixed together. About 38,000 were refused. Each refusal's order and words matched a Python model, and so did which inputs were accepted.
- 12,000 weighted plans and trees, each with one thing changed at a time, and with every grant from 0 to the cost, about 1.4 million in all. No share, exact, rounded or after a grant, moved when the places were renumbered, the links shuffled and turned around, the weights all multiplied by 50,000, the offers given twice, a link cut in two by a tee, or an unused link added. A dearer link never lowered an exact share, and a larger grant never raised a bill by more than a unit.
- 135,000 sums of `Fraction`s against Python, with powers of 2 and 10, Fibonacci numbers, amounts halfway between two floats, and sums that cancel to a whole number. Their text, floats, `==` and `compare` all matched.
- Grants that pay off from 5% to nearly all of a million members. Each took under 0.5 s.
- Changing a call's arguments and results afterward, asking one split for 201 grants through `tasks.map`, networks of no places, the demo, and `stet prove deps` in a caller. All worked.

### For the owner to decide
None of these is counted as a bug. The five above still stand.
1. **NOTES.md promises equal pay too widely.** It calls two members identical "if they're offered the same prices to every other place", whatever their weights, and rule 5 then has them pay the same per unit of weight. With 0-1 and 0-2 at 100 each, and members (1, 1) and (2, 4), both pay 100, which is 100 and 25 per unit. The package is right, since 40 and 160 would break rule 4. README.md and the ticket on weights both ask for the same weights too, and that sentence should.
2. **Rounding can be ten times slower if a long main is free or nearly so,** as when it's already paid for, and each grant that's tried takes that time again. Take a tree whose main has 5,000 links in a row, where tee i has a spur at 100,000 + i to 100 members, weighted 1, 2 and 3 in turn. `rounded_shares` took 1.1 s with the main's links at 100,000, and 12 s with them at 0. With 50,000 tees, spurs at 1,000 and two members on each, weighted 1 and 2, it took 1.6 s with the main's links at 1,000, and 19 s with them at 1. With 10,000 members it took 0.2 s at most. README.md's times don't mention this.
3. **After a grant, a smaller household can pay more than a larger one at the same place.** With 0-1 at 2 and members (1, 5) and (1, 4), both pay 1, and a grant of 1 leaves 0 and 1. That follows from the ticket's rule, and the gap was never more than a unit.
4. **Listing a member at the source can move a unit of a grant between the others.** With 0-1 at 100,000 and members (1, 16) and (1, 3), a grant of 3 leaves 84,208 and 15,789. Adding (0, 1), who pays and gets nothing, makes that 84,209 and 15,788. NOTES.md says that such a member counts when a grant is first divided.
5. **A caller under `must not panic` can't be released.** `stet prove` rejects its calls of `plan`, `rounded_shares` and `after_grant`. README.md's "never panic, unless memory or stack runs out" is true, but doesn't warn of that.
