# Reviews

## 2027-01-08, at 276ca9c
**No bug found.**

### What was tried
A separate program imported the package, and its answers were compared with a model in Python's exact fractions.
- About 20,500 random networks of 0 to 600 places, through all four calls. They had many ties, free links, repeated offers, junctions, idle links, members at the source, weights up to 1,000,000 and costs on both sides of the largest Int. The links, bills, exact shares, floats and rounded shares all matched.
- Every subgroup of those with up to 7 members, against its own network, in exact and in rounded shares. None was overcharged.
- About 147,000 grants from 0 to the whole cost, and others outside that range. All matched.
- Shares that print as up to 57,000 digits, far longer than the fractions that `gcd` and `to_float` are tested on. They were exact, in lowest terms, and had the nearest float.
- A million members at one price on a star, a street and a binary tree, and 2,000 with every pair at one price. Each call took under a second. A line of 100,000 links with 100,000 members at its end took 2 s.
- Counts on both sides of the wild limit, a link given twice in a tree, and README.md's three examples.

### For the owner to decide
None of these is counted as a bug, but each could hurt a user.
1. **A grant isn't always divided by weight.** With 0-1 at 1 and 0-2 at 99, a grant of 10 leaves 0 and 90, where the ticket's rule gives -4 and 94. A member at the source gets none of a grant. This is the open question in NOTES.md.
2. **Many different weights take gigabytes, even if no exact share is read.** A tree in which each member has its own link to the source, with random weights up to 1,000,000, took 175 MB for 10,000 members, 580 MB for 20,000 and 1.9 GB for 40,000, though every share is a whole number. With weights up to 5, the last took about 20 MB. A planned grid of 100,000 with weights from 500 to 5,000, like square feet, took 3.4 GB. NOTES.md accepts the memory that README.md reports, but README.md's weighted table stops at 5,000 members.
3. **A larger grant can raise a bill.** With 0-1 at 1400 and members (1, 6), (1, 6) and (1, 2), a grant of 10 leaves member 3 with 198 to pay, and a grant of 11 leaves it with 199. That follows from the ticket's rule, and NOTES.md says so.
4. **Among equals, the lowest numbers always pay the odd units.** With 0-1 at 100, and 1-2 and 1-3 free, the rounded shares are 34, 33 and 33. That matters only if the unit is large.
5. **A count below 0 or above 2^56 panics, and isn't refused.** A caller that passes an Int of -1 or 9223372036854775807 as the count compiles, and then stops on its own line with "not a valid Size". The parameter's type rules those counts out, but rule 12 in NOTES.md reads as if any wild count were refused. A count of 2^56 gets `too_few_links`.
