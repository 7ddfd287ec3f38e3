# Notes

## Open questions about the spec
None.

## Rules that must always hold
In `plan` and `split_tree`, each place but the source is one member of weight 1.

1. The links that we're told to build were all on offer, and connect every one of us to the source.
2. Our shares, exact or rounded, add up to the cost of the network.
3. Nobody's share is negative, and nor is what anyone has left to pay after a grant.
4. No subgroup of us pays more, exact or rounded, than it would alone: in a plan, the cheapest network that joins just our places to the source, and in an existing tree, the links that we use.
5. Two of us at one place, or in identical positions, pay the same exact amount per unit of weight.
6. In an existing tree, I pay for just the links between me and the source, and for each of them the same per unit of weight as everyone else who uses it.
7. The items on my bill add up to my share.
8. In a newly planned network, each rise in the price is shared by my whole group in proportion to our weights, for as long as we're cut off from the source.
9. Our bills together pay for each of the network's links exactly, and mine names only links between me and the source.
10. A cost is refused as too large only if the cheapest network's is. Idle links don't count.
11. If my links and members are all good, and I'm no more than 10,000 links short, and some places can't reach the source, I'm told exactly which.
12. A wild count of places, which exceeds the number of links by more than 10,000, is refused at once, and never fills memory.
13. If I live at the source, I pay 0, with or without a grant, and my bill is empty.
14. A plan with junctions is refused, and I'm told all of them.
15. What we have left to pay and the grant add up to exactly the network's cost.
16. Nobody pays more with a grant than without it.
17. Cheap or free links don't make rounding many times slower.
18. A member whose rounded share is 0, wherever it lives, has no effect on how a grant is divided among the rest of us.

## Other rules
- A pair that isn't listed can't be linked directly.
- Two members are in identical positions only if the weights of those who live at their two places match, in a plan or a tree. In a plan, those places must also be offered the same prices to every other place, or more widely, a renumbering that keeps all prices and weights must turn one into the other, as on a ring. In an existing tree only its links count, so they must hang off the same place at the same price and feed nobody, or be the same place on two branches that have the same prices and weights.
- A link with nobody downstream is idle. It's on no bill, and isn't among the network's links.
- The source is never a junction, whether or not anyone lives there.
- Rounded shares keep rules 2, 3 and 4, which come before rule 5. So equal members' rounded amounts may be a unit apart.
- There's no limit on a network's size. The memory that README.md reports is acceptable, and shares aren't to get slower to save it.
- If a pair of places has several offers, the cheapest counts. In an existing tree, a second link between them is a loop.
- Only a wild count of places is refused for too few links, and that refusal names nobody. Every link that's given counts, even a second one between the same places. A list of members has no limit, and doesn't count toward this one.
- A bad link is refused even if it wouldn't have been built, and the first one in the list is named. That comes before any other refusal. If it has several faults, an unknown end comes first, and its price last.
- After a bad link, the refusals come in this order: the first bad member (for its place before its weight), a wild count, places that are cut off (junctions too), a plan's junctions or a tree's loop (even one that serves nobody), and a cost that's too large.
- When shares are rounded, the largest fractions go up, and among equal ones, the lowest-numbered member's, wherever it lives. But a group that shares an item always covers the items that only its members share, so a smaller fraction in it may go up ahead of a larger one outside.
- A planned network's bill has no items of zero. An existing tree's lists a free link too.
- If every whole part of a grant fits its share, those parts stand, even if one was more than its share before it was rounded down.
- Rounding a grant may leave a smaller household a unit more to pay than a larger one at its place.
- Each grant is divided afresh, so a slightly larger one can leave a member a unit more to pay than a smaller one did.
