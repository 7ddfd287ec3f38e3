# Notes

## Open questions about the spec
None.

## Rules that must always hold
1. The links that we're told to build were all on offer, and connect every one of us to the source.
2. Our shares, exact or rounded, add up to the cost of the network. So do a grant and what it leaves us to pay.
3. Nobody's share is negative, and a grant leaves nobody paying more than without it, or less than 0. If I live at the source, I pay 0 either way, and my bill is empty.
4. No subgroup of us pays more, exact or rounded, than it would alone: in a plan, the cheapest network that joins just our places to the source, and in an existing tree, the links that we use.
5. Two of us at one place, or in identical positions, pay the same exact amount per unit of weight. In rounded shares, rules 2, 3 and 4 come before this one.
6. In an existing tree, I pay for just the links between me and the source, and for each of them the same per unit of weight as everyone else who uses it.
7. In a newly planned network, each rise in the price is shared by my whole group in proportion to our weights, for as long as we're cut off from the source.
8. The items on my bill add up to my share, and name only links between me and the source. Our bills together pay for each of the network's links exactly.
9. A cost is refused as too large only if the cheapest network's is.
10. If my links and members are all good and some places can't reach the source, I'm told exactly which, unless my count of places is wild. A wild count is a `Size` that exceeds the number of links by more than 10,000, where every link that's given counts, even a repeated one, and no member does. It's refused at once, and never fills memory.
11. A member whose rounded share is 0, wherever it lives, has no effect on how a grant is divided among the rest of us.
12. Cheap or free links don't make rounding many times slower.

## Other rules
- In an existing tree, two positions are identical only if the weights of those who live at the two places match, and the places hang off the same place at the same price and feed nobody, or are the same place on two branches that have the same prices and weights.
- If a pair of places has several offers, the cheapest counts. In an existing tree, a second link between them is a loop.
- A bad link is refused even if it wouldn't have been built. If it has several faults, an unknown end comes first, and its price last.
- There's no limit on the size of a network or of a list of members. The memory that README.md reports is acceptable, and shares aren't to get slower to save it.
- A part of a grant that's more than its member's share still fits, if rounding it down brings it within that share.
- Rounding a grant may leave a smaller household a unit more to pay than a larger one at its place.
- Each grant is divided afresh, so a slightly larger one can leave a member a unit more to pay than a smaller one did.
