# Notes

## Open questions about the spec
None.

## Rules that must always hold
1. The links that we're told to build were all on offer, and connect every one of us to the source.
2. Our exact shares add up to the cost of the network.
3. Nobody's share is negative.
4. In a newly planned network, no subgroup of us pays more than a network of its own would cost, whether we pay exact or rounded shares.
5. Two of us in identical positions pay the same.
6. In an existing tree, I pay for just the links between me and the source, and for each of them the same as everyone else who uses it.
7. The items on my bill add up to my share.
8. In a newly planned network, each rise in the price is shared equally by my whole group, for as long as we're cut off from the source.
9. Our bills together pay for each link exactly, and mine names only links between me and the source.
10. A cost is refused as too large only if the cheapest network's is.
11. If my links are all good, and I'm no more than 10,000 links short, and some of us can't reach the source, I'm told exactly who.
12. A wild member count, which exceeds the number of links by more than 10,000, is refused at once, and never fills memory.

## Other rules
- A pair that isn't listed can't be linked directly.
- Two members are in identical positions if they're offered the same prices to every other place, or more widely, if a renumbering that keeps all prices would put one in the other's place, as on a ring. In an existing tree only its links count, so it's two members who hang off the same place at the same price and feed nobody, or who are in the same place on two identical branches.
- Every place but the source is a member who pays, so no junction is exempt.
- Rounded shares keep rules 2, 3 and 4, which come before rule 5. So equal members' rounded amounts may be a unit apart.
- There's no limit on a network's size. The memory that README.md reports is acceptable, and shares aren't to get slower to save it.
- If a pair of places has several offers, the cheapest counts. In an existing tree, a second link between them is a loop.
- Only a wild member count is refused for too few links, and that refusal names nobody. Every link that's given counts, even a second one between the same places.
- A bad link is refused even if it wouldn't have been built, and the first one in the list is named. That comes before any other refusal. If it has several faults, an unknown end comes first, and its price last.
- In an existing tree, a member who's cut off is reported before a loop is. A cost that's too large is reported last of all.
- When shares are rounded, the largest fractions go up, and among equal ones, the lowest-numbered member's. But a group that shares an item always covers the items that only its members share, so a smaller fraction in it may go up ahead of a larger one outside.
- A planned network's bill has no items of zero. An existing tree's lists a free link too.
