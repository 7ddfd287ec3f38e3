# Notes

## Open questions about the spec
- **Does "every possible link" mean every pair?** Taken as every link that could be built. A pair that isn't listed can't be linked directly, and a complete list is just one case of that.
- **What are "identical positions"?** Taken as two members who are offered the same prices to every other place, or more widely, where a renumbering that keeps all prices would put one in the other's place, as on a ring. For an existing tree, only its links count, so it's two members who hang off the same place at the same price, and feed nobody.
- **May a network have a junction that pays nothing?** The spec names only members and the source, so it may not.
- **Should shares be rounded?** The spec speaks only of exact shares, which can't always be paid. So there's also `rounded_shares`, which keeps rules 2, 3 and 4. It can miss rule 5 by a unit, since three equal members can't share 100 in whole units. The alternative is equal amounts that don't add up to the cost.
- **How large may a network be?** The spec gives no size, so there's no limit. Every exact share is kept, so memory can grow with the square of the size, and a street of 60,000 needs 1.3 GB. The alternatives are a limit, or adding up a share each time it's asked for, which would need little memory and make `share` slower.
- **Should a missing link's refusal name who's cut off?** With fewer links than members it doesn't, so that a wild member count can't fill memory with names. But that includes an existing tree with one link left out. The alternative is to name the first few.

## Rules that must always hold
1. The links that we're told to build were all on offer, and connect every one of us to the source.
2. Our exact shares add up to the cost of the network.
3. Nobody's share is negative.
4. In a newly planned network, no subgroup of us pays more than a network of its own would cost, whether we pay exact or rounded shares.
5. Two of us in identical positions pay the same.
6. In an existing tree, I pay for just the links between me and the source, and for each of them the same as everyone else who uses it.
7. The items on my bill add up to my share.
8. In a newly planned network, each rise in the price is shared equally by my whole group, for as long as we're cut off from the source.
9. Our bills together pay for each link exactly, and mine names only links between me and the source.
10. A cost is refused as too large only if the cheapest network's is.

## Other rules
- If a pair of places has several offers, the cheapest counts. In an existing tree, a second link between them is a loop.
- With fewer links than members, the refusal says just that, and doesn't name who's cut off.
- A bad link is refused even if it wouldn't have been built, and the first one in the list is named. That comes before any other refusal. If it has several faults, an unknown end comes first, and its price last.
- In an existing tree, a member who's cut off is reported before a loop is. A cost that's too large is reported last of all.
- When shares are rounded, the largest fractions go up, and among equal ones, the lowest-numbered member's. But a group that shares an item always covers the items that only its members share, so a smaller fraction in it may go up ahead of a larger one outside.
- A planned network's bill has no items of zero. An existing tree's lists a free link too.
