# costshare
Divides the cost of connecting everyone to a common source, such as a well or a cable cabinet, so that no subgroup would pay less by building its own network.

Add it to a program with `stet add DIR local/costshare`, where DIR is this folder.

```stet
import local/costshare { Link }

fn main() {
  // Place 0 is the source, and the members are 1, 2 and 3.
  split = costshare.plan(3, [
    Link { a: 0, b: 1, price: 100 },
    Link { a: 0, b: 3, price: 120 },
    Link { a: 1, b: 2, price: 30 },
    Link { a: 2, b: 3, price: 10 },
  ])

  Console.print("{split.cost}")  // 140
  Console.print("{split.share(1)}")  // 160/3
  Console.print("{split.items(1).map(item => item.amount)}")  // [30, 70/3]
  Console.print("{split.rounded_shares()}")  // [0, 54, 43, 43]
}
```

`stet run demo/main.stet` prints a village's bills.

## How the cost is shared
Picture a price that rises from 0, with each link built as the price reaches it, unless its ends are already joined. Every group that's still cut off from the source pays for the rise, in equal parts. Above, all three pay alone up to 10. Members 2 and 3 are then joined, and share the rise to 30, while member 1 pays it alone. From there all three share the rise to 100, which connects them to the source. Economists call this the folk rule.

| Call | What it gives |
|-|-|
| `plan(member_count, offers)` | The cheapest network, shared as above. List every link that could be built, and leave out those that can't. Where prices tie, the earlier offer is built. |
| `split_tree(member_count, links)` | An existing tree, with each link shared equally by the members downstream of it. If the tree wasn't the cheapest, a subgroup may do better alone. |
| `split.links`, `split.cost` | The links, from the source outward, and their total price. |
| `split.share(member)` | A member's exact share, as a `Fraction`, which has `numerator`, `denominator`, `add`, `compare` and `to_float`. Make one to compare with by `Fraction(160, 3)`. |
| `split.items(member)` | The lines of a member's bill: a link, a part of its price, how many share that part, and what each pays. |
| `split.rounded_shares()` | Whole amounts that add up to the cost, indexed by place. Each is less than a unit from the exact share, so equal shares may end up a unit apart. A group always covers the items that only its members share, so after `plan`, still no subgroup would pay less alone. |

Prices are whole numbers of any unit, such as cents. `plan` and `split_tree` fail with a `Problem` if a link has an unknown end, the same place at both ends or a negative price, if somebody can't be connected, or if the cost doesn't fit in an Int. `split_tree` also refuses a loop. If links were left out, `cut_off` names everyone who has no way to the source. Only a member count that exceeds the number of links by more than 10,000 gets `too_few_links`, which names nobody. Asking `share` or `items` about a number that isn't a member's panics, and so does making a `Fraction` with a negative part or a denominator of 0.

Planning for 2,000 members with every pair priced takes about 0.3 s. Any network with groups of many different sizes has long fractions, and its memory can grow with the square of its size. Reading everyone's exact share or bill then takes far longer than planning does. Rounding's time goes with that memory, and cheap or free links don't slow it down.

| Network | `plan` | `rounded_shares` | Every `share` | Every `items` | Memory |
|-|-|-|-|-|-|
| A street of 5,000 | 20 ms | 10 ms | 0.4 s | 1 s | 15 MB |
| A grid of 10,000 | 20 ms | 10 ms | 0.2 s | 0.2 s | 15 MB |
| A street of 30,000 | 0.7 s | 0.2 s | 1 min | 45 s | 320 MB |
| A grid of 100,000 | 1.3 s | 0.7 s | 1.5 min | 40 s | 860 MB |

## Households, weights and junctions
`plan` and `split_tree` take every place but the source for one paying member. If your line has tees where nobody lives, buildings with several households or a farm that counts for three houses, use the calls below. They take the number of places besides the source, the links, and a list of members, who are numbered from 1 in its order. Each `Member` has a `place` and a whole `weight` from 1 to 1,000,000. Several may live at one place, and one at the source pays 0 and has an empty bill. Any other place where nobody lives is a junction.

This road has tees at 1 and 2, and is split as a tree:

```stet
import local/costshare { Link, Member }

fn main() {
  //  0 --100-- 1 --60-- 2
  //            |        |
  //            10       20
  //            |        |
  //            3        4
  road = [
    Link { a: 0, b: 1, price: 100 },
    Link { a: 1, b: 3, price: 10 },
    Link { a: 1, b: 2, price: 60 },
    Link { a: 2, b: 4, price: 20 },
  ]

  split = costshare.split_weighted_tree(4, road, [
    Member { place: 4, weight: 3 },
    Member { place: 3, weight: 1 },
    Member { place: 4, weight: 2 },
  ])

  Console.print("{split.cost}")  // 190
  Console.print("{split.share(2)}")  // 80/3
  Console.print("{split.items(1).map(item => item.amount)}")  // [12, 36, 50]
  Console.print("{split.rounded_shares()}")  // [0, 98, 27, 65]
}
```

**A plan with junctions is refused,** since there may be no split that every subgroup would accept. Choose the links yourself, and split them as a tree, as above.

| Call | What it gives |
|-|-|
| `plan_weighted(place_count, offers, members)` | The links that `plan` builds, with each rise in the price shared by a cut-off group's members in proportion to their weights. Members at one place are one group from the start. |
| `split_weighted_tree(place_count, links, members)` | An existing tree, with each link shared by the members downstream of it in proportion to their weights. |
| `split.links`, `split.cost`, `split.members` | The links that aren't idle, from the source outward, their total price, and the members as given. |
| `split.idle_links` | A tree's links that have nobody downstream, in the order given. They're on no bill. A plan has none. |
| `split.share(member)` | The exact share of the member with that number. |
| `split.items(member)` | Its bill. Each `WeightedItem` has the `link`, the part of its price (`from` and `to`), the `payer_count`, their `total_weight` and this member's `amount`. They run from the lowest rise up in a plan, and from the member's place to the source in a tree. |
| `split.rounded_shares()` | Whole amounts by the same rule as above, indexed by member number, so item 0 is 0. A tie goes to the lowest number, wherever that member lives. |

Both calls return a `WeightedSplit`, or fail with the first `WeightedProblem` that applies:
1. `unknown_place`, `same_ends` or `negative_price`, for the first bad link.
2. `unknown_home` or `bad_weight`, with the number of the first member whose place is unknown or whose weight is out of range. If both, it's the place.
3. `too_few_links`, if the count of places exceeds the number of links by more than 10,000.
4. `cut_off`, with all the places that have no way to the source, junctions included.
5. `has_junctions` in a plan, with all of them in rising order, or `closes_loop` in a tree, even if the loop serves nobody.
6. `cost_too_large`. Idle links don't count toward it.

### Memory and time with weights
**Many different weights can take gigabytes, even if you never read an exact share.** So prefer a few small ones, such as 1, 2 and 3, to measurements such as square feet.

A split keeps every share over one denominator: the least common multiple of the total weights of the groups that share an item, including a member who pays one alone. Each different total can lengthen it, and every member who pays holds a number that long, even if its share is whole. So memory grows with **the number of members times the number of different totals**, and twice the members can take four times as much. With weights up to 1,000,000, allow about 5 bytes for each member and total. The split holds about half of that, and `rounded_shares` or `after_grant` takes the rest while it runs.

This is the peak for splitting and rounding, with random weights and one member at each place:

| Network | Weights | 10,000 members | 40,000 | 100,000 |
|-|-|-|-|-|
| A link to the source for each, as a tree | 1 to 5 | 15 MB | 15 MB | 45 MB |
| A link to the source for each, as a tree | 500 to 5,000 | 25 MB | 100 MB | 250 MB |
| A link to the source for each, as a tree | 1 to 1,000,000 | 180 MB | 1.9 GB | 9 GB |
| A grid, planned | 1 to 5 | 15 MB | 200 MB | 1.2 GB |
| A grid, planned | 500 to 5,000 | 80 MB | 900 MB | 3.3 to 4.6 GB |
| A grid, planned | 1 to 1,000,000 | 370 MB | 4.5 GB | 22 GB |
| A street, as a tree | 1 to 5 | 65 MB | 1 GB | 6 GB |
| A street, as a tree | 500 to 5,000 | 300 MB | 4.6 GB | 28 GB (estimated) |

A street has a different total at every link, whatever the weights. A plan's groups depend on its prices, so another grid of the same size can take half or twice as much.

Long fractions also make exact shares slow to read. These times are for 5,000 members with random weights, each at a place of its own:

| Network | Weights up to | The call | `rounded_shares` | Every `share` | Every `items` | Memory |
|-|-|-|-|-|-|-|
| A street, planned | 5 | 30 ms | 20 ms | 0.9 s | 1.3 s | 22 MB |
| A street, planned | 1,000,000 | 0.3 s | 0.1 s | 40 s | 1.2 s | 150 MB |
| A grid, planned | 5 | 10 ms | 5 ms | 0.1 s | 0.2 s | 13 MB |
| A grid, planned | 1,000,000 | 0.2 s | 30 ms | 5 s | 0.2 s | 105 MB |
| A road with a tee for each, as a tree | 5 | 30 ms | 20 ms | 0.7 s | 1.3 s | 22 MB |
| A road with a tee for each, as a tree | 1,000,000 | 0.3 s | 0.1 s | 30 s | 1.1 s | 150 MB |

## Taking off a grant
`split.after_grant(grant)` gives what each member has left to pay after a lump sum, in whole amounts that are listed as `rounded_shares` lists them. It works on the result of any of the four calls. The split stays as it was, so you can try several amounts.

```stet
import local/costshare { Link }

fn main() {
  split = costshare.split_tree(2, [Link { a: 0, b: 1, price: 100 }, Link { a: 1, b: 2, price: 30 }])
  Console.print("{split.rounded_shares()}")  // [0, 50, 80]
  Console.print("{split.after_grant(21)}")  // [0, 40, 69]
  Console.print("{split.after_grant(120)}")  // [0, 0, 10]

  _ = split.after_grant(131) catch problem {
    Console.print("{problem}")  // the grant is more than the network's cost
  }
}
```

A member whose rounded share is 0, at the source or anywhere else, takes no part, and its weight doesn't count. The grant is divided among the others in proportion to their weights, or equally if there's no list of members, and each part comes off its member's rounded share. Each part is rounded down, and the units left over go one each to the largest fractions. Among equal fractions the larger rounded share comes first, and then the lowest number.

**Nobody is left with less than 0 to pay.** Above, half of 120 is more than member 1's share. If any whole part is too large like that, everyone whose exact part covers their share pays 0, and what remains of the grant is divided among the others by the same rule. That's repeated until the parts fit. So nobody is paid out, and the whole grant goes toward the network.

It fails with a `GrantProblem`, which is `negative`, or `more_than_cost` if the grant exceeds `split.cost`. Idle links don't count toward that. A call takes the time of `rounded_shares`, and up to about 0.6 s more for a million members.

## What's proved
Wherever members are said to pay the same, that's in exact shares. Rounding can leave equals a unit apart, and their numbers can decide who pays that unit.

### With one member at each place
For both `plan` and `split_tree`:
- The links that are returned were all given, and connect every member to the source.
- The exact shares add up to the price of those links, and none is negative.
- Each item's amount is an equal part of what the item shares, and a member's items add up to its share. They're listed from the fewest payers to the most.
- Each item names a link of the network that's between its member and the source. Over everyone's bills, the items that name a link add up to exactly its price.
- The rounded shares add up to the cost, and each is the exact share rounded down or up.
- After rounding, a group that shares an item still pays enough to cover all the items that only its members share.
- A share is rounded up only if such a group would otherwise fall short. In that group the largest fractions go up first, and a tie goes to the lowest number.

After `plan`:
- Each share is exactly that of the rising price above, and the bill lists just those rises, each under a link that leads out of the group that shares it. rule.stet states this from the offers alone.
- Take any network that could be built from the offers and is connected to the source. The members on it pay no more together than it would cost, in exact shares or in rounded ones. With everyone on it, that also means that no network is cheaper than the one planned.
- Two members pay the same if each has the same best price as the other to every third place, or if a renumbering that keeps all best prices puts one in the other's place. So members in a ring pay the same if all are offered one price to the source, and one price to their two neighbors.
- Two plans that differ only in the members' numbers or the order of the offers give each member the same exact share.

After `split_tree`:
- A member's bill has each link between it and the source once, and no other. Each link's whole price is shared equally by just the members downstream of it.
- Two members pay the same if they hang off one place at one price, and feed nobody.

A call is refused only for one of these reasons, and only if none above it applies:
1. A link is bad. The one that's named is the first bad one, and has the fault that's named. A bad link is never accepted.
2. The member count is wild: it exceeds the number of links by more than 10,000.
3. Some members have no way to the source. Just those are named, in order.
4. An existing tree has a link too many. The one that's named is on a loop.
5. Every network that connects everyone costs more than an Int holds.

If the links are all good, the member count isn't wild and somebody has no way to the source, the call is always refused with exactly those names. A wild count is always refused before the search for who's connected begins, and checking the links and the count allocates no memory.

`plan` and `split_tree` come to an end, and no index or sum in the package goes out of range. Those two and `rounded_shares` never panic, unless memory or stack runs out.

**Even so, a caller under `must not panic` can't be released.** Stet rejects its calls to plan or split a network, with or without weights, and to `rounded_shares` and `after_grant`. Use `must only panic explicitly`, under which they all pass.

A `Fraction`'s `add` and `compare` are exact at any size, and fractions that are `==` are the same amount.

### With a list of members
For both `plan_weighted` and `split_weighted_tree`:
- The exact shares add up to the price of the network's links, and so do the rounded ones. None is negative.
- Each item's amount is its member's part by weight, and a member's items add up to its share. Over everyone's bills, the items that name one of the network's links add up to exactly its price.
- Take any network that could be built from the given links and is connected to the source. The members who live on it pay no more together than it would cost, in exact shares or in rounded ones. In a tree, the links that a subgroup uses are such a network.
- Two members at one place pay the same for each unit of weight. A member at the source pays 0 and has an empty bill.
- The rounded shares follow the three rules for rounding above. A tie goes by a member's number, and not by its place.
- A call is refused only for one of the six reasons in its list, and only if none before it applies. The link, member or places that it names are the right ones. A bad link or member, a wild count, a place that's cut off, a plan's junction and a tree's loop are never accepted.
- A wild count is refused before the search for what's connected begins, and checking the links, the members and the count allocates no memory.
- Both calls come to an end. They and `rounded_shares` never panic, unless memory or stack runs out, or the weights add up to more than an Int holds, which takes over 9 trillion members. As above, a caller can use `must only panic explicitly`, but not `must not panic`.

After `plan_weighted`:
- The links were all on offer, and connect every place to the source.
- Each share is exactly that of the rising price, shared by weight. The bill lists just those rises, from the lowest up, each with its group's count and total weight, and under a link that leads out of the group toward the source.
- Members at two identical places pay the same for each unit of weight. Places are identical if a renumbering turns one into the other, and keeps all best prices and the weights of the members at each place.

After `split_weighted_tree`:
- The network's links are just those with a member downstream, and the idle links are the rest, in the order given.
- A member's bill has each link between its place and the source once, and no other. Each is for the link's whole price, with the count and total weight of just the members downstream of it.

### With a grant
For `after_grant`, on any split:
- What's left to pay and the grant add up to exactly the cost.
- Nobody pays more than their rounded share, or less than 0.
- Given the rounded shares, the weight of a member whose share is 0 makes no difference to what anyone has left to pay. The parts below are worked out without such members.
- If every whole part fits its member's rounded share, just those parts come off, with the units left over given out as described.
- Whether or not they fit, a member who still has something to pay gets at least its part of the grant, rounded down. Nobody gets more for each unit of weight than that member does, apart from rounding, which moves each one's part by less than a unit.
- Every grant from 0 to the cost is accepted, and any other is refused for the right reason.
- The call comes to an end, and never panics, unless memory or stack runs out. As above, a caller can use `must only panic explicitly`, but not `must not panic`.

### Where the proofs stop
- They rely on the claims of Stet's standard library and of `big`, and on some code there that isn't proved.
- `big`'s `gcd` is only tested. That a fraction is in lowest terms, and so that equal amounts are `==`, is proved on the condition that it's right. That reducing a fraction keeps its value is checked on every call, and would panic. `share` and `items` have no other panic for a member, unless memory or stack runs out.
- That `share` and `items` are asked about a member is checked on every call.
- They cover counts of members or places from 0 to 2^56, which is the range of a `Size`. Any other count isn't refused, but panics in your own code as you pass it. So check a count from outside with `Size.of`.

The main claims are in costshare.stet and weighted.stet, and those about several calls are in proved.stet. The longer arguments are in proofs/.

## What's only tested
- Which link is built in a tie.
- In an existing tree, that members on two identical branches pay the same, and that a branch's rounded shares cover its links. Both follow from what's proved about the bills, but neither has a claim.
- With a list of members: that a plan builds the same links as `plan`, the order of the network's links and of a tree's bill, and that members on two branches of a tree with the same prices and weights pay the same.
- That with one member of weight 1 at each place, in order, the links, shares, items and rounded shares are those of `plan` and `split_tree`.
- That the time per member of `plan`, `split_tree` and their results doesn't grow much with the network, if its bills stay short (test/growth.stet).
- That cheap or free links make rounding at most twice as slow as dear ones, on streets, mains and random trees of 12,000 to 40,000 members (test/cheap_links.stet).
- That the whole of a call with a wild count takes no memory, and ends at once even for a trillion places.
- When a grant has to be divided again, just which members get the units left over, and that listing one more member who pays nothing moves none of them.
- Which fault is named if one link has several.
- That `gcd` is right and that `to_float` gives the nearest float, on generated fractions of some hundreds of digits.
- How a `Fraction`, a `Problem`, a `WeightedProblem` or a `GrantProblem` is printed, and the demo.

The tests also compare links, bills, shares, rounding and grants with slow, plain versions, on generated networks of up to 60 places, with and without weights, whose costs come near the limit of an Int. test/large.stet does so for each member's share, with 2,000 and 5,000 members, and checks who's named when a network of a million is 10,000 links short. test/large_weighted.stet checks 5,000 weighted members' rounded shares, and a few exact ones, against floats. test/large_grant.stet takes grants off 100,000 members' shares. The times and the memory above were measured by hand, the first table's for every member from one in a hundred, and no test holds the package to them.
