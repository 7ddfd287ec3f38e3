# costshare
This package divides the cost of connecting neighbors to a common source, such as a well or a cable cabinet. Given the price of every link that could be built, it chooses the cheapest network, and shares its cost so that no subgroup would pay less by building its own. It can also share the cost of a tree of links that already exists. Each member gets an exact share, an itemized bill and a whole amount to pay.

## A first plan
Add the package to a program with `stet add DIR local/costshare`, where DIR is this folder. Then put this in src/main.stet, and run it with `stet run`.

```stet
import local/costshare { Link }

fn main() {
  // Place 0 is the source, and the members live at 1, 2 and 3.
  split = costshare.plan(3, [
    Link { a: 0, b: 1, price: 100 },
    Link { a: 0, b: 3, price: 120 },
    Link { a: 1, b: 2, price: 30 },
    Link { a: 2, b: 3, price: 10 },
  ])

  Console.print("{split.cost}")  // 140
  Console.print("{split.share(1)}")  // 160/3
  Console.print("{split.items(1).map(item => item.amount)}")  // [30, 70/3]
  Console.print("{split.rounded_shares()}")  // [0, 54, 43, 43]
  Console.print("{split.after_grant(30)}")  // [0, 44, 33, 33]
}
```

Prices are whole numbers of any unit, such as cents. To see a village's bills in full, run `stet run demo/main.stet` in this folder.

## Which call to choose
| | The network is still to be built | The links are already chosen |
|-|-|-|
| One member lives at each place, and all count equally | `plan(member_count, offers)` | `split_tree(member_count, links)` |
| You list the members, with their places and weights | `plan_weighted(place_count, offers, members)` | `split_weighted_tree(place_count, links, members)` |

**A plan** takes every link that could be built, and no others. Picture a price that rises from 0, with each link built as the price reaches it, unless its ends are already joined. Where prices tie, the earlier offer is built. Every group that's still cut off from the source shares the rise. Above, all three pay alone up to 10. Members 2 and 3 are then joined, and share the rise to 30, while member 1 pays it alone. From there all three share the rise to 100. Economists call this the folk rule.

**An existing tree** has each link shared by the members downstream of it. If the tree wasn't the cheapest, a subgroup may do better alone.

**A list of members** allows for a building with several households, or a farm that counts for three houses. Members are numbered from 1 in its order, and the count of places leaves out the source. Each has a `place` and a whole `weight` from 1 to 1,000,000, and shares each rise or link in proportion to that weight. Those at one place are one group from the start. Any place but the source where nobody lives is a junction.

**A plan with junctions is refused,** since there may be no split that every subgroup would accept. Choose the links yourself, and split them as a tree:

```stet
import local/costshare { Link, Member }

fn main() {
  // Places 1 and 2 are junctions, on the way to 3 and 4.
  road = [
    Link { a: 0, b: 1, price: 100 },
    Link { a: 1, b: 3, price: 10 },
    Link { a: 1, b: 2, price: 60 },
    Link { a: 2, b: 4, price: 20 },
  ]

  split = costshare.split_weighted_tree(4, road, [
    Member { place: 4, weight: 3 },
    Member { place: 3, weight: 1 },
    Member { place: 4, weight: 2 },
  ])

  Console.print("{split.share(2)}")  // 80/3
  Console.print("{split.rounded_shares()}")  // [0, 98, 27, 65]
}
```

## What you get
A call returns a `Split`, or with a list of members a `WeightedSplit`. You read both in the same way.

- `links` has the links that are paid for, from the source outward, and `cost` is their total price.
- `share(member)` is an exact `Fraction`, which has `numerator`, `denominator`, `add`, `compare` and `to_float`. Make one to compare with by `Fraction(160, 3)`.
- `items(member)` is the bill. Each item has a `link`, the part of its price between `from` and `to`, the `payer_count` of those who share that part, and this member's `amount`. A plan's items run from the lowest rise up, and none is for 0. A tree's run from the member's place to the source, and include free links.
- `rounded_shares()` gives whole amounts, indexed by member number, so item 0 is 0. The largest fractions go up, and among equal ones the lowest-numbered member's, wherever it lives. But a group always covers the items that only its members share, so a smaller fraction in it may go up ahead of a larger one outside. Equal shares may end up a unit apart.
- `after_grant(grant)` lists in the same way what's left to pay after a lump sum. The split stays as it was, so you can try several amounts.

A `Split` also has its `member_count`. A `WeightedSplit` has its `members`, and its items have their payers' `total_weight`. Its `idle_links` are those of a tree that have nobody downstream, in the order given. They're on no bill, and don't count toward the cost.

### How a grant is divided
A member whose rounded share is 0 takes no part, and its weight doesn't count. The grant is divided among the others by weight, or equally if there's no list of members, and each part comes off its member's rounded share. Each part is rounded down, and the units left over go one each to the largest fractions. Among equal fractions the larger rounded share comes first, and then the lowest number.

If any whole part is more than its member's share, everyone whose exact part reaches their share pays 0, and what remains is divided among the others by the same rule. That's repeated until the parts fit, so nobody is paid out.

## Refusals and panics
The four calls fail with the first of these that applies, as a `Problem`, or with a list of members as a `WeightedProblem`.
1. `unknown_place`, `same_ends` or `negative_price` names the first bad link.
2. `unknown_home` or `bad_weight` names the first member whose place is unknown or whose weight is out of range. If both are wrong, it's the place.
3. `too_few_links` names nobody, and means that the count is wild: it exceeds the number of links by more than 10,000.
4. `cut_off` names all the places that have no way to the source, in rising order, junctions included.
5. `has_junctions` names all of a plan's junctions, in rising order. `closes_loop` names a link on a loop in an existing tree, even if the loop serves nobody.
6. `cost_too_large` means that even the cheapest network's cost doesn't fit in an Int.

`after_grant` fails with a `GrantProblem`, which is `negative` or `more_than_cost`.

Three mistakes panic instead: asking `share` or `items` about a number that isn't a member's, making a `Fraction` with a negative part or a denominator of 0, and passing a count that isn't a `Size`, which runs from 0 to 2^56. The last panics in your own code, so check a count from outside with `Size.of`.

**A caller under `must not panic` can't be released.** Stet rejects its use of the four calls, `rounded_shares` and `after_grant`. Use `must only panic explicitly`, under which they all pass.

## Time and memory
**A large network or many different weights can take gigabytes, even if you never read an exact share.** So prefer a few small weights, such as 1, 2 and 3, to measurements such as square feet.

A split keeps every share over one denominator: the least common multiple of the sizes, or total weights, of the groups that share an item, including a member who pays one alone. Every member who pays holds a number that long, even if its share is whole. So memory grows with the number of members times the number of different totals, and twice the members can take four times as much. With weights up to 1,000,000, allow about 5 bytes for each member and total. The split holds about half of that, and `rounded_shares` or `after_grant` takes the rest while it runs.

Long fractions make reading every share or bill far slower than the call itself. Rounding's time goes with the memory, and cheap or free links don't slow it down. A grant takes the time of rounding, and up to about 0.6 s more for a million members.

These figures were measured by hand, with random weights and one member at each place, and no test holds the package to them. Without weights, the times for every share and bill are scaled up from one member in a hundred. A blank wasn't measured.

| Network | Weights | Members | Peak memory | The call | Rounding | Every share | Every bill |
|-|-|-|-|-|-|-|-|
| Every pair priced, planned | none | 2,000 | | 0.3 s | | | |
| A street, planned | none | 5,000 | 15 MB | 20 ms | 10 ms | 0.4 s | 1 s |
| | none | 30,000 | 320 MB | 0.7 s | 0.2 s | 1 min | 45 s |
| A street, planned, or a road with a tee for each, as a tree | 1 to 5 | 5,000 | 22 MB | 30 ms | 20 ms | 0.7 to 0.9 s | 1.3 s |
| | 1 to 1,000,000 | 5,000 | 150 MB | 0.3 s | 0.1 s | 30 to 40 s | 1.2 s |
| A street, as a tree | 1 to 5 | 10,000 / 40,000 / 100,000 | 65 MB / 1 GB / 6 GB | | | | |
| | 500 to 5,000 | 10,000 / 40,000 / 100,000 | 300 MB / 4.6 GB / 28 GB (estimated) | | | | |
| A grid, planned | none | 10,000 | 15 MB | 20 ms | 10 ms | 0.2 s | 0.2 s |
| | none | 100,000 | 860 MB | 1.3 s | 0.7 s | 1.5 min | 40 s |
| | 1 to 5 | 5,000 | 13 MB | 10 ms | 5 ms | 0.1 s | 0.2 s |
| | 1 to 5 | 10,000 / 40,000 / 100,000 | 15 MB / 200 MB / 1.2 GB | | | | |
| | 500 to 5,000 | 10,000 / 40,000 / 100,000 | 80 MB / 900 MB / 3.3 to 4.6 GB | | | | |
| | 1 to 1,000,000 | 5,000 | 105 MB | 0.2 s | 30 ms | 5 s | 0.2 s |
| | 1 to 1,000,000 | 10,000 / 40,000 / 100,000 | 370 MB / 4.5 GB / 22 GB | | | | |
| A link to the source for each, as a tree | 1 to 5 | 10,000 / 40,000 / 100,000 | 15 MB / 15 MB / 45 MB | | | | |
| | 500 to 5,000 | 10,000 / 40,000 / 100,000 | 25 MB / 100 MB / 250 MB | | | | |
| | 1 to 1,000,000 | 10,000 / 40,000 / 100,000 | 180 MB / 1.9 GB / 9 GB | | | | |

A street that's split as a tree has a different total at every link, whatever the weights. A plan's groups depend on its prices, so another grid of the same size can take half or twice as much.

## What's proved
Wherever members are said to pay the same, that's in exact shares.

**For all four calls:**
- The exact shares add up to the price of the network's links, and so do the rounded ones. None is negative.
- Each item's amount is its member's part, equal or by weight, and a member's items add up to its share. Each names a link between the member and the source. Over everyone's bills, the items that name one of the network's links add up to exactly its price.
- Each rounded share is the exact one rounded down or up, and each group covers the items that only its members share. A share goes up only if such a group would otherwise fall short, and within that group in the order described above.
- A call is refused only for a reason in the list above, and only if none before it applies. What it names is right. A bad link or member, a wild count, a place that's cut off, a plan's junction and a tree's loop are never accepted.
- A wild count is refused before the search for what's connected begins, and checking the links, the members and the count allocates no memory.
- The call comes to an end. Neither it nor `rounded_shares` nor `after_grant` panics, unless memory or stack runs out, or the weights add up to more than an Int holds, which takes over 9 trillion members.

**For a plan:**
- The links were all on offer, and connect every place to the source.
- Each share is exactly that of the rising price. The bill lists just those rises, from the lowest up, each with its group's count and any total weight, and under a link that leads out of the group. rule.stet states this from the offers alone.
- Take any network that could be built from the offers and is connected to the source. The members who live on it pay no more together than it would cost, in exact or rounded shares. With everyone on it, that also means that no network is cheaper than the one planned.
- Members at two places pay the same for each unit of weight if a renumbering turns one place into the other, and keeps all best prices and the weights at each place.
- Without a list of members, that includes two who have the same best price to every third place, and all on a ring who are offered one price to the source and one to their two neighbors. Renumbering those members or reordering the offers changes nobody's exact share.

**For an existing tree:**
- A bill has each link between its member and the source once, and no other. Each link's whole price is shared by just the members downstream of it.
- Without a list of members, the network is just the given links, and connects everyone. Two who hang off one place at one price, and feed nobody, pay the same.
- With a list, the network is just the links with a member downstream, and the idle links are the rest, in the order given. No subgroup pays more than the links that it uses cost, in exact or rounded shares.

**With a list of members,** two at one place pay the same for each unit of weight, and one at the source pays 0 and has an empty bill. **Without one,** a bill runs from the fewest payers to the most.

**For a grant:**
- Every grant from 0 to the cost is accepted, and any other is refused for the right reason. The call comes to an end.
- What's left to pay and the grant add up to exactly the cost, and nobody pays more than their rounded share, or less than 0.
- Given the rounded shares, the weight of a member whose share is 0 makes no difference to anyone.
- If every whole part fits its share, just those parts come off, with the units left over given out as described.
- Whether or not they fit, a member who still has something to pay gets at least its part, rounded down. Nobody gets more for each unit of weight than that member does, apart from rounding, which moves each one's part by less than a unit.

**For a `Fraction`,** `add` and `compare` are exact at any size, and fractions that are `==` are the same amount. That a fraction is in lowest terms, and so that equal amounts are `==`, is proved on the condition that `big`'s `gcd` is right. That reducing a fraction keeps its value is checked on every call, and would panic. `share` and `items` have no other panic for a member, unless memory or stack runs out.

The proofs rely on the claims of Stet's standard library and of `big`, and on some code there that isn't proved. The main claims are in costshare.stet and weighted.stet, and those about several calls are in proved.stet. The longer arguments are in proofs/.

## What's only tested
The tests compare links, bills, shares, rounding and grants with slow, plain versions, on generated networks of up to 60 places, whose costs come near the limit of an Int. The scripts in test/ check shares with up to 5,000 members, grants with 100,000 and refusals with a million. These things rest on tests alone:
- The earlier offer is built in a tie, and the right fault is named if a link has several.
- In an existing tree, members on two branches with the same prices and weights pay the same, and a branch's rounded shares cover its links.
- With a list of members, a plan builds the same links as `plan`, and a tree's links and bills are in the order described.
- With one member of weight 1 at each place, in order, the links, shares, items and rounded shares are those of `plan` and `split_tree`.
- When a grant has to be divided again, the right members get the units left over, and listing one more member who pays nothing moves none of them.
- The whole of a call with a wild count takes no memory, and ends at once even for a trillion places.
- Without a list of members, the time per member doesn't grow much with the network, if its bills stay short.
- Cheap or free links make rounding at most twice as slow as dear ones, on streets, mains and random trees of 12,000 to 40,000 members.
- `gcd` is right and `to_float` gives the nearest float, on generated fractions of some hundreds of digits.
- Fractions, refusals and the demo print as they should.
