# costshare
Divides the cost of connecting everyone to a common source, such as a well or a cable cabinet, so that no subgroup would pay less by building its own network.

Add it to a program with `stet add DIR local/costshare`, where DIR is this folder.

```stet
import local/costshare { Link }

fn main() {
  // Place 0 is the source, and the members are 1, 2 and 3.
  split = costshare.plan(3, [
    Link { a: 0, b: 1, price: 100 },
    Link { a: 0, b: 3, price: 120 },
    Link { a: 1, b: 2, price: 30 },
    Link { a: 2, b: 3, price: 10 },
  ])

  Console.print("{split.cost}")  // 140
  Console.print("{split.share(1)}")  // 160/3
  Console.print("{split.items(1).map(item => item.amount)}")  // [30, 70/3]
  Console.print("{split.rounded_shares()}")  // [0, 54, 43, 43]
}
```

`stet run demo/main.stet` prints a village's bills.

## How the cost is shared
Picture a price that rises from 0, with each link built as the price reaches it, unless its ends are already joined. Every group that's still cut off from the source pays for the rise, in equal parts. Above, all three pay alone up to 10. Members 2 and 3 are then joined, and share the rise to 30, while member 1 pays it alone. From there all three share the rise to 100, which connects them to the source. Economists call this the folk rule.

| Call | What it gives |
|-|-|
| `plan(member_count, offers)` | The cheapest network, shared as above. List every link that could be built, and leave out those that can't. Where prices tie, the earlier offer is built. |
| `split_tree(member_count, links)` | An existing tree, with each link shared equally by the members downstream of it. If the tree wasn't the cheapest, a subgroup may do better alone. |
| `split.links`, `split.cost` | The links, from the source outward, and their total price. |
| `split.share(member)` | A member's exact share, as a `Fraction`, which has `numerator`, `denominator`, `add`, `compare` and `to_float`. Make one to compare with by `Fraction(160, 3)`. |
| `split.items(member)` | The lines of a member's bill: a link, a part of its price, how many share that part, and what each pays. |
| `split.rounded_shares()` | Whole amounts that add up to the cost, indexed by place. Each is less than a unit from the exact share, so equal shares may end up a unit apart, and a subgroup may be over by less than a unit a member. |

Prices are whole numbers of any unit, such as cents. `plan` and `split_tree` fail with a `Problem` if a link has an unknown end, the same place at both ends or a negative price, if somebody can't be connected, or if the cost doesn't fit in an Int. `split_tree` also refuses a loop. Asking `share` or `items` about a number that isn't a member's panics.

Planning for 2,000 members with every pair priced takes about 0.3 s. The longest fractions come from one long street, where memory grows with the square of its length: 5,000 members are split in 20 ms, and 30,000 need about 1 GB.

## What's proved
- The links that are returned were all given, and connect every member to the source.
- The exact shares add up to the price of those links, and none is negative.
- After `plan`, take any network that could be built from the offers and is connected to the source. The members on it pay no more together than it would cost. With everyone on it, that also means that no network is cheaper than the one planned.
- After `plan`, two members pay the same if each has the same best price as the other to every third place.
- After `split_tree`, each link's whole price is shared equally by just the members downstream of it.
- Each item's amount is an equal part of what the item shares, and a member's items add up to its share.
- The rounded shares add up to the cost, and each is the exact share rounded down or up.
- A bad link is always refused. A network of good links, with at least one for each member, is refused only if some members have no way to the source, if a tree has a link too many, or if some price times the number of members wouldn't fit in an Int.
- `plan` and `split_tree` come to an end, and no index or sum in the package goes out of range.

The proofs rely on the standard library's claims, and the longer arguments are in proofs/. Putting a fraction in lowest terms uses a `gcd` that isn't proved, so that it keeps the value is checked on every call.

## What's only tested
These are compared with slow, plain versions on generated networks, or checked on examples.
- That a plan's shares are exactly those of the rising price above, and which link each item names.
- That renumbering the members or reordering the offers changes nobody's share, so that everyone on a ring pays the same.
- Which link is built in a tie, which shares are rounded up, and the order of a bill's items.
- That a cost is refused only if it really is too large, that everyone who's cut off is named, and that the link named for a loop is on one.
- A `Fraction`'s own arithmetic and printing, and that it's in lowest terms.
- That the package's checks of its own arithmetic, which would panic, never fail.
