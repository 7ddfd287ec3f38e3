# costshare
Divides the cost of connecting everyone to a common source, such as a well or a cable cabinet, so that no subgroup would pay less by building its own network.

Add it to a program with `stet add DIR local/costshare`, where DIR is this folder.

```stet
import local/costshare { Link }

fn main() {
  // Place 0 is the source, and the members are 1, 2 and 3.
  split = costshare.plan(3, [
    Link { a: 0, b: 1, price: 100 },
    Link { a: 0, b: 3, price: 120 },
    Link { a: 1, b: 2, price: 30 },
    Link { a: 2, b: 3, price: 10 },
  ])

  Console.print("{split.cost}")  // 140
  Console.print("{split.share(1)}")  // 160/3
  Console.print("{split.items(1).map(item => item.amount)}")  // [30, 70/3]
  Console.print("{split.rounded_shares()}")  // [0, 54, 43, 43]
}
```

`stet run demo/main.stet` prints a village's bills.

## How the cost is shared
Picture a price that rises from 0, with each link built as the price reaches it, unless its ends are already joined. Every group that's still cut off from the source pays for the rise, in equal parts. Above, all three pay alone up to 10. Members 2 and 3 are then joined, and share the rise to 30, while member 1 pays it alone. From there all three share the rise to 100, which connects them to the source. Economists call this the folk rule.

| Call | What it gives |
|-|-|
| `plan(member_count, offers)` | The cheapest network, shared as above. List every link that could be built, and leave out those that can't. Where prices tie, the earlier offer is built. |
| `split_tree(member_count, links)` | An existing tree, with each link shared equally by the members downstream of it. If the tree wasn't the cheapest, a subgroup may do better alone. |
| `split.links`, `split.cost` | The links, from the source outward, and their total price. |
| `split.share(member)` | A member's exact share, as a `Fraction`, which has `numerator`, `denominator`, `add`, `compare` and `to_float`. Make one to compare with by `Fraction(160, 3)`. |
| `split.items(member)` | The lines of a member's bill: a link, a part of its price, how many share that part, and what each pays. |
| `split.rounded_shares()` | Whole amounts that add up to the cost, indexed by place. Each is less than a unit from the exact share, so equal shares may end up a unit apart. A group always covers the items that only its members share, so after `plan`, still no subgroup would pay less alone. |

Prices are whole numbers of any unit, such as cents. `plan` and `split_tree` fail with a `Problem` if a link has an unknown end, the same place at both ends or a negative price, if somebody can't be connected, or if the cost doesn't fit in an Int. `split_tree` also refuses a loop. If links were left out, `cut_off` names everyone who has no way to the source. Only a member count that exceeds the number of links by more than 10,000 gets `too_few_links`, which names nobody. Asking `share` or `items` about a number that isn't a member's panics, and so does making a `Fraction` with a negative part or a denominator of 0.

Planning for 2,000 members with every pair priced takes about 0.3 s. Any network with groups of many different sizes has long fractions, and its memory can grow with the square of its size. Reading everyone's exact share or bill then takes far longer than planning does.

| Network | `plan` | `rounded_shares` | Every `share` | Every `items` | Memory |
|-|-|-|-|-|-|
| A street of 5,000 | 20 ms | 20 ms | 0.4 s | 1 s | 15 MB |
| A grid of 10,000 | 20 ms | 20 ms | 0.2 s | 0.2 s | 15 MB |
| A street of 30,000 | 0.7 s | 0.7 s | 1 min | 45 s | 320 MB |
| A grid of 100,000 | 1.3 s | 3.5 s | 1.5 min | 40 s | 860 MB |

## What's proved
For both `plan` and `split_tree`:
- The links that are returned were all given, and connect every member to the source.
- The exact shares add up to the price of those links, and none is negative.
- Each item's amount is an equal part of what the item shares, and a member's items add up to its share. They're listed from the fewest payers to the most.
- Each item names a link of the network that's between its member and the source. Over everyone's bills, the items that name a link add up to exactly its price.
- The rounded shares add up to the cost, and each is the exact share rounded down or up. Each group that shares an item covers all the items that nobody else shares. A share goes up only for such a group that has no unit to spare, and there the largest fractions go up, and among equal ones, the lowest-numbered member's.

After `plan`:
- Each share is exactly that of the rising price above, and the bill lists just those rises, each under a link that leads out of the group that shares it. rule.stet states this from the offers alone.
- Take any network that could be built from the offers and is connected to the source. The members on it pay no more together than it would cost, in exact shares or in rounded ones. With everyone on it, that also means that no network is cheaper than the one planned.
- Two members pay the same if each has the same best price as the other to every third place, or if a renumbering that keeps all best prices puts one in the other's place. So everyone on a ring pays the same.
- Two plans that differ only in the members' numbers or the order of the offers give everyone the same share.

After `split_tree`:
- A member's bill has each link between it and the source once, and no other. Each link's whole price is shared equally by just the members downstream of it.
- Two members pay the same if they hang off one place at one price, and feed nobody.

A call is refused only for one of these reasons, and only if none above it applies:
1. A link is bad. The one that's named is the first bad one, and has the fault that's named. A bad link is never accepted.
2. The member count is wild: it exceeds the number of links by more than 10,000.
3. Some members have no way to the source. Just those are named, in order.
4. An existing tree has a link too many. The one that's named is on a loop.
5. Every network that connects everyone costs more than an Int holds.

If the links are all good, the member count isn't wild and somebody has no way to the source, the call is always refused with exactly those names. A wild count is always refused before the search for who's connected begins, and checking the links and the count allocates no memory.

`plan` and `split_tree` come to an end, and no index or sum in the package goes out of range. Those two and `rounded_shares` never panic, unless memory or stack runs out.

A `Fraction`'s `add` and `compare` are exact at any size, and fractions that are `==` are the same amount.

### Where the proofs stop
- They rely on the claims of Stet's standard library and of `big`, and on some code there that isn't proved.
- `big`'s `gcd` is only tested. That a fraction is in lowest terms, and so that equal amounts are `==`, is proved on the condition that it's right. That reducing a fraction keeps its value is checked on every call, and would panic. `share` and `items` have no other panic for a member, unless memory or stack runs out.
- That `share` and `items` are asked about a member is checked on every call.

The main claims are in costshare.stet, and those about several calls are in proved.stet. The longer arguments are in proofs/.

## What's only tested
- Which link is built in a tie.
- In an existing tree, that members on two identical branches pay the same, and that a branch's rounded shares cover its links. Both follow from what's proved about the bills, but neither has a claim.
- That the time per member doesn't grow much with the network, if its bills stay short (test/growth.stet).
- That the whole of a call with a wild member count takes no memory, and ends at once even for a trillion members.
- Which fault is named if one link has several.
- That `gcd` is right and that `to_float` gives the nearest float, on generated fractions of some hundreds of digits.
- How a `Fraction` or a `Problem` is printed, and the demo.

The tests also compare links, bills, shares and rounding with slow, plain versions, on generated networks of up to 60 members whose costs come near the limit of an Int. test/large.stet does so for each member's share, with 2,000 and 5,000 members, and checks who's named when a network of a million is 10,000 links short. The times and the memory above were measured by hand, those for every member from one in a hundred, and no test holds the package to them.
