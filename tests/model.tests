// Slow, plain versions, written from the spec's words. Of the package's code, they use only
// Fraction.
import costshare { Fraction, Item, Link, Member, WeightedItem }

// Joins groups from the cheapest link upward, and returns the links that joined two.
pub fn joining_links(place_count: Size, offers: [Link]) -> List<Link> {
  var group_of = List.filled_by(place_count + 1, place => Int(place)), built = List<Link>()
  for offer in offers.sorted_by(each => each.price) {
    kept = group_of[offer.a]
    joined = group_of[offer.b]
    if kept == joined { continue }
    built.push(offer)
    group_of = group_of.map(group => if group == joined { kept } else { group })
  }

  built
}

// The places that can be reached from one of them, by these links.
pub fn reached_from(place: Int, links: [Link]) -> Set<Int> {
  var reached = Set.of([place])
  while links.first_where(each => reached.has(each.a) != reached.has(each.b)) is some(link) {
    reached.extend([link.a, link.b])
  }

  reached
}

// For each unit that the price rises by while a member is cut off, the size of the member's group.
pub fn group_sizes(member: Int, offers: [Link]) -> List<Int> {
  var sizes = List<Int>()
  loop {
    group = reached_from(member, offers.filter(offer => offer.price <= sizes.size))
    if group.has(0) { return sizes }
    sizes.push(group.size)
  }
}

// The cost of the cheapest network among just these members and the source, if there is one.
pub fn cost_alone(member_count: Size, subgroup: [Int], offers: [Link]) -> Int? {
  places = Set.of(subgroup + [0])
  own = joining_links(
    member_count,
    offers.filter(each => places.has(each.a) and places.has(each.b)),
  )
  if own.size == subgroup.size { own.sum(link => link.price) } else { none }
}

// For each link of a tree, the places that would be cut off without it.
pub fn users_of(tree: [Link]) -> Map<Link, List<Int>> {
  Map.of(tree, link => {
    upstream = reached_from(0, tree.filter(other => other != link))
    (link, List.filled_by(tree.size, index => index + 1).filter(each => not upstream.has(each)))
  })
}

fn item(link: Link, from: Int, to: Int, payer_count: Int) -> Item {
  Item { link, from, to, payer_count, amount: Fraction(to - from, payer_count) }
}

// An item for each group that the member is in as the price rises. It names the built link that
// leads from that group toward the source.
pub fn planned_bill(member: Int, offers: [Link], users: Map<Link, List<Int>>) -> List<Item> {
  var bill = List<Item>(), price = 0
  loop {
    group = reached_from(member, offers.filter(offer => offer.price <= price))
    if group.has(0) { return bill }
    exits = offers.filter(offer => group.has(offer.a) != group.has(offer.b))
    next = exits.map(exit => exit.price).min() else panic("nobody is cut off for good")
    link = exits.first_where(exit => users.get(exit) is some(those) and those.has(member))
    bill.push(item(link else panic("the member is connected"), price, next, group.size))
    price = next
  }
}

pub fn tree_bill(member: Int, users: Map<Link, List<Int>>) -> List<Item> {
  var bill = List<Item>()
  for link, those in users {
    if those.has(member) { bill.push(item(link, 0, link.price, those.size)) }
  }

  bill.sorted_by(each => each.payer_count)
}

// The member's part of a rise, which all who live at these places share by weight.
fn weighted_item(
  link: Link,
  rise: (Int, Int),
  member: Member,
  places: Set<Int>,
  members: [Member],
) -> WeightedItem {
  (from, to) = rise
  payers = members.filter(other => places.has(other.place))
  total_weight = payers.sum(payer => payer.weight)
  amount = times(Fraction(to - from, total_weight), member.weight)
  WeightedItem { link, from, to, payer_count: payers.size, total_weight, amount }
}

// Multiplies by doubling and adding.
pub fn times(amount: Fraction, count: Int) -> Fraction {
  if count == 0 { return Fraction(0) }
  half = times(amount, count / 2)
  half.add(half).add(if count % 2 == 1 { amount } else { Fraction(0) })
}

// The member shares the rises that its place would, with all who live in the place's group.
pub fn weighted_planned_bill(
  member: Member,
  members: [Member],
  offers: [Link],
  users: Map<Link, List<Int>>,
) -> List<WeightedItem> {
  planned_bill(member.place, offers, users).map(line => {
    group = reached_from(member.place, offers.filter(offer => offer.price <= line.from))
    weighted_item(line.link, (line.from, line.to), member, group, members)
  })
}

// The member shares each link from its place to the source, with all who live downstream of it.
pub fn weighted_tree_bill(
  member: Member,
  members: [Member],
  users: Map<Link, List<Int>>,
) -> List<WeightedItem> {
  tree_bill(member.place, users).map(line => {
    downstream = Set.of(users.get(line.link) else panic("it's one of the tree's links"))
    weighted_item(line.link, (0, line.link.price), member, downstream, members)
  })
}

// Who shares each item on these bills. Here and below, the members are counted from 0.
fn payers_of(bills: [List<Item>]) -> Map<(Link, Int, Int), List<Int>> {
  var payers = Map<(Link, Int, Int), List<Int>>()
  for member, bill in bills {
    for line in bill {
      payers.get_or_insert((line.link, line.from, line.to), []).push(member)
    }
  }

  payers
}

// Rounds each share up. Then, starting with whoever is furthest over, it takes each unit back,
// unless some group would no longer cover the items that only its members share.
pub fn rounded(shares: [Fraction], bills: [List<Item>]) -> List<Int> {
  var amounts = shares.map(share => {
    division = share.numerator.div_rem(share.denominator) else panic("a denominator isn't 0")
    units = division.quotient.to_integer().to_int() else panic("a share fits in an Int")
    units + Int(not division.remainder.is_zero())
  })

  var over = List.filled_by(shares.size, member => Int(member)).reversed()
  over.retain(member => shares[member] != Fraction(amounts[member]))
  over.sort_with(
    (a, b) => shares[a].add(Fraction(amounts[b])).compare(shares[b].add(Fraction(amounts[a]))) < 0
  )

  payers = payers_of(bills)
  own_costs = Map.of(payers.values(), group => {
    inside = Set.of(group)
    costs = payers.map((line, those) => if those.all(each => inside.has(each)) {
      line.2 - line.1
    } else {
      0
    })

    (group, costs.sum())
  })

  for member in over {
    amounts[member] -= 1
    if own_costs.any((group, cost) => group.sum(each => i128(amounts[each])) < cost) {
      amounts[member] += 1
    }
  }

  amounts
}

// Gives each of these members the whole units of its exact part. Then each unit that's left goes to
// whoever is furthest short of its exact part.
fn grant_parts(grant: Int, members: [Int], shares: [Int], weights: [Int]) -> Map<Int, Int> {
  total = members.sum(member => weights[member])
  var parts = Map.of(members, member => (member, Int(i128(grant) * weights[member] / total)))
  while parts.values().sum() < grant {
    next = members.min_by(member => {
      (i128(parts[member]) * total - i128(grant) * weights[member], -shares[member], member)
    })

    parts[next else panic("a grant has somebody to go to")] += 1
  }

  parts
}

// Only those with something to pay take part. While anyone's part is too large, those whose exact
// parts reach their shares pay nothing, and the others divide what remains.
pub fn after_grant(grant: Int, shares: [Int], weights: [Int]) -> List<Int> {
  var paying = List.filled_by(shares.size, member => Int(member))
  paying.retain(member => shares[member] > 0)
  loop {
    rest = grant - (shares.sum() - paying.sum(member => shares[member]))
    parts = grant_parts(rest, paying, shares, weights)
    if parts.all((member, part) => part <= shares[member]) {
      var left = List.filled(shares.size, 0)
      for member, part in parts { left[member] = shares[member] - part }
      return left
    }

    rate = Fraction(rest, paying.sum(member => weights[member]))
    paying.retain(member => times(rate, weights[member]).compare(Fraction(shares[member])) < 0)
  }
}
