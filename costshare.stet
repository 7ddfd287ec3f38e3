// Divides the cost of connecting everyone to a common source, so that no subgroup would pay less by
// building its own network.

pub module

part weighted

// Links come from outside, so no index or sum may go wrong on any of them.
must only panic explicitly

import ./bills
import ./charges { Charge, are_nested, are_weighed, cost_of, go_backward }
import ./fraction
import ./grants
import ./groups
import ./households { one_at_each_place }
import ./ledger { Ledger }
import ./network {
  are_alike, are_all_joined, are_cut_off, are_twin_ends, are_valid, can_be_built, connects_all,
  is_renumbering, is_true_of, is_wild_count, price_of, reaches, renumbered,
}
import ./proofs/billing
import ./proofs/equal_pay
import ./proofs/idle_rule
import ./proofs/joining
import ./proofs/passing
import ./proofs/plan_rule
import ./proofs/share_totals
import ./proofs/spanning
import ./proofs/subgroups
import ./proofs/tree_rule
import ./proofs/unweighted
import ./roll { Roll, position_of }
import ./route { Route, stop_of }
import ./rule
import ./tolls { Toll, are_widening, head_for_source, toll_for, total_toll }
import ./tree

pub type Fraction = fraction.Fraction
pub type GrantProblem = grants.GrantProblem
pub type Link = network.Link
pub type Problem = network.Problem

// The place that everyone has to be connected to. Members are numbered from 1.
pub const source = network.source

// A network, and how its cost is shared.
pub type Split {
  pub readonly member_count: Size,

  // One link for each member, in an order in which each extends the network from the source.
  pub readonly links: List<Link>,
  pub readonly cost: Int,
  ledger: Ledger,
}
  // The exact shares add up to the cost of the links, and none is negative.
  claim @cost == price_of(@links) and @denominator() > 0
  claim range_list(1, @member_count + 1).sum(member => @numerator(member)) == @cost * @denominator()
  claim every member in 1..=@member_count { @numerator(member) >= 0 }

  // The bills pay for each link exactly, and nobody is billed for a link that it doesn't use.
  claim every link in @links {
    range_list(1, @member_count + 1)
        .sum(member => bills.toward(@bill(member), link, @denominator()))
      == link.price * @denominator()
  }

  claim every member in 1..=@member_count { bills.names_used_links(@bill(member), @links, member) }

  // A bill starts with what the fewest others share.
  claim every member in 1..=@member_count { bills.starts_with_fewest(@bill(member)) }

  claim @links.size == @member_count and @ledger.cost() == @cost
  claim unweighted.is_unweighted(@ledger, @member_count)
  claim every charge in @ledger.charges { charge.stop < @links.size }

// A line of a member's bill. The part of the link's price between `from` and `to` is shared equally
// by `payer_count` members, who each pay `amount`.
pub data Item { link: Link, from: Int, to: Int, payer_count: Int, amount: Fraction }

// Chooses the cheapest network that connects members 1 to `member_count` to the source, and shares
// its cost. `offers` has every link that could be built. Where prices tie, the earlier offer is
// preferred, which makes no difference to anyone's share.
pub fn plan(member_count: Size, offers: [Link]) -> Split fails Problem {
  // The links to build were all on offer, and connect everyone to the source.
  claim if succeeds {
    result.member_count == member_count and connects_all(result.links, member_count, offers)
  }

  // Each rise in the price is shared equally by the whole of each group that's still cut off.
  claim if succeeds {
    every member in 1..=member_count {
      rule.is_share(member_count, offers, member, result.numerator(member), result.denominator())
    }
  }

  // The bills list just those rises, each under a link that leads out of the group.
  claim if succeeds {
    every member in 1..=member_count {
      rule.is_bill(member_count, offers, member, result.bill(member))
    }
  }

  // No subgroup pays more than a network of its own would cost.
  claim if succeeds {
    every own: List<Link> {
      if can_be_built(own, offers) {
        result.numerator_of_users(own) <= price_of(own) * result.denominator()
      }
    }
  }

  // Nor would it if it paid the whole of every item on its members' bills.
  claim if succeeds {
    every own: List<Link> {
      if can_be_built(own, offers) { result.cost_shared_by_users(own) <= price_of(own) }
    }
  }

  // Members in identical positions pay the same.
  claim if succeeds {
    every one in 1..=member_count {
      every other in 1..=member_count {
        if are_alike(offers, one, other) { result.numerator(one) == result.numerator(other) }
      }
    }
  }

  // So do a member and the one whose number it takes, if a renumbering keeps all prices.
  claim if succeeds {
    every numbers: List<Int> {
      if is_renumbering(numbers, member_count, offers, offers) {
        every member in 1..=member_count {
          result.numerator(renumbered(member, numbers)) == result.numerator(member)
        }
      }
    }
  }

  // A bad link is refused, and a refusal's reason is true.
  claim if succeeds { are_valid(member_count, offers) }
  claim if fails problem {
    is_true_of(problem, member_count, offers) and problem is not :closes_loop(_)
  }

  // If good links leave somebody cut off, the refusal says just who, unless the count is wild.
  claim if are_valid(member_count, offers)
      and not is_wild_count(member_count, offers)
      and not are_all_joined(member_count, offers) {
    fails :cut_off(members) and are_cut_off(member_count, offers, members)
  }

  // A wild count is refused by the first check, before the walk takes memory for each member.
  claim if is_wild_count(member_count, offers) { fails and route.walk never called }

  // The only recursion is the library's, which halves a long number to multiply or divide it.
  claim never panics except ["deep recursion"]
  claim terminates

  network.check_links(member_count, offers)
  found = route.walk(member_count, offers, :cheapest_first)
  outward = found.links(offers)
  prices = outward.map(link => link.price)
  tolls = groups.toll_groups(prices)

  // The walk connects everyone at the least cost, and each group is a branch of its tree.
  proof joining.along_walk(offers, offers, found.stops, found.stop_at, found.strategy)
  proof subgroups.none_is_cheaper(offers, found, prices, tolls)
  proof plan_rule.groups_are_branches(offers, found, prices, tolls)
  spec walked = found
  spec levied = tolls
  split = settle(offers, found, outward, tolls)

  proof plan_rule.all_follow_rule(
    offers,
    walked,
    prices,
    levied,
    split.members(),
    split.ledger,
    split.links,
  )
  proof unweighted.follows_plan_rule(split.ledger, member_count, offers, split.links)
  proof subgroups.none_enters_for_less(offers, walked, prices, levied)
  proof subgroups.none_pays_more(
    offers,
    walked,
    split.members(),
    split.ledger.roll,
    levied,
    split.denominator(),
  )
  proof equal_pay.all_pay_alike(
    member_count,
    offers,
    member => split.numerator(member),
    split.denominator(),
  )
  split
}

// Shares each link of an existing tree equally among the members downstream of it. The links may be
// in any order, and face either way.
pub fn split_tree(member_count: Size, links: [Link]) -> Split fails Problem {
  // The tree is just the given links, and connects everyone to the source.
  claim if succeeds {
    result.member_count == member_count and connects_all(result.links, member_count, links)
  }

  claim if succeeds {
    links.size == member_count and every link in links { result.links.has(link) }
  }

  // Each link is shared equally by just the members who are downstream of it.
  claim if succeeds { result.is_shared_downstream() }

  // A member's bill has just the links between it and the source.
  claim if succeeds {
    every member in 1..=member_count {
      bills.is_tree_bill(result.bill(member), result.links, member)
    }
  }

  // Members in identical positions pay the same.
  claim if succeeds {
    every one in 1..=member_count {
      every other in 1..=member_count {
        if are_twin_ends(links, one, other) { result.numerator(one) == result.numerator(other) }
      }
    }
  }

  // A bad link is refused, and a refusal's reason is true.
  claim if succeeds { are_valid(member_count, links) }
  claim if fails problem { is_true_of(problem, member_count, links) }

  // If good links leave somebody cut off, the refusal says just who, unless the count is wild.
  claim if are_valid(member_count, links)
      and not is_wild_count(member_count, links)
      and not are_all_joined(member_count, links) {
    fails :cut_off(members) and are_cut_off(member_count, links, members)
  }

  // A wild count is refused by the first check, before the walk takes memory for each member.
  claim if is_wild_count(member_count, links) { fails and route.walk never called }

  // A loop is reported before a cost is.
  claim if fails :cost_too_large {
    links.size == member_count and price_of(links) > Int.max_value()
  }

  claim terminates
  claim never panics except ["deep recursion"]

  network.check_links(member_count, links)
  found = route.walk(member_count, links, :depth_first)
  proof joining.along_walk(links, links, found.stops, found.stop_at, found.strategy)
  proof joining.around_spare_links(links, found)

  // Each member was reached by a link of its own, so there are at least as many links as members.
  proof pigeonhole_in_range(found.stops, stop => stop.link, 0, links.size)
  if tree.spare_link(links, found.stops) is some(link) { fail :closes_loop(link) }
  outward = found.links(links)
  tolls = tree.toll_downstream(outward, found.stops)
  proof tree.runs_are_downstream(links, found, outward, tolls)
  proof spanning.all_cost_the_same(links, outward)
  spec walked = found
  spec levied = tolls
  split = settle(links, found, outward, tolls)

  // Each member's position is its place's stop, so a charge's payers are its toll's places.
  prove every link in split.links {
    position_of(link.a, split.ledger.roll.positions) == stop_of(link.a, walked.stop_at)
      and position_of(link.b, split.ledger.roll.positions) == stop_of(link.b, walked.stop_at)
  }

  prove every link in links { split.links.has(link) }
  proof tree_rule.all_pay_for_their_way(
    links,
    walked,
    split.links,
    levied,
    split.members(),
    split.ledger.roll,
  )
  proof unweighted.follows_tree_rule(split.ledger, member_count, links, split.links)
  proof equal_pay.twin_ends_pay_alike(links, walked, split.links, levied, split.ledger)
  split
}

// Passes the tolls on to one member at each stop, unless the links cost too much.
fn settle(given: [Link], take found: Route, take links: List<Link>, take tolls: List<Toll>) -> Split
    fails Problem {
  proved require billing.is_taken(given, found, links)
  proved require billing.are_branches(tolls, found.stops)
  proved require are_widening(tolls) and head_for_source(tolls)
  proved require every stop, link in links { toll_for(tolls, stop) == link.price }
  proved require total_toll(tolls) == price_of(links)
  claim if fails {
    fails :cost_too_large and total_toll(tolls) > Int.max_value()
  }

  claim if succeeds {
    result.links == links and result.ledger.roll.positions == found.stop_at
  }

  claim if succeeds { result.ledger.roll.follows(result.members(), found.stop_at) }

  claim if succeeds { result.ledger.charges == result.ledger.roll.passed(tolls) }
  claim if succeeds { unweighted.mirror(result.ledger.charges, tolls) }

  cost = network.total_price(links)
  spec walked = found
  lined_up = roll.one_at_each_stop(found)
  spec levied = tolls
  passed = lined_up.pass_on(tolls)
  proof unweighted.charges_mirror_tolls(lined_up, levied)
  proof passing.keeps_order(lined_up, levied)
  settled = Ledger(lined_up, passed)
  spec members = one_at_each_place(links.size)
  proof billing.links_are_charged(given, walked, links, settled.roll, levied, links)
  proof billing.all_are_used(given, walked, links, levied, members, settled.roll)
  proof unweighted.shares_add_up(settled, links.size)
  proof unweighted.bills_pay_for_links(settled, links.size, links)
  proof unweighted.bills_start_with_fewest(settled, levied, links)
  Split { member_count: links.size, links, cost, ledger: settled }
}

// Returns exactly what a member pays, in the unit of the prices.
pub fn Split.share(self, member: Int) -> Fraction {
  require 1 <= member <= @member_count
  claim result.equals(@numerator(member), @denominator())
  claim never panics except [fraction.divided, "deep recursion"]

  @ledger.share(member)
}

// Lists what a member pays for, starting with what the fewest others share.
pub fn Split.items(self, member: Int) -> List<Item> {
  require 1 <= member <= @member_count

  // The items are the bill that the other claims are about.
  claim result.map(item => item.line()) == @bill(member)

  // Each item's amount is an equal part of its cost, and the amounts add up to the member's share.
  claim every item in result { item.is_equal_part(@denominator()) }
  claim result.sum(item => item.numerator(@denominator())) == @numerator(member)

  claim never panics except [fraction.divided, "deep recursion"]

  proof billing.lines_add_up(@ledger, @links, member)

  // This can't be a `map`. Making a Fraction may panic, and a proof never supposes that a call in a
  // `map` returns, so callers couldn't prove Fraction's claims when they add the package.
  own = @ledger.charges_of(member)
  var items = List<Item>()
  items.reserve(own.size)
  for done, charge in own {
    invariant items.map(item => item.line()) == @bill(member)[..done]
    invariant every item in items { item.is_equal_part(@denominator()) }

    items.push(Item {
      link: @links[charge.stop],
      from: charge.from,
      to: charge.to,
      payer_count: charge.payer_count(),
      amount: Fraction(charge.cost(), charge.payer_count()),
    })
  }

  items
}

// Returns a whole amount for each member, indexed by number, so item 0 is nobody's. They add up
// to the cost, and each is the exact share rounded down or up. The largest fractions are rounded
// up, and among equal ones the lowest-numbered member's, except that a group always covers the
// items that only its members share. So after `plan`, still no subgroup would pay less alone, but
// equal shares may end up a unit apart.
pub fn Split.rounded_shares(self) -> List<Int> {
  // The amounts add up to the cost, and each is the exact share rounded down or up.
  claim result.size == @member_count + 1 and result[source] == 0 and result.sum() == @cost
  claim @ledger.are_rounded(result)

  // Each group that shares an item covers all the items that nobody else shares.
  claim @ledger.cover_own_costs(result)

  // So no subgroup pays more than the whole of every item on its members' bills.
  claim every own: List<Link> {
    subgroups.paid_by_users(result, @members(), own) <= @cost_shared_by_users(own)
  }

  // A share goes up only for a group that has no unit to spare. In that group the largest fractions
  // go up, and among equal ones, the lowest-numbered member's.
  claim @ledger.are_up_in_turn(result)

  claim never panics except ["deep recursion"]

  amounts = @ledger.rounded_shares()
  proof subgroups.others_cover_the_rest(@members(), @ledger, amounts)
  amounts
}

// Returns what each member has left to pay after a grant, listed as `rounded_shares` is. The grant
// comes off the rounded shares in equal, whole parts, and the units left over go to the largest
// shares, and then to the lowest numbers. Nobody is paid: if a part is more than its share, that
// member pays 0, and the others get the rest. A member whose rounded share is 0 takes no part.
pub fn Split.after_grant(self, grant: Int) -> List<Int> fails GrantProblem {
  // Every grant from 0 to the cost is accepted, and no other.
  claim if grant < 0 { fails :negative }
  claim if grant > @cost { fails :more_than_cost }
  claim if 0 <= grant <= @cost { succeeds }

  // What's left to pay and the grant add up to the cost. Nobody pays more for it, or less than 0.
  claim if succeeds {
    result.sum() + grant == @cost and grants.fit_in(result, @rounded_shares())
  }

  // Each member's part comes off its share if they all fit, and in any case nobody is favored.
  // Only those who have something to pay count.
  claim if succeeds {
    grants.follows_rule(
      result,
      grant,
      @rounded_shares(),
      grants.of_payers(@weights(), @rounded_shares()),
    )
  }

  claim if succeeds {
    grants.is_in_proportion(
      result,
      grant,
      @rounded_shares(),
      grants.of_payers(@weights(), @rounded_shares()),
    )
  }

  claim never panics except ["deep recursion"]
  claim terminates

  grants.take_off(grant, @rounded_shares(), [0] + List.filled(@member_count, 1))
}

// The claims are written in these terms.

// A member's exact share is `numerator(member) / denominator()`.
pub spec fn Split.numerator(self, member: Int) -> Int { @ledger.rate(member) }

// The same for all the members together whom these links reach.
pub spec fn Split.numerator_of_users(self, links: [Link]) -> Int {
  claim result
    == subgroups.owed_by_users(@members(), @ledger.roll, @ledger.charges, @denominator(), links)

  range_list(1, @member_count + 1)
    .sum(member => if reaches(links, member) { @numerator(member) } else { 0 })
}

// The whole cost of the items that any of those members has a part in.
spec fn Split.cost_shared_by_users(self, links: [Link]) -> Int {
  subgroups.shared_cost(@members(), @ledger.roll, @ledger.charges, links)
}

pub spec fn Split.denominator(self) -> Int { @ledger.denominator() }

// The members as a `WeightedSplit` would list them.
spec fn Split.members(self) -> [Member] { one_at_each_place(@member_count) }

// Each member's weight, by number.
pub spec fn Split.weights(self) -> [Int] { [0] + range_list(0, @member_count).map(_ => 1) }

pub type Line = bills.Line

// What `items(member)` returns, without the amounts.
pub spec fn Split.bill(self, member: Int) -> [Line] {
  bills.without_weights(@ledger.bill(member, @links))
}

pub spec fn Item.line(self) -> Line {
  Line { link: @link, from: @from, to: @to, payer_count: @payer_count }
}

// There's one charge for each link, for its whole price. No other link joins its payers to anywhere
// else, and the source never pays, so they're just the members downstream of it.
pub spec fn Split.is_shared_downstream(self) -> Bool {
  @ledger.charges.size == @links.size and every index, charge in @ledger.charges {
    charge.stop == @links.size - 1 - index
      and charge.from == 0
      and charge.to == @links[charge.stop].price
      and charge.weight == charge.end - charge.start
      and not @ledger.is_payer(source, charge)
      and every stop, link in @links {
        (@ledger.is_payer(link.a, charge) != @ledger.is_payer(link.b, charge))
          == (stop == charge.stop)
      }
  }
}

// The item's amount, as a numerator over a denominator that `is_equal_part` accepts.
pub spec fn Item.numerator(self, denominator: Int) -> Int {
  if @payer_count > 0 { (@to - @from) * (denominator / @payer_count) } else { 0 }
}

pub spec fn Item.is_equal_part(self, denominator: Int) -> Bool {
  @payer_count > 0 and denominator % @payer_count == 0 and @amount.equals(@to - @from, @payer_count)
}
