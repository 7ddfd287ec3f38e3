// Plans and splits for a list of members, each with a place and a weight.

part of costshare

pub type Member = households.Member
pub type WeightedProblem = households.WeightedProblem

// A network, and how its cost is shared by a list of members, who are numbered from 1.
pub type WeightedSplit {
  pub readonly members: List<Member>,

  // The links that are paid for, in an order in which each extends the network from the source.
  pub readonly links: List<Link>,
  pub readonly cost: Int,

  // The links of an existing tree that have nobody downstream, in the order that they were given.
  pub readonly idle_links: List<Link>,

  // The link that reaches each stop, idle or not.
  outward: List<Link>,
  ledger: Ledger,
}
  // The exact shares add up to the cost of the links, and none is negative.
  claim @cost == price_of(@links) and @denominator() > 0
  claim range_list(1, @members.size + 1).sum(member => @numerator(member)) == @cost * @denominator()
  claim every member in 1..=@members.size { @numerator(member) >= 0 }

  // Two at one place pay the same for each unit of weight. One at the source pays nothing.
  claim every one in 1..=@members.size {
    every other in 1..=@members.size {
      if @member(one).place == @member(other).place { @rate(one) == @rate(other) }
    }
  }

  claim every member in 1..=@members.size {
    if @member(member).place == source { @numerator(member) == 0 and @bill(member).is_empty() }
  }

  // The bills pay for each of the network's links exactly.
  claim every link in @links {
    range_list(1, @members.size + 1).sum(
      member => @member(member).weight * bills.rate_toward(@bill(member), link, @denominator())
    ) == link.price * @denominator()
  }

  claim @ledger.roll.lists(@members) and @ledger.cost() == @cost
  claim every charge in @ledger.charges { charge.stop < @outward.size }

// A line of a member's bill. The part of the link's price between `from` and `to` is shared by
// `payer_count` members, whose weights add up to `total_weight`. This member pays `amount`.
pub data WeightedItem {
  link: Link,
  from: Int,
  to: Int,
  payer_count: Int,
  total_weight: Int,
  amount: Fraction,
}

// Chooses the network that `plan` would for places 1 to `place_count`, and shares each rise in the
// price among a cut-off group's members, in proportion to their weights. Somebody has to live at
// each of those places.
pub fn plan_weighted(place_count: Size, offers: [Link], members: [Member]) -> WeightedSplit
    fails WeightedProblem {
  // The links to build were all on offer, and connect every place to the source.
  claim if succeeds {
    result.members == members
      and connects_all(result.links, place_count, offers)
      and result.idle_links.is_empty()
  }

  // Each rise in the price is shared, by weight, by all who live in a group that's still cut off.
  claim if succeeds {
    every index, member in members {
      rule.is_rate(offers, members, member.place, result.rate(index + 1), result.denominator())
    }
  }

  // The bills list just those rises, each under a link between the group and the source.
  claim if succeeds {
    every index, member in members {
      rule.is_weighted_bill(offers, members, member.place, result.bill(index + 1))
        and bills.names_links_used_at(result.bill(index + 1), result.links, member.place)
    }
  }

  // Members in identical positions pay the same for each unit of weight.
  claim if succeeds {
    every numbers: List<Int> {
      if is_renumbering(numbers, place_count, offers, offers)
          and households.keeps_weights(numbers, members) {
        every one in 1..=members.size {
          every other in 1..=members.size {
            if result.member(other).place == renumbered(result.member(one).place, numbers) {
              result.rate(one) == result.rate(other)
            }
          }
        }
      }
    }
  }

  // No subgroup pays more than a network of its own would cost.
  // Nor would it if it paid the whole of every item on its members' bills.
  claim if succeeds {
    every own: List<Link> {
      if can_be_built(own, offers) {
        result.numerator_of_users(own) <= price_of(own) * result.denominator()
          and result.cost_shared_by_users(own) <= price_of(own)
      }
    }
  }

  // Bad input and junctions are refused, and a refusal's reason is true.
  spec has_no_junction = every place in 1..=place_count { households.is_home(place, members) }
  claim if succeeds {
    households.is_well_formed(place_count, offers, members) and has_no_junction
  }

  claim if fails problem {
    households.is_true_of(problem, place_count, offers, members) and problem is not :closes_loop(_)
  }

  claim if fails :cost_too_large {
    has_no_junction and network.are_too_dear(place_count, offers)
  }

  // If good input leaves places cut off, the refusal says just which, unless the count is wild.
  claim if households.is_well_formed(place_count, offers, members)
      and not are_all_joined(place_count, offers) {
    fails :cut_off(places) and are_cut_off(place_count, offers, places)
  }

  // A wild count is refused before the walk takes memory for each place.
  claim if is_wild_count(place_count, offers) { fails and route.walk never called }

  claim never panics except [roll.running_totals, "deep recursion"]
  claim terminates

  found = survey(place_count, offers, members, :cheapest_first)
  junctions = households.junctions(place_count, members)
  if not junctions.is_empty() { fail :has_junctions(junctions) }
  outward = found.links(offers)
  lined_up = roll.line_up(members, found)
  prices = outward.map(link => link.price)
  tolls = groups.toll_groups(prices)
  spec levied = tolls
  charges = lined_up.pass_on(tolls)
  proof passing.keeps_order(lined_up, levied)
  prove every toll in levied { lined_up.has_payers(toll) } by {
    passing.is_lived_in(lined_up, members, found, toll)
  }

  proof passing.keeps_cost(lined_up, levied)
  proof equal_pay.passed_go_by_place(lined_up, members, found.stop_at, levied)
  proof billing.links_are_charged(offers, found, outward, lined_up, levied, outward)
  proof subgroups.none_is_cheaper(offers, found, prices, levied)
  split = settle_by_weight(members, outward, lined_up, charges, outward, idle_links: [])

  proof plan_rule.all_follow_rule(
    offers, found, prices, levied, members, split.ledger, split.outward,
  )
  proof plan_rule.groups_are_branches(offers, found, prices, levied)
  proof billing.all_are_used(offers, found, split.outward, levied, members, split.ledger.roll)
  proof equal_pay.all_pay_one_rate(
    place_count,
    offers,
    members,
    member => split.rate(member),
    split.denominator(),
  )
  proof subgroups.none_enters_for_less(offers, found, prices, levied)
  proof subgroups.none_pays_more(
    offers,
    found,
    members,
    split.ledger.roll,
    levied,
    split.denominator(),
  )
  split
}

// Shares each link of an existing tree among the members downstream of it, in proportion to their
// weights. The places are 1 to `place_count` and the source, and any of them may have no members or
// several. The links may be in any order, and face either way.
pub fn split_weighted_tree(place_count: Size, links: [Link], members: [Member]) -> WeightedSplit
    fails WeightedProblem {
  // The network is just the links that somebody uses, and the rest are idle.
  spec in_use = links.filter(link => bills.is_in_use(link, links, members))
  claim if succeeds {
    is_permutation(result.links, in_use)
      and result.idle_links == links.filter(link => not bills.is_in_use(link, links, members))
  }

  // A bill has just the links between its member and the source, each shared by all downstream.
  claim if succeeds {
    every index, member in members {
      bills.is_weighted_tree_bill(result.bill(index + 1), links, members, member.place)
    }
  }

  // No subgroup pays more than the links that it uses cost.
  // Nor would it if it paid the whole of every item on its members' bills.
  claim if succeeds {
    every own: List<Link> {
      if can_be_built(own, links) {
        result.numerator_of_users(own) <= price_of(own) * result.denominator()
          and result.cost_shared_by_users(own) <= price_of(own)
      }
    }
  }

  // Bad input and loops are refused, and a refusal's reason is true.
  claim if succeeds {
    result.members == members
      and households.is_well_formed(place_count, links, members)
      and links.size == place_count
      and are_all_joined(place_count, links)
  }

  claim if fails problem {
    households.is_true_of(problem, place_count, links, members) and problem is not :has_junctions(_)
  }

  claim if fails :cost_too_large {
    links.size == place_count and price_of(in_use) > Int.max_value()
  }

  // If good input leaves places cut off, the refusal says just which, unless the count is wild.
  claim if households.is_well_formed(place_count, links, members)
      and not are_all_joined(place_count, links) {
    fails :cut_off(places) and are_cut_off(place_count, links, places)
  }

  // A wild count is refused before the walk takes memory for each place.
  claim if is_wild_count(place_count, links) { fails and route.walk never called }

  claim never panics except [roll.running_totals, "deep recursion"]
  claim terminates

  found = survey(place_count, links, members, :depth_first)
  proof joining.around_spare_links(links, found)
  proof pigeonhole_in_range(found.stops, stop => stop.link, 0, links.size)
  if tree.spare_link(links, found.stops) is some(link) { fail :closes_loop(link) }
  outward = found.links(links)
  prove every link in links { outward.has(link) }
  lined_up = roll.line_up(members, found)
  tolls = tree.toll_downstream(outward, found.stops)
  spec levied = tolls
  charges = lined_up.pass_on(tolls)
  proof tree.runs_are_downstream(links, found, outward, levied)
  proof passing.keeps_order(lined_up, levied)
  proof passing.keeps_whole_links(lined_up, levied, outward)

  // Each link that anybody uses has one charge, and they're listed from the last stop to the first.
  used = charges.reversed().map(charge => outward[charge.stop])
  idle = tree.idle_links(links, found.stops, charges)
  proof equal_pay.passed_go_by_place(lined_up, members, found.stop_at, levied)
  proof idle_rule.used_have_payers(links, found, outward, lined_up, levied, used)
  proof billing.links_are_charged(links, found, outward, lined_up, levied, used)
  proof idle_rule.used_are_in_use(links, found, outward, levied, members, lined_up, used)
  proof idle_rule.rest_are_idle(links, found, outward, levied, members, lined_up)
  proof tree_rule.all_pay_for_their_way(links, found, outward, levied, members, lined_up)
  split = settle_by_weight(members, outward, lined_up, charges, used, idle)

  proof subgroups.none_enters_tree_for_less(links, found, split.outward, levied)
  proof subgroups.none_pays_more(
    links,
    found,
    members,
    split.ledger.roll,
    levied,
    split.denominator(),
  )
  split
}

// Checks what the caller gave, and walks to every place.
fn survey(place_count: Size, links: [Link], members: [Member], strategy: route.Strategy) -> Route
    fails WeightedProblem {
  claim if succeeds {
    households.is_well_formed(place_count, links, members)
      and result.stops.size == place_count
      and result.strategy == strategy
      and result.follows(links)
      and are_all_joined(place_count, links)
  }

  claim if fails problem {
    households.is_true_of(problem, place_count, links, members)
      and problem is not (:has_junctions(_) | :closes_loop(_) | :cost_too_large)
  }

  claim if fails and households.is_well_formed(place_count, links, members) { fails :cut_off(_) }
  claim if is_wild_count(place_count, links) { fails and route.walk never called }

  households.check(place_count, links, members)
  found = route.walk(place_count, links, strategy) catch problem {
    fail WeightedProblem.of(problem)
  }

  proof joining.along_walk(links, links, found.stops, found.stop_at, found.strategy)
  found
}

// Makes the split from charges that have been passed on, unless `links` cost too much.
fn settle_by_weight(
  members: [Member],
  take outward: List<Link>,
  take lined_up: Roll,
  take charges: List<Charge>,
  take links: List<Link>,
  take idle_links: List<Link>,
) -> WeightedSplit fails WeightedProblem {
  proved require lined_up.lists(members) and are_weighed(charges, lined_up.weights)
  proved require are_nested(charges) and go_backward(charges)
  proved require every charge in charges { charge.stop < outward.size }
  proved require cost_of(charges) == price_of(links) and every link in links { link.price >= 0 }
  proved require equal_pay.go_by_place(charges, members, lined_up.positions)
  proved require every link in links { billing.charged_on(charges, outward, link) == link.price }
  claim if fails { fails :cost_too_large and price_of(links) > Int.max_value() }
  claim if succeeds {
    result.members == members
      and result.links == links
      and result.idle_links == idle_links
      and result.outward == outward
      and result.ledger.roll == lined_up
      and result.ledger.charges == charges
  }

  cost = network.total_price(links) catch problem { fail WeightedProblem.of(problem) }
  settled = Ledger(lined_up, charges)
  spec denominator = settled.denominator()
  proof share_totals.all_pay_the_cost(members, settled.roll, settled.charges, denominator)
  proof equal_pay.housemates_pay_alike(
    settled.charges, members, settled.roll.positions, outward, denominator,
  )
  proof billing.all_are_paid_for(
    members, settled.roll, settled.charges, outward, links, denominator,
  )
  WeightedSplit { members, links, cost, idle_links, outward, ledger: settled }
}

// Returns exactly what a member pays, in the unit of the prices.
pub fn WeightedSplit.share(self, member: Int) -> Fraction {
  require 1 <= member <= @members.size
  claim result.equals(@numerator(member), @denominator())
  claim never panics except [fraction.divided, "deep recursion"]

  @ledger.share(member)
}

// Lists what a member pays for: from the lowest rise up in a plan, and from the member's place to
// the source in an existing tree.
pub fn WeightedSplit.items(self, member: Int) -> List<WeightedItem> {
  require 1 <= member <= @members.size

  // The items are the bill that the other claims are about.
  claim result.map(item => item.line()) == @bill(member)

  // Each item's amount is in proportion to the member's weight, and they add up to its share.
  claim every item in result { item.is_part_for(@member(member).weight, @denominator()) }
  claim @member(member).weight * result.sum(item => item.line().rate(@denominator()))
    == @numerator(member)

  claim never panics except [fraction.divided, "deep recursion"]

  proof billing.lines_add_up(@ledger, @outward, member)
  weight = @members[member - 1].weight

  // As in `Split.items`, this can't be a `map`.
  own = @ledger.charges_of(member)
  var items = List<WeightedItem>()
  items.reserve(own.size)
  for done, charge in own {
    invariant items.map(item => item.line()) == @bill(member)[..done]
    invariant every item in items { item.is_part_for(weight, @denominator()) }

    items.push(WeightedItem {
      link: @outward[charge.stop],
      from: charge.from,
      to: charge.to,
      payer_count: charge.payer_count(),
      total_weight: charge.weight,
      amount: fraction.in_proportion(charge.cost(), weight, charge.weight),
    })
  }

  // Without this step, the search for the last sum is a long one.
  prove items.sum(item => item.line().rate(@denominator())) == @ledger.rate(member)
  items
}

// Returns a whole amount for each member to pay, indexed by number, so item 0 is nobody's and is 0.
// They're rounded by the same rule as a `Split`'s.
pub fn WeightedSplit.rounded_shares(self) -> List<Int> {
  // The amounts add up to the cost, and each is the exact share rounded down or up.
  claim result.size == @members.size + 1 and result[0] == 0 and result.sum() == @cost
  claim @ledger.are_rounded(result)

  // Each group that shares an item covers all the items that nobody else shares.
  claim @ledger.cover_own_costs(result)

  // So no subgroup pays more than the whole of every item on its members' bills.
  claim every own: List<Link> {
    subgroups.paid_by_users(result, @members, own) <= @cost_shared_by_users(own)
  }

  // A share goes up only for a group that has no unit to spare. In that group the largest fractions
  // go up, and among equal ones, the lowest-numbered member's.
  claim @ledger.are_up_in_turn(result)

  claim never panics except ["deep recursion"]

  amounts = @ledger.rounded_shares()
  proof subgroups.others_cover_the_rest(@members, @ledger, amounts)
  amounts
}

// Returns what each member has left to pay after a grant, listed as `rounded_shares` is. The rule
// is a `Split`'s, but the parts go by weight, and the units left over go first to the largest
// fractions.
pub fn WeightedSplit.after_grant(self, grant: Int) -> List<Int> fails GrantProblem {
  // Every grant from 0 to the cost is accepted, and no other.
  claim if grant < 0 { fails :negative }
  claim if grant > @cost { fails :more_than_cost }
  claim if 0 <= grant <= @cost { succeeds }

  // What's left to pay and the grant add up to the cost. Nobody pays more for it, or less than 0.
  claim if succeeds {
    result.sum() + grant == @cost and grants.fit_in(result, @rounded_shares())
  }

  // Each member's part comes off its share if they all fit, and in any case nobody is favored.
  // Only those who have something to pay count.
  claim if succeeds {
    grants.follows_rule(
      result,
      grant,
      @rounded_shares(),
      grants.of_payers(@weights(), @rounded_shares()),
    )
  }

  claim if succeeds {
    grants.is_in_proportion(
      result,
      grant,
      @rounded_shares(),
      grants.of_payers(@weights(), @rounded_shares()),
    )
  }

  claim never panics except ["deep recursion"]
  claim terminates

  grants.take_off(grant, @rounded_shares(), [0] + @members.map(member => member.weight))
}

// The claims are written in these terms.

// A member's exact share is `numerator(member) / denominator()`.
pub spec fn WeightedSplit.numerator(self, member: Int) -> Int {
  @member(member).weight * @ledger.rate(member)
}

// The same for each unit of the member's weight.
pub spec fn WeightedSplit.rate(self, member: Int) -> Int {
  claim @numerator(member) == @member(member).weight * result

  @ledger.rate(member)
}

pub spec fn WeightedSplit.member(self, number: Int) -> Member {
  households.numbered(@members, number)
}

// Each member's weight, by number.
pub spec fn WeightedSplit.weights(self) -> [Int] { [0] + @members.map(member => member.weight) }

pub type WeightedLine = bills.WeightedLine

// What `items(member)` returns, without the amounts.
pub spec fn WeightedSplit.bill(self, member: Int) -> [WeightedLine] {
  @ledger.bill(member, @outward)
}

pub spec fn WeightedItem.line(self) -> WeightedLine {
  WeightedLine {
    link: @link,
    from: @from,
    to: @to,
    payer_count: @payer_count,
    total_weight: @total_weight,
  }
}

// The amount is `weight * line().rate(denominator) / denominator`, with nothing rounded.
pub spec fn WeightedItem.is_part_for(self, weight: Int, denominator: Int) -> Bool {
  @total_weight > 0
    and denominator % @total_weight == 0
    and @amount.equals((@to - @from) * weight, @total_weight)
}

pub spec fn WeightedSplit.denominator(self) -> Int { @ledger.denominator() }

// The sum of the numerators of all the members who live at places that these links reach.
pub spec fn WeightedSplit.numerator_of_users(self, links: [Link]) -> Int {
  claim result
    == subgroups.owed_by_users(@members, @ledger.roll, @ledger.charges, @denominator(), links)

  range_list(1, @members.size + 1).sum(member => if subgroups.is_reached(member, @members, links) {
    @numerator(member)
  } else {
    0
  })
}

// The whole cost of the items that any of those members has a part in.
spec fn WeightedSplit.cost_shared_by_users(self, links: [Link]) -> Int {
  subgroups.shared_cost(@members, @ledger.roll, @ledger.charges, links)
}
