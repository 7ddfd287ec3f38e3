// Why no subgroup would pay less alone.
//
// A subgroup pays at most the whole of each charge that one of its members is in. Build its own
// network outward from the source. Whenever that first enters a group, it does so by a link with
// just one end in the group, and such a link costs at least the price at which the group stopped
// being charged. The charges that one link enters share a member, so they're for different rises in
// price, and together they come to no more than that link.
import ../charges {
  Charge, are_nested, charged_for, cost_of, divide_evenly, is_payer, owed, paid, surplus,
}
import ../groups { are_stacked, is_group, leave_no_gap }
import ../network { Link, can_be_built, connects_all, grows_from_source, price_of, reaches }
import ../route { Route, are_all_numbered, are_inverse, position_of }
import ../tree { are_downstream }
import ./nesting
import ./total { charge_is_paid, is_by_number, is_same_by_number, members }

// The charges are those of the groups along a cheapest-first route.
pub spec fn is_plan(offers: [Link], route: Route, prices: [Int], charges: [Charge]) -> Bool {
  route.follows(offers)
    and route.strategy is :cheapest_first
    and prices.size == route.stops.size
    and (every index, stop in route.stops { prices[index] == stop.rank })
    and (every charge in charges { is_group(charge, prices) })
    and are_stacked(charges)
    and leave_no_gap(charges, prices, 0)
}

pub proof fn none_pays_more(
  offers: [Link],
  route: Route,
  prices: [Int],
  charges: [Charge],
  denominator: Int,
) {
  require is_plan(offers, route, prices, charges), divide_evenly(charges, denominator)
  claim every own: List<Link> {
    if can_be_built(own, offers) {
      owed_by_users(charges, route.positions, denominator, own) <= price_of(own) * denominator
        and entered_cost(charges, route.positions, own) <= price_of(own)
    }
  } by {
    pays_no_more(offers, route, prices, charges, denominator, own)
  }
}

proof fn pays_no_more(
  offers: [Link],
  route: Route,
  prices: [Int],
  charges: [Charge],
  denominator: Int,
  own: [Link],
) {
  require is_plan(offers, route, prices, charges), divide_evenly(charges, denominator)
  require can_be_built(own, offers)
  claim owed_by_users(charges, route.positions, denominator, own) <= price_of(own) * denominator
  claim entered_cost(charges, route.positions, own) <= price_of(own)

  // The subgroup's links are offers too, so none undercuts a group that it enters.
  prove every link in own { outlasts(link, route.positions, charges) }

  entering_costs_enough(route.positions, charges, own)
  pays_only_entered(route, charges, denominator, own)
}

// No network that's built from the offers costs less than the charges that it enters.
pub spec fn is_dear_to_enter(charges: [Charge], positions: [Int], offers: [Link]) -> Bool {
  every own: List<Link> {
    if can_be_built(own, offers) { entered_cost(charges, positions, own) <= price_of(own) }
  }
}

pub proof fn none_enters_for_less(offers: [Link], route: Route, prices: [Int], charges: [Charge]) {
  require is_plan(offers, route, prices, charges)
  claim is_dear_to_enter(charges, route.positions, offers)

  prove every own: List<Link> {
    if can_be_built(own, offers) { entered_cost(charges, route.positions, own) <= price_of(own) }
  } by {
    // Its links are offers, so none undercuts a group that it enters.
    prove every link in own { outlasts(link, route.positions, charges) }
    entering_costs_enough(route.positions, charges, own)
  }
}

// In an existing tree, the only way into a branch is by the link that its charge is for.
pub proof fn none_enters_tree_for_less(
  given: [Link],
  route: Route,
  links: [Link],
  charges: [Charge],
) {
  require route.follows(given), are_downstream(charges, links, route.positions)
  require every link in given { links.has(link) }
  require every stop, link in links { charged_for(charges, stop) == link.price }
  claim is_dear_to_enter(charges, route.positions, given)

  prove every own: List<Link> {
    if can_be_built(own, given) { entered_cost(charges, route.positions, own) <= price_of(own) }
  } by {
    entering_tree_costs_enough(route.positions, links, charges, own)
  }
}

proof fn entering_tree_costs_enough(
  positions: [Int],
  links: [Link],
  charges: [Charge],
  own: [Link],
) {
  require are_downstream(charges, links, positions), position_of(0, positions) < 0
  require every stop, link in links { charged_for(charges, stop) == link.price }
  require can_be_built(own, links)
  decreases own.size
  claim entered_cost(charges, positions, own) <= price_of(own)

  if own.last() is some(last) and links.find(last) is some(stop) {
    before = own[..own.size - 1]
    entering_tree_costs_enough(positions, links, charges, before)

    // The last link enters no branch but its own.
    prove every charge in charges {
      cost_if_entered(charge, positions, own)
        <= cost_if_entered(charge, positions, before)
          + if charge.start == stop { charge.to - charge.from } else { 0 }
    }
  }
}

// A network that connects everyone enters every group. This needs no shares, so it holds even if
// the cost is refused.
pub proof fn none_is_cheaper(offers: [Link], route: Route, prices: [Int], charges: [Charge]) {
  require is_plan(offers, route, prices, charges)
  claim every own: List<Link> {
    if connects_all(own, route.stops.size, offers) { cost_of(charges) <= price_of(own) }
  } by {
    // As for a subgroup, none of its links undercuts a group that it enters.
    prove every link in own { outlasts(link, route.positions, charges) }

    entering_costs_enough(route.positions, charges, own)
    prove every charge in charges { enters(own, charge, route.positions) } by {
      prove reaches(own, route.stops[charge.start].place)
    }
  }
}

// The link is too dear to have been built while any group that it leaves was being charged.
pub spec fn outlasts(link: Link, positions: [Int], charges: [Charge]) -> Bool {
  every charge in charges {
    if is_payer(charge, position_of(link.a, positions))
        != is_payer(charge, position_of(link.b, positions)) {
      charge.to <= link.price
    }
  }
}

pub proof fn leaving_is_dear(
  offers: [Link],
  route: Route,
  prices: [Int],
  charges: [Charge],
  link: Link,
) {
  require is_plan(offers, route, prices, charges), offers.has(link)
  claim outlasts(link, route.positions, charges)
}

pub spec fn enters(own: [Link], charge: Charge, positions: [Int]) -> Bool {
  any link in own {
    is_payer(charge, position_of(link.a, positions))
      or is_payer(charge, position_of(link.b, positions))
  }
}

pub spec fn cost_if_entered(charge: Charge, positions: [Int], own: [Link]) -> Int {
  if enters(own, charge, positions) { charge.to - charge.from } else { 0 }
}

pub spec fn entered_cost(charges: [Charge], positions: [Int], own: [Link]) -> Int {
  charges.sum(charge => cost_if_entered(charge, positions, own))
}

spec fn cost_if_between(charge: Charge, inside: Int, outside: Int) -> Int {
  if is_payer(charge, inside) and not is_payer(charge, outside) {
    charge.to - charge.from
  } else {
    0
  }
}

pub spec fn owed_by_users(
  charges: [Charge],
  positions: [Int],
  denominator: Int,
  own: [Link],
) -> Int {
  range_list(1, positions.size)
    .sum(member => owed_if_reached(charges, positions, denominator, own, member))
}

spec fn owed_if_reached(
  charges: [Charge],
  positions: [Int],
  denominator: Int,
  own: [Link],
  member: Int,
) -> Int {
  if reaches(own, member) { owed(charges, position_of(member, positions), denominator) } else { 0 }
}

// One member's charges are for different rises, so those below a price add up to no more than it.
proof fn stack_fits(charges: [Charge], inside: Int, outside: Int, price: Int) {
  require are_stacked(charges), price >= 0
  require every charge in charges {
    if is_payer(charge, inside) and not is_payer(charge, outside) { charge.to <= price }
  }

  decreases charges.size
  claim charges.sum(charge => cost_if_between(charge, inside, outside)) <= price

  if charges.last() is some(last) {
    below = if is_payer(last, inside) and not is_payer(last, outside) { last.from } else { price }
    stack_fits(charges[..charges.size - 1], inside, outside, below)
  }
}

proof fn entering_costs_enough(positions: [Int], charges: [Charge], own: [Link]) {
  require are_stacked(charges), position_of(0, positions) < 0, grows_from_source(own)
  require every link in own { link.price >= 0 and outlasts(link, positions, charges) }
  decreases own.size
  claim entered_cost(charges, positions, own) <= price_of(own)

  if own.last() is some(last) {
    before = own[..own.size - 1]
    entering_costs_enough(positions, charges, before)
    near = if reaches(before, last.a) { last.a } else { last.b }
    outside = position_of(near, positions)
    inside = position_of(last.a + last.b - near, positions)
    stack_fits(charges, inside, outside, last.price)
    prove every charge in charges {
      cost_if_entered(charge, positions, own)
        <= cost_if_entered(charge, positions, before) + cost_if_between(charge, inside, outside)
    }
  }
}

proof fn pays_only_entered(route: Route, charges: [Charge], denominator: Int, own: [Link]) {
  require are_all_numbered(route.stops, route.positions), divide_evenly(charges, denominator)
  require every charge in charges { charge.end <= route.stops.size }
  claim owed_by_users(charges, route.positions, denominator, own)
    <= denominator * entered_cost(charges, route.positions, own)

  // Count a charge that's entered as if all its payers were in the subgroup.
  positions = route.positions
  prove every charge in charges {
    members(route.stops).sum(member => paid_if_entered(charge, positions, denominator, own, member))
      == denominator * cost_if_entered(charge, positions, own)
  } by {
    charge_is_paid(route.stops, positions, charge, denominator)
  }

  sum_by_rows_or_columns(
    members(route.stops),
    charges,
    (member, charge) => paid_if_entered(charge, positions, denominator, own, member),
    member => charges.sum(charge => paid_if_entered(charge, positions, denominator, own, member)),
    charge => denominator * cost_if_entered(charge, positions, own),
  )

  prove every member in members(route.stops) {
    owed_if_reached(charges, positions, denominator, own, member)
      <= charges.sum(charge => paid_if_entered(charge, positions, denominator, own, member))
  }
}

spec fn paid_if_entered(
  charge: Charge,
  positions: [Int],
  denominator: Int,
  own: [Link],
  member: Int,
) -> Int {
  if enters(own, charge, positions) {
    paid(charge, position_of(member, positions), denominator)
  } else {
    0
  }
}

// What the places that these links reach pay together.
pub spec fn paid_by_users(by_number: [Int], own: [Link]) -> Int {
  range_list(1, by_number.size)
    .sum(member => if reaches(own, member) { by_number.get(member) else 0 } else { 0 })
}

// In whole units too, a subgroup pays at most the charges that it enters, since the groups that it
// doesn't enter cover their own.
pub proof fn others_cover_the_rest(
  charges: [Charge],
  numbers: [Int],
  positions: [Int],
  amounts: [Int],
  by_number: [Int],
) {
  require are_inverse(numbers, positions), is_by_number(by_number, amounts, positions)
  require are_nested(charges),
    amounts.sum() == cost_of(charges),
    every amount in amounts { amount >= 0 }
  require every group in charges {
    group.end <= amounts.size and surplus(group, charges, amounts) >= 0
  }

  claim every own: List<Link> {
    paid_by_users(by_number, own) <= entered_cost(charges, positions, own)
  } by {
    others = numbers.map(member => paid_if_outside(by_number, own, member))
    prove every group in charges {
      if not enters(own, group, positions) { surplus(group, charges, others) >= 0 }
    } by {
      prove every position in group.start..group.end { others[position] == amounts[position] }
    }

    nesting.chosen_are_covered(
      charges,
      others,
      group => not enters(own, group, positions),
      0,
      others.size,
    )
    prove cost_of(charges) - entered_cost(charges, positions, own) <= others.sum()
    others_by_number =
      range_list(0, by_number.size).map(place => paid_if_outside(by_number, own, place))
    is_same_by_number(numbers, positions, others, others_by_number)
    is_same_by_number(numbers, positions, amounts, by_number)
    users_and_others(by_number, own, by_number.size)
  }
}

spec fn paid_if_outside(by_number: [Int], own: [Link], place: Int) -> Int {
  if reaches(own, place) { 0 } else { by_number.get(place) else 0 }
}

proof fn users_and_others(by_number: [Int], own: [Link], end: Int) {
  require 1 <= end <= by_number.size, by_number[0] == 0
  decreases end
  claim range_list(1, end)
        .sum(member => if reaches(own, member) { by_number.get(member) else 0 } else { 0 })
      + range_list(0, end).sum(place => paid_if_outside(by_number, own, place))
    == by_number[..end].sum()

  if end > 1 { users_and_others(by_number, own, end - 1) }
}
