// Why no subgroup would pay less alone, in exact or rounded shares. It serves `plan`,
// `plan_weighted`, `split_weighted_tree` and both kinds of `rounded_shares`.
//
// A subgroup pays at most the whole of each toll that falls on one of its places. Build its own
// network outward from the source. Whenever that first enters a group, it does so by a link with
// just one end in the group, and such a link costs at least the price at which the group stopped
// being tolled. The tolls that one link enters share a stop, so they're for different rises in
// price, and together they come to no more than that link.
import ../charges {
  Charge, are_weighed, cost_of, divide_by_weight, is_payer, owed, part_of, sum_between, surplus,
}
import ../groups { are_stacked }
import ../households { Member, numbered }
import ../ledger { Ledger }
import ../network { Link, can_be_built, connects_all, grows_from_source, price_of, reaches }
import ../roll { Roll }
import ../route { Route, stop_of }
import ../tolls { Toll, falls_on, toll_for, total_toll }
import ../tree { are_downstream }
import ./nesting
import ./numbering { is_same_by_number, sum_by_number }
import ./passing { fit }
import ./plan_rule { is_plan, outlasts }
import ./share_totals { last_adds_its_parts, owed_between, owed_by }

// No network that's built from the offers costs less than the tolls that it enters.
pub spec fn is_dear_to_enter(tolls: [Toll], stop_at: [Int], offers: [Link]) -> Bool {
  every own: List<Link> {
    if can_be_built(own, offers) { entered_cost(tolls, stop_at, own) <= price_of(own) }
  }
}

pub proof fn none_enters_for_less(offers: [Link], route: Route, prices: [Int], tolls: [Toll]) {
  require is_plan(offers, route, prices, tolls)
  claim is_dear_to_enter(tolls, route.stop_at, offers)

  prove every own: List<Link> {
    if can_be_built(own, offers) { entered_cost(tolls, route.stop_at, own) <= price_of(own) }
  } by {
    // Its links are offers, so none undercuts a group that it enters.
    prove every link in own { outlasts(link, route.stop_at, tolls) }
    entering_costs_enough(route.stop_at, tolls, own)
  }
}

// In an existing tree, the only way into a branch is by the link that its toll is for.
pub proof fn none_enters_tree_for_less(given: [Link], route: Route, links: [Link], tolls: [Toll]) {
  require route.follows(given), are_downstream(tolls, links, route.stop_at)
  require every link in given { links.has(link) }
  require every stop, link in links { toll_for(tolls, stop) == link.price }
  claim is_dear_to_enter(tolls, route.stop_at, given)

  prove every own: List<Link> {
    if can_be_built(own, given) { entered_cost(tolls, route.stop_at, own) <= price_of(own) }
  } by {
    entering_tree_costs_enough(route.stop_at, links, tolls, own)
  }
}

proof fn entering_tree_costs_enough(stop_at: [Int], links: [Link], tolls: [Toll], own: [Link]) {
  require are_downstream(tolls, links, stop_at), stop_of(0, stop_at) < 0
  require every stop, link in links { toll_for(tolls, stop) == link.price }
  require can_be_built(own, links)
  decreases own.size
  claim entered_cost(tolls, stop_at, own) <= price_of(own)

  if own.last() is some(last) and links.find(last) is some(stop) {
    before = own[..own.size - 1]
    entering_tree_costs_enough(stop_at, links, tolls, before)

    // The last link enters no branch but its own.
    prove every toll in tolls {
      cost_if_entered(toll, stop_at, own)
        <= cost_if_entered(toll, stop_at, before)
          + if toll.stop == stop { toll.to - toll.from } else { 0 }
    }
  }
}

// A network that connects everyone enters every group. This needs no shares, so it holds even if
// the cost is refused.
pub proof fn none_is_cheaper(offers: [Link], route: Route, prices: [Int], tolls: [Toll]) {
  require is_plan(offers, route, prices, tolls)
  claim every own: List<Link> {
    if connects_all(own, route.stops.size, offers) { total_toll(tolls) <= price_of(own) }
  } by {
    none_enters_for_less(offers, route, prices, tolls)
    prove every toll in tolls { enters(own, toll, route.stop_at) } by {
      prove reaches(own, route.stops[toll.stop].place)
    }
  }
}

spec fn enters(own: [Link], toll: Toll, stop_at: [Int]) -> Bool {
  any link in own {
    falls_on(toll, stop_of(link.a, stop_at)) or falls_on(toll, stop_of(link.b, stop_at))
  }
}

spec fn cost_if_entered(toll: Toll, stop_at: [Int], own: [Link]) -> Int {
  if enters(own, toll, stop_at) { toll.to - toll.from } else { 0 }
}

spec fn entered_cost(tolls: [Toll], stop_at: [Int], own: [Link]) -> Int {
  tolls.sum(toll => cost_if_entered(toll, stop_at, own))
}

spec fn cost_if_between(toll: Toll, inside: Int, outside: Int) -> Int {
  if falls_on(toll, inside) and not falls_on(toll, outside) { toll.to - toll.from } else { 0 }
}

// One place's tolls are for different rises, so those below a price add up to no more than it.
proof fn stack_fits(tolls: [Toll], inside: Int, outside: Int, price: Int) {
  require are_stacked(tolls), price >= 0
  require every toll in tolls {
    if falls_on(toll, inside) and not falls_on(toll, outside) { toll.to <= price }
  }

  decreases tolls.size
  claim tolls.sum(toll => cost_if_between(toll, inside, outside)) <= price

  if tolls.last() is some(last) {
    below = if falls_on(last, inside) and not falls_on(last, outside) { last.from } else { price }
    stack_fits(tolls[..tolls.size - 1], inside, outside, below)
  }
}

proof fn entering_costs_enough(stop_at: [Int], tolls: [Toll], own: [Link]) {
  require are_stacked(tolls), stop_of(0, stop_at) < 0, grows_from_source(own)
  require every link in own { link.price >= 0 and outlasts(link, stop_at, tolls) }
  decreases own.size
  claim entered_cost(tolls, stop_at, own) <= price_of(own)

  if own.last() is some(last) {
    before = own[..own.size - 1]
    entering_costs_enough(stop_at, tolls, before)
    near = if reaches(before, last.a) { last.a } else { last.b }
    outside = stop_of(near, stop_at)
    inside = stop_of(last.a + last.b - near, stop_at)
    stack_fits(tolls, inside, outside, last.price)
    prove every toll in tolls {
      cost_if_entered(toll, stop_at, own)
        <= cost_if_entered(toll, stop_at, before) + cost_if_between(toll, inside, outside)
    }
  }
}

// That was about places, and the rest is about the members who live there. However a toll is
// divided, a subgroup pays at most the whole of it, and only if one of them lives at one of its
// stops.

// The member lives at the source, or at an end of one of the links.
pub spec fn is_reached(number: Int, members: [Member], own: [Link]) -> Bool {
  reaches(own, numbered(members, number).place)
}

spec fn is_shared(charge: Charge, members: [Member], roll: Roll, own: [Link]) -> Bool {
  any position, number in roll.numbers {
    is_payer(charge, position) and is_reached(number, members, own)
  }
}

spec fn cost_if_shared(charge: Charge, members: [Member], roll: Roll, own: [Link]) -> Int {
  if is_shared(charge, members, roll, own) { charge.to - charge.from } else { 0 }
}

pub spec fn shared_cost(members: [Member], roll: Roll, charges: [Charge], own: [Link]) -> Int {
  charges.sum(charge => cost_if_shared(charge, members, roll, own))
}

pub spec fn owed_by_users(
  members: [Member],
  roll: Roll,
  charges: [Charge],
  denominator: Int,
  own: [Link],
) -> Int {
  range_list(1, members.size + 1)
    .sum(number => owed_if_reached(number, members, roll, charges, denominator, own))
}

spec fn owed_if_reached(
  number: Int,
  members: [Member],
  roll: Roll,
  charges: [Charge],
  denominator: Int,
  own: [Link],
) -> Int {
  if is_reached(number, members, own) {
    owed_by(number, members, roll.positions, charges, denominator)
  } else {
    0
  }
}

pub proof fn none_pays_more(
  offers: [Link],
  route: Route,
  members: [Member],
  roll: Roll,
  tolls: [Toll],
  denominator: Int,
) {
  spec charges = roll.passed(tolls)

  require roll.lists(members), roll.follows(members, route.stop_at), fit(roll, tolls)
  require stop_of(0, route.stop_at) < 0, is_dear_to_enter(tolls, route.stop_at, offers)
  require are_weighed(charges, roll.weights), divide_by_weight(charges, denominator)

  claim every own: List<Link> {
    if can_be_built(own, offers) {
      owed_by_users(members, roll, charges, denominator, own) <= price_of(own) * denominator
        and shared_cost(members, roll, charges, own) <= price_of(own)
    }
  } by {
    shares_only_entered(route.stop_at, members, roll, tolls, own)
    pays_only_shared(members, roll, charges, denominator, own)
  }
}

proof fn shares_only_entered(
  stop_at: [Int],
  members: [Member],
  roll: Roll,
  tolls: [Toll],
  own: [Link],
) {
  require roll.lists(members),
    roll.follows(members, stop_at),
    fit(roll, tolls),
    stop_of(0, stop_at) < 0
  claim shared_cost(members, roll, roll.passed(tolls), own) <= entered_cost(tolls, stop_at, own)

  passing.all_are_moved(roll, tolls)
  prove every toll in tolls {
    if roll.has_payers(toll) {
      cost_if_shared(roll.moved(toll), members, roll, own) <= cost_if_entered(toll, stop_at, own)
    }
  }
}

proof fn pays_only_shared(
  members: [Member],
  roll: Roll,
  charges: [Charge],
  denominator: Int,
  own: [Link],
) {
  require roll.lists(members),
    are_weighed(charges, roll.weights),
    divide_by_weight(charges, denominator)
  claim owed_by_users(members, roll, charges, denominator, own)
    <= shared_cost(members, roll, charges, own) * denominator

  weights = weights_of_users(members, roll, own)
  users_pay_their_part(members, roll, charges, denominator, own)
  sum_by_number(
    roll.numbers,
    roll.positions,
    number => owed_if_reached(number, members, roll, charges, denominator, own),
  )
  prove roll.numbers.map(
    number => owed_if_reached(number, members, roll, charges, denominator, own)
  )
    == range_list(0, weights.size)
      .map(position => (weights.get(position) else 0) * owed(charges, position, denominator))
}

// Everyone else is given a weight of 0.
spec fn weights_of_users(members: [Member], roll: Roll, own: [Link]) -> [Int] {
  roll.numbers.map(number => if is_reached(number, members, own) {
    numbered(members, number).weight
  } else {
    0
  })
}

proof fn users_pay_their_part(
  members: [Member],
  roll: Roll,
  charges: [Charge],
  denominator: Int,
  own: [Link],
) {
  require roll.lists(members),
    are_weighed(charges, roll.weights),
    divide_by_weight(charges, denominator)
  decreases charges.size

  spec weights = weights_of_users(members, roll, own)
  claim owed_between(charges, weights, 0, weights.size, denominator)
    <= shared_cost(members, roll, charges, own) * denominator

  if charges.last() is some(last) {
    users_pay_their_part(members, roll, charges[..charges.size - 1], denominator, own)
    last_adds_its_parts(charges, weights, 0, weights.size, denominator)
    inside = sum_between(weights, last.start, last.end)
    prove every position, weight in weights { 0 <= weight <= roll.weights[position] }
    prove 0 <= inside <= last.weight
    prove is_shared(last, members, roll, own) or inside == 0
    prove part_of(last, denominator) * inside
      <= cost_if_shared(last, members, roll, own) * denominator
  }
}

// What the members whom these links reach pay together.
pub spec fn paid_by_users(by_number: [Int], members: [Member], own: [Link]) -> Int {
  range_list(1, members.size + 1).sum(number => paid_if_reached(number, by_number, members, own))
}

spec fn paid_if_reached(number: Int, by_number: [Int], members: [Member], own: [Link]) -> Int {
  if is_reached(number, members, own) { by_number.get(number) else 0 } else { 0 }
}

// In whole units too, a subgroup pays at most the charges that it shares, since the other groups
// cover their own.
pub proof fn others_cover_the_rest(members: [Member], ledger: Ledger, by_number: [Int]) {
  spec roll = ledger.roll
  spec charges = ledger.charges

  require roll.lists(members), ledger.are_rounded(by_number), ledger.cover_own_costs(by_number)
  require by_number[0] == 0, by_number.sum() == ledger.cost()

  claim every own: List<Link> {
    paid_by_users(by_number, members, own) <= shared_cost(members, roll, charges, own)
  } by {
    amounts = ledger.by_position(by_number)
    is_same_by_number(roll.numbers, roll.positions, amounts, by_number)
    others = roll.numbers.map(
      number => (by_number.get(number) else 0) - paid_if_reached(number, by_number, members, own)
    )
    prove every group in charges {
      if not is_shared(group, members, roll, own) { surplus(group, charges, others) >= 0 }
    } by {
      prove every position in group.start..group.end { others[position] == amounts[position] }
    }

    nesting.chosen_are_covered(
      charges,
      others,
      group => not is_shared(group, members, roll, own),
      0,
      others.size,
    )
    prove cost_of(charges) - shared_cost(members, roll, charges, own) <= others.sum()
    sum_by_number(
      roll.numbers,
      roll.positions,
      number => paid_if_reached(number, by_number, members, own),
    )
  }
}
