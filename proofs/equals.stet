// Why members in identical positions pay the same.
//
// Each pays alone up to the price of its cheapest link, which is the same for both. After that it's
// in a group with a neighbor, to whom the other has as cheap a link, so the other is there too.
import ../charges { Charge, is_payer, owed, paid }
import ../groups { first_join, paid_alone }
import ../network { Link, are_alike, is_matched, joins }
import ../route { Route, far_end, near_end, position_of }
import ./subgroups { is_plan, leaving_is_dear, outlasts }

pub proof fn all_pay_alike(
  offers: [Link],
  route: Route,
  prices: [Int],
  charges: [Charge],
  denominator: Int,
) {
  require is_plan(offers, route, prices, charges)
  claim every one in 1..=route.stops.size {
    every other in 1..=route.stops.size {
      if are_alike(offers, one, other) {
        owed(charges, position_of(one, route.positions), denominator)
          == owed(charges, position_of(other, route.positions), denominator)
      }
    }
  } by {
    pay_alike(offers, route, prices, charges, denominator, one, other)
  }
}

proof fn pay_alike(
  offers: [Link],
  route: Route,
  prices: [Int],
  charges: [Charge],
  denominator: Int,
  one: Int,
  other: Int,
) {
  require is_plan(offers, route, prices, charges), are_alike(offers, one, other)
  require 1 <= one <= route.stops.size, 1 <= other <= route.stops.size
  claim owed(charges, position_of(one, route.positions), denominator)
    == owed(charges, position_of(other, route.positions), denominator)

  joins_as_early(offers, route, prices, charges, one, other)
  joins_as_early(offers, route, prices, charges, other, one)
  prove every charge in charges {
    paid_with_others(charge, route.positions[one], denominator)
      == paid_with_others(charge, route.positions[other], denominator)
  } by {
    shares_groups(offers, route, prices, charges, charge, one, other)
    shares_groups(offers, route, prices, charges, charge, other, one)
  }

  alone_and_with_others(charges, route.positions[one], denominator)
  alone_and_with_others(charges, route.positions[other], denominator)
}

spec fn paid_with_others(charge: Charge, position: Int, denominator: Int) -> Int {
  if charge.end > charge.start + 1 { paid(charge, position, denominator) } else { 0 }
}

proof fn alone_and_with_others(charges: [Charge], position: Int, denominator: Int) {
  decreases charges.size
  claim owed(charges, position, denominator)
    == paid_alone(charges, position) * denominator
      + charges.sum(charge => paid_with_others(charge, position, denominator))

  if charges.size > 0 {
    alone_and_with_others(charges[..charges.size - 1], position, denominator)
  }
}

proof fn joins_as_early(
  offers: [Link],
  route: Route,
  prices: [Int],
  charges: [Charge],
  member: Int,
  rival: Int,
) {
  require is_plan(offers, route, prices, charges), is_matched(offers, member, rival)
  require 1 <= member <= route.stops.size, 1 <= rival <= route.stops.size
  claim first_join(prices, route.positions[rival]) <= first_join(prices, route.positions[member])

  stop = route.positions[member]
  next = if stop + 1 < prices.size and prices[stop + 1] < prices[stop] { stop + 1 } else { stop }
  cheapest = offers[route.stops[next].link]

  // The member first joins somebody by a link of its own, which the rival can match.
  prove cheapest.price == first_join(prices, stop)
    and (cheapest.a == member or cheapest.b == member)
}

proof fn shares_groups(
  offers: [Link],
  route: Route,
  prices: [Int],
  charges: [Charge],
  charge: Charge,
  member: Int,
  rival: Int,
) {
  require is_plan(offers, route, prices, charges),
    charges.has(charge),
    is_matched(offers, member, rival)
  require 1 <= member <= route.stops.size, 1 <= rival <= route.stops.size
  claim if charge.end > charge.start + 1 and is_payer(charge, route.positions[member]) {
    is_payer(charge, route.positions[rival])
  }

  if charge.end > charge.start + 1 and is_payer(charge, route.positions[member]) {
    // This link joins the member to a neighbor in the group.
    inner = offers[route.stops[max(route.positions[member], charge.start + 1)].link]
    leaving_is_dear(offers, route, prices, charges, inner)

    // The rival has as cheap a link to that neighbor, and no such link leaves the group.
    prove every reply in offers { outlasts(reply, route.positions, charges) } by {
      leaving_is_dear(offers, route, prices, charges, reply)
    }
  }
}
