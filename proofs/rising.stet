// Why the charges along a cheapest-first route are those of the spec's rising price.
//
// At any price that a charge is for, its payers are joined by their own stops' links, and no offer
// that cheap leaves them, so they're a whole group. And a member who isn't charged at some price
// has a link that's no dearer, to a place that isn't charged either, and so on back to the source.
import ../charges { Charge, divide_by_weight, divide_evenly, is_payer, owed, paid }
import ../groups { are_stacked, is_charged }
import ../network { Link, are_joined, source }
import ../route { Route, position_of }
import ../rule { all_prices, divides, is_share, part, payer_count, up_to }
import ./joining
import ./subgroups { is_plan, leaving_is_dear, outlasts }
import ./total { count_of_run }

pub proof fn all_follow_rule(
  offers: [Link],
  route: Route,
  prices: [Int],
  charges: [Charge],
  denominator: Int,
) {
  require is_plan(offers, route, prices, charges), divide_evenly(charges, denominator)
  claim every member in 1..=route.stops.size {
    is_share(
      route.stops.size,
      offers,
      member,
      owed(charges, position_of(member, route.positions), denominator),
      denominator,
    )
  } by {
    follows_rule(offers, route, prices, charges, denominator, member)
  }
}

pub spec fn pays_at(charge: Charge, position: Int, price: Int) -> Bool {
  is_payer(charge, position) and charge.from <= price < charge.to
}

spec fn paid_at(charge: Charge, position: Int, price: Int, denominator: Int) -> Int {
  if pays_at(charge, position, price) { part(charge.weight, denominator) } else { 0 }
}

proof fn follows_rule(
  offers: [Link],
  route: Route,
  prices: [Int],
  charges: [Charge],
  denominator: Int,
  member: Int,
) {
  require is_plan(offers, route, prices, charges), divide_evenly(charges, denominator)
  require 1 <= member <= route.stops.size

  spec position = position_of(member, route.positions)
  claim is_share(
    route.stops.size,
    offers,
    member,
    owed(charges, position, denominator),
    denominator,
  )

  count = route.stops.size
  prove every price in all_prices() {
    is_weight_at(payer_count(count, offers, member, price), charges, position, price)
  } by {
    groups_are_charged(offers, route, prices, charges, member, price)
  }

  sums_by_price(charges, position, denominator, price => payer_count(count, offers, member, price))
}

// It's the weight of the position's charge for this price, or 0 if there's none.
pub spec fn is_weight_at(weight: Int, charges: [Charge], position: Int, price: Int) -> Bool {
  (every charge in charges {
    if pays_at(charge, position, price) { weight == charge.weight }
  }) and (weight == 0 or any charge in charges { pays_at(charge, position, price) })
}

// Sums what a member pays by price, and not by charge.
pub proof fn sums_by_price(
  charges: [Charge],
  position: Int,
  denominator: Int,
  weight_at: fn(Int) -> Int,
) {
  require are_stacked(charges), divide_by_weight(charges, denominator)
  require every price in all_prices() { is_weight_at(weight_at(price), charges, position, price) }
  claim every price in all_prices() { divides(weight_at(price), denominator) }
  claim owed(charges, position, denominator)
    == all_prices().sum(price => part(weight_at(price), denominator))

  prove every price in all_prices() {
    part(weight_at(price), denominator)
      == charges.sum(charge => paid_at(charge, position, price, denominator))
  } by {
    // A member's charges are for different rises, so at most one term of the sum isn't 0.
    pays_once(charges, position, price, denominator)
  }

  prove every charge in charges {
    paid(charge, position, denominator)
      == all_prices().sum(price => paid_at(charge, position, price, denominator))
  } by {
    adds_up_by_price(charge, position, denominator, Int.max_value())
  }

  sum_by_rows_or_columns(
    all_prices(),
    charges,
    (price, charge) => paid_at(charge, position, price, denominator),
    price => part(weight_at(price), denominator),
    charge => paid(charge, position, denominator),
  )
}

proof fn pays_once(charges: [Charge], position: Int, price: Int, denominator: Int) {
  require are_stacked(charges)
  decreases charges.size

  spec sum = charges.sum(charge => paid_at(charge, position, price, denominator))
  claim every charge in charges {
    if pays_at(charge, position, price) { sum == part(charge.weight, denominator) }
  }

  claim sum == 0 or any charge in charges { pays_at(charge, position, price) }

  if charges.size > 0 {
    pays_once(charges[..charges.size - 1], position, price, denominator)
  }
}

proof fn adds_up_by_price(charge: Charge, position: Int, denominator: Int, top: Int) {
  require top >= 0
  decreases top
  claim range_list(0, top).sum(price => paid_at(charge, position, price, denominator))
    == if is_payer(charge, position) {
      max(min(top, charge.to) - charge.from, 0) * part(charge.weight, denominator)
    } else {
      0
    }

  if top > 0 { adds_up_by_price(charge, position, denominator, top - 1) }
}

pub proof fn groups_are_charged(
  offers: [Link],
  route: Route,
  prices: [Int],
  charges: [Charge],
  member: Int,
  price: Int,
) {
  require is_plan(offers, route, prices, charges), 1 <= member <= route.stops.size, price >= 0

  spec position = position_of(member, route.positions)
  spec count = payer_count(route.stops.size, offers, member, price)
  claim every charge in charges {
    if pays_at(charge, position, price) { count == charge.end - charge.start }
  } by {
    is_whole_group(offers, route, prices, charges, charge, member, price)
  }

  claim if every charge in charges { not pays_at(charge, position, price) } { count == 0 } by {
    uncharged_is_connected(offers, route, prices, charges, position, price)
  }
}

pub proof fn is_whole_group(
  offers: [Link],
  route: Route,
  prices: [Int],
  charges: [Charge],
  charge: Charge,
  member: Int,
  price: Int,
) {
  require is_plan(offers, route, prices, charges), charges.has(charge)
  require 1 <= member <= route.stops.size,
    pays_at(charge, position_of(member, route.positions), price)
  claim payer_count(route.stops.size, offers, member, price) == charge.end - charge.start
  claim every other in 0..=route.stops.size {
    are_joined(up_to(offers, price), member, other)
      == is_payer(charge, position_of(other, route.positions))
  }

  built = up_to(offers, price)
  positions = route.positions
  prove every link in built { link.price <= price and outlasts(link, positions, charges) } by {
    leaving_is_dear(offers, route, prices, charges, link)
  }

  prove every other in 0..=route.stops.size {
    are_joined(built, member, other) == is_payer(charge, position_of(other, positions))
  } by {
    joining.not_across(
      built,
      place => is_payer(charge, position_of(place, positions)),
      member,
      other,
    )
    if is_payer(charge, position_of(other, positions)) {
      first = route.stops[charge.start].place
      joins_first_payer(offers, route, prices, charges, charge, positions[member], price)
      joins_first_payer(offers, route, prices, charges, charge, positions[other], price)
      joining.both_ways(built, first, other)
      joining.through(built, member, first, other)
    }
  }

  count_of_run(route.stops, positions, charge)
}

proof fn joins_first_payer(
  offers: [Link],
  route: Route,
  prices: [Int],
  charges: [Charge],
  charge: Charge,
  position: Int,
  price: Int,
) {
  require is_plan(offers, route, prices, charges),
    charges.has(charge),
    pays_at(charge, position, price)
  decreases position

  spec first = route.stops[charge.start].place
  claim are_joined(up_to(offers, price), route.stops[position].place, first)

  joining.to_itself(up_to(offers, price), first)
  if position > charge.start {
    stop = route.stops[position]

    // The stop's link is too cheap to leave the group, so its feeder is a payer too.
    leaving_is_dear(offers, route, prices, charges, offers[stop.link])
    joins_first_payer(offers, route, prices, charges, charge, stop.feeder, price)
    joining.from_either_end(up_to(offers, price), offers[stop.link], first)
  }
}

pub proof fn uncharged_is_connected(
  offers: [Link],
  route: Route,
  prices: [Int],
  charges: [Charge],
  position: Int,
  price: Int,
) {
  require is_plan(offers, route, prices, charges), 0 <= position < route.stops.size, price >= 0
  require every charge in charges { not pays_at(charge, position, price) }
  decreases position
  claim are_joined(up_to(offers, price), route.stops[position].place, source)

  stop = route.stops[position]
  prove not is_charged(charges, position, price) and prices[position] <= price

  // Any group that was charged with the feeder in it would have this member in it too.
  leaving_is_dear(offers, route, prices, charges, offers[stop.link])
  if stop.feeder >= 0 {
    uncharged_is_connected(offers, route, prices, charges, stop.feeder, price)
  }

  joining.from_either_end(up_to(offers, price), offers[stop.link], source)
}
