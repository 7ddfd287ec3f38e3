// Why a plan's shares and bills are those of the spec's rising price. It serves `plan` and
// `plan_weighted`.
//
// At any price that a toll is for, its stops are joined by their own links, and no offer that cheap
// leaves them, so they're a whole group. And a place that isn't tolled at some price has a link
// that's no dearer, to one that isn't tolled either, and so on back to the source.
import ../bills { WeightedLine, weighted_line_of }
import ../groups { are_stacked, is_group, is_tolled, leave_no_gap }
import ../households { Member, are_good }
import ../ledger { Ledger }
import ../network { Link, are_joined, source }
import ../roll { Roll }
import ../route { Route, stop_of }
import ../rule {
  all_prices, divides, is_rate, is_weighted_bill, is_weighted_line, part, paying_weight, up_to,
}
import ../tolls { Toll, falls_on }
import ./billing { are_branches, is_taken }
import ./joining
import ./passing { is_moved, lines_at }

// The tolls are those of the groups along a cheapest-first route.
pub spec fn is_plan(offers: [Link], route: Route, prices: [Int], tolls: [Toll]) -> Bool {
  route.follows(offers)
    and route.strategy is :cheapest_first
    and prices.size == route.stops.size
    and (every index, stop in route.stops { prices[index] == stop.rank })
    and (every toll in tolls { is_group(toll, prices) })
    and are_stacked(tolls)
    and leave_no_gap(tolls, prices, 0)
}

// The link is too dear to have been built while any group that it leaves was being tolled.
pub spec fn outlasts(link: Link, stop_at: [Int], tolls: [Toll]) -> Bool {
  every toll in tolls {
    if falls_on(toll, stop_of(link.a, stop_at)) != falls_on(toll, stop_of(link.b, stop_at)) {
      toll.to <= link.price
    }
  }
}

proof fn leaving_is_dear(offers: [Link], route: Route, prices: [Int], tolls: [Toll], link: Link) {
  require is_plan(offers, route, prices, tolls), offers.has(link)
  claim outlasts(link, route.stop_at, tolls)
}

pub proof fn groups_are_branches(offers: [Link], route: Route, prices: [Int], tolls: [Toll]) {
  require is_plan(offers, route, prices, tolls)
  claim are_branches(tolls, route.stops)
}

spec fn is_due_at(toll: Toll, at: Int, price: Int) -> Bool {
  falls_on(toll, at) and toll.from <= price < toll.to
}

proof fn is_whole_group(
  offers: [Link],
  route: Route,
  prices: [Int],
  tolls: [Toll],
  toll: Toll,
  place: Int,
  price: Int,
) {
  require is_plan(offers, route, prices, tolls), tolls.has(toll)
  require 1 <= place <= route.stops.size, is_due_at(toll, stop_of(place, route.stop_at), price)
  claim every other in 0..=route.stops.size {
    are_joined(up_to(offers, price), place, other) == falls_on(toll, stop_of(other, route.stop_at))
  }

  built = up_to(offers, price)
  stop_at = route.stop_at
  prove every link in built { link.price <= price and outlasts(link, stop_at, tolls) } by {
    leaving_is_dear(offers, route, prices, tolls, link)
  }

  prove every other in 0..=route.stops.size {
    are_joined(built, place, other) == falls_on(toll, stop_of(other, stop_at))
  } by {
    joining.not_across(built, end => falls_on(toll, stop_of(end, stop_at)), place, other)
    if falls_on(toll, stop_of(other, stop_at)) {
      first = route.stops[toll.stop].place
      joins_first_stop(offers, route, prices, tolls, toll, stop_at[place], price)
      joins_first_stop(offers, route, prices, tolls, toll, stop_at[other], price)
      joining.both_ways(built, first, other)
      joining.through(built, place, first, other)
    }
  }
}

proof fn joins_first_stop(
  offers: [Link],
  route: Route,
  prices: [Int],
  tolls: [Toll],
  toll: Toll,
  at: Int,
  price: Int,
) {
  require is_plan(offers, route, prices, tolls), tolls.has(toll), is_due_at(toll, at, price)
  decreases at

  spec first = route.stops[toll.stop].place
  claim are_joined(up_to(offers, price), route.stops[at].place, first)

  joining.to_itself(up_to(offers, price), first)
  if at > toll.stop {
    stop = route.stops[at]

    // The stop's link is too cheap to leave the group, so the toll falls on its feeder too.
    leaving_is_dear(offers, route, prices, tolls, offers[stop.link])
    joins_first_stop(offers, route, prices, tolls, toll, stop.feeder, price)
    joining.from_either_end(up_to(offers, price), offers[stop.link], first)
  }
}

proof fn untolled_is_connected(
  offers: [Link],
  route: Route,
  prices: [Int],
  tolls: [Toll],
  at: Int,
  price: Int,
) {
  require is_plan(offers, route, prices, tolls), 0 <= at < route.stops.size, price >= 0
  require every toll in tolls { not is_due_at(toll, at, price) }
  decreases at
  claim are_joined(up_to(offers, price), route.stops[at].place, source)

  stop = route.stops[at]
  prove not is_tolled(tolls, at, price) and prices[at] <= price

  // Any group that was tolled with the feeder in it would have this place in it too.
  leaving_is_dear(offers, route, prices, tolls, offers[stop.link])
  if stop.feeder >= 0 {
    untolled_is_connected(offers, route, prices, tolls, stop.feeder, price)
  }

  joining.from_either_end(up_to(offers, price), offers[stop.link], source)
}

// That was about places. Those who share a charge are just the members who live in its group.

pub spec fn is_lived_in_plan(
  offers: [Link],
  route: Route,
  prices: [Int],
  tolls: [Toll],
  members: [Member],
  roll: Roll,
) -> Bool {
  is_plan(offers, route, prices, tolls)
    and are_good(route.stops.size, members)
    and roll.lists(members)
    and roll.follows(members, route.stop_at)
}

// At one price, the member's place is tolled along with its whole group, or has reached the
// source.
proof fn pays_with_group(
  offers: [Link],
  route: Route,
  prices: [Int],
  tolls: [Toll],
  members: [Member],
  roll: Roll,
  member: Member,
  price: Int,
) {
  require is_lived_in_plan(offers, route, prices, tolls, members, roll),
    members.has(member),
    price >= 0

  spec place = member.place
  spec home = stop_of(place, route.stop_at)
  spec built = up_to(offers, price)
  claim every toll in tolls {
    if is_due_at(toll, home, price) {
      moved = roll.moved(toll)
      roll.has_payers(toll)
        and is_moved(moved, toll, roll)
        and not are_joined(built, place, source)
        and moved.end - moved.start == members.count(other => are_joined(built, place, other.place))
        and moved.weight == paying_weight(offers, members, place, price)
    }
  } by {
    is_whole_group(offers, route, prices, tolls, toll, place, price)
    passing.counts_payers(
      roll,
      members,
      route.stop_at,
      toll,
      other => are_joined(built, place, other),
    )
  }

  claim if every toll in tolls { not is_due_at(toll, home, price) } {
    are_joined(built, place, source)
  } by {
    if place != source {
      untolled_is_connected(offers, route, prices, tolls, home, price)
    }
  }
}

pub proof fn all_follow_rule(
  offers: [Link],
  route: Route,
  prices: [Int],
  tolls: [Toll],
  members: [Member],
  ledger: Ledger,
  outward: [Link],
) {
  spec roll = ledger.roll

  require is_lived_in_plan(offers, route, prices, tolls, members, roll)
  require is_taken(offers, route, outward), ledger.charges == roll.passed(tolls)

  claim every index, member in members {
    is_weighted_bill(offers, members, member.place, ledger.bill(index + 1, outward))
      and is_rate(offers, members, member.place, ledger.rate(index + 1), ledger.denominator())
  } by {
    home = stop_of(member.place, route.stop_at)
    bill = ledger.bill(index + 1, outward)
    passing.keeps_bill(roll, members, route.stop_at, tolls, index + 1)
    prove bill == lines_at(home, tolls, outward, roll)
    is_itemized(offers, route, prices, tolls, members, roll, outward, member)
    billing.lines_add_up(ledger, outward, index + 1)
    bill_gives_rate(offers, members, member.place, bill, ledger.denominator())
  }
}

proof fn is_itemized(
  offers: [Link],
  route: Route,
  prices: [Int],
  tolls: [Toll],
  members: [Member],
  roll: Roll,
  links: [Link],
  member: Member,
) {
  require is_lived_in_plan(offers, route, prices, tolls, members, roll),
    is_taken(offers, route, links)
  require members.has(member)

  spec place = member.place
  spec home = stop_of(place, route.stop_at)
  spec bill = lines_at(home, tolls, links, roll)
  claim is_weighted_bill(offers, members, place, bill)

  prove every toll in tolls {
    if falls_on(toll, home) {
      line = weighted_line_of(roll.moved(toll), links)
      is_weighted_line(offers, members, place, line)
    }
  } by {
    charge_is_line(offers, route, prices, tolls, members, roll, links, member, toll)
  }

  own = tolls.filter(toll => falls_on(toll, home))
  prove every index, toll in own { bill[index].from == toll.from and bill[index].to == toll.to }

  prove every index in 1..own.size { own[index - 1].to <= own[index].from }
  prove every price in all_prices() {
    are_joined(up_to(offers, price), place, source)
      or any toll in own { toll.from <= price < toll.to }
  } by {
    pays_with_group(offers, route, prices, tolls, members, roll, member, price)
  }
}

proof fn charge_is_line(
  offers: [Link],
  route: Route,
  prices: [Int],
  tolls: [Toll],
  members: [Member],
  roll: Roll,
  links: [Link],
  member: Member,
  toll: Toll,
) {
  require is_lived_in_plan(offers, route, prices, tolls, members, roll),
    is_taken(offers, route, links)
  require members.has(member), tolls.has(toll), falls_on(toll, stop_of(member.place, route.stop_at))

  spec line = weighted_line_of(roll.moved(toll), links)
  claim is_weighted_line(offers, members, member.place, line)

  prove every price in toll.from..toll.to {
    built = up_to(offers, price)
    not are_joined(built, member.place, source)
      and line.payer_count == members.count(other => are_joined(built, member.place, other.place))
      and line.total_weight == paying_weight(offers, members, member.place, price)
      and are_joined(built, member.place, line.link.a)
        != are_joined(built, member.place, line.link.b)
  } by {
    pays_with_group(offers, route, prices, tolls, members, roll, member, price)
    is_whole_group(offers, route, prices, tolls, toll, member.place, price)
  }
}

// Sums a bill by price, and not by line.
proof fn bill_gives_rate(
  offers: [Link],
  members: [Member],
  place: Int,
  bill: [WeightedLine],
  denominator: Int,
) {
  require is_weighted_bill(offers, members, place, bill), denominator > 0
  require every line in bill { divides(line.total_weight, denominator) }
  claim is_rate(offers, members, place, bill.sum(line => line.rate(denominator)), denominator)

  prove every price in all_prices() {
    weight = paying_weight(offers, members, place, price)
    divides(weight, denominator)
      and part(weight, denominator) == bill.sum(line => paid_at(line, price, denominator))
  } by {
    // A bill's lines are for different rises, so at most one term of the sum isn't 0.
    pays_once(bill, price, denominator)
  }

  prove every line in bill {
    line.rate(denominator) == all_prices().sum(price => paid_at(line, price, denominator))
  } by {
    adds_up_by_price(line, denominator, Int.max_value())
  }

  sum_by_rows_or_columns(
    all_prices(),
    bill,
    (price, line) => paid_at(line, price, denominator),
    price => part(paying_weight(offers, members, place, price), denominator),
    line => line.rate(denominator),
  )
}

spec fn paid_at(line: WeightedLine, price: Int, denominator: Int) -> Int {
  if line.from <= price < line.to { part(line.total_weight, denominator) } else { 0 }
}

spec fn is_rising(bill: [WeightedLine]) -> Bool {
  every index, later in bill {
    every before in 0..index { bill[before].to <= later.from }
  }
}

proof fn pays_once(bill: [WeightedLine], price: Int, denominator: Int) {
  require is_rising(bill)
  decreases bill.size

  spec sum = bill.sum(line => paid_at(line, price, denominator))
  claim every line in bill {
    if line.from <= price < line.to { sum == part(line.total_weight, denominator) }
  }

  claim sum == 0 or any line in bill { line.from <= price < line.to }

  if bill.size > 0 { pays_once(bill[..bill.size - 1], price, denominator) }
}

proof fn adds_up_by_price(line: WeightedLine, denominator: Int, top: Int) {
  require top >= 0, line.from >= 0
  decreases top
  claim range_list(0, top).sum(price => paid_at(line, price, denominator))
    == max(min(top, line.to) - line.from, 0) * part(line.total_weight, denominator)

  if top > 0 { adds_up_by_price(line, denominator, top - 1) }
}
