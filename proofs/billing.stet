// Why the bills name only links that their members use, and pay for each link exactly. It serves
// all four calls, and `items`.
import ../bills { link_of, names_links_used_at, rate_toward, weighted_bill_of }
import ../charges {
  Charge, are_of_stops, are_weighed, charged_for, cost_of, divide_by_weight, is_payer, owed,
}
import ../households { Member, numbered }
import ../ledger { Ledger }
import ../network { Link, is_downstream, source, without_link }
import ../roll { Roll }
import ../route { Route, Stop, far_end, position_of }
import ./joining
import ./passing
import ./weighing { all_pay_the_cost }

// `links` are those that the route took.
pub spec fn is_taken(given: [Link], route: Route, links: [Link]) -> Bool {
  route.follows(given)
    and links.size == route.stops.size
    and every index, stop in route.stops { links[index] == given[stop.link] }
}

// Every payer of a charge but the first is fed by another of its payers.
pub spec fn are_branches(charges: [Charge], stops: [Stop]) -> Bool {
  every charge in charges { is_branch(charge, stops) }
}

pub spec fn is_branch(charge: Charge, stops: [Stop]) -> Bool {
  charge.end <= stops.size
    and every inside in charge.start + 1..charge.end { stops[inside].feeder >= charge.start }
}

pub proof fn links_differ(given: [Link], route: Route, links: [Link]) {
  require is_taken(given, route, links)
  claim every index, link in links { far_end(link, route.positions) == index }
}

pub proof fn all_are_used(
  given: [Link],
  route: Route,
  outward: [Link],
  by_stop: [Charge],
  members: [Member],
  roll: Roll,
) {
  require is_taken(given, route, outward), are_branches(by_stop, route.stops), are_of_stops(by_stop)
  require roll.lists(members), roll.follows(members, route.positions)
  claim every index, member in members {
    bill = weighted_bill_of(roll.passed(by_stop), outward, position_of(index + 1, roll.positions))
    names_links_used_at(bill, outward, member.place)
  } by {
    home = position_of(member.place, route.positions)
    passing.keeps_bill(roll, members, route.positions, by_stop, index + 1)
    prove every charge in by_stop {
      if is_payer(charge, home) { is_downstream(member.place, outward[charge.start], outward) }
    } by {
      payer_is_downstream(given, route, outward, charge, member.place)
    }
  }
}

// No link but a stop's own leads out of all that the stop feeds.
pub proof fn payer_is_downstream(
  given: [Link],
  route: Route,
  links: [Link],
  charge: Charge,
  member: Int,
) {
  require is_taken(given, route, links), is_branch(charge, route.stops)
  require is_payer(charge, position_of(member, route.positions))
  claim is_downstream(member, links[charge.start], links)

  stops = route.stops
  positions = route.positions
  feeds_its_payers(stops, charge, position_of(member, positions))

  // Any other link has both of its ends below that stop, or neither.
  prove every index, link in links {
    index == charge.start
      or feeds(stops, charge.start, position_of(link.a, positions))
        == feeds(stops, charge.start, position_of(link.b, positions))
  }

  joining.not_across(
    without_link(links, links[charge.start]),
    place => feeds(stops, charge.start, position_of(place, positions)),
    member,
    source,
  )
}

// The way back to the source from `position` passes the stop `first`.
spec fn feeds(stops: [Stop], first: Int, position: Int) -> Bool {
  decreases max(position + 1, 0)

  stop = stops.get(position) else return false
  position == first or (stop.feeder < position and feeds(stops, first, stop.feeder))
}

proof fn feeds_its_payers(stops: [Stop], charge: Charge, position: Int) {
  require is_branch(charge, stops), is_payer(charge, position)
  require every index, stop in stops { stop.feeder < index }
  decreases position
  claim feeds(stops, charge.start, position)

  if position > charge.start { feeds_its_payers(stops, charge, stops[position].feeder) }
}

pub proof fn lines_add_up(ledger: Ledger, outward: [Link], member: Int) {
  spec bill = ledger.bill(member, outward)

  claim bill.sum(line => line.rate(ledger.denominator())) == ledger.rate(member)
  claim every line in bill {
    line.total_weight > 0 and ledger.denominator() % line.total_weight == 0
  }
}

pub spec fn charged_on(charges: [Charge], outward: [Link], link: Link) -> Int {
  charges.sum(charge => if link_of(charge, outward) == link { charge.to - charge.from } else { 0 })
}

// A link is still charged in full if none of its charges is dropped.
pub proof fn links_are_charged(
  given: [Link],
  route: Route,
  outward: [Link],
  roll: Roll,
  by_stop: [Charge],
  links: [Link],
) {
  require is_taken(given, route, outward), are_of_stops(by_stop)
  require every charge in by_stop { charge.end <= outward.size }
  require every stop, link in outward { charged_for(by_stop, stop) == link.price }
  require every link in links { outward.has(link) }
  require every charge in by_stop {
    if links.has(outward[charge.start]) { roll.has_payers(charge) }
  }

  claim every link in links {
    charged_on(roll.passed(by_stop), outward, link) == link.price
  } by {
    if outward.find(link) is some(stop) { keeps_charge(outward, roll, by_stop, stop) }
  }
}

proof fn keeps_charge(outward: [Link], roll: Roll, by_stop: [Charge], stop: Int) {
  require 0 <= stop < outward.size, outward.all_distinct(link => link), are_of_stops(by_stop)
  require every charge in by_stop {
    charge.end <= outward.size and (charge.start != stop or roll.has_payers(charge))
  }

  decreases by_stop.size
  claim charged_on(roll.passed(by_stop), outward, outward[stop]) == charged_for(by_stop, stop)

  if by_stop.size > 0 {
    keeps_charge(outward, roll, by_stop[..by_stop.size - 1], stop)
  }
}

pub proof fn all_are_paid_for(
  members: [Member],
  roll: Roll,
  charges: [Charge],
  outward: [Link],
  links: [Link],
  denominator: Int,
) {
  require roll.lists(members),
    are_weighed(charges, roll.weights),
    divide_by_weight(charges, denominator)
  claim every link in links {
    range_list(1, members.size + 1).sum(
      number => numbered(members, number).weight * rate_toward(
        weighted_bill_of(charges, outward, position_of(number, roll.positions)),
        link,
        denominator,
      )
    ) == charged_on(charges, outward, link) * denominator
  } by {
    own = charges.filter(charge => link_of(charge, outward) == link)
    prove every number in range_list(1, members.size + 1) {
      rate_toward(
        weighted_bill_of(charges, outward, position_of(number, roll.positions)),
        link,
        denominator,
      ) == owed(own, position_of(number, roll.positions), denominator)
    } by {
      toward_is_owed(charges, outward, link, position_of(number, roll.positions), denominator)
    }

    prove cost_of(own) == charged_on(charges, outward, link)
    all_pay_the_cost(members, roll, own, denominator)
  }
}

proof fn toward_is_owed(
  charges: [Charge],
  outward: [Link],
  link: Link,
  position: Int,
  denominator: Int,
) {
  decreases charges.size
  claim rate_toward(weighted_bill_of(charges, outward, position), link, denominator)
    == owed(charges.filter(charge => link_of(charge, outward) == link), position, denominator)

  if charges.size > 0 {
    toward_is_owed(charges[..charges.size - 1], outward, link, position, denominator)
  }
}
