// Why the bills name only links that their members use, and pay for each link exactly. It serves
// all four calls, and `items`.
import ../bills { link_to, names_links_used_at, rate_toward, weighted_bill_of }
import ../charges { Charge, are_weighed, cost_of, divide_by_weight, owed }
import ../households { Member, numbered }
import ../ledger { Ledger }
import ../network { Link, is_downstream, source, without_link }
import ../roll { Roll, position_of }
import ../route { Route, Stop, far_end, stop_of }
import ../tolls { Toll, falls_on, toll_for }
import ./joining
import ./passing
import ./share_totals { all_pay_the_cost }

// `links` are those that the route took.
pub spec fn is_taken(given: [Link], route: Route, links: [Link]) -> Bool {
  route.follows(given)
    and links.size == route.stops.size
    and every index, stop in route.stops { links[index] == given[stop.link] }
}

// Every stop of a toll but the first is fed by another of its stops.
pub spec fn are_branches(tolls: [Toll], stops: [Stop]) -> Bool {
  every toll in tolls { is_branch(toll, stops) }
}

spec fn is_branch(toll: Toll, stops: [Stop]) -> Bool {
  toll.end_stop <= stops.size
    and every inside in toll.stop + 1..toll.end_stop { stops[inside].feeder >= toll.stop }
}

pub proof fn links_differ(given: [Link], route: Route, links: [Link]) {
  require is_taken(given, route, links)
  claim every index, link in links { far_end(link, route.stop_at) == index }
}

pub proof fn all_are_used(
  given: [Link],
  route: Route,
  outward: [Link],
  tolls: [Toll],
  members: [Member],
  roll: Roll,
) {
  require is_taken(given, route, outward), are_branches(tolls, route.stops)
  require roll.lists(members), roll.follows(members, route.stop_at)
  claim every index, member in members {
    bill = weighted_bill_of(roll.passed(tolls), outward, position_of(index + 1, roll.positions))
    names_links_used_at(bill, outward, member.place)
  } by {
    home = stop_of(member.place, route.stop_at)
    passing.keeps_bill(roll, members, route.stop_at, tolls, index + 1)
    prove every toll in tolls {
      if falls_on(toll, home) { is_downstream(member.place, outward[toll.stop], outward) }
    } by {
      branch_is_downstream(given, route, outward, toll, member.place)
    }
  }
}

// No link but a stop's own leads out of all that the stop feeds.
pub proof fn branch_is_downstream(
  given: [Link],
  route: Route,
  links: [Link],
  toll: Toll,
  place: Int,
) {
  require is_taken(given, route, links), is_branch(toll, route.stops)
  require falls_on(toll, stop_of(place, route.stop_at))
  claim is_downstream(place, links[toll.stop], links)

  stops = route.stops
  stop_at = route.stop_at
  feeds_its_branch(stops, toll, stop_of(place, stop_at))

  // Any other link has both of its ends below that stop, or neither.
  prove every index, link in links {
    index == toll.stop
      or feeds(stops, toll.stop, stop_of(link.a, stop_at))
        == feeds(stops, toll.stop, stop_of(link.b, stop_at))
  }

  joining.not_across(
    without_link(links, links[toll.stop]),
    other => feeds(stops, toll.stop, stop_of(other, stop_at)),
    place,
    source,
  )
}

// The way back to the source from `at` passes the stop `first`.
spec fn feeds(stops: [Stop], first: Int, at: Int) -> Bool {
  decreases max(at + 1, 0)

  stop = stops.get(at) else return false
  at == first or (stop.feeder < at and feeds(stops, first, stop.feeder))
}

proof fn feeds_its_branch(stops: [Stop], toll: Toll, at: Int) {
  require is_branch(toll, stops), falls_on(toll, at)
  require every index, stop in stops { stop.feeder < index }
  decreases at
  claim feeds(stops, toll.stop, at)

  if at > toll.stop { feeds_its_branch(stops, toll, stops[at].feeder) }
}

// That was about which links a bill names, and the rest is about what it pays.

pub proof fn lines_add_up(ledger: Ledger, outward: [Link], member: Int) {
  spec bill = ledger.bill(member, outward)

  claim bill.sum(line => line.rate(ledger.denominator())) == ledger.rate(member)
  claim every line in bill {
    line.total_weight > 0 and ledger.denominator() % line.total_weight == 0
  }
}

pub spec fn charged_on(charges: [Charge], outward: [Link], link: Link) -> Int {
  charges.sum(charge => if link_to(charge.stop, outward) == link {
    charge.to - charge.from
  } else {
    0
  })
}

// A link is still charged in full if none of its tolls is dropped.
pub proof fn links_are_charged(
  given: [Link],
  route: Route,
  outward: [Link],
  roll: Roll,
  tolls: [Toll],
  links: [Link],
) {
  require is_taken(given, route, outward)
  require every toll in tolls { toll.end_stop <= outward.size }
  require every stop, link in outward { toll_for(tolls, stop) == link.price }
  require every link in links { outward.has(link) }
  require every toll in tolls {
    if links.has(outward[toll.stop]) { roll.has_payers(toll) }
  }

  claim every link in links { charged_on(roll.passed(tolls), outward, link) == link.price } by {
    if outward.find(link) is some(stop) { keeps_charge(outward, roll, tolls, stop) }
  }
}

proof fn keeps_charge(outward: [Link], roll: Roll, tolls: [Toll], stop: Int) {
  require 0 <= stop < outward.size, outward.all_distinct(link => link)
  require every toll in tolls {
    toll.end_stop <= outward.size and (toll.stop != stop or roll.has_payers(toll))
  }

  decreases tolls.size
  claim charged_on(roll.passed(tolls), outward, outward[stop]) == toll_for(tolls, stop)

  if tolls.size > 0 { keeps_charge(outward, roll, tolls[..tolls.size - 1], stop) }
}

pub proof fn all_are_paid_for(
  members: [Member],
  roll: Roll,
  charges: [Charge],
  outward: [Link],
  links: [Link],
  denominator: Int,
) {
  require roll.lists(members),
    are_weighed(charges, roll.weights),
    divide_by_weight(charges, denominator)
  claim every link in links {
    range_list(1, members.size + 1).sum(
      number => numbered(members, number).weight * rate_toward(
        weighted_bill_of(charges, outward, position_of(number, roll.positions)),
        link,
        denominator,
      )
    ) == charged_on(charges, outward, link) * denominator
  } by {
    own = charges.filter(charge => link_to(charge.stop, outward) == link)
    prove every number in range_list(1, members.size + 1) {
      rate_toward(
        weighted_bill_of(charges, outward, position_of(number, roll.positions)),
        link,
        denominator,
      ) == owed(own, position_of(number, roll.positions), denominator)
    } by {
      toward_is_owed(charges, outward, link, position_of(number, roll.positions), denominator)
    }

    prove cost_of(own) == charged_on(charges, outward, link)
    all_pay_the_cost(members, roll, own, denominator)
  }
}

proof fn toward_is_owed(
  charges: [Charge],
  outward: [Link],
  link: Link,
  position: Int,
  denominator: Int,
) {
  decreases charges.size
  claim rate_toward(weighted_bill_of(charges, outward, position), link, denominator)
    == owed(charges.filter(charge => link_to(charge.stop, outward) == link), position, denominator)

  if charges.size > 0 {
    toward_is_owed(charges[..charges.size - 1], outward, link, position, denominator)
  }
}
