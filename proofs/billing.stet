// Why the bills pay for each link exactly, and name only links that their members use.
import ../bills { bill_of, names_used_links, starts_with_fewest, toward }
import ../charges { Charge, are_of_stops, are_widening, charged_for, divide_evenly, is_payer, owed }
import ../network { Link, is_downstream, source, without_link }
import ../route { Route, Stop, far_end, position_of }
import ./joining
import ./subgroups { is_plan }
import ./total { members, shares_add_up }

// `links` are those that the route took.
pub spec fn is_taken(given: [Link], route: Route, links: [Link]) -> Bool {
  route.follows(given)
    and links.size == route.stops.size
    and every index, stop in route.stops { links[index] == given[stop.link] }
}

// Every payer of a charge but the first is fed by another of its payers.
pub spec fn are_branches(charges: [Charge], stops: [Stop]) -> Bool {
  every charge in charges { is_branch(charge, stops) }
}

pub spec fn is_branch(charge: Charge, stops: [Stop]) -> Bool {
  charge.end <= stops.size
    and every inside in charge.start + 1..charge.end { stops[inside].feeder >= charge.start }
}

pub proof fn groups_are_branches(offers: [Link], route: Route, prices: [Int], charges: [Charge]) {
  require is_plan(offers, route, prices, charges)
  claim are_branches(charges, route.stops)
}

pub proof fn links_differ(given: [Link], route: Route, links: [Link]) {
  require is_taken(given, route, links)
  claim every index, link in links { far_end(link, route.positions) == index }
}

pub proof fn all_are_paid_for(
  given: [Link],
  route: Route,
  links: [Link],
  charges: [Charge],
  denominator: Int,
) {
  require is_taken(given, route, links), divide_evenly(charges, denominator)
  require every charge in charges { charge.end <= links.size }
  claim every index, link in links {
    members(route.stops).sum(
      member => toward(
        bill_of(charges, links, position_of(member, route.positions)),
        link,
        denominator,
      )
    ) == charged_for(charges, index) * denominator
  } by {
    own = charges.filter(charge => charge.start == index)
    links_differ(given, route, links)
    prove every member in members(route.stops) {
      toward(bill_of(charges, links, position_of(member, route.positions)), link, denominator)
        == owed(own, position_of(member, route.positions), denominator)
    } by {
      toward_is_owed(links, charges, index, position_of(member, route.positions), denominator)
    }

    shares_add_up(route.stops, route.positions, own, denominator)
  }
}

proof fn toward_is_owed(
  links: [Link],
  charges: [Charge],
  index: Int,
  position: Int,
  denominator: Int,
) {
  require 0 <= index < links.size, links.all_distinct(link => link), are_of_stops(charges)
  require every charge in charges { charge.end <= links.size }
  decreases charges.size
  claim toward(bill_of(charges, links, position), links[index], denominator)
    == owed(charges.filter(charge => charge.start == index), position, denominator)

  if charges.size > 0 {
    toward_is_owed(links, charges[..charges.size - 1], index, position, denominator)
  }
}

pub proof fn all_are_used(given: [Link], route: Route, links: [Link], charges: [Charge]) {
  require is_taken(given, route, links), are_branches(charges, route.stops)
  claim every member in 1..=links.size {
    names_used_links(bill_of(charges, links, position_of(member, route.positions)), links, member)
  } by {
    prove every charge in charges {
      if is_payer(charge, position_of(member, route.positions)) {
        is_downstream(member, links[charge.start], links)
      }
    } by {
      payer_is_downstream(given, route, links, charge, member)
    }
  }
}

// No link but a stop's own leads out of all that the stop feeds.
pub proof fn payer_is_downstream(
  given: [Link],
  route: Route,
  links: [Link],
  charge: Charge,
  member: Int,
) {
  require is_taken(given, route, links), is_branch(charge, route.stops)
  require is_payer(charge, position_of(member, route.positions))
  claim is_downstream(member, links[charge.start], links)

  stops = route.stops
  positions = route.positions
  feeds_its_payers(stops, charge, position_of(member, positions))

  // Any other link has both of its ends below that stop, or neither.
  prove every index, link in links {
    index == charge.start
      or feeds(stops, charge.start, position_of(link.a, positions))
        == feeds(stops, charge.start, position_of(link.b, positions))
  }

  joining.not_across(
    without_link(links, links[charge.start]),
    place => feeds(stops, charge.start, position_of(place, positions)),
    member,
    source,
  )
}

// The way back to the source from `position` passes the stop `first`.
spec fn feeds(stops: [Stop], first: Int, position: Int) -> Bool {
  decreases max(position + 1, 0)

  stop = stops.get(position) else return false
  position == first or (stop.feeder < position and feeds(stops, first, stop.feeder))
}

proof fn feeds_its_payers(stops: [Stop], charge: Charge, position: Int) {
  require is_branch(charge, stops), is_payer(charge, position)
  require every index, stop in stops { stop.feeder < index }
  decreases position
  claim feeds(stops, charge.start, position)

  if position > charge.start { feeds_its_payers(stops, charge, stops[position].feeder) }
}

pub proof fn all_are_in_order(charges: [Charge], links: [Link], positions: [Int]) {
  require are_widening(charges)
  claim every member in 1..=links.size {
    starts_with_fewest(bill_of(charges, links, position_of(member, positions)))
  }
}
