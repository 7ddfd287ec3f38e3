// Why a bill in an existing tree has just the links between its member and the source.
//
// Only a charge's own link leaves its payers. So anyone else's way back to the source stays clear
// of them, and doesn't need that link.
import ../bills { bill_of, is_tree_bill, user_count }
import ../charges { Charge, charged_for, is_payer, owed }
import ../network { Link, are_twin_ends, is_downstream, source, touches, without_link }
import ../route { Route, position_of }
import ../tree { are_downstream }
import ./billing { are_branches, is_taken, links_differ, payer_is_downstream }
import ./joining
import ./total { count_of_run }

pub spec fn is_tree(given: [Link], route: Route, links: [Link], charges: [Charge]) -> Bool {
  is_taken(given, route, links)
    and are_branches(charges, route.stops)
    and are_downstream(charges, links, route.positions)
}

pub proof fn all_pay_for_their_way(given: [Link], route: Route, links: [Link], charges: [Charge]) {
  require is_tree(given, route, links, charges)
  claim every member in 1..=links.size {
    is_tree_bill(bill_of(charges, links, position_of(member, route.positions)), links, member)
  } by {
    position = position_of(member, route.positions)
    prove every charge in charges {
      user_count(links[charge.start], links) == charge.end - charge.start
    } by {
      users_are_counted(given, route, links, charges, charge)
    }

    prove every index, link in links {
      bill_of(charges, links, position).count(line => line.link == link)
        == Int(is_downstream(member, link, links))
    } by {
      links_differ(given, route, links)
      payers_are_users(given, route, links, charges, charges[links.size - 1 - index])
      is_named_once(links, charges, index, position)
    }
  }
}

proof fn is_named_once(links: [Link], charges: [Charge], stop: Int, position: Int) {
  require 0 <= stop < links.size, links.all_distinct(link => link)
  require every index, charge in charges { charge.stop == links.size - 1 - index }
  decreases charges.size
  claim bill_of(charges, links, position).count(line => line.link == links[stop])
    == Int(charges.get(links.size - 1 - stop) is some(charge) and is_payer(charge, position))

  if charges.size > 0 {
    is_named_once(links, charges[..charges.size - 1], stop, position)
  }
}

pub proof fn payers_are_users(
  given: [Link],
  route: Route,
  links: [Link],
  charges: [Charge],
  charge: Charge,
) {
  require is_tree(given, route, links, charges), charges.has(charge)

  spec link = links[charge.start]
  claim every member in 1..=links.size {
    is_downstream(member, link, links) == is_payer(charge, position_of(member, route.positions))
  } by {
    if is_payer(charge, position_of(member, route.positions)) {
      payer_is_downstream(given, route, links, charge, member)
    } else {
      others_do_without(given, route, links, charges, charge, route.positions[member])
    }
  }
}

proof fn users_are_counted(
  given: [Link],
  route: Route,
  links: [Link],
  charges: [Charge],
  charge: Charge,
) {
  require is_tree(given, route, links, charges), charges.has(charge)

  spec link = links[charge.start]
  claim user_count(link, links) == charge.end - charge.start by {
    payers_are_users(given, route, links, charges, charge)
    count_of_run(route.stops, route.positions, charge)
  }
}

proof fn others_do_without(
  given: [Link],
  route: Route,
  links: [Link],
  charges: [Charge],
  charge: Charge,
  position: Int,
) {
  require is_tree(given, route, links, charges), charges.has(charge)
  require 0 <= position < links.size, not is_payer(charge, position)
  decreases position
  claim not is_downstream(route.stops[position].place, links[charge.start], links)

  others = without_link(links, links[charge.start])
  feeder = route.stops[position].feeder
  if feeder >= 0 {
    others_do_without(given, route, links, charges, charge, feeder)
  }

  joining.from_either_end(others, links[position], source)
}

pub proof fn neighbors_pay_alike(
  given: [Link],
  route: Route,
  links: [Link],
  charges: [Charge],
  denominator: Int,
) {
  require is_tree(given, route, links, charges),
    every stop, link in links { charged_for(charges, stop) == link.price }
  claim every one in 1..=links.size {
    every other in 1..=links.size {
      if are_twin_ends(given, one, other) {
        owed(charges, position_of(one, route.positions), denominator)
          == owed(charges, position_of(other, route.positions), denominator)
      }
    }
  } by {
    own = links[route.positions[one]]
    place = own.a + own.b - one
    prove touches(own, one) and touches(links[route.positions[other]], other)
    end_pays_alone(given, route, links, charges, denominator, one, place)
    end_pays_alone(given, route, links, charges, denominator, other, place)
  }
}

// A member who feeds nobody pays what the place before it does, and all of its own link.
proof fn end_pays_alone(
  given: [Link],
  route: Route,
  links: [Link],
  charges: [Charge],
  denominator: Int,
  member: Int,
  place: Int,
) {
  require is_tree(given, route, links, charges), 1 <= member <= links.size
  require every link in links {
    not touches(link, member) or link.a + link.b - member == place
  }

  spec stop = position_of(member, route.positions)
  spec feeder = position_of(place, route.positions)
  claim owed(charges, stop, denominator)
    == owed(charges, feeder, denominator) + charged_for(charges, stop) * denominator

  prove route.stops[stop].feeder == feeder and touches(links[stop], member)
  adds_own_link(charges, stop, feeder, denominator)
}

proof fn adds_own_link(charges: [Charge], stop: Int, feeder: Int, denominator: Int) {
  require feeder < stop,
    every charge in charges {
      if charge.start == stop {
        charge.end == stop + 1 and charge.weight == 1
      } else {
        is_payer(charge, stop) == is_payer(charge, feeder)
      }
    }

  decreases charges.size
  claim owed(charges, stop, denominator)
    == owed(charges, feeder, denominator) + charged_for(charges, stop) * denominator

  if charges.size > 0 {
    adds_own_link(charges[..charges.size - 1], stop, feeder, denominator)
  }
}
