// Why a bill in an existing tree has just the links between its member and the source, each shared
// by just those who live downstream of it. It serves `split_tree` and `split_weighted_tree`.
//
// Only a charge's own link leaves its payers. So anyone else's way back to the source stays clear
// of them, and doesn't need that link.
import ../bills {
  is_in_use, is_shared_downstream, is_weighted_tree_bill, link_of, weighted_bill_of,
  weighted_line_of,
}
import ../charges { Charge, is_payer }
import ../households { Member, are_good }
import ../network { Link, is_downstream, source, without_link }
import ../roll { Roll }
import ../route { Route, position_of }
import ../tree { are_downstream }
import ./billing { are_branches, is_taken, links_differ, payer_is_downstream }
import ./joining
import ./passing { lines_at }

pub spec fn is_tree(given: [Link], route: Route, links: [Link], charges: [Charge]) -> Bool {
  is_taken(given, route, links)
    and are_branches(charges, route.stops)
    and are_downstream(charges, links, route.positions)
}

pub proof fn payers_are_users(
  given: [Link],
  route: Route,
  links: [Link],
  charges: [Charge],
  charge: Charge,
) {
  require is_tree(given, route, links, charges), charges.has(charge)

  spec link = links[charge.start]
  claim every member in 1..=links.size {
    is_downstream(member, link, links) == is_payer(charge, position_of(member, route.positions))
  } by {
    if is_payer(charge, position_of(member, route.positions)) {
      payer_is_downstream(given, route, links, charge, member)
    } else {
      others_do_without(given, route, links, charges, charge, route.positions[member])
    }
  }
}

proof fn others_do_without(
  given: [Link],
  route: Route,
  links: [Link],
  charges: [Charge],
  charge: Charge,
  position: Int,
) {
  require is_tree(given, route, links, charges), charges.has(charge)
  require 0 <= position < links.size, not is_payer(charge, position)
  decreases position
  claim not is_downstream(route.stops[position].place, links[charge.start], links)

  others = without_link(links, links[charge.start])
  feeder = route.stops[position].feeder
  if feeder >= 0 {
    others_do_without(given, route, links, charges, charge, feeder)
  }

  joining.from_either_end(others, links[position], source)
}

pub spec fn is_lived_in_tree(
  given: [Link],
  route: Route,
  outward: [Link],
  by_stop: [Charge],
  members: [Member],
  roll: Roll,
) -> Bool {
  is_tree(given, route, outward, by_stop)
    and given.size == outward.size
    and (every link in given { outward.has(link) })
    and are_good(outward.size, members)
    and roll.lists(members)
    and roll.follows(members, route.positions)
}

proof fn payers_are_downstream(
  given: [Link],
  route: Route,
  outward: [Link],
  by_stop: [Charge],
  charge: Charge,
) {
  require is_tree(given, route, outward, by_stop), by_stop.has(charge)
  require every link in given { outward.has(link) }

  spec link = outward[charge.start]
  claim every place in 0..=outward.size {
    is_downstream(place, link, given) == is_payer(charge, position_of(place, route.positions))
  } by {
    payers_are_users(given, route, outward, by_stop, charge)
    joining.to_itself(without_link(given, link), source)
    joining.in_any_order(given, outward, link, place)
  }
}

pub proof fn all_are_shared(
  given: [Link],
  route: Route,
  outward: [Link],
  by_stop: [Charge],
  members: [Member],
  roll: Roll,
) {
  require is_lived_in_tree(given, route, outward, by_stop, members, roll)
  claim every charge in by_stop {
    roll.has_payers(charge) == is_in_use(outward[charge.start], given, members)
      and if roll.has_payers(charge) {
        is_shared_downstream(weighted_line_of(roll.moved(charge), outward), given, members)
      }
  } by {
    payers_are_downstream(given, route, outward, by_stop, charge)
    link = outward[charge.start]
    passing.counts_payers(
      roll,
      members,
      route.positions,
      charge,
      place => is_downstream(place, link, given),
    )
  }
}

pub proof fn all_pay_for_their_way(
  given: [Link],
  route: Route,
  outward: [Link],
  by_stop: [Charge],
  members: [Member],
  roll: Roll,
) {
  require is_lived_in_tree(given, route, outward, by_stop, members, roll)
  claim every index, member in members {
    is_weighted_tree_bill(
      weighted_bill_of(roll.passed(by_stop), outward, position_of(index + 1, roll.positions)),
      given,
      members,
      member.place,
    )
  } by {
    home = position_of(member.place, route.positions)
    bill = lines_at(home, by_stop, outward, roll)
    passing.keeps_bill(roll, members, route.positions, by_stop, index + 1)
    prove weighted_bill_of(roll.passed(by_stop), outward, position_of(index + 1, roll.positions))
      == bill
    pays_for_its_way(given, route, outward, by_stop, members, roll, member)
  }
}

proof fn pays_for_its_way(
  given: [Link],
  route: Route,
  outward: [Link],
  by_stop: [Charge],
  members: [Member],
  roll: Roll,
  member: Member,
) {
  require is_lived_in_tree(given, route, outward, by_stop, members, roll), members.has(member)

  spec home = position_of(member.place, route.positions)
  spec bill = lines_at(home, by_stop, outward, roll)
  claim is_weighted_tree_bill(bill, given, members, member.place)

  prove every stop, link in outward {
    bill.count(line => line.link == link) == Int(is_downstream(member.place, link, given))
  } by {
    links_differ(given, route, outward)
    payers_are_downstream(given, route, outward, by_stop, by_stop[outward.size - 1 - stop])
    is_named_once(home, by_stop, outward, roll, stop)
  }

  all_are_shared(given, route, outward, by_stop, members, roll)
  prove every charge in by_stop {
    if is_payer(charge, home) {
      roll.has_payers(charge) and given.has(link_of(roll.moved(charge), outward))
    }
  }
}

proof fn is_named_once(home: Int, by_stop: [Charge], outward: [Link], roll: Roll, stop: Int) {
  require 0 <= stop < outward.size, outward.all_distinct(link => link)
  require every index, charge in by_stop { charge.stop == outward.size - 1 - index }
  decreases by_stop.size
  claim lines_at(home, by_stop, outward, roll).count(line => line.link == outward[stop])
    == Int(by_stop.get(outward.size - 1 - stop) is some(charge) and is_payer(charge, home))

  if by_stop.size > 0 {
    is_named_once(home, by_stop[..by_stop.size - 1], outward, roll, stop)
  }
}
