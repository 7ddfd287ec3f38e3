// Why a link of an existing tree is shared by just the members who live downstream of it, and is
// idle if none does. downstream.stet shows which places those are.
import ../bills {
  is_in_use, is_shared_downstream, is_weighted_tree_bill, link_of, weighted_bill_of,
  weighted_line_of,
}
import ../charges { Charge, is_payer }
import ../households { Member, are_good }
import ../network { Link, is_downstream, price_of, source, without_link }
import ../roll { Roll }
import ../route { Route, Stop, position_of }
import ../tree { has_charge, uncharged }
import ./billing { links_differ }
import ./downstream { is_tree, payers_are_users }
import ./joining
import ./passing { lines_at }

pub spec fn is_lived_in_tree(
  given: [Link],
  route: Route,
  outward: [Link],
  by_stop: [Charge],
  members: [Member],
  roll: Roll,
) -> Bool {
  is_tree(given, route, outward, by_stop)
    and given.size == outward.size
    and (every link in given { outward.has(link) })
    and are_good(outward.size, members)
    and roll.lists(members)
    and roll.follows(members, route.positions)
}

proof fn payers_are_downstream(
  given: [Link],
  route: Route,
  outward: [Link],
  by_stop: [Charge],
  charge: Charge,
) {
  require is_tree(given, route, outward, by_stop), by_stop.has(charge)
  require every link in given { outward.has(link) }

  spec link = outward[charge.start]
  claim every place in 0..=outward.size {
    is_downstream(place, link, given) == is_payer(charge, position_of(place, route.positions))
  } by {
    payers_are_users(given, route, outward, by_stop, charge)
    joining.to_itself(without_link(given, link), source)
    joining.by_more_links(without_link(given, link), without_link(outward, link), place, source)
    joining.by_more_links(without_link(outward, link), without_link(given, link), place, source)
  }
}

proof fn all_are_shared(
  given: [Link],
  route: Route,
  outward: [Link],
  by_stop: [Charge],
  members: [Member],
  roll: Roll,
) {
  require is_lived_in_tree(given, route, outward, by_stop, members, roll)
  claim every charge in by_stop {
    roll.has_payers(charge) == is_in_use(outward[charge.start], given, members)
      and if roll.has_payers(charge) {
        is_shared_downstream(weighted_line_of(roll.moved(charge), outward), given, members)
      }
  } by {
    payers_are_downstream(given, route, outward, by_stop, charge)
    link = outward[charge.start]
    passing.counts_payers(
      roll,
      members,
      route.positions,
      charge,
      place => is_downstream(place, link, given),
    )
  }
}

pub proof fn all_pay_for_their_way(
  given: [Link],
  route: Route,
  outward: [Link],
  by_stop: [Charge],
  members: [Member],
  roll: Roll,
) {
  require is_lived_in_tree(given, route, outward, by_stop, members, roll)
  claim every index, member in members {
    is_weighted_tree_bill(
      weighted_bill_of(roll.passed(by_stop), outward, position_of(index + 1, roll.positions)),
      given,
      members,
      member.place,
    )
  } by {
    home = position_of(member.place, route.positions)
    bill = lines_at(home, by_stop, outward, roll)
    passing.keeps_bill(roll, members, route.positions, by_stop, index + 1)
    prove weighted_bill_of(roll.passed(by_stop), outward, position_of(index + 1, roll.positions))
      == bill
    pays_for_its_way(given, route, outward, by_stop, members, roll, member)
  }
}

proof fn pays_for_its_way(
  given: [Link],
  route: Route,
  outward: [Link],
  by_stop: [Charge],
  members: [Member],
  roll: Roll,
  member: Member,
) {
  require is_lived_in_tree(given, route, outward, by_stop, members, roll), members.has(member)

  spec home = position_of(member.place, route.positions)
  spec bill = lines_at(home, by_stop, outward, roll)
  claim is_weighted_tree_bill(bill, given, members, member.place)

  prove every stop, link in outward {
    bill.count(line => line.link == link) == Int(is_downstream(member.place, link, given))
  } by {
    links_differ(given, route, outward)
    payers_are_downstream(given, route, outward, by_stop, by_stop[outward.size - 1 - stop])
    is_named_once(home, by_stop, outward, roll, stop)
  }

  all_are_shared(given, route, outward, by_stop, members, roll)
  prove every charge in by_stop {
    if is_payer(charge, home) {
      roll.has_payers(charge) and given.has(link_of(roll.moved(charge), outward))
    }
  }
}

proof fn is_named_once(home: Int, by_stop: [Charge], outward: [Link], roll: Roll, stop: Int) {
  require 0 <= stop < outward.size, outward.all_distinct(link => link)
  require every index, charge in by_stop { charge.stop == outward.size - 1 - index }
  decreases by_stop.size
  claim lines_at(home, by_stop, outward, roll).count(line => line.link == outward[stop])
    == Int(by_stop.get(outward.size - 1 - stop) is some(charge) and is_payer(charge, home))

  if by_stop.size > 0 {
    is_named_once(home, by_stop[..by_stop.size - 1], outward, roll, stop)
  }
}

pub proof fn used_are_in_use(
  given: [Link],
  route: Route,
  outward: [Link],
  by_stop: [Charge],
  members: [Member],
  roll: Roll,
  used: [Link],
) {
  require is_lived_in_tree(given, route, outward, by_stop, members, roll)
  require used == roll.passed(by_stop).reversed().map(charge => link_of(charge, outward))

  spec in_use = given.filter(link => is_in_use(link, given, members))
  claim is_permutation(used, in_use) and price_of(used) == price_of(in_use)

  all_are_shared(given, route, outward, by_stop, members, roll)
  passed_are_chosen(roll, by_stop, outward, link => is_in_use(link, given, members))
  prove by_stop.reversed().map(charge => link_of(charge, outward)) == outward
  links_differ(given, route, outward)
  same_links_reordered(given, outward)
}

proof fn passed_are_chosen(
  roll: Roll,
  by_stop: [Charge],
  outward: [Link],
  is_chosen: fn(Link) -> Bool,
) {
  require every charge in by_stop {
    roll.has_payers(charge) == is_chosen(link_of(charge, outward))
  }

  decreases by_stop.size
  claim roll.passed(by_stop).reversed().map(charge => link_of(charge, outward))
    == by_stop.reversed().map(charge => link_of(charge, outward)).filter(is_chosen)

  if by_stop.last() is some(last) {
    before = by_stop[..by_stop.size - 1]
    passed_are_chosen(roll, before, outward, is_chosen)
    prove by_stop.reversed() == [last] + before.reversed()
    if roll.has_payers(last) {
      prove roll.passed(by_stop) == roll.passed(before) + [roll.moved(last)]
      prove roll.passed(by_stop).reversed() == [roll.moved(last)] + roll.passed(before).reversed()
    }
  }
}

proof fn same_links_reordered(given: [Link], own: [Link]) {
  require own.size == given.size,
    own.all_distinct(link => link),
    every link in own { given.has(link) }
  decreases own.size
  claim is_permutation(own, given)

  if own.last() is some(last) and given.find(last) is some(at) {
    same_links_reordered(given.without(at), own[..own.size - 1])
  }
}

pub proof fn rest_are_idle(
  given: [Link],
  route: Route,
  outward: [Link],
  by_stop: [Charge],
  members: [Member],
  roll: Roll,
) {
  require is_lived_in_tree(given, route, outward, by_stop, members, roll)
  require every index in 0..given.size {
    any stop in route.stops { stop.link == index }
  }

  spec passed = roll.passed(by_stop)
  claim uncharged(given, route.stops, passed)
    == given.filter(link => not is_in_use(link, given, members))

  all_are_shared(given, route, outward, by_stop, members, roll)

  prove every position, stop in route.stops {
    has_charge(stop.link, route.stops, passed) == is_in_use(given[stop.link], given, members)
  } by {
    charge = by_stop[outward.size - 1 - position]
    prove if roll.has_payers(charge) { passed.has(roll.moved(charge)) }
  }

  uncharged_are_chosen(given, route.stops, passed, link => not is_in_use(link, given, members))
}

proof fn uncharged_are_chosen(
  links: [Link],
  stops: [Stop],
  charges: [Charge],
  is_chosen: fn(Link) -> Bool,
) {
  require every index, link in links { has_charge(index, stops, charges) != is_chosen(link) }
  decreases links.size
  claim uncharged(links, stops, charges) == links.filter(is_chosen)

  if links.size > 0 {
    uncharged_are_chosen(links[..links.size - 1], stops, charges, is_chosen)
  }
}
