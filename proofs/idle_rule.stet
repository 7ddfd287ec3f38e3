// Why a link of an existing tree is idle just if nobody lives downstream of it. It serves only
// `split_weighted_tree`.
import ../bills { is_in_use, link_of }
import ../charges { Charge }
import ../households { Member }
import ../network { Link, price_of }
import ../roll { Roll }
import ../route { Route, Stop }
import ../tree { are_downstream, has_charge, uncharged }
import ./billing { is_taken, links_differ }
import ./spanning { same_links_reordered }
import ./tree_rule { all_are_shared, is_lived_in_tree }

pub proof fn used_are_in_use(
  given: [Link],
  route: Route,
  outward: [Link],
  by_stop: [Charge],
  members: [Member],
  roll: Roll,
  used: [Link],
) {
  require is_lived_in_tree(given, route, outward, by_stop, members, roll)
  require used == roll.passed(by_stop).reversed().map(charge => link_of(charge, outward))

  spec in_use = given.filter(link => is_in_use(link, given, members))
  claim is_permutation(used, in_use) and price_of(used) == price_of(in_use)

  all_are_shared(given, route, outward, by_stop, members, roll)
  passed_are_chosen(roll, by_stop, outward, link => is_in_use(link, given, members))
  prove by_stop.reversed().map(charge => link_of(charge, outward)) == outward
  links_differ(given, route, outward)
  same_links_reordered(given, outward)
}

proof fn passed_are_chosen(
  roll: Roll,
  by_stop: [Charge],
  outward: [Link],
  is_chosen: fn(Link) -> Bool,
) {
  require every charge in by_stop {
    roll.has_payers(charge) == is_chosen(link_of(charge, outward))
  }

  decreases by_stop.size
  claim roll.passed(by_stop).reversed().map(charge => link_of(charge, outward))
    == by_stop.reversed().map(charge => link_of(charge, outward)).filter(is_chosen)

  if by_stop.last() is some(last) {
    before = by_stop[..by_stop.size - 1]
    passed_are_chosen(roll, before, outward, is_chosen)
    prove by_stop.reversed() == [last] + before.reversed()
    if roll.has_payers(last) {
      prove roll.passed(by_stop) == roll.passed(before) + [roll.moved(last)]
      prove roll.passed(by_stop).reversed() == [roll.moved(last)] + roll.passed(before).reversed()
    }
  }
}

pub proof fn rest_are_idle(
  given: [Link],
  route: Route,
  outward: [Link],
  by_stop: [Charge],
  members: [Member],
  roll: Roll,
) {
  require is_lived_in_tree(given, route, outward, by_stop, members, roll)
  require every index in 0..given.size {
    any stop in route.stops { stop.link == index }
  }

  spec passed = roll.passed(by_stop)
  claim uncharged(given, route.stops, passed)
    == given.filter(link => not is_in_use(link, given, members))

  all_are_shared(given, route, outward, by_stop, members, roll)

  prove every position, stop in route.stops {
    has_charge(stop.link, route.stops, passed) == is_in_use(given[stop.link], given, members)
  } by {
    charge = by_stop[outward.size - 1 - position]
    prove if roll.has_payers(charge) { passed.has(roll.moved(charge)) }
  }

  uncharged_are_chosen(given, route.stops, passed, link => not is_in_use(link, given, members))
}

proof fn uncharged_are_chosen(
  links: [Link],
  stops: [Stop],
  charges: [Charge],
  is_chosen: fn(Link) -> Bool,
) {
  require every index, link in links { has_charge(index, stops, charges) != is_chosen(link) }
  decreases links.size
  claim uncharged(links, stops, charges) == links.filter(is_chosen)

  if links.size > 0 {
    uncharged_are_chosen(links[..links.size - 1], stops, charges, is_chosen)
  }
}

// In a tree, the links in use are those whose charges aren't dropped.
pub proof fn used_have_payers(
  given: [Link],
  route: Route,
  outward: [Link],
  roll: Roll,
  by_stop: [Charge],
  used: [Link],
) {
  require is_taken(given, route, outward), are_downstream(by_stop, outward, route.positions)
  require used == roll.passed(by_stop).reversed().map(charge => link_of(charge, outward))
  claim every charge in by_stop { used.has(outward[charge.start]) == roll.has_payers(charge) } by {
    links_differ(given, route, outward)
    prove every link in used {
      any other in by_stop { roll.has_payers(other) and outward[other.start] == link }
    }

    prove if roll.has_payers(charge) { roll.passed(by_stop).has(roll.moved(charge)) }
  }
}
