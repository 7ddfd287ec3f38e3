// Why a link of an existing tree is idle just if nobody lives downstream of it. It serves only
// `split_weighted_tree`.
import ../bills { is_in_use, link_to }
import ../charges { Charge }
import ../households { Member }
import ../network { Link, price_of }
import ../roll { Roll }
import ../route { Route, Stop }
import ../tolls { Toll }
import ../tree { are_downstream, has_charge, uncharged }
import ./billing { is_taken, links_differ }
import ./spanning { same_links_reordered }
import ./tree_rule { all_are_shared, is_lived_in_tree }

pub proof fn used_are_in_use(
  given: [Link],
  route: Route,
  outward: [Link],
  tolls: [Toll],
  members: [Member],
  roll: Roll,
  used: [Link],
) {
  require is_lived_in_tree(given, route, outward, tolls, members, roll)
  require used == roll.passed(tolls).reversed().map(charge => link_to(charge.stop, outward))

  spec in_use = given.filter(link => is_in_use(link, given, members))
  claim is_permutation(used, in_use) and price_of(used) == price_of(in_use)

  all_are_shared(given, route, outward, tolls, members, roll)
  passed_are_chosen(roll, tolls, outward, link => is_in_use(link, given, members))
  prove tolls.reversed().map(toll => link_to(toll.stop, outward)) == outward
  links_differ(given, route, outward)
  same_links_reordered(given, outward)
}

proof fn passed_are_chosen(
  roll: Roll,
  tolls: [Toll],
  outward: [Link],
  is_chosen: fn(Link) -> Bool,
) {
  require every toll in tolls {
    roll.has_payers(toll) == is_chosen(link_to(toll.stop, outward))
  }

  decreases tolls.size
  claim roll.passed(tolls).reversed().map(charge => link_to(charge.stop, outward))
    == tolls.reversed().map(toll => link_to(toll.stop, outward)).filter(is_chosen)

  if tolls.last() is some(last) {
    before = tolls[..tolls.size - 1]
    passed_are_chosen(roll, before, outward, is_chosen)
    prove tolls.reversed() == [last] + before.reversed()
    if roll.has_payers(last) {
      prove roll.passed(tolls) == roll.passed(before) + [roll.moved(last)]
      prove roll.passed(tolls).reversed() == [roll.moved(last)] + roll.passed(before).reversed()
    }
  }
}

pub proof fn rest_are_idle(
  given: [Link],
  route: Route,
  outward: [Link],
  tolls: [Toll],
  members: [Member],
  roll: Roll,
) {
  require is_lived_in_tree(given, route, outward, tolls, members, roll)
  require every index in 0..given.size {
    any stop in route.stops { stop.link == index }
  }

  spec passed = roll.passed(tolls)
  claim uncharged(given, route.stops, passed)
    == given.filter(link => not is_in_use(link, given, members))

  all_are_shared(given, route, outward, tolls, members, roll)

  prove every position, stop in route.stops {
    has_charge(stop.link, route.stops, passed) == is_in_use(given[stop.link], given, members)
  } by {
    toll = tolls[outward.size - 1 - position]
    prove if roll.has_payers(toll) { passed.has(roll.moved(toll)) }
  }

  uncharged_are_chosen(given, route.stops, passed, link => not is_in_use(link, given, members))
}

proof fn uncharged_are_chosen(
  links: [Link],
  stops: [Stop],
  charges: [Charge],
  is_chosen: fn(Link) -> Bool,
) {
  require every index, link in links { has_charge(index, stops, charges) != is_chosen(link) }
  decreases links.size
  claim uncharged(links, stops, charges) == links.filter(is_chosen)

  if links.size > 0 {
    uncharged_are_chosen(links[..links.size - 1], stops, charges, is_chosen)
  }
}

// In a tree, the links in use are those whose tolls aren't dropped.
pub proof fn used_have_payers(
  given: [Link],
  route: Route,
  outward: [Link],
  roll: Roll,
  tolls: [Toll],
  used: [Link],
) {
  require is_taken(given, route, outward), are_downstream(tolls, outward, route.stop_at)
  require used == roll.passed(tolls).reversed().map(charge => link_to(charge.stop, outward))
  claim every toll in tolls { used.has(outward[toll.stop]) == roll.has_payers(toll) } by {
    prove every link in used {
      any other in tolls { roll.has_payers(other) and outward[other.stop] == link }
    }

    prove if roll.has_payers(toll) { roll.passed(tolls).has(roll.moved(toll)) }
  }
}
