// Why a bill in an existing tree has just the links between its member and the source, each shared
// by just those who live downstream of it. It serves `split_tree` and `split_weighted_tree`.
//
// Only a toll's own link leaves its stops. So any other place's way back to the source stays clear
// of them, and doesn't need that link.
import ../bills {
  is_in_use, is_shared_downstream, is_weighted_tree_bill, link_to, weighted_bill_of,
  weighted_line_of,
}
import ../households { Member, are_good }
import ../network { Link, is_downstream, source, without_link }
import ../roll { Roll, position_of }
import ../route { Route, stop_of }
import ../tolls { Toll, falls_on }
import ../tree { are_downstream }
import ./billing { are_branches, branch_is_downstream, is_taken, links_differ }
import ./joining
import ./passing { lines_at }

pub spec fn is_tree(given: [Link], route: Route, links: [Link], tolls: [Toll]) -> Bool {
  is_taken(given, route, links)
    and are_branches(tolls, route.stops)
    and are_downstream(tolls, links, route.stop_at)
}

proof fn tolled_are_users(given: [Link], route: Route, links: [Link], tolls: [Toll], toll: Toll) {
  require is_tree(given, route, links, tolls), tolls.has(toll)

  spec link = links[toll.stop]
  claim every place in 1..=links.size {
    is_downstream(place, link, links) == falls_on(toll, stop_of(place, route.stop_at))
  } by {
    if falls_on(toll, stop_of(place, route.stop_at)) {
      branch_is_downstream(given, route, links, toll, place)
    } else {
      others_do_without(given, route, links, tolls, toll, route.stop_at[place])
    }
  }
}

proof fn others_do_without(
  given: [Link],
  route: Route,
  links: [Link],
  tolls: [Toll],
  toll: Toll,
  at: Int,
) {
  require is_tree(given, route, links, tolls), tolls.has(toll)
  require 0 <= at < links.size, not falls_on(toll, at)
  decreases at
  claim not is_downstream(route.stops[at].place, links[toll.stop], links)

  others = without_link(links, links[toll.stop])
  feeder = route.stops[at].feeder
  if feeder >= 0 { others_do_without(given, route, links, tolls, toll, feeder) }

  joining.from_either_end(others, links[at], source)
}

proof fn tolled_are_downstream(
  given: [Link],
  route: Route,
  outward: [Link],
  tolls: [Toll],
  toll: Toll,
) {
  require is_tree(given, route, outward, tolls), tolls.has(toll)
  require every link in given { outward.has(link) }

  spec link = outward[toll.stop]
  claim every place in 0..=outward.size {
    is_downstream(place, link, given) == falls_on(toll, stop_of(place, route.stop_at))
  } by {
    tolled_are_users(given, route, outward, tolls, toll)
    joining.to_itself(without_link(given, link), source)
    joining.in_any_order(given, outward, link, place)
  }
}

// That was about places. Those who share a link are just the members who live at them.

pub spec fn is_lived_in_tree(
  given: [Link],
  route: Route,
  outward: [Link],
  tolls: [Toll],
  members: [Member],
  roll: Roll,
) -> Bool {
  is_tree(given, route, outward, tolls)
    and given.size == outward.size
    and (every link in given { outward.has(link) })
    and are_good(outward.size, members)
    and roll.lists(members)
    and roll.follows(members, route.stop_at)
}

pub proof fn all_are_shared(
  given: [Link],
  route: Route,
  outward: [Link],
  tolls: [Toll],
  members: [Member],
  roll: Roll,
) {
  require is_lived_in_tree(given, route, outward, tolls, members, roll)
  claim every toll in tolls {
    roll.has_payers(toll) == is_in_use(outward[toll.stop], given, members)
      and if roll.has_payers(toll) {
        is_shared_downstream(weighted_line_of(roll.moved(toll), outward), given, members)
      }
  } by {
    tolled_are_downstream(given, route, outward, tolls, toll)
    link = outward[toll.stop]
    passing.counts_payers(
      roll,
      members,
      route.stop_at,
      toll,
      place => is_downstream(place, link, given),
    )
  }
}

pub proof fn all_pay_for_their_way(
  given: [Link],
  route: Route,
  outward: [Link],
  tolls: [Toll],
  members: [Member],
  roll: Roll,
) {
  require is_lived_in_tree(given, route, outward, tolls, members, roll)
  claim every index, member in members {
    is_weighted_tree_bill(
      weighted_bill_of(roll.passed(tolls), outward, position_of(index + 1, roll.positions)),
      given,
      members,
      member.place,
    )
  } by {
    home = stop_of(member.place, route.stop_at)
    bill = lines_at(home, tolls, outward, roll)
    passing.keeps_bill(roll, members, route.stop_at, tolls, index + 1)
    prove weighted_bill_of(roll.passed(tolls), outward, position_of(index + 1, roll.positions))
      == bill
    pays_for_its_way(given, route, outward, tolls, members, roll, member)
  }
}

proof fn pays_for_its_way(
  given: [Link],
  route: Route,
  outward: [Link],
  tolls: [Toll],
  members: [Member],
  roll: Roll,
  member: Member,
) {
  require is_lived_in_tree(given, route, outward, tolls, members, roll), members.has(member)

  spec home = stop_of(member.place, route.stop_at)
  spec bill = lines_at(home, tolls, outward, roll)
  claim is_weighted_tree_bill(bill, given, members, member.place)

  prove every stop, link in outward {
    bill.count(line => line.link == link) == Int(is_downstream(member.place, link, given))
  } by {
    links_differ(given, route, outward)
    tolled_are_downstream(given, route, outward, tolls, tolls[outward.size - 1 - stop])
    is_named_once(home, tolls, outward, roll, stop)
  }

  all_are_shared(given, route, outward, tolls, members, roll)
  prove every toll in tolls {
    if falls_on(toll, home) {
      roll.has_payers(toll) and given.has(link_to(roll.moved(toll).stop, outward))
    }
  }
}

proof fn is_named_once(home: Int, tolls: [Toll], outward: [Link], roll: Roll, stop: Int) {
  require 0 <= stop < outward.size, outward.all_distinct(link => link)
  require every index, toll in tolls { toll.stop == outward.size - 1 - index }
  decreases tolls.size
  claim lines_at(home, tolls, outward, roll).count(line => line.link == outward[stop])
    == Int(tolls.get(outward.size - 1 - stop) is some(toll) and falls_on(toll, home))

  if tolls.size > 0 {
    is_named_once(home, tolls[..tolls.size - 1], outward, roll, stop)
  }
}
