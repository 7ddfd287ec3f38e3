// Why members in identical positions pay the same. Each kind of identical position has a section,
// which names its calls.
import ../bills { weighted_bill_of }
import ../charges { Charge, is_payer, owed }
import ../households { Home, Member, keeps_weights, numbered }
import ../ledger { Ledger }
import ../network {
  Link, are_alike, are_joined, are_twin_ends, is_renumbering, renumbered, source, touches,
}
import ../roll { Roll, position_of }
import ../route { Route, stop_of }
import ../rule { all_prices, divides, is_rate, is_share, part, payer_count, paying_weight, up_to }
import ../tolls { Toll, falls_on, toll_for }
import ./joining
import ./passing { fit }
import ./tree_rule { is_tree }
import ./unweighted { equal_share, mirror, owes_equal_share }

// For `plan`. The rule looks only at the sizes of a member's groups, and a renumbering that keeps
// the prices takes each group to one of the same size. Exchanging two who are alike is one such.

pub proof fn all_pay_alike(
  member_count: Int,
  offers: [Link],
  numerator: fn(Int) -> Int,
  denominator: Int,
) {
  require every offer in offers { offer.a != offer.b }
  require every member in 1..=member_count {
    is_share(member_count, offers, member, numerator(member), denominator)
  }

  claim every numbers: List<Int> {
    if is_renumbering(numbers, member_count, offers, offers) {
      every member in 1..=member_count {
        numerator(renumbered(member, numbers)) == numerator(member)
      }
    }
  } by {
    prove every member in 1..=member_count {
      numerator(renumbered(member, numbers)) == numerator(member)
    } by {
      keeps_share(
        numbers,
        member_count,
        offers,
        offers,
        member,
        (numerator(member), denominator),
        (numerator(renumbered(member, numbers)), denominator),
      )
    }
  }

  claim every one in 1..=member_count {
    every other in 1..=member_count {
      if are_alike(offers, one, other) { numerator(one) == numerator(other) }
    }
  } by {
    exchange_keeps_prices(member_count, offers, one, other)
    keeps_share(
      exchange(member_count, one, other),
      member_count,
      offers,
      offers,
      one,
      (numerator(one), denominator),
      (numerator(other), denominator),
    )
  }
}

// Each share is a numerator and a denominator.
pub proof fn keeps_share(
  numbers: [Int],
  member_count: Int,
  offers: [Link],
  others: [Link],
  member: Int,
  share: (Int, Int),
  new_share: (Int, Int),
) {
  require is_renumbering(numbers, member_count, offers, others)
  require is_share(member_count, offers, member, share.0, share.1)
  require is_share(member_count, others, renumbered(member, numbers), new_share.0, new_share.1)
  claim share.0 * new_share.1 == new_share.0 * share.1

  moved = renumbered(member, numbers)
  prove every price in all_prices() {
    new_share.1 * part(payer_count(member_count, offers, member, price), share.1)
      == share.1 * part(payer_count(member_count, others, moved, price), new_share.1)
  } by {
    keeps_payer_count(numbers, member_count, offers, others, member, price)
    parts_are_in_proportion(payer_count(member_count, offers, member, price), share.1, new_share.1)
  }

  sums_are_in_proportion(
    all_prices(),
    new_share.1,
    price => part(payer_count(member_count, offers, member, price), share.1),
    share.1,
    price => part(payer_count(member_count, others, moved, price), new_share.1),
  )
}

proof fn parts_are_in_proportion(count: Int, one: Int, other: Int) {
  require divides(count, one), divides(count, other)
  claim other * part(count, one) == one * part(count, other)
}

proof fn sums_are_in_proportion(
  prices: [Int],
  a: Int,
  f: fn(Int) -> Int,
  b: Int,
  g: fn(Int) -> Int,
) {
  require every price in prices { a * f(price) == b * g(price) }
  claim a * prices.sum(f) == b * prices.sum(g)

  sum_scaled(prices, b, g, price => a * f(price))
}

proof fn keeps_payer_count(
  numbers: [Int],
  member_count: Int,
  offers: [Link],
  others: [Link],
  member: Int,
  price: Int,
) {
  require is_renumbering(numbers, member_count, offers, others)

  spec moved = renumbered(member, numbers)
  claim payer_count(member_count, others, moved, price)
    == payer_count(member_count, offers, member, price)

  built = up_to(offers, price)
  new_built = up_to(others, price)
  members = range_list(1, member_count + 1)
  keeps_paths(numbers, member_count, built, new_built, member, source)
  prove every other in members {
    are_joined(built, member, other) == are_joined(new_built, moved, renumbered(other, numbers))
  } by {
    keeps_paths(numbers, member_count, built, new_built, member, other)
  }

  prove members.map(other => renumbered(other, numbers)) == numbers
  prove members.count(other => are_joined(built, member, other))
    == numbers.count(other => are_joined(new_built, moved, other))
}

pub proof fn stays_member(numbers: [Int], member_count: Int, member: Int) {
  require is_permutation(numbers, range_list(1, member_count + 1)), 1 <= member <= member_count
  claim 1 <= renumbered(member, numbers) <= member_count
}

spec fn exchange(member_count: Int, one: Int, other: Int) -> [Int] {
  require 1 <= one <= member_count, 1 <= other <= member_count

  range_list(1, member_count + 1).with_item_at(one - 1, other).with_item_at(other - 1, one)
}

proof fn exchange_keeps_prices(member_count: Int, offers: [Link], one: Int, other: Int) {
  require 1 <= one <= member_count, 1 <= other <= member_count, are_alike(offers, one, other)
  require every offer in offers { offer.a != offer.b }

  spec numbers = exchange(member_count, one, other)
  claim is_renumbering(numbers, member_count, offers, offers) and renumbered(one, numbers) == other
}

// For `plan_weighted`. A renumbering takes each group to one of the same weight.

pub proof fn all_pay_one_rate(
  place_count: Int,
  offers: [Link],
  members: [Member],
  rate: fn(Int) -> Int,
  denominator: Int,
) {
  require every index, member in members {
    is_rate(offers, members, member.place, rate(index + 1), denominator)
  }

  claim every numbers: List<Int> {
    if is_renumbering(numbers, place_count, offers, offers) and keeps_weights(numbers, members) {
      every one in 1..=members.size {
        every other in 1..=members.size {
          if numbered(members, other).place == renumbered(numbered(members, one).place, numbers) {
            rate(one) == rate(other)
          }
        }
      }
    }
  } by {
    prove every one in 1..=members.size {
      every other in 1..=members.size {
        if numbered(members, other).place == renumbered(numbered(members, one).place, numbers) {
          rate(one) == rate(other)
        }
      }
    } by {
      place = members[one - 1].place
      prove every price in all_prices() {
        paying_weight(offers, members, members[other - 1].place, price)
          == paying_weight(offers, members, place, price)
      } by {
        keeps_paying_weight(numbers, place_count, offers, members, place, price)
      }
    }
  }
}

proof fn keeps_paying_weight(
  numbers: [Int],
  place_count: Int,
  offers: [Link],
  members: [Member],
  place: Int,
  price: Int,
) {
  require is_renumbering(numbers, place_count, offers, offers), keeps_weights(numbers, members)

  spec moved = renumbered(place, numbers)
  claim paying_weight(offers, members, moved, price) == paying_weight(offers, members, place, price)

  built = up_to(offers, price)
  keeps_paths(numbers, place_count, built, built, place, source)
  prove every member in members {
    are_joined(built, place, member.place)
      == are_joined(built, moved, renumbered(member.place, numbers))
  } by {
    keeps_paths(numbers, place_count, built, built, place, member.place)
  }

  permutation_sum(
    members.map(member => Home { place: renumbered(member.place, numbers), weight: member.weight }),
    members.map(member => Home { place: member.place, weight: member.weight }),
    home => if are_joined(built, moved, home.place) { home.weight } else { 0 },
  )
}

// For both kinds of plan. A renumbering keeps what is joined to what.

proof fn keeps_paths(
  numbers: [Int],
  member_count: Int,
  links: [Link],
  others: [Link],
  from: Int,
  to: Int,
) {
  require is_renumbering(numbers, member_count, links, others)

  spec new_from = renumbered(from, numbers)
  spec new_to = renumbered(to, numbers)
  claim are_joined(links, from, to) == are_joined(others, new_from, new_to)

  prove every other in others {
    are_joined(others, other.a, new_to) == are_joined(others, other.b, new_to)
  }

  joining.not_across(
    links,
    place => are_joined(others, renumbered(place, numbers), new_to),
    from,
    to,
  )

  prove every link in links {
    are_joined(links, former(renumbered(link.a, numbers), numbers), to)
      == are_joined(links, former(renumbered(link.b, numbers), numbers), to)
  } by {
    joining.from_either_end(links, link, to)
  }

  can_be_undone(numbers, member_count, to)
  joining.to_itself(links, to)
  joining.not_across(
    others,
    place => are_joined(links, former(place, numbers), to),
    new_from,
    new_to,
  )
}

spec fn former(place: Int, numbers: [Int]) -> Int {
  if numbers.find_where(number => number == place) is some(index) { index + 1 } else { place }
}

proof fn can_be_undone(numbers: [Int], member_count: Int, place: Int) {
  require is_permutation(numbers, range_list(1, member_count + 1))
  claim former(renumbered(place, numbers), numbers) == place
}

// For `plan_weighted` and `split_weighted_tree`, where members can live at one place.

// All who live at a place share a charge, or none of them does. Those at the source don't.
pub spec fn go_by_place(charges: [Charge], members: [Member], positions: [Int]) -> Bool {
  every charge in charges {
    every one in 1..=members.size {
      if is_payer(charge, position_of(one, positions)) {
        numbered(members, one).place != source and every other in 1..=members.size {
          if numbered(members, one).place == numbered(members, other).place {
            is_payer(charge, position_of(other, positions))
          }
        }
      }
    }
  }
}

pub proof fn passed_go_by_place(roll: Roll, members: [Member], stop_at: [Int], tolls: [Toll]) {
  require fit(roll, tolls), roll.follows(members, stop_at), stop_of(source, stop_at) < 0
  claim go_by_place(roll.passed(tolls), members, roll.positions)

  prove every toll in tolls {
    if roll.has_payers(toll) { go_by_place([roll.moved(toll)], members, roll.positions) }
  } by {
    passing.keeps_payers(roll, members, stop_at, toll)
  }
}

pub proof fn housemates_pay_alike(
  charges: [Charge],
  members: [Member],
  positions: [Int],
  links: [Link],
  denominator: Int,
) {
  require go_by_place(charges, members, positions)
  claim every one in 1..=members.size {
    every other in 1..=members.size {
      if numbered(members, one).place == numbered(members, other).place {
        owed(charges, position_of(one, positions), denominator)
          == owed(charges, position_of(other, positions), denominator)
      }
    }
  }

  claim every number in 1..=members.size {
    if numbered(members, number).place == source {
      owed(charges, position_of(number, positions), denominator) == 0
        and weighted_bill_of(charges, links, position_of(number, positions)).is_empty()
    }
  }
}

// For `split_tree`, where two members can hang off one place at one price.

pub proof fn twin_ends_pay_alike(
  given: [Link],
  route: Route,
  links: [Link],
  tolls: [Toll],
  ledger: Ledger,
) {
  require is_tree(given, route, links, tolls),
    every stop, link in links { toll_for(tolls, stop) == link.price }
  require mirror(ledger.charges, tolls), ledger.roll.positions == route.stop_at
  claim every one in 1..=links.size {
    every other in 1..=links.size {
      if are_twin_ends(given, one, other) { ledger.rate(one) == ledger.rate(other) }
    }
  } by {
    denominator = ledger.denominator()
    owes_equal_share(ledger.charges, tolls, route.stop_at[one], denominator)
    owes_equal_share(ledger.charges, tolls, route.stop_at[other], denominator)
    own = links[route.stop_at[one]]
    place = own.a + own.b - one
    prove touches(own, one) and touches(links[route.stop_at[other]], other)
    end_pays_alone(given, route, links, tolls, denominator, one, place)
    end_pays_alone(given, route, links, tolls, denominator, other, place)
  }
}

// A place that feeds no other pays what the one before it does, and all of its own link.
proof fn end_pays_alone(
  given: [Link],
  route: Route,
  links: [Link],
  tolls: [Toll],
  denominator: Int,
  place: Int,
  upstream: Int,
) {
  require is_tree(given, route, links, tolls), 1 <= place <= links.size
  require every link in links {
    not touches(link, place) or link.a + link.b - place == upstream
  }

  spec stop = stop_of(place, route.stop_at)
  spec feeder = stop_of(upstream, route.stop_at)
  claim equal_share(tolls, stop, denominator)
    == equal_share(tolls, feeder, denominator) + toll_for(tolls, stop) * denominator

  prove route.stops[stop].feeder == feeder and touches(links[stop], place)
  adds_own_link(tolls, stop, feeder, denominator)
}

proof fn adds_own_link(tolls: [Toll], stop: Int, feeder: Int, denominator: Int) {
  require feeder < stop,
    every toll in tolls {
      if toll.stop == stop {
        toll.end_stop == stop + 1
      } else {
        falls_on(toll, stop) == falls_on(toll, feeder)
      }
    }

  decreases tolls.size
  claim equal_share(tolls, stop, denominator)
    == equal_share(tolls, feeder, denominator) + toll_for(tolls, stop) * denominator

  if tolls.size > 0 {
    adds_own_link(tolls[..tolls.size - 1], stop, feeder, denominator)
  }
}
