// Why a weighted plan follows the rising price. rising.stet shows that a charge's stops are a whole
// group, so those who share it are just the members who live in that group.
import ../bills { weighted_bill_of, weighted_line_of }
import ../charges { Charge, divide_by_weight, is_payer, owed }
import ../households { Member, are_good, numbered }
import ../network { Link, are_joined, source }
import ../roll { Roll }
import ../route { Route, position_of }
import ../rule { all_prices, is_rate, is_weighted_bill, is_weighted_line, paying_weight, up_to }
import ./billing { is_taken }
import ./passing { is_moved, lines_at }
import ./rising { is_weight_at, is_whole_group, pays_at, sums_by_price, uncharged_is_connected }
import ./subgroups { is_plan }

pub spec fn is_lived_in_plan(
  offers: [Link],
  route: Route,
  prices: [Int],
  by_stop: [Charge],
  members: [Member],
  roll: Roll,
) -> Bool {
  is_plan(offers, route, prices, by_stop)
    and are_good(route.stops.size, members)
    and roll.lists(members)
    and roll.follows(members, route.positions)
}

// At one price, the member's place is charged along with its whole group, or has reached the
// source.
proof fn pays_with_group(
  offers: [Link],
  route: Route,
  prices: [Int],
  by_stop: [Charge],
  members: [Member],
  roll: Roll,
  member: Member,
  price: Int,
) {
  require is_lived_in_plan(offers, route, prices, by_stop, members, roll),
    members.has(member),
    price >= 0

  spec place = member.place
  spec home = position_of(place, route.positions)
  spec built = up_to(offers, price)
  claim every charge in by_stop {
    if pays_at(charge, home, price) {
      moved = roll.moved(charge)
      roll.has_payers(charge)
        and is_moved(moved, charge, roll)
        and not are_joined(built, place, source)
        and moved.end - moved.start == members.count(other => are_joined(built, place, other.place))
        and moved.weight == paying_weight(offers, members, place, price)
    }
  } by {
    is_whole_group(offers, route, prices, by_stop, charge, place, price)
    passing.counts_payers(
      roll,
      members,
      route.positions,
      charge,
      other => are_joined(built, place, other),
    )
  }

  claim if every charge in by_stop { not pays_at(charge, home, price) } {
    are_joined(built, place, source)
  } by {
    if place != source {
      uncharged_is_connected(offers, route, prices, by_stop, home, price)
    }
  }
}

pub proof fn all_follow_rule(
  offers: [Link],
  route: Route,
  prices: [Int],
  by_stop: [Charge],
  members: [Member],
  roll: Roll,
  denominator: Int,
) {
  spec charges = roll.passed(by_stop)

  require is_lived_in_plan(offers, route, prices, by_stop, members, roll),
    divide_by_weight(charges, denominator)

  claim every index, member in members {
    is_rate(
      offers,
      members,
      member.place,
      owed(charges, position_of(index + 1, roll.positions), denominator),
      denominator,
    )
  } by {
    position = position_of(index + 1, roll.positions)
    place = member.place
    prove every price in all_prices() {
      is_weight_at(paying_weight(offers, members, place, price), charges, position, price)
    } by {
      pays_with_group(offers, route, prices, by_stop, members, roll, member, price)
      keeps_weight_at(
        roll,
        members,
        route.positions,
        by_stop,
        index + 1,
        price,
        paying_weight(offers, members, place, price),
      )
    }

    passing.keeps_stack(roll, by_stop)
    sums_by_price(
      charges,
      position,
      denominator,
      price => paying_weight(offers, members, place, price),
    )
  }
}

proof fn keeps_weight_at(
  roll: Roll,
  members: [Member],
  stops: [Int],
  by_stop: [Charge],
  number: Int,
  price: Int,
  weight: Int,
) {
  spec home = position_of(numbered(members, number).place, stops)

  require passing.fit(roll, by_stop), roll.follows(members, stops), 1 <= number <= members.size
  require every charge in by_stop {
    if pays_at(charge, home, price) { weight == roll.moved(charge).weight }
  }

  require weight == 0 or any charge in by_stop { pays_at(charge, home, price) }

  spec position = position_of(number, roll.positions)
  claim is_weight_at(weight, roll.passed(by_stop), position, price)

  prove every charge in by_stop {
    pays_at(charge, home, price)
      == (roll.has_payers(charge) and pays_at(roll.moved(charge), position, price))
  } by {
    passing.keeps_payers(roll, members, stops, charge)
  }
}

pub proof fn all_are_itemized(
  offers: [Link],
  route: Route,
  prices: [Int],
  by_stop: [Charge],
  members: [Member],
  roll: Roll,
  links: [Link],
) {
  require is_lived_in_plan(offers, route, prices, by_stop, members, roll),
    is_taken(offers, route, links)
  claim every index, member in members {
    bill = weighted_bill_of(roll.passed(by_stop), links, position_of(index + 1, roll.positions))
    is_weighted_bill(offers, members, member.place, bill)
  } by {
    home = position_of(member.place, route.positions)
    passing.keeps_bill(roll, members, route.positions, by_stop, index + 1)
    prove weighted_bill_of(roll.passed(by_stop), links, position_of(index + 1, roll.positions))
      == lines_at(home, by_stop, links, roll)
    is_itemized(offers, route, prices, by_stop, members, roll, links, member)
  }
}

proof fn is_itemized(
  offers: [Link],
  route: Route,
  prices: [Int],
  by_stop: [Charge],
  members: [Member],
  roll: Roll,
  links: [Link],
  member: Member,
) {
  require is_lived_in_plan(offers, route, prices, by_stop, members, roll),
    is_taken(offers, route, links)
  require members.has(member)

  spec place = member.place
  spec home = position_of(place, route.positions)
  spec bill = lines_at(home, by_stop, links, roll)
  claim is_weighted_bill(offers, members, place, bill)

  prove every charge in by_stop {
    if is_payer(charge, home) {
      line = weighted_line_of(roll.moved(charge), links)
      is_weighted_line(offers, members, place, line)
    }
  } by {
    charge_is_line(offers, route, prices, by_stop, members, roll, links, member, charge)
  }

  own = by_stop.filter(charge => is_payer(charge, home))
  prove every index, charge in own {
    bill[index].from == charge.from and bill[index].to == charge.to
  }

  prove every index in 1..own.size { own[index - 1].to <= own[index].from }
  prove every price in all_prices() {
    are_joined(up_to(offers, price), place, source)
      or any charge in own { charge.from <= price < charge.to }
  } by {
    pays_with_group(offers, route, prices, by_stop, members, roll, member, price)
  }
}

proof fn charge_is_line(
  offers: [Link],
  route: Route,
  prices: [Int],
  by_stop: [Charge],
  members: [Member],
  roll: Roll,
  links: [Link],
  member: Member,
  charge: Charge,
) {
  require is_lived_in_plan(offers, route, prices, by_stop, members, roll),
    is_taken(offers, route, links)
  require members.has(member),
    by_stop.has(charge),
    is_payer(charge, position_of(member.place, route.positions))

  spec line = weighted_line_of(roll.moved(charge), links)
  claim is_weighted_line(offers, members, member.place, line)

  prove every price in charge.from..charge.to {
    built = up_to(offers, price)
    not are_joined(built, member.place, source)
      and line.payer_count == members.count(other => are_joined(built, member.place, other.place))
      and line.total_weight == paying_weight(offers, members, member.place, price)
      and are_joined(built, member.place, line.link.a)
        != are_joined(built, member.place, line.link.b)
  } by {
    pays_with_group(offers, route, prices, by_stop, members, roll, member, price)
    is_whole_group(offers, route, prices, by_stop, charge, member.place, price)
  }
}
