// Why weighted members' bills pay for each link exactly, and are alike for those at one place.
import ../bills { link_of, rate_toward, weighted_bill_of }
import ../charges {
  Charge, are_of_stops, are_weighed, charged_for, cost_of, divide_by_weight, is_payer, owed,
}
import ../households { Member, numbered }
import ../network { Link, source }
import ../roll { Roll }
import ../route { Route, position_of }
import ../tree { are_downstream }
import ./billing { is_taken, links_differ }
import ./passing { fit }
import ./total { sum_by_number }
import ./weighing { owed_by, run_owes_own_cost }

pub proof fn lines_add_up(charges: [Charge], links: [Link], position: Int, denominator: Int) {
  claim weighted_bill_of(charges, links, position).sum(line => line.rate(denominator))
    == owed(charges, position, denominator)
}

// All who live at a place share a charge, or none of them does. Those at the source don't.
pub spec fn go_by_place(charges: [Charge], members: [Member], positions: [Int]) -> Bool {
  every charge in charges {
    every one in 1..=members.size {
      if is_payer(charge, position_of(one, positions)) {
        numbered(members, one).place != source and every other in 1..=members.size {
          if numbered(members, one).place == numbered(members, other).place {
            is_payer(charge, position_of(other, positions))
          }
        }
      }
    }
  }
}

pub proof fn passed_go_by_place(roll: Roll, members: [Member], stops: [Int], by_stop: [Charge]) {
  require fit(roll, by_stop), roll.follows(members, stops), position_of(source, stops) < 0
  claim go_by_place(roll.passed(by_stop), members, roll.positions)

  prove every charge in by_stop {
    if roll.has_payers(charge) { go_by_place([roll.moved(charge)], members, roll.positions) }
  } by {
    passing.keeps_payers(roll, members, stops, charge)
  }
}

pub proof fn neighbors_pay_alike(
  charges: [Charge],
  members: [Member],
  positions: [Int],
  links: [Link],
  denominator: Int,
) {
  require go_by_place(charges, members, positions)
  claim every one in 1..=members.size {
    every other in 1..=members.size {
      if numbered(members, one).place == numbered(members, other).place {
        owed(charges, position_of(one, positions), denominator)
          == owed(charges, position_of(other, positions), denominator)
      }
    }
  }

  claim every number in 1..=members.size {
    if numbered(members, number).place == source {
      owed(charges, position_of(number, positions), denominator) == 0
        and weighted_bill_of(charges, links, position_of(number, positions)).is_empty()
    }
  }
}

pub spec fn charged_on(charges: [Charge], outward: [Link], link: Link) -> Int {
  charges.sum(charge => if link_of(charge, outward) == link { charge.to - charge.from } else { 0 })
}

// A link is still charged in full if none of its charges is dropped.
pub proof fn links_are_charged(
  given: [Link],
  route: Route,
  outward: [Link],
  roll: Roll,
  by_stop: [Charge],
  links: [Link],
) {
  require is_taken(given, route, outward), are_of_stops(by_stop)
  require every charge in by_stop { charge.end <= outward.size }
  require every stop, link in outward { charged_for(by_stop, stop) == link.price }
  require every link in links { outward.has(link) }
  require every charge in by_stop {
    if links.has(outward[charge.start]) { roll.has_payers(charge) }
  }

  claim every link in links {
    charged_on(roll.passed(by_stop), outward, link) == link.price
  } by {
    if outward.find(link) is some(stop) { keeps_charge(outward, roll, by_stop, stop) }
  }
}

// In a tree, the links in use are those whose charges aren't dropped.
pub proof fn used_have_payers(
  given: [Link],
  route: Route,
  outward: [Link],
  roll: Roll,
  by_stop: [Charge],
  used: [Link],
) {
  require is_taken(given, route, outward), are_downstream(by_stop, outward, route.positions)
  require used == roll.passed(by_stop).reversed().map(charge => link_of(charge, outward))
  claim every charge in by_stop { used.has(outward[charge.start]) == roll.has_payers(charge) } by {
    links_differ(given, route, outward)
    prove every link in used {
      any other in by_stop { roll.has_payers(other) and outward[other.start] == link }
    }

    prove if roll.has_payers(charge) { roll.passed(by_stop).has(roll.moved(charge)) }
  }
}

proof fn keeps_charge(outward: [Link], roll: Roll, by_stop: [Charge], stop: Int) {
  require 0 <= stop < outward.size, outward.all_distinct(link => link), are_of_stops(by_stop)
  require every charge in by_stop {
    charge.end <= outward.size and (charge.start != stop or roll.has_payers(charge))
  }

  decreases by_stop.size
  claim charged_on(roll.passed(by_stop), outward, outward[stop]) == charged_for(by_stop, stop)

  if by_stop.size > 0 {
    keeps_charge(outward, roll, by_stop[..by_stop.size - 1], stop)
  }
}

pub proof fn all_are_paid_for(
  members: [Member],
  roll: Roll,
  charges: [Charge],
  outward: [Link],
  links: [Link],
  denominator: Int,
) {
  require roll.lists(members),
    are_weighed(charges, roll.weights),
    divide_by_weight(charges, denominator)
  claim every link in links {
    range_list(1, members.size + 1).sum(
      number => numbered(members, number).weight * rate_toward(
        weighted_bill_of(charges, outward, position_of(number, roll.positions)),
        link,
        denominator,
      )
    ) == charged_on(charges, outward, link) * denominator
  } by {
    own = charges.filter(charge => link_of(charge, outward) == link)
    prove every number in range_list(1, members.size + 1) {
      rate_toward(
        weighted_bill_of(charges, outward, position_of(number, roll.positions)),
        link,
        denominator,
      ) == owed(own, position_of(number, roll.positions), denominator)
    } by {
      toward_is_owed(charges, outward, link, position_of(number, roll.positions), denominator)
    }

    prove cost_of(own) == charged_on(charges, outward, link)
    all_pay_the_cost(members, roll, own, denominator)
  }
}

proof fn toward_is_owed(
  charges: [Charge],
  outward: [Link],
  link: Link,
  position: Int,
  denominator: Int,
) {
  decreases charges.size
  claim rate_toward(weighted_bill_of(charges, outward, position), link, denominator)
    == owed(charges.filter(charge => link_of(charge, outward) == link), position, denominator)

  if charges.size > 0 {
    toward_is_owed(charges[..charges.size - 1], outward, link, position, denominator)
  }
}

pub proof fn all_pay_the_cost(members: [Member], roll: Roll, charges: [Charge], denominator: Int) {
  require roll.lists(members),
    are_weighed(charges, roll.weights),
    divide_by_weight(charges, denominator)
  claim range_list(1, members.size + 1)
      .sum(number => owed_by(number, members, roll.positions, charges, denominator))
    == cost_of(charges) * denominator

  run_owes_own_cost(charges, roll.weights, 0, members.size, denominator)
  sum_by_number(
    roll.numbers,
    roll.positions,
    number => owed_by(number, members, roll.positions, charges, denominator),
  )
  prove roll.numbers.map(number => owed_by(number, members, roll.positions, charges, denominator))
    == range_list(0, members.size)
      .map(position => (roll.weights.get(position) else 0) * owed(charges, position, denominator))
}
