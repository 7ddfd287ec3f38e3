// Why no subgroup of weighted members would pay less alone.
//
// However a charge is divided, a subgroup pays at most the whole of it, and only if one of them
// lives at one of its stops. So what subgroups.stet shows for places holds for those who live
// there.
import ../charges {
  Charge, are_nested, are_weighed, cost_of, divide_by_weight, is_payer, owed, part_of, sum_between,
  surplus,
}
import ../households { Member, numbered }
import ../network { Link, can_be_built, price_of, reaches }
import ../roll { Roll }
import ../route { Route, position_of }
import ./nesting
import ./passing { fit }
import ./subgroups { cost_if_entered, entered_cost, is_dear_to_enter }
import ./total { sum_by_number }
import ./weighing { last_adds_its_parts, owed_between, owed_by }

// The member lives at the source, or at an end of one of the links.
pub spec fn is_reached(number: Int, members: [Member], own: [Link]) -> Bool {
  reaches(own, numbered(members, number).place)
}

spec fn is_shared(charge: Charge, members: [Member], roll: Roll, own: [Link]) -> Bool {
  any position, number in roll.numbers {
    is_payer(charge, position) and is_reached(number, members, own)
  }
}

spec fn cost_if_shared(charge: Charge, members: [Member], roll: Roll, own: [Link]) -> Int {
  if is_shared(charge, members, roll, own) { charge.to - charge.from } else { 0 }
}

pub spec fn shared_cost(members: [Member], roll: Roll, charges: [Charge], own: [Link]) -> Int {
  charges.sum(charge => cost_if_shared(charge, members, roll, own))
}

pub spec fn owed_by_users(
  members: [Member],
  roll: Roll,
  charges: [Charge],
  denominator: Int,
  own: [Link],
) -> Int {
  range_list(1, members.size + 1)
    .sum(number => owed_if_reached(number, members, roll, charges, denominator, own))
}

spec fn owed_if_reached(
  number: Int,
  members: [Member],
  roll: Roll,
  charges: [Charge],
  denominator: Int,
  own: [Link],
) -> Int {
  if is_reached(number, members, own) {
    owed_by(number, members, roll.positions, charges, denominator)
  } else {
    0
  }
}

pub proof fn none_pays_more(
  offers: [Link],
  route: Route,
  members: [Member],
  roll: Roll,
  by_stop: [Charge],
  denominator: Int,
) {
  spec charges = roll.passed(by_stop)

  require roll.lists(members), roll.follows(members, route.positions), fit(roll, by_stop)
  require position_of(0, route.positions) < 0, is_dear_to_enter(by_stop, route.positions, offers)
  require are_weighed(charges, roll.weights), divide_by_weight(charges, denominator)

  claim every own: List<Link> {
    if can_be_built(own, offers) {
      owed_by_users(members, roll, charges, denominator, own) <= price_of(own) * denominator
        and shared_cost(members, roll, charges, own) <= price_of(own)
    }
  } by {
    shares_only_entered(route.positions, members, roll, by_stop, own)
    pays_only_shared(members, roll, charges, denominator, own)
  }
}

proof fn shares_only_entered(
  stops: [Int],
  members: [Member],
  roll: Roll,
  by_stop: [Charge],
  own: [Link],
) {
  require roll.lists(members),
    roll.follows(members, stops),
    fit(roll, by_stop),
    position_of(0, stops) < 0
  claim shared_cost(members, roll, roll.passed(by_stop), own) <= entered_cost(by_stop, stops, own)

  passing.all_are_moved(roll, by_stop)
  prove every charge in by_stop {
    if roll.has_payers(charge) {
      cost_if_shared(roll.moved(charge), members, roll, own) <= cost_if_entered(charge, stops, own)
    }
  }
}

proof fn pays_only_shared(
  members: [Member],
  roll: Roll,
  charges: [Charge],
  denominator: Int,
  own: [Link],
) {
  require roll.lists(members),
    are_weighed(charges, roll.weights),
    divide_by_weight(charges, denominator)
  claim owed_by_users(members, roll, charges, denominator, own)
    <= shared_cost(members, roll, charges, own) * denominator

  weights = weights_of_users(members, roll, own)
  users_pay_their_part(members, roll, charges, denominator, own)
  sum_by_number(
    roll.numbers,
    roll.positions,
    number => owed_if_reached(number, members, roll, charges, denominator, own),
  )
  prove roll.numbers.map(
    number => owed_if_reached(number, members, roll, charges, denominator, own)
  )
    == range_list(0, weights.size)
      .map(position => (weights.get(position) else 0) * owed(charges, position, denominator))
}

// Everyone else is given a weight of 0.
spec fn weights_of_users(members: [Member], roll: Roll, own: [Link]) -> [Int] {
  roll.numbers.map(number => if is_reached(number, members, own) {
    numbered(members, number).weight
  } else {
    0
  })
}

proof fn users_pay_their_part(
  members: [Member],
  roll: Roll,
  charges: [Charge],
  denominator: Int,
  own: [Link],
) {
  require roll.lists(members),
    are_weighed(charges, roll.weights),
    divide_by_weight(charges, denominator)
  decreases charges.size

  spec weights = weights_of_users(members, roll, own)
  claim owed_between(charges, weights, 0, weights.size, denominator)
    <= shared_cost(members, roll, charges, own) * denominator

  if charges.last() is some(last) {
    users_pay_their_part(members, roll, charges[..charges.size - 1], denominator, own)
    last_adds_its_parts(charges, weights, 0, weights.size, denominator)
    inside = sum_between(weights, last.start, last.end)
    prove every position, weight in weights { 0 <= weight <= roll.weights[position] }
    prove 0 <= inside <= last.weight
    prove is_shared(last, members, roll, own) or inside == 0
    prove part_of(last, denominator) * inside
      <= cost_if_shared(last, members, roll, own) * denominator
  }
}

// What the members whom these links reach pay together.
pub spec fn paid_by_users(by_number: [Int], members: [Member], own: [Link]) -> Int {
  range_list(1, members.size + 1).sum(number => paid_if_reached(number, by_number, members, own))
}

spec fn paid_if_reached(number: Int, by_number: [Int], members: [Member], own: [Link]) -> Int {
  if is_reached(number, members, own) { by_number.get(number) else 0 } else { 0 }
}

// In whole units too, a subgroup pays at most the charges that it shares, since the other groups
// cover their own.
pub proof fn others_cover_the_rest(
  members: [Member],
  roll: Roll,
  charges: [Charge],
  amounts: [Int],
  by_number: [Int],
) {
  require roll.lists(members), amounts == roll.numbers.map(number => by_number.get(number) else 0)
  require are_nested(charges),
    amounts.sum() == cost_of(charges),
    every amount in amounts { amount >= 0 }
  require every group in charges {
    group.end <= amounts.size and surplus(group, charges, amounts) >= 0
  }

  claim every own: List<Link> {
    paid_by_users(by_number, members, own) <= shared_cost(members, roll, charges, own)
  } by {
    others = roll.numbers.map(
      number => (by_number.get(number) else 0) - paid_if_reached(number, by_number, members, own)
    )
    prove every group in charges {
      if not is_shared(group, members, roll, own) { surplus(group, charges, others) >= 0 }
    } by {
      prove every position in group.start..group.end { others[position] == amounts[position] }
    }

    nesting.chosen_are_covered(
      charges,
      others,
      group => not is_shared(group, members, roll, own),
      0,
      others.size,
    )
    prove cost_of(charges) - shared_cost(members, roll, charges, own) <= others.sum()
    sum_by_number(
      roll.numbers,
      roll.positions,
      number => paid_if_reached(number, by_number, members, own),
    )
  }
}
