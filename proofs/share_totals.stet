// Why the exact shares add up to the cost, and each group's cover its own. It serves all four
// calls, and `rounded_shares`.
import ../charges {
  Charge, are_weighed, cost_of, cost_within, divide_by_weight, is_within, owed, part_of,
  sum_between,
}
import ../households { Member, numbered }
import ../roll { Roll, position_of }
import ../shares { Shares }
import ./numbering { sum_by_number }

pub proof fn shares_pay_for_charges(shares: Shares, charges: [Charge], weights: [Int]) {
  require shares.are_by_weight(charges, weights), are_weighed(charges, weights)
  claim shares.pay_for(charges)

  denominator = shares.denominator.value()
  prove every group in charges {
    sum_between(shares.values(), group.start, group.end)
      >= cost_within(charges, group.start, group.end) * denominator
  } by {
    run_owes_own_cost(charges, weights, group.start, group.end, denominator)
  }

  run_owes_own_cost(charges, weights, 0, weights.size, denominator)
  run_of_shares(shares, charges, weights, 0, weights.size)
}

pub spec fn owed_between(
  charges: [Charge],
  weights: [Int],
  start: Int,
  end: Int,
  denominator: Int,
) -> Int {
  range_list(start, end)
    .sum(position => (weights.get(position) else 0) * owed(charges, position, denominator))
}

proof fn run_of_shares(shares: Shares, charges: [Charge], weights: [Int], start: Int, end: Int) {
  require shares.are_by_weight(charges, weights), 0 <= start <= end <= weights.size
  decreases end - start
  claim sum_between(shares.values(), start, end)
    == owed_between(charges, weights, start, end, shares.denominator.value())

  if start < end { run_of_shares(shares, charges, weights, start, end - 1) }
}

// A run's exact shares cover the charges that only it shares, and no more if those are all.
proof fn run_owes_own_cost(
  charges: [Charge],
  weights: [Int],
  start: Int,
  end: Int,
  denominator: Int,
) {
  require divide_by_weight(charges, denominator), are_weighed(charges, weights)
  require 0 <= start <= end <= weights.size
  decreases charges.size
  claim owed_between(charges, weights, start, end, denominator)
    >= cost_within(charges, start, end) * denominator
  claim if every charge in charges { is_within(charge, start, end) } {
    owed_between(charges, weights, start, end, denominator) == cost_of(charges) * denominator
  }

  if charges.last() is some(last) {
    before = charges[..charges.size - 1]
    run_owes_own_cost(before, weights, start, end, denominator)
    last_adds_its_parts(charges, weights, start, end, denominator)
  }
}

pub proof fn last_adds_its_parts(
  charges: [Charge],
  weights: [Int],
  start: Int,
  end: Int,
  denominator: Int,
) {
  require charges.size > 0, 0 <= start <= end <= weights.size
  decreases end - start

  spec last = charges[charges.size - 1]
  claim owed_between(charges, weights, start, end, denominator)
    == owed_between(charges[..charges.size - 1], weights, start, end, denominator)
      + part_of(last, denominator) * sum_between(
        weights,
        max(start, last.start),
        min(end, last.end),
      )

  if start < end {
    last_adds_its_parts(charges, weights, start, end - 1, denominator)
  }
}

pub spec fn owed_by(
  number: Int,
  members: [Member],
  positions: [Int],
  charges: [Charge],
  denominator: Int,
) -> Int {
  numbered(members, number).weight * owed(charges, position_of(number, positions), denominator)
}

pub proof fn all_pay_the_cost(members: [Member], roll: Roll, charges: [Charge], denominator: Int) {
  require roll.lists(members),
    are_weighed(charges, roll.weights),
    divide_by_weight(charges, denominator)
  claim range_list(1, members.size + 1)
      .sum(number => owed_by(number, members, roll.positions, charges, denominator))
    == cost_of(charges) * denominator

  run_owes_own_cost(charges, roll.weights, 0, members.size, denominator)
  sum_by_number(
    roll.numbers,
    roll.positions,
    number => owed_by(number, members, roll.positions, charges, denominator),
  )
  prove roll.numbers.map(number => owed_by(number, members, roll.positions, charges, denominator))
    == range_list(0, members.size)
      .map(position => (roll.weights.get(position) else 0) * owed(charges, position, denominator))
}
