// Why a group that's short always has a fraction left to round up, and why rounding ends at the
// cost. It serves `rounded_shares`, after any of the four calls.
import ../charges {
  Charge, are_nested, cost_of, cost_within, is_payer, is_within, sum_between, surplus,
}
import ../rounding {
  Portion, are_in_turn, are_portions, can_pay, ceilings, has_reached, have_had_turns, is_by_turn,
  is_finished,
}
import ../shares { Shares }
import ../shortfalls { Shortfall, is_past_only_paid, spare }
import ./nesting

pub proof fn none_exceeds_cost(shares: Shares, charges: [Charge]) {
  require shares.pay_for(charges), cost_of(charges) <= Int.max_value()
  claim every position, numerator in shares.numerators {
    numerator.value() <= Int.max_value() * shares.denominator.value()
  } by {
    prove shares.values()[position] <= shares.values().sum()
  }
}

// How far each amount is above its exact share, as a numerator.
spec fn excesses(amounts: [Int], exact: [Int], denominator: Int) -> [Int] {
  range_list(0, amounts.size)
    .map(position => (amounts.get(position) else 0) * denominator - (exact.get(position) else 0))
}

proof fn excess_of_run(amounts: [Int], exact: [Int], start: Int, end: Int, denominator: Int) {
  require 0 <= start <= end <= amounts.size, exact.size == amounts.size
  decreases end - start
  claim sum_between(excesses(amounts, exact, denominator), start, end)
    == sum_between(amounts, start, end) * denominator - sum_between(exact, start, end)

  if start < end { excess_of_run(amounts, exact, start, end - 1, denominator) }
}

pub proof fn groups_can_pay(shares: Shares, charges: [Charge], portions: [Portion]) {
  require shares.pay_for(charges), are_portions(portions, shares)
  claim every group in charges {
    can_pay(group, portions, cost_within(charges, group.start, group.end))
  } by {
    denominator = shares.denominator.value()
    prove every excess in excesses(ceilings(portions), shares.values(), denominator) { excess >= 0 }
    excess_of_run(ceilings(portions), shares.values(), group.start, group.end, denominator)
  }
}

pub proof fn adds_up(
  shares: Shares,
  charges: [Charge],
  portions: [Portion],
  queue: [Size],
  amounts: [Int],
) {
  require shares.pay_for(charges), are_portions(portions, shares), are_nested(charges)
  require is_finished(amounts, portions, queue, charges)
  claim amounts.sum() == cost_of(charges)

  // It's no less, since the outermost groups have all the charges between them.
  nesting.chosen_are_covered(charges, amounts, _ => true, 0, amounts.size)

  // It's no more, since whoever went up is in a group that pays no more than its exact shares.
  denominator = shares.denominator.value()
  over = excesses(amounts, shares.values(), denominator)
  prove every group in charges {
    if surplus(group, charges, amounts) == 0 { sum_between(over, group.start, group.end) <= 0 }
  }

  nesting.excess_is_offset(charges, over, 0, amounts.size)
  excess_of_run(amounts, shares.values(), 0, amounts.size, denominator)
}

// The member whose turn it is pays a unit of the charge at `index`.
pub proof fn one_more(
  turn: Int,
  queue: [Size],
  portions: [Portion],
  charges: [Charge],
  index: Int,
  before: [Int],
  was_unpaid: [Shortfall],
  after: [Int],
  unpaid: [Shortfall],
) {
  require are_nested(charges), 0 <= index < charges.size, 0 <= turn < queue.size
  require every charge in charges { charge.end <= portions.size }
  require have_had_turns(turn, queue, before, portions, charges, was_unpaid)
  require not portions[queue[turn]].is_whole, is_past_only_paid(index, was_unpaid, queue[turn], 0)
  require after == before.with_item_at(queue[turn], before[queue[turn]] + 1)
  require was_unpaid[index].units > 0
  require unpaid == was_unpaid.with_item_at(index, Shortfall {
    ..was_unpaid[index],
    units: was_unpaid[index].units - 1,
  })

  claim have_had_turns(turn + 1, queue, after, portions, charges, unpaid)

  // That gives a unit to spare to just the member's groups that are inside the charge's.
  outer = charges[index]
  prove every group in charges {
    spare(group, after, charges, unpaid)
      == spare(group, before, charges, was_unpaid)
        + Int(is_payer(group, queue[turn]) and not is_within(outer, group.start, group.end))
  }

  // Whoever went up for one of those is now needed by the outer group.
  prove spare(outer, after, charges, unpaid) == 0
    and has_reached(turn + 1, queue, outer, portions, after)
}

// A group that was still short would have all its shares rounded up, and those cover its cost.
pub proof fn all_is_paid(
  queue: [Size],
  amounts: [Int],
  portions: [Portion],
  charges: [Charge],
  unpaid: [Shortfall],
) {
  require have_had_turns(queue.size, queue, amounts, portions, charges, unpaid)
  require every group in charges {
    can_pay(group, portions, cost_within(charges, group.start, group.end))
  }

  claim is_finished(amounts, portions, queue, charges)

  prove every index, short in unpaid { short.units == 0 } by {
    group = charges[index]
    if short.units > 0 {
      prove every position in group.start..group.end {
        amounts[position] == portions[position].ceiling()
      }
    }
  }
}

// Whoever is ahead of a member who went up has a fraction too, and an earlier place in the queue.
pub proof fn keeps_turns(
  shares: Shares,
  charges: [Charge],
  members: [Int],
  portions: [Portion],
  queue: [Size],
  amounts: [Int],
) {
  require are_portions(portions, shares), is_by_turn(queue, shares, members)
  require is_finished(amounts, portions, queue, charges)
  claim are_in_turn(amounts, shares, charges, members)
}
