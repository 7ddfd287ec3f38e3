// Why rounding group by group always has a fraction left to round up, and ends at the cost.
import ../charges {
  Charge, are_nested, are_widening, charged_for, cost_of, cost_within, have_same_payers, is_payer,
  sum_between, surplus,
}
import ../rounding {
  Portion, are_pooled, are_portions, can_pay, ceilings, covers, had_turn, is_topped_up,
}
import ../shares { Shares }
import ./nesting

pub proof fn none_exceeds_cost(shares: Shares, charges: [Charge]) {
  require shares.cover(charges), cost_of(charges) <= Int.max_value()
  claim every position, numerator in shares.numerators {
    numerator.value() <= Int.max_value() * shares.denominator.value()
  } by {
    prove shares.values()[position] <= shares.values().sum()
  }
}

// How far each amount is above its exact share, as a numerator.
spec fn excesses(amounts: [Int], exact: [Int], denominator: Int) -> [Int] {
  range_list(0, amounts.size)
    .map(position => (amounts.get(position) else 0) * denominator - (exact.get(position) else 0))
}

proof fn excess_of_run(amounts: [Int], exact: [Int], start: Int, end: Int, denominator: Int) {
  require 0 <= start <= end <= amounts.size, exact.size == amounts.size
  decreases end - start
  claim sum_between(excesses(amounts, exact, denominator), start, end)
    == sum_between(amounts, start, end) * denominator - sum_between(exact, start, end)

  if start < end { excess_of_run(amounts, exact, start, end - 1, denominator) }
}

pub proof fn groups_can_pay(shares: Shares, charges: [Charge], portions: [Portion]) {
  require shares.cover(charges), are_portions(portions, shares)
  claim every group in charges {
    can_pay(group, portions, cost_within(charges, group.start, group.end))
  } by {
    denominator = shares.denominator.value()
    prove every excess in excesses(ceilings(portions), shares.values(), denominator) { excess >= 0 }
    excess_of_run(ceilings(portions), shares.values(), group.start, group.end, denominator)
  }
}

pub proof fn adds_up(shares: Shares, charges: [Charge], portions: [Portion], amounts: [Int]) {
  require shares.cover(charges), are_portions(portions, shares), are_nested(charges)
  require covers(amounts, portions, charges, charges)
  claim amounts.sum() == cost_of(charges)

  // It's no less, since the outermost groups have all the charges between them.
  nesting.chosen_are_covered(charges, amounts, _ => true, 0, amounts.size)
  prove amounts.sum() >= cost_of(charges)

  // It's no more, since whoever went up is in a group that pays no more than its exact shares.
  denominator = shares.denominator.value()
  over = excesses(amounts, shares.values(), denominator)
  prove every group in charges {
    if surplus(group, charges, amounts) == 0 { sum_between(over, group.start, group.end) <= 0 }
  } by {
    excess_of_run(amounts, shares.values(), group.start, group.end, denominator)
  }

  nesting.excess_is_offset(charges, over, 0, amounts.size)
  excess_of_run(amounts, shares.values(), 0, amounts.size, denominator)
}

pub proof fn pooled_are_covered(shares: Shares, charges: [Charge], groups: [Charge]) {
  require shares.cover(charges), are_pooled(groups, charges)
  claim shares.cover(groups)
}

pub proof fn pooled_have_same_surplus(charges: [Charge], groups: [Charge], amounts: [Int]) {
  require are_pooled(groups, charges)
  claim every charge in charges {
    surplus(charge, groups, amounts) == surplus(charge, charges, amounts)
  }

  claim every group in groups {
    any charge in charges {
      have_same_payers(group, charge)
        and surplus(charge, charges, amounts) == surplus(group, groups, amounts)
    }
  }

  claim if every group in groups { surplus(group, groups, amounts) >= 0 } {
    every charge in charges { surplus(charge, charges, amounts) >= 0 }
  }
}

// The charges within a group are just those up to its own that start in it.
pub proof fn own_cost_is_charged(charges: [Charge], index: Int, charged: [Int]) {
  require are_nested(charges), are_widening(charges), 0 <= index < charges.size
  require charges[index].end <= charged.size
  require every position, part in charged { part == charged_for(charges[..index + 1], position) }

  spec group = charges[index]
  claim sum_between(charged, group.start, group.end) == cost_within(charges, group.start, group.end)
  claim 0 <= cost_within(charges, group.start, group.end) <= cost_of(charges)
  claim every part in charged { part >= 0 }

  charged_between(charges[..index + 1], charged, group.start, group.end)
}

proof fn charged_between(charges: [Charge], charged: [Int], start: Int, end: Int) {
  require 0 <= start <= end <= charged.size
  require every position, part in charged { part == charged_for(charges, position) }
  decreases end - start
  claim sum_between(charged, start, end)
    == charges.sum(charge => if start <= charge.start < end { charge.to - charge.from } else { 0 })

  if start < end { charged_between(charges, charged, start, end - 1) }
}

// If a top-up gives an inner group a unit to spare, the outer group now needs those who went up.
pub proof fn one_more(
  portions: [Portion],
  charges: [Charge],
  index: Int,
  before: [Int],
  after: [Int],
) {
  require are_nested(charges), 0 <= index < charges.size
  require every charge in charges { charge.end <= portions.size }
  require covers(before, portions, charges[..index], charges)
  require is_topped_up(
    before,
    after,
    portions,
    charges[index],
    cost_within(charges, charges[index].start, charges[index].end),
  )
  claim covers(after, portions, charges[..index + 1], charges)

  outer = charges[index]
  prove every inner in charges[..index] {
    surplus(inner, charges, after) == surplus(inner, charges, before)
      or (surplus(inner, charges, after) > surplus(inner, charges, before)
        and any position in inner.start..inner.end { after[position] != before[position] })
  }

  // Whoever had a turn in an inner group still has, there or in the outer one.
  prove every inner in charges[..index] {
    every position in 0..after.size {
      if had_turn(position, inner, portions, before) {
        had_turn(position, inner, portions, after)
          and (surplus(inner, charges, after) == surplus(inner, charges, before)
            or (surplus(outer, charges, after) == 0 and had_turn(position, outer, portions, after)))
      }
    }
  }
}
