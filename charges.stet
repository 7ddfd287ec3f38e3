// Who pays for which part of each link.

// The members at positions `start..end` of a roll share the part between `from` and `to` of the
// price of the link that reaches `stop`. Their weights add up to `weight`.
pub data Charge { start: Size, end: Size, stop: Size, from: Int, to: Int, weight: Int }
  where start < end and 0 <= from <= to and weight > 0

pub fn Charge.cost(self) -> Int { @to - @from }

pub fn Charge.payer_count(self) -> Int { @end - @start }

// The claims are written in these terms. A share is a numerator over a denominator that all have in
// common.

pub spec fn cost_of(charges: [Charge]) -> Int { charges.sum(charge => charge.to - charge.from) }

// What the charge's payers pay for each unit of weight.
pub spec fn part_of(charge: Charge, denominator: Int) -> Int {
  (charge.to - charge.from) * (denominator / charge.weight)
}

pub spec fn is_payer(charge: Charge, position: Int) -> Bool {
  charge.start <= position < charge.end
}

pub spec fn paid(charge: Charge, position: Int, denominator: Int) -> Int {
  if is_payer(charge, position) { part_of(charge, denominator) } else { 0 }
}

pub spec fn owed(charges: [Charge], position: Int, denominator: Int) -> Int {
  charges.sum(charge => paid(charge, position, denominator))
}

// No payer's part is rounded.
pub spec fn divide_by_weight(charges: [Charge], denominator: Int) -> Bool {
  denominator > 0 and every charge in charges { denominator % charge.weight == 0 }
}

// Of two charges that have a payer in common, the later has all the payers of the earlier.
pub spec fn are_nested(charges: [Charge]) -> Bool {
  every index, later in charges {
    every before in 0..index {
      if charges[before].start < later.end and later.start < charges[before].end {
        is_within(charges[before], later.start, later.end)
      }
    }
  }
}

pub spec fn is_within(charge: Charge, start: Int, end: Int) -> Bool {
  start <= charge.start and charge.end <= end
}

// The cost of the charges that only the members at these positions share.
pub spec fn cost_within(charges: [Charge], start: Int, end: Int) -> Int {
  charges.sum(charge => if is_within(charge, start, end) { charge.to - charge.from } else { 0 })
}

// How much more the payers of the charge `group` pay than that.
pub spec fn surplus(group: Charge, charges: [Charge], amounts: [Int]) -> Int {
  sum_between(amounts, group.start, group.end) - cost_within(charges, group.start, group.end)
}

pub spec fn sum_between(amounts: [Int], start: Int, end: Int) -> Int {
  if 0 <= start <= end <= amounts.size { amounts[start..end].sum() } else { 0 }
}

// Each charge's weight is that of its payers.
pub spec fn are_weighed(charges: [Charge], weights: [Int]) -> Bool {
  (every weight in weights { weight > 0 }) and every charge in charges {
    charge.end <= weights.size and charge.weight == sum_between(weights, charge.start, charge.end)
  }
}

// No charge starts after an earlier one does.
pub spec fn go_backward(charges: [Charge]) -> Bool {
  every index, later in charges {
    every before in 0..index { later.start <= charges[before].start }
  }
}
