// Sums over groups that are nested, for the arguments about `rounded_shares`. No earlier group
// reaches across an end of the last one, so a run falls into three parts: that group, and what's on
// either side of it.
import ../charges { Charge, are_nested, is_payer, is_within, sum_between, surplus }

// If each chosen group covers its own cost, then a run covers all the chosen charges within it.
pub proof fn chosen_are_covered(
  charges: [Charge],
  amounts: [Int],
  is_chosen: fn(Charge) -> Bool,
  start: Int,
  end: Int,
) {
  require are_nested(charges), 0 <= start <= end <= amounts.size
  require every amount in amounts { amount >= 0 }
  require every group in charges {
    if is_chosen(group) { surplus(group, charges, amounts) >= 0 }
  }

  decreases charges.size
  claim charges.sum(charge => cost_if(is_chosen(charge), charge, start, end))
    <= sum_between(amounts, start, end)

  if charges.last() is some(last) {
    before = charges[..charges.size - 1]

    if is_chosen(last) and is_within(last, start, end) {
      chosen_are_covered(before, amounts, is_chosen, start, last.start)
      chosen_are_covered(before, amounts, is_chosen, last.end, end)
    } else {
      chosen_are_covered(before, amounts, is_chosen, start, end)
    }
  }
}

pub spec fn cost_if(is_chosen: Bool, charge: Charge, start: Int, end: Int) -> Int {
  if is_chosen and is_within(charge, start, end) { charge.to - charge.from } else { 0 }
}

// If each excess is in a group that has none overall, then the run has none overall.
pub proof fn excess_is_offset(charges: [Charge], excesses: [Int], start: Int, end: Int) {
  require are_nested(charges), 0 <= start <= end <= excesses.size
  require every position in start..end {
    excesses[position] <= 0 or any group in charges {
      is_payer(group, position)
        and is_within(group, start, end)
        and sum_between(excesses, group.start, group.end) <= 0
    }
  }

  decreases charges.size
  claim sum_between(excesses, start, end) <= 0

  if charges.last() is some(last) {
    before = charges[..charges.size - 1]
    if is_within(last, start, end) and sum_between(excesses, last.start, last.end) <= 0 {
      excess_is_offset(before, excesses, start, last.start)
      excess_is_offset(before, excesses, last.end, end)
    } else {
      excess_is_offset(before, excesses, start, end)
    }
  }
}
