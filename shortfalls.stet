// Keeps track, while shares are rounded, of how many units each group still has to make up.
import ./chains { Chains }
import ./charges { Charge, are_nested, cost_within, go_backward, sum_between, surplus }

// How many units of one charge its payers, who are at positions `start..end`, haven't paid.
pub data Shortfall { start: Size, end: Size, units: Int } where start < end and units >= 0

// Returns each charge's shortfall, if its payers' amounts go first to the charges before it.
pub fn measure(amounts: [Int], charges: [Charge]) -> List<Shortfall> {
  proved require are_nested(charges) and go_backward(charges)
  proved require every charge in charges { charge.end <= amounts.size }
  proved require every amount in amounts { amount >= 0 }
  claim are_shortfalls(result, amounts, charges)

  // How much the members from each position on have left to spend. Those before `reached` aren't
  // worked out yet, and those inside a group that's been charged aren't needed again.
  var balances = List.filled(amounts.size + 1, i128(0)), reached = amounts.size
  var unpaid = List<Shortfall>()
  for done, charge in charges {
    invariant reached == if done == 0 { amounts.size } else { charges[done - 1].start }
    invariant are_shortfalls(unpaid, amounts, charges[..done])
    invariant are_balances(balances, reached, amounts, charges[..done], unpaid)

    for position in reverse charge.start..reached {
      invariant are_balances(balances, position, amounts, charges[..done], unpaid)

      balances[position] = balances[position + 1] + amounts[position]
    }

    reached = charge.start

    // No earlier group reaches across an end of this one, so their balances tell what it has left.
    prove balances[charge.start] - balances[charge.end]
      == spare(charge, amounts, charges[..done], unpaid)
    paid = Int(min(balances[charge.start] - balances[charge.end], charge.cost()))
    balances[charge.start] -= paid
    unpaid.push(Shortfall { start: charge.start, end: charge.end, units: charge.cost() - paid })
  }

  unpaid
}

// Finds the innermost of a member's groups that's still short. It starts as a copy of the chains of
// charges, and cuts paid charges out of its copy, so that later searches pass fewer of them.
pub type Finder { pub readonly first: List<Size>, next: List<Size> }

pub fn Finder.new(chains: Chains) -> Finder { Finder { first: chains.first, next: chains.next } }

// Returns the index of the first charge that the position shares and that isn't all paid.
pub fn Finder.first_unpaid(edit self, position: Size, unpaid: [Shortfall]) -> Size? {
  proved require @skips_only_paid(unpaid) and position < @first.size
  claim @skips_only_paid(unpaid) and @first == old @first
  claim is_past_only_paid(result else unpaid.size, unpaid, position, 0)
  claim if result is some(found) { found < unpaid.size and unpaid[found].units > 0 }

  var index = @first[position]
  while index < unpaid.size {
    decreases unpaid.size - index

    // All of the position's charges before this one are paid.
    invariant @skips_only_paid(unpaid) and is_past_only_paid(index, unpaid, position, 0)

    if unpaid[index].units > 0 { return index }
    after = @next[index]
    if after < unpaid.size and unpaid[after].units == 0 { @next[index] = @next[after] }
    index = @next[index]
  }

  none
}

// The claims are written in these terms.

spec fn Shortfall.is_owed_by(self, position: Int) -> Bool { @start <= position < @end }

// The units that only the members at these positions are short of.
spec fn units_within(unpaid: [Shortfall], start: Int, end: Int) -> Int {
  unpaid.sum(short => if start <= short.start and short.end <= end { short.units } else { 0 })
}

// The surplus that the group will have once the shortfalls within it are made up.
pub spec fn spare(group: Charge, amounts: [Int], charges: [Charge], unpaid: [Shortfall]) -> Int {
  surplus(group, charges, amounts) + units_within(unpaid, group.start, group.end)
}

// With these units each group would cover its own cost, and one that's short needs all of them.
pub spec fn are_shortfalls(unpaid: [Shortfall], amounts: [Int], charges: [Charge]) -> Bool {
  unpaid.size == charges.size and every index, group in charges {
    unpaid[index].start == group.start
      and unpaid[index].end == group.end
      and spare(group, amounts, charges, unpaid) >= 0
      and (unpaid[index].units == 0 or spare(group, amounts, charges, unpaid) == 0)
  }
}

// From the position `first` on, the balances between groups are right, and none is below a later
// one.
spec fn are_balances(
  balances: [i128],
  first: Int,
  amounts: [Int],
  charges: [Charge],
  unpaid: [Shortfall],
) -> Bool {
  end = amounts.size
  first >= 0
    and balances.size == end + 1
    and (every position, balance in balances { 0 <= balance <= (end - position) * Int.max_value() })
    and every position in first..=end {
      if is_between_groups(position, charges) {
        balances[position]
            == sum_between(amounts, position, end)
              - cost_within(charges, position, end)
              + units_within(unpaid, position, end)
          and every later in position..=end {
            if is_between_groups(later, charges) { balances[position] >= balances[later] }
          }
      }
    }
}

spec fn is_between_groups(position: Int, charges: [Charge]) -> Bool {
  every charge in charges { position <= charge.start or charge.end <= position }
}

// Its chains follow the charges, but may leave out those with nothing left to pay.
pub spec fn Finder.skips_only_paid(self, unpaid: [Shortfall]) -> Bool {
  (every position, index in @first { is_past_only_paid(index, unpaid, position, 0) })
    and @next.size == unpaid.size
    and every index, short in unpaid {
      every position in short.start..short.end {
        is_past_only_paid(@next[index], unpaid, position, index + 1)
      }
    }
}

// `index` is one of the position's charges, or the end, and those from `from` up to it are paid.
pub spec fn is_past_only_paid(index: Int, unpaid: [Shortfall], position: Int, from: Int) -> Bool {
  0 <= from <= index <= unpaid.size
    and (index == unpaid.size or unpaid[index].is_owed_by(position))
    and every skipped in from..index {
      if unpaid[skipped].is_owed_by(position) { unpaid[skipped].units == 0 }
    }
}
