// Turns exact shares into amounts that can be paid.
//
// A group is the payers of a charge, and its own cost is that of all the charges that nobody else
// shares. If a group paid less than that, the others would pay the rest, and could do better alone.
// So every share is rounded down, and then each group, from the innermost outward, makes up what
// it's short by rounding up its largest fractions.
import big
import ./charges { Charge, are_nested, are_widening, cost_of, surplus }
import ./shares { Shares }

// An exact share's whole units, and its turn to be rounded up. The turn saves comparing long
// fractions again for each group.
data Portion { units: Int, is_whole: Bool, turn: Int }

// Returns a whole amount for the member at each position.
pub fn round_by_group(shares: Shares, charges: [Charge], members: [Int]) -> List<Int> {
  proved require shares.numerators.size == members.size and shares.are_exact(charges)
  proved require every charge in charges { charge.end <= members.size }
  proved require are_nested(charges)
    and are_widening(charges)
    and cost_of(charges) <= Int.max_value()

  spec denominator = shares.denominator.value()
  claim result.size == members.size and result.sum() == cost_of(charges)
  claim every position, amount in result {
    amount >= 0 and is_rounded(amount, shares.numerators[position].value(), denominator)
  }

  claim every group in charges { surplus(group, charges, result) >= 0 }

  portions = portions_of(shares, members)
  var amounts = portions.map(portion => portion.units)

  // How much of the link that reaches each position has been charged so far.
  var charged = List.filled(members.size, 0)
  for group in charges {
    charged[group.start] += group.cost()
    top_up(edit amounts, portions, group, charged[group.start..group.end].sum())
  }

  amounts
}

fn portions_of(shares: Shares, members: [Int]) -> List<Portion> {
  divisions = shares.numerators.map(
    numerator => numerator.div_rem(shares.denominator) else panic("a denominator isn't 0")
  )
  turns = turns_of(divisions, members)
  var portions = List<Portion>()
  for position, division in divisions {
    portions.push(Portion {
      units: division.quotient.to_integer().to_int() else panic("no share exceeds the total"),
      is_whole: division.remainder.is_zero(),
      turn: turns[position],
    })
  }

  portions
}

fn turns_of(divisions: [big.NatDivision], members: [Int]) -> List<Int> {
  var order = List.filled_by(members.size, position => position)
  order.sort_with((a, b) => {
    sign = divisions[a].remainder.compare(divisions[b].remainder)
    sign > 0 or (sign == 0 and members[a] < members[b])
  })

  var turns = List.filled(members.size, 0)
  for turn, position in order { turns[position] = turn }
  turns
}

// Rounds up the group's largest fractions until it pays its own cost.
fn top_up(edit amounts: List<Int>, portions: [Portion], group: Charge, own_cost: Int) {
  shortfall = own_cost - amounts[group.start..group.end].sum()
  if shortfall <= 0 { return }
  queue = waiting_in(group, portions, amounts)
  for position in queue[..shortfall] { amounts[position] += 1 }
}

// The positions in the group that pay less than their exact shares, with the next to go up first.
fn waiting_in(group: Charge, portions: [Portion], amounts: [Int]) -> List<Size> {
  var queue = List<Size>()
  for position in group.start..group.end {
    portion = portions[position]
    if amounts[position] == portion.units and not portion.is_whole { queue.push(position) }
  }

  queue.sort_by_int(position => portions[position].turn)
  queue
}

// The claims are written in these terms.

// The amount is the fraction rounded down, or up if it isn't whole.
pub spec fn is_rounded(amount: Int, numerator: Int, denominator: Int) -> Bool {
  denominator > 0
    and (amount == numerator / denominator
      or (amount == numerator / denominator + 1 and numerator % denominator > 0))
}

// The member has the larger fraction, or the same and a lower number.
pub spec fn is_ahead(member: Int, remainder: Int, other: Int, other_remainder: Int) -> Bool {
  remainder > other_remainder or (remainder == other_remainder and member < other)
}
