// Turns exact shares into whole amounts that can be paid.
//
// A group is the payers of a charge, and its own cost is that of all the charges that nobody else
// shares. It covers that cost if its members pay at least as much between them. Every group has to,
// or the others would pay the rest, and could do better alone.
//
// Every share is rounded down, which leaves some groups short. The members then take one turn each,
// from the largest fraction down, and among equal ones from the lowest number up. A member who's in
// a group that's still short is rounded up, and its unit goes to the innermost such group.
import big { Nat }
import ./chains { Chains }
import ./charges {
  Charge, are_nested, cost_of, cost_within, go_backward, is_payer, sum_between, surplus,
}
import ./proofs/rounding_rule
import ./shares { Shares }
import ./shortfalls { Finder, Shortfall, are_shortfalls, spare }

// An exact share's whole units, and whether that's all of it.
pub data Portion { units: Int, is_whole: Bool } where units >= 0

// Returns a whole amount for the member at each position.
pub fn round_by_group(
  shares: Shares,
  charges: [Charge],
  chains: Chains,
  members: [Int],
) -> List<Int> {
  proved require shares.numerators.size == members.size and shares.pay_for(charges)
  proved require are_nested(charges) and go_backward(charges)
  proved require chains.first.size == members.size and chains.follow(charges)
  proved require cost_of(charges) <= Int.max_value()

  claim result.size == members.size and result.sum() == cost_of(charges)
  claim every position, amount in result {
    amount >= 0
      and is_rounded(amount, shares.numerators[position].value(), shares.denominator.value())
  }

  claim every group in charges { surplus(group, charges, result) >= 0 }
  claim are_in_turn(result, shares, charges, members)

  proof rounding_rule.none_exceeds_cost(shares, charges)
  (portions, queue) = portions_of(shares, members)
  proof rounding_rule.groups_can_pay(shares, charges, portions)
  amounts = take_turns(portions, queue, charges, chains)
  proof rounding_rule.adds_up(shares, charges, portions, queue, amounts)
  proof rounding_rule.keeps_turns(shares, charges, members, portions, queue, amounts)
  amounts
}

// Returns each position's portion, and the positions in their turn to be rounded up.
fn portions_of(shares: Shares, members: [Int]) -> (List<Portion>, List<Size>) {
  proved require shares.numerators.size == members.size and shares.denominator.value() > 0
  proved require every numerator in shares.numerators {
    numerator.value() <= Int.max_value() * shares.denominator.value()
  }

  claim are_portions(result.0, shares) and lists_all(result.1, members.size)
  claim is_by_turn(result.1, shares, members)

  var portions = List<Portion>(), remainders = List<Nat>()
  for numerator in shares.numerators {
    division = numerator.div_rem(shares.denominator) else panic("a denominator isn't 0")
    units = division.quotient.to_integer().to_int() else panic("no share exceeds the total")
    portions.push(Portion { units, is_whole: division.remainder.is_zero() })
    remainders.push(division.remainder)
  }

  (portions, by_fraction(remainders, members))
}

// Sorts the positions by their fractions, largest first, and then by their members' numbers.
fn by_fraction(remainders: [Nat], members: [Int]) -> List<Size> {
  proved require remainders.size == members.size
  claim lists_all(result, members.size)
  claim every turn, later in result {
    every before in 0..turn {
      not is_ahead(
        members[later],
        remainders[later].value(),
        members[result[before]],
        remainders[result[before]].value(),
      )
    }
  }

  // Equal fractions would be read to their last digits each time that they were compared, and free
  // links give many members the same one.
  firsts = first_equals(remainders)
  var queue = List<Size>.filled_by(members.size, position => position)
  queue.sort_with((a, b) => {
    sign = if firsts[a] == firsts[b] { 0 } else { remainders[a].compare(remainders[b]) }
    sign > 0 or (sign == 0 and members[a] < members[b])
  })

  queue
}

// For each number, the index of an equal one, which is nearly always the first. They're looked up
// by their last 192 bits, since hashing all of each would take almost as long as dividing it did.
fn first_equals(numbers: [Nat]) -> List<Size> {
  claim result.size == numbers.size
  claim every index, first in result {
    first < numbers.size and numbers[first].value() == numbers[index].value()
  }

  var seen = Map<[u64], Size>(), firsts = List<Size>()
  for index, number in numbers {
    first = seen.get_or_insert(number.limbs.first_items(3), index)
    firsts.push(if first < index and numbers[first] == number { first } else { index })
  }

  firsts
}

// Starts from the whole units. Each member in its turn then goes up for the innermost of its groups
// that's still short, if there is one. Groups can be nested as deep as there are members, so
// nothing here may go through all of a group's payers, or all of a payer's groups.
fn take_turns(portions: [Portion], queue: [Size], charges: [Charge], chains: Chains) -> List<Int> {
  proved require are_nested(charges) and go_backward(charges) and lists_all(queue, portions.size)
  proved require chains.first.size == portions.size and chains.follow(charges)
  proved require every portion in portions { portion.ceiling() <= Int.max_value() }
  proved require every group in charges {
    can_pay(group, portions, cost_within(charges, group.start, group.end))
  }

  claim is_finished(result, portions, queue, charges)

  var amounts = portions.map(portion => portion.units)
  var unpaid = shortfalls.measure(amounts, charges), finder = Finder(chains)
  for turn, position in queue {
    invariant finder.first.size == portions.size and finder.skips_only_paid(unpaid)
    invariant have_had_turns(turn, queue, amounts, portions, charges, unpaid)

    if portions[position].is_whole { continue }
    index = finder.first_unpaid(position, unpaid) else continue
    spec before = (amounts, unpaid)
    amounts[position] += 1
    unpaid[index].units -= 1
    proof rounding_rule.one_more(
      turn, queue, portions, charges, index, before.0, before.1, amounts, unpaid,
    )
  }

  proof rounding_rule.all_is_paid(queue, amounts, portions, charges, unpaid)
  amounts
}

// The claims are written in these terms.

pub spec fn are_portions(portions: [Portion], shares: Shares) -> Bool {
  denominator = shares.denominator.value()
  denominator > 0
    and portions.size == shares.numerators.size
    and every position, portion in portions {
      portion.units == shares.numerators[position].value() / denominator
        and portion.is_whole == (shares.numerators[position].value() % denominator == 0)
    }
}

pub spec fn Portion.ceiling(self) -> Int {
  if @is_whole { @units } else { @units + 1 }
}

pub spec fn ceilings(portions: [Portion]) -> [Int] { portions.map(portion => portion.ceiling()) }

pub spec fn are_rounded(amounts: [Int], portions: [Portion]) -> Bool {
  amounts.size == portions.size and every position, amount in amounts {
    portions[position].units <= amount <= portions[position].ceiling()
  }
}

pub spec fn can_pay(group: Charge, portions: [Portion], cost: Int) -> Bool {
  group.end <= portions.size and cost <= sum_between(ceilings(portions), group.start, group.end)
}

pub spec fn is_waiting(position: Int, group: Charge, portions: [Portion], amounts: [Int]) -> Bool {
  is_payer(group, position)
    and position < amounts.size
    and position < portions.size
    and amounts[position] < portions[position].ceiling()
}

// The queue has each position once.
pub spec fn lists_all(queue: [Size], count: Int) -> Bool {
  (every position in 0..count { queue.has(position) }) and every turn, position in queue {
    position < count and every before in 0..turn { queue[before] != position }
  }
}

// Nobody is ahead of someone who's earlier in the queue.
pub spec fn is_by_turn(queue: [Size], shares: Shares, members: [Int]) -> Bool {
  every turn, later in queue {
    every before in 0..turn { not is_ahead_at(later, queue[before], shares, members) }
  }
}

// Nobody in the group whose turn is before this one is still waiting.
pub spec fn has_reached(
  turn: Int,
  queue: [Size],
  group: Charge,
  portions: [Portion],
  amounts: [Int],
) -> Bool {
  every before, position in queue {
    before >= turn or not is_waiting(position, group, portions, amounts)
  }
}

// Each group covers its own cost, and a share went up only in its turn, for one that pays no more.
pub spec fn is_finished(
  amounts: [Int],
  portions: [Portion],
  queue: [Size],
  charges: [Charge],
) -> Bool {
  are_rounded(amounts, portions)
    and lists_all(queue, portions.size)
    and (every group in charges { surplus(group, charges, amounts) >= 0 })
    and every turn, position in queue {
      amounts[position] == portions[position].units or any group in charges {
        surplus(group, charges, amounts) == 0
          and is_payer(group, position)
          and has_reached(turn, queue, group, portions, amounts)
      }
    }
}

// That many members have had their turns. Nobody was passed over in a group that's still short, and
// whoever went up did so in turn, for a group with nothing to spare.
pub spec fn have_had_turns(
  count: Int,
  queue: [Size],
  amounts: [Int],
  portions: [Portion],
  charges: [Charge],
  unpaid: [Shortfall],
) -> Bool {
  are_rounded(amounts, portions)
    and lists_all(queue, portions.size)
    and are_shortfalls(unpaid, amounts, charges)
    and (every index, group in charges {
      unpaid[index].units == 0 or has_reached(count, queue, group, portions, amounts)
    })
    and every turn, position in queue {
      amounts[position] == portions[position].units
        or (turn < count and any group in charges {
          spare(group, amounts, charges, unpaid) == 0
            and is_payer(group, position)
            and has_reached(turn, queue, group, portions, amounts)
        })
    }
}

// A share went up only for a group with no unit to spare, and after all who are ahead of it there.
pub spec fn are_in_turn(amounts: [Int], shares: Shares, charges: [Charge], members: [Int]) -> Bool {
  every position in 0..amounts.size {
    if is_up_at(position, amounts, shares) {
      any group in charges {
        surplus(group, charges, amounts) == 0
          and is_payer(group, position)
          and every other in group.start..group.end {
            if is_ahead_at(other, position, shares, members) { is_up_at(other, amounts, shares) }
          }
      }
    }
  }
}

spec fn is_up_at(position: Int, amounts: [Int], shares: Shares) -> Bool {
  0 <= position < amounts.size
    and position < shares.numerators.size
    and shares.denominator.value() > 0
    and amounts[position] > shares.numerators[position].value() / shares.denominator.value()
}

spec fn is_ahead_at(one: Int, other: Int, shares: Shares, members: [Int]) -> Bool {
  denominator = shares.denominator.value()
  denominator > 0
    and members.size == shares.numerators.size
    and 0 <= one < members.size
    and 0 <= other < members.size
    and is_ahead(
      members[one],
      shares.numerators[one].value() % denominator,
      members[other],
      shares.numerators[other].value() % denominator,
    )
}

// The amount is the fraction rounded down, or up if it isn't whole.
pub spec fn is_rounded(amount: Int, numerator: Int, denominator: Int) -> Bool {
  denominator > 0
    and (amount == numerator / denominator
      or (amount == numerator / denominator + 1 and numerator % denominator > 0))
}

// The member has the larger fraction, or the same and a lower number.
pub spec fn is_ahead(member: Int, remainder: Int, other: Int, other_remainder: Int) -> Bool {
  remainder > other_remainder or (remainder == other_remainder and member < other)
}
