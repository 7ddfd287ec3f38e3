// Turns exact shares into amounts that can be paid.
//
// A group is the payers of a charge, and its own cost is that of all the charges that nobody else
// shares. If a group paid less than that, the others would pay the rest, and could do better alone.
// So every share is rounded down, and then each group, from the innermost outward, makes up what
// it's short by rounding up its largest fractions.
import big { Nat }
import ./charges {
  Charge, are_nested, are_widening, charged_for, cost_of, cost_within, go_backward,
  have_same_payers, is_payer, sum_between, surplus,
}
import ./proofs/covering
import ./shares { Shares }

// An exact share's whole units, and its turn to be rounded up. The turn saves comparing long
// fractions again for each group.
pub data Portion { units: Int, is_whole: Bool, turn: Int } where units >= 0

// Returns a whole amount for the member at each position.
pub fn round_by_group(shares: Shares, charges: [Charge], members: [Int]) -> List<Int> {
  proved require shares.numerators.size == members.size and shares.cover(charges)
  proved require are_nested(charges) and are_widening(charges)
  proved require cost_of(charges) <= Int.max_value()

  claim result.size == members.size and result.sum() == cost_of(charges)
  claim every position, amount in result {
    amount >= 0
      and is_rounded(amount, shares.numerators[position].value(), shares.denominator.value())
  }

  claim every group in charges { surplus(group, charges, result) >= 0 }
  claim are_in_turn(result, shares, charges, members)

  proof covering.none_exceeds_cost(shares, charges)
  portions = portions_of(shares, members)
  proof covering.groups_can_pay(shares, charges, portions)
  amounts = cover_groups(portions, charges)
  proof covering.adds_up(shares, charges, portions, amounts)
  amounts
}

// Returns one charge for each group, as `round_by_group` needs. The links on both sides of a
// junction can have the same payers, and then their charges are next to each other.
pub fn pooled(charges: [Charge]) -> List<Charge> {
  proved require are_nested(charges) and go_backward(charges)
  proved require cost_of(charges) <= Int.max_value()
  claim are_nested(result) and are_widening(result) and are_pooled(result, charges)

  var groups = List<Charge>()
  for done, charge in charges {
    invariant are_nested(groups) and are_widening(groups) and go_backward(groups)
    invariant are_pooled(groups, charges[..done])
    invariant done == 0
      or (groups.last() is some(last) and have_same_payers(last, charges[done - 1]))

    prove cost_of(groups) + charge.to - charge.from <= cost_of(charges)
    var cost = charge.cost()
    if groups.last() is some(last) and last.start == charge.start and last.end == charge.end {
      cost += last.cost()
      _ = groups.pop()
    }

    groups.push(Charge { ..charge, from: 0, to: cost })
  }

  groups
}

fn portions_of(shares: Shares, members: [Int]) -> List<Portion> {
  proved require shares.numerators.size == members.size and shares.denominator.value() > 0
  proved require every numerator in shares.numerators {
    numerator.value() <= Int.max_value() * shares.denominator.value()
  }

  claim are_portions(result, shares)
  claim every one, portion in result {
    every other, later in result {
      if is_ahead_at(one, other, shares, members) { portion.turn < later.turn }
    }
  }

  var units = List<Int>(), remainders = List<Nat>()
  for numerator in shares.numerators {
    division = numerator.div_rem(shares.denominator) else panic("a denominator isn't 0")
    units.push(division.quotient.to_integer().to_int() else panic("no share exceeds the total"))
    remainders.push(division.remainder)
  }

  var portions = List<Portion>()
  for position, turn in turns_of(remainders, members) {
    portions.push(Portion {
      units: units[position],
      is_whole: remainders[position].is_zero(),
      turn,
    })
  }

  portions
}

// Ranks the positions by their fractions, largest first, and then by their members' numbers.
fn turns_of(remainders: [Nat], members: [Int]) -> List<Int> {
  proved require remainders.size == members.size
  claim result.size == members.size
  claim every one, turn in result {
    every other, later in result {
      if is_ahead(
        members[one],
        remainders[one].value(),
        members[other],
        remainders[other].value(),
      ) {
        turn < later
      }
    }
  }

  var order = List.filled_by(members.size, position => position)
  order.sort_with((a, b) => {
    sign = remainders[a].compare(remainders[b])
    sign > 0 or (sign == 0 and members[a] < members[b])
  })

  var turns = List.filled(members.size, 0)
  for turn, position in order {
    invariant every done in order[..turn] { order.get(turns[done]) == done }

    turns[position] = turn
  }

  prove every position, turn in turns { order.get(turn) == position }
  turns
}

// Starts from the whole units, and tops up each group after those that are within it.
fn cover_groups(portions: [Portion], charges: [Charge]) -> List<Int> {
  proved require are_nested(charges) and are_widening(charges)
  proved require cost_of(charges) <= Int.max_value()
  proved require every group in charges {
    can_pay(group, portions, cost_within(charges, group.start, group.end))
  }

  claim covers(result, portions, charges, charges)

  var amounts = portions.map(portion => portion.units)

  // How much of the link that reaches each position has been charged so far.
  var charged = List.filled(portions.size, 0)
  for done, group in charges {
    invariant covers(amounts, portions, charges[..done], charges)
    invariant charged.size == portions.size
      and every position, part in charged { part == charged_for(charges[..done], position) }

    prove charged_for(charges[..done + 1], group.start) <= cost_of(charges)
    charged[group.start] += group.cost()
    proof covering.own_cost_is_charged(charges, done, charged)
    spec before = amounts
    top_up(edit amounts, portions, group, charged[group.start..group.end].sum())
    proof covering.one_more(portions, charges, done, before, amounts)
  }

  amounts
}

// Rounds up the group's largest fractions until it pays its own cost.
fn top_up(edit amounts: List<Int>, portions: [Portion], group: Charge, own_cost: Int) {
  proved require are_rounded(amounts, portions)
    and can_pay(group, portions, own_cost)
    and own_cost >= 0
  claim is_topped_up(old amounts, amounts, portions, group, own_cost)

  var shortfall = own_cost
  for position in group.start..group.end {
    invariant shortfall >= 0 and shortfall == own_cost - sum_between(amounts, group.start, position)

    shortfall -= amounts[position]
    if shortfall < 0 { return }
  }

  spec before = amounts
  queue = waiting_in(group, portions, amounts)
  for done, position in queue[..shortfall] {
    invariant every other, amount in amounts {
      amount == before[other] + Int(queue[..done].has(other))
    }

    invariant sum_between(amounts, group.start, group.end) == own_cost - shortfall + done

    amounts[position] += 1
  }
}

// The positions in the group that pay less than their exact shares, with the next to go up first.
fn waiting_in(group: Charge, portions: [Portion], amounts: [Int]) -> List<Size> {
  proved require are_rounded(amounts, portions) and group.end <= amounts.size
  claim result.size
    == sum_between(ceilings(portions), group.start, group.end)
      - sum_between(amounts, group.start, group.end)
  claim every position in result { is_waiting(position, group, portions, amounts) }
  claim every position in group.start..group.end {
    if is_waiting(position, group, portions, amounts) { result.has(position) }
  }

  claim every index, later in result {
    every before in 0..index {
      result[before] != later and portions[result[before]].turn <= portions[later].turn
    }
  }

  var queue = List<Size>()
  for position in group.start..group.end {
    invariant queue.all_distinct(each => each)
    invariant every done in queue {
      done < position and is_waiting(done, group, portions, amounts)
    }

    invariant every done in group.start..position {
      if is_waiting(done, group, portions, amounts) { queue.has(done) }
    }

    portion = portions[position]
    if amounts[position] == portion.units and not portion.is_whole { queue.push(position) }
  }

  queue.sort_by_int(position => portions[position].turn)
  queue
}

// The claims are written in these terms.

// They have the same groups of payers, and each run of positions has the same cost of its own.
pub spec fn are_pooled(groups: [Charge], charges: [Charge]) -> Bool {
  cost_of(groups) == cost_of(charges)
    and (every group in groups {
      any charge in charges { have_same_payers(group, charge) }
    })
    and (every charge in charges {
      any group in groups { have_same_payers(group, charge) }
    })
    and every start: Int {
      every end: Int {
        cost_within(groups, start, end) == cost_within(charges, start, end)
      }
    }
}

pub spec fn are_portions(portions: [Portion], shares: Shares) -> Bool {
  denominator = shares.denominator.value()
  denominator > 0
    and portions.size == shares.numerators.size
    and every position, portion in portions {
      portion.units == shares.numerators[position].value() / denominator
        and portion.is_whole == (shares.numerators[position].value() % denominator == 0)
    }
}

pub spec fn Portion.ceiling(self) -> Int {
  if @is_whole { @units } else { @units + 1 }
}

pub spec fn ceilings(portions: [Portion]) -> [Int] { portions.map(portion => portion.ceiling()) }

pub spec fn are_rounded(amounts: [Int], portions: [Portion]) -> Bool {
  amounts.size == portions.size and every position, amount in amounts {
    portions[position].units <= amount <= portions[position].ceiling()
  }
}

pub spec fn can_pay(group: Charge, portions: [Portion], cost: Int) -> Bool {
  group.end <= portions.size and cost <= sum_between(ceilings(portions), group.start, group.end)
}

pub spec fn is_waiting(position: Int, group: Charge, portions: [Portion], amounts: [Int]) -> Bool {
  is_payer(group, position)
    and position < amounts.size
    and position < portions.size
    and amounts[position] < portions[position].ceiling()
}

// The position is in the group, and nobody who's still waiting there has an earlier turn.
pub spec fn had_turn(position: Int, group: Charge, portions: [Portion], amounts: [Int]) -> Bool {
  is_payer(group, position) and position < portions.size and every other, portion in portions {
    if is_waiting(other, group, portions, amounts) { portions[position].turn <= portion.turn }
  }
}

// Each of the groups pays its own cost, and a share went up only for one that pays no more.
pub spec fn covers(
  amounts: [Int],
  portions: [Portion],
  groups: [Charge],
  charges: [Charge],
) -> Bool {
  are_rounded(amounts, portions)
    and (every group in groups { surplus(group, charges, amounts) >= 0 })
    and every position, amount in amounts {
      amount == portions[position].units or any group in groups {
        surplus(group, charges, amounts) == 0 and had_turn(position, group, portions, amounts)
      }
    }
}

pub spec fn is_topped_up(
  before: [Int],
  after: [Int],
  portions: [Portion],
  group: Charge,
  own_cost: Int,
) -> Bool {
  paid = sum_between(after, group.start, group.end)
  after.size == before.size
    and are_rounded(after, portions)
    and paid >= own_cost
    and every position, amount in after {
      amount == before[position]
        or (amount > before[position]
          and paid == own_cost
          and had_turn(position, group, portions, after))
    }
}

// A share went up only for a group with no unit to spare, and after all who are ahead of it there.
pub spec fn are_in_turn(amounts: [Int], shares: Shares, charges: [Charge], members: [Int]) -> Bool {
  every position in 0..amounts.size {
    if is_up_at(position, amounts, shares) {
      any group in charges {
        surplus(group, charges, amounts) == 0
          and is_payer(group, position)
          and every other in group.start..group.end {
            if is_ahead_at(other, position, shares, members) { is_up_at(other, amounts, shares) }
          }
      }
    }
  }
}

spec fn is_up_at(position: Int, amounts: [Int], shares: Shares) -> Bool {
  0 <= position < amounts.size
    and position < shares.numerators.size
    and shares.denominator.value() > 0
    and amounts[position] > shares.numerators[position].value() / shares.denominator.value()
}

spec fn is_ahead_at(one: Int, other: Int, shares: Shares, members: [Int]) -> Bool {
  denominator = shares.denominator.value()
  denominator > 0
    and members.size == shares.numerators.size
    and 0 <= one < members.size
    and 0 <= other < members.size
    and is_ahead(
      members[one],
      shares.numerators[one].value() % denominator,
      members[other],
      shares.numerators[other].value() % denominator,
    )
}

// The amount is the fraction rounded down, or up if it isn't whole.
pub spec fn is_rounded(amount: Int, numerator: Int, denominator: Int) -> Bool {
  denominator > 0
    and (amount == numerator / denominator
      or (amount == numerator / denominator + 1 and numerator % denominator > 0))
}

// The member has the larger fraction, or the same and a lower number.
pub spec fn is_ahead(member: Int, remainder: Int, other: Int, other_remainder: Int) -> Bool {
  remainder > other_remainder or (remainder == other_remainder and member < other)
}
