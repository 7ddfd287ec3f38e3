// Adds up each member's part of the charges, exactly.
import big { Integer, Nat }
import ./charges {
  Charge, cost_of, cost_within, divide_by_weight, owed, paid, part_of, sum_between,
}

// The share of the member at each position. With one denominator for all, adding is cheap.
pub data Shares { numerators: List<Nat>, denominator: Nat }

// The shares are for a weight of 1.
pub fn add_up(member_count: Size, charges: [Charge]) -> Shares {
  proved require every charge in charges { charge.end <= member_count }
  claim result.numerators.size == member_count and result.are_exact(charges)
  claim never panics except ["deep recursion"]

  denominator = common_denominator(charges)
  var numerators = List<Nat>(), running = Integer.from_int(0)
  for position, change in take changes_by_position(member_count, charges, denominator) {
    invariant numerators.size == position
    invariant running.value() == owed(charges, position - 1, denominator.value())

    running = running.add(change)
    prove every charge in charges { paid(charge, position, denominator.value()) >= 0 }
    prove running.value() >= 0
    if running.negative { panic("no charge is negative") }
    numerators.push(running.magnitude)
  }

  Shares { numerators, denominator }
}

// The shares of members who have these weights.
pub fn Shares.times(take self, weights: [Int]) -> Shares {
  proved require weights.size == @numerators.size and every weight in weights { weight > 0 }
  claim result.denominator == (old self).denominator and result.numerators.size == weights.size
  claim every position, weight in weights {
    result.numerators[position].value() == weight * (old self).numerators[position].value()
  }

  for position, weight in weights {
    if weight > 1 {
      @numerators[position] = @numerators[position].mul(Nat.from_u64(u64(weight)))
    }
  }

  self
}

// How much more each member pays than the one before. A charge changes that at its two ends only,
// however many members share it.
fn changes_by_position(member_count: Size, charges: [Charge], denominator: Nat) -> List<Integer> {
  proved require every charge in charges { charge.end <= member_count }
  claim result.size == member_count and are_changes(result, charges, denominator.value())

  var changes = List.filled(member_count, Integer.from_int(0))
  for index, charge in charges {
    invariant changes.size == member_count
      and are_changes(changes, charges[..index], denominator.value())

    part = divide(denominator, charge.weight).quotient.to_integer().mul_int(charge.cost())
    prove part.value() == part_of(charge, denominator.value())
    changes[charge.start] = changes[charge.start].add(part)
    if charge.end < member_count { changes[charge.end] = changes[charge.end].sub(part) }
  }

  changes
}

// The least number that every charge's weight divides.
fn common_denominator(charges: [Charge]) -> Nat {
  var multiple = Nat.from_u64(1)
  for charge in charges { multiple = least_common_multiple(multiple, charge.weight) }

  multiple
}

fn least_common_multiple(take number: Nat, count: Int) -> Nat {
  proved require count > 0 and number.value() > 0
  claim result.value() > 0 and result.value() % count == 0
  claim every divisor: Int {
    if divisor > 0 and number.value() % divisor == 0 { result.value() % divisor == 0 }
  }

  remainder = divide(number, count).remainder.to_u64() else panic("it's less than the count")
  if remainder == 0 { return number }
  common = count.gcd(Int(remainder))
  number.mul(Nat.from_u64(u64(count / common)))
}

fn divide(number: Nat, count: Int) -> big.NatDivision {
  require count > 0

  number.div_rem(Nat.from_u64(u64(count))) else panic("every charge has a payer")
}

// The claims are written in these terms.

pub spec fn Shares.are_exact(self, charges: [Charge]) -> Bool {
  divide_by_weight(charges, @denominator.value()) and every position, numerator in @numerators {
    numerator.value() == owed(charges, position, @denominator.value())
  }
}

pub spec fn Shares.are_by_weight(self, charges: [Charge], weights: [Int]) -> Bool {
  divide_by_weight(charges, @denominator.value())
    and @numerators.size == weights.size
    and every position, numerator in @numerators {
      numerator.value() == weights[position] * owed(charges, position, @denominator.value())
    }
}

pub spec fn Shares.values(self) -> [Int] { @numerators.map(numerator => numerator.value()) }

// The shares add up to the charges, and each group's cover those that nobody else shares.
pub spec fn Shares.pay_for(self, charges: [Charge]) -> Bool {
  denominator = @denominator.value()
  denominator > 0 and @values().sum() == cost_of(charges) * denominator and every group in charges {
    group.end <= @numerators.size
      and sum_between(@values(), group.start, group.end)
        >= cost_within(charges, group.start, group.end) * denominator
  }
}

spec fn are_changes(changes: [Integer], charges: [Charge], denominator: Int) -> Bool {
  every position, change in changes {
    change.value()
      == owed(charges, position, denominator) - owed(charges, position - 1, denominator)
  }
}
