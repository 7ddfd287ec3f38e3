// Adds up each member's part of the charges, exactly.
import big { Integer, Nat }
import ./charges { Charge }

// The share of the member at each position. With one denominator for all, adding is cheap.
pub data Shares { numerators: List<Nat>, denominator: Nat }

pub fn add_up(member_count: Size, charges: [Charge]) -> Shares {
  denominator = common_denominator(charges)
  var numerators = List<Nat>(), running = Integer.from_int(0)
  for change in take changes_by_position(member_count, charges, denominator) {
    running = running.add(change)
    if running.negative { panic("no charge is negative") }
    numerators.push(running.magnitude)
  }

  Shares { numerators, denominator }
}

// How much more each member pays than the one before. A charge changes that at its two ends only,
// however many members it covers.
fn changes_by_position(member_count: Size, charges: [Charge], denominator: Nat) -> List<Integer> {
  var changes = List.filled(member_count, Integer.from_int(0))
  for charge in charges {
    part = divide(denominator, charge.payer_count()).quotient.to_integer().mul_int(charge.cost())
    changes[charge.start] = changes[charge.start].add(part)
    if charge.end < member_count { changes[charge.end] = changes[charge.end].sub(part) }
  }

  changes
}

// The least number that every charge's count of payers divides.
fn common_denominator(charges: [Charge]) -> Nat {
  var multiple = Nat.from_u64(1)
  for charge in charges {
    multiple = least_common_multiple(multiple, charge.payer_count())
  }

  multiple
}

fn least_common_multiple(number: Nat, count: Int) -> Nat {
  remainder = divide(number, count).remainder.to_u64() else panic("it's less than the count")
  number.mul(Nat.from_u64(u64(count / count.gcd(Int(remainder)))))
}

fn divide(number: Nat, count: Int) -> big.NatDivision {
  number.div_rem(Nat.from_u64(u64(count))) else panic("every charge has a payer")
}
