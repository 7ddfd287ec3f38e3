// Turns exact shares into amounts that can be paid.
import big { Nat }

// Rounds each numerator over the denominator to a whole number, so that they still add up to
// `total`. The largest remainders are rounded up, and among equal ones, the earliest.
pub fn round_to_total(numerators: [Nat], denominator: Nat, total: Int) -> List<Int> {
  proved require denominator.value() > 0 and sum_of(numerators) == total * denominator.value()
  claim result.size == numerators.size and result.sum() == total
  claim every index, amount in result {
    is_rounded(amount, numerators[index].value(), denominator.value())
  }

  claim every one, numerator in numerators {
    every other in one + 1..numerators.size {
      are_rounded_in_turn(
        result[one],
        numerator.value(),
        result[other],
        numerators[other].value(),
        denominator.value(),
      )
    }
  }

  var amounts = List<Int>(), remainders = List<Nat>(), inexact = List<Size>(), left_over = total
  for index, numerator in numerators {
    invariant amounts.size == index
      and remainders.size == index
      and amounts.sum() + left_over == total
    invariant every done, amount in amounts {
      amount == numerators[done].value() / denominator.value()
    }

    invariant every done, remainder in remainders {
      remainder.value() == numerators[done].value() % denominator.value()
        and (remainder.value() == 0 or inexact.has(done))
    }

    invariant every later in 0..inexact.size {
      every earlier in 0..later { inexact[earlier] < inexact[later] }
    }

    invariant every done in inexact {
      done < index and numerators[done].value() % denominator.value() > 0
    }

    invariant left_over * denominator.value() == sum_of(remainders) + sum_of(numerators[index..])
    invariant 0 <= sum_of(remainders) <= inexact.size * denominator.value()

    division = numerator.div_rem(denominator) else panic("a denominator isn't 0")
    amount = division.quotient.to_integer().to_int() else panic("no share exceeds the total")
    amounts.push(amount)
    left_over -= amount
    if not division.remainder.is_zero() { inexact.push(index) }
    remainders.push(division.remainder)
  }

  spec unsorted = inexact
  inexact.sort_with((a, b) => remainders[a].compare(remainders[b]) > 0)
  proof permutation_distinct(inexact, unsorted, done => done)
  prove every later in 0..inexact.size {
    every earlier in 0..later {
      remainders[inexact[earlier]].value() > remainders[inexact[later]].value()
        or (remainders[inexact[earlier]].value() == remainders[inexact[later]].value()
          and inexact[earlier] < inexact[later])
    }
  }

  prove 0 <= left_over <= inexact.size
  for done, index in inexact[..left_over] {
    invariant amounts.size == numerators.size and amounts.sum() == total - left_over + done
    invariant every other, amount in amounts {
      amount == numerators[other].value() / denominator.value() + Int(inexact[..done].has(other))
    }

    amounts[index] = amounts[index].checked_add(1) else panic("no share exceeds the total")
  }

  amounts
}

// The claims are written in these terms.

pub spec fn sum_of(numerators: [Nat]) -> Int { numerators.sum(numerator => numerator.value()) }

// The amount is the fraction rounded down, or up if it isn't whole.
pub spec fn is_rounded(amount: Int, numerator: Int, denominator: Int) -> Bool {
  denominator > 0
    and (amount == numerator / denominator
      or (amount == numerator / denominator + 1 and numerator % denominator > 0))
}

// If just one of two amounts went up, it has the larger fraction, or the same and comes first.
pub spec fn are_rounded_in_turn(
  first: Int,
  first_numerator: Int,
  second: Int,
  second_numerator: Int,
  denominator: Int,
) -> Bool {
  if denominator <= 0 { return false }
  first_is_up = first > first_numerator / denominator
  second_is_up = second > second_numerator / denominator
  first_is_up == second_is_up
    or first_is_up == (first_numerator % denominator >= second_numerator % denominator)
}
