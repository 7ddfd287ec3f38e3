// Turns exact shares into amounts that can be paid.
import big { Nat }

// Rounds each numerator over the denominator to a whole number, so that they still add up to
// `total`. The largest remainders are rounded up, and among equal ones, the earliest.
pub fn round_to_total(numerators: [Nat], denominator: Nat, total: Int) -> List<Int> {
  claim result.size == numerators.size and result.sum() == total

  var amounts = List<Int>(), remainders = List<Nat>()
  for numerator in numerators {
    division = numerator.div_rem(denominator) else panic("a denominator isn't 0")
    amounts.push(division.quotient.to_integer().to_int() else panic("no share exceeds the total"))
    remainders.push(division.remainder)
  }

  var order = List.filled_by(amounts.size, index => index)
  order.sort_with((a, b) => remainders[a].compare(remainders[b]) > 0)
  left_over = total - amounts.sum()
  for done, index in order[..left_over] {
    invariant amounts.sum() == total - left_over + done

    amounts[index] += 1
  }

  amounts
}
