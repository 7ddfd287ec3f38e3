// Takes a grant off the members' rounded shares. The lists here are all indexed by member number.

// Divides an amount into whole parts, in proportion to the weights. The units left over go to the
// largest fractions, then to the largest shares, and then to the lowest numbers.
fn divide(amount: Int, weights: [Int], shares: [Int]) -> List<Int> {
  total = total_of(weights)
  var parts = weights.map(weight => Int(i128(amount) * weight / total))
  remainders = weights.map(weight => i128(amount) * weight % total)
  left_over = amount - parts.sum()
  for member in in_turn(remainders, shares)[..left_over] { parts[member] += 1 }
  parts
}

// The members whose parts aren't whole, with the next to be rounded up first.
fn in_turn(remainders: [i128], shares: [Int]) -> List<Int> {
  var queue = List.filled_by(shares.size, member => Int(member))
  queue.retain(member => remainders[member] > 0)
  queue.sort_by(member => (-remainders[member], -shares[member], member))
  queue
}

fn total_of(weights: [Int]) -> i128 { weights.sum(weight => i128(weight)) }
