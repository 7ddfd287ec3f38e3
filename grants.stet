// Takes a grant off the members' rounded shares. The lists here are all indexed by member number.

// Why a grant was refused.
pub type GrantProblem = negative | more_than_cost

GrantProblem is Shown {
  fn text(self) -> Text {
    match self {
      :negative => "the grant is negative"
      :more_than_cost => "the grant is more than the network's cost"
    }
  }
}

// What's left of a grant, and who shares it. A member who's paid off has a share and a weight of 0.
type Pool { amount: Int, shares: List<Int>, weights: List<Int> }

// Returns what's left of each share.
pub fn take_off(grant: Int, take shares: List<Int>, take weights: List<Int>) -> List<Int>
    fails GrantProblem {
  if grant < 0 { fail :negative }
  if grant > shares.sum() { fail :more_than_cost }

  var pool = Pool { amount: grant, shares, weights }
  while pool.amount > 0 {
    parts = divide(pool.amount, pool.weights, pool.shares)
    left = List.filled_by(parts.size, member => pool.shares[member] - parts[member])
    if left.all(amount => amount >= 0) { return left }
    pool.pay_off_covered()
  }

  pool.shares
}

// Pays the whole of each share that its member's part covers. A part that would have to be rounded
// up doesn't count, since that would leave the others less than their parts.
fn Pool.pay_off_covered(edit self) {
  for member, part in rounded_down(@amount, @weights) {
    if part >= @shares[member] {
      @amount -= @shares[member]
      @shares[member] = 0
      @weights[member] = 0
    }
  }
}

// Divides an amount into whole parts, in proportion to the weights. The units left over go to the
// largest fractions, then to the largest shares, and then to the lowest numbers.
fn divide(amount: Int, weights: [Int], shares: [Int]) -> List<Int> {
  total = total_of(weights)
  var parts = rounded_down(amount, weights)
  remainders = weights.map(weight => i128(amount) * weight % total)
  left_over = amount - parts.sum()
  for member in in_turn(remainders, shares)[..left_over] { parts[member] += 1 }
  parts
}

fn rounded_down(amount: Int, weights: [Int]) -> List<Int> {
  total = total_of(weights)
  weights.map(weight => Int(i128(amount) * weight / total))
}

// The members whose parts aren't whole, with the next to be rounded up first.
fn in_turn(remainders: [i128], shares: [Int]) -> List<Int> {
  var queue = List.filled_by(shares.size, member => Int(member))
  queue.retain(member => remainders[member] > 0)
  queue.sort_by(member => (-remainders[member], -shares[member], member))
  queue
}

fn total_of(weights: [Int]) -> i128 { weights.sum(weight => i128(weight)) }
