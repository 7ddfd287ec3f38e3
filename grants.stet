// Takes a grant off the members' rounded shares. The lists here are all indexed by member number.
import ./proofs/grant_rule
import ./rounding { is_rounded }

// Why a grant was refused.
pub type GrantProblem = negative | more_than_cost

GrantProblem is Shown {
  fn text(self) -> Text {
    match self {
      :negative => "the grant is negative"
      :more_than_cost => "the grant is more than the network's cost"
    }
  }
}

// What's left of a grant, and who shares it. A member who's paid off has a share and a weight of 0.
type Pool { amount: Int, shares: List<Int>, weights: List<Int> }

// Returns what's left of each share. A member whose share is 0 takes no part.
pub fn take_off(grant: Int, shares: [Int], weights: [Int]) -> List<Int> fails GrantProblem {
  proved require payers_have_weights(shares, weights) and shares.sum() <= Int.max_value()
  claim if grant < 0 {
    fails :negative
  } else if grant > shares.sum() {
    fails :more_than_cost
  } else {
    succeeds
  }

  claim if succeeds {
    result.sum() + grant == shares.sum() and fit_in(result, shares)
  }

  claim if succeeds {
    follows_rule(result, grant, shares, of_payers(weights, shares))
  }

  claim if succeeds {
    is_in_proportion(result, grant, shares, of_payers(weights, shares))
  }

  if grant < 0 { fail :negative }
  if grant > shares.sum() { fail :more_than_cost }

  counted =
    List.filled_by(weights.size, member => if shares[member] == 0 { 0 } else { weights[member] })
  spread(grant, shares, counted)
}

// Divides the grant by these weights until its parts fit, and returns what's left of each share.
fn spread(grant: Int, shares: [Int], weights: [Int]) -> List<Int> {
  proved require payers_have_weights(shares, weights)
    and 0 <= grant <= shares.sum() <= Int.max_value()
  claim result.sum() + grant == shares.sum() and fit_in(result, shares)
  claim follows_rule(result, grant, shares, weights)
  claim is_in_proportion(result, grant, shares, weights)

  var pool = Pool { amount: grant, shares, weights }
  while pool.amount > 0 {
    invariant pool.amount >= 0 and pool.shares.sum() - pool.amount == shares.sum() - grant
    invariant payers_have_weights(pool.shares, pool.weights) and fit_in(pool.shares, shares)
    invariant pool.is_rest_of(grant, shares, weights)

    // The grant is only divided again if its first parts didn't fit.
    invariant (pool.amount == grant and pool.shares == shares and pool.weights == weights)
      or every parts: List<Int> {
        not (is_division(parts, grant, weights, shares) and fit_in(parts, shares))
      }

    decreases pool.weights.sum()

    parts = divide(pool.amount, pool.weights, pool.shares)
    proof grant_rule.is_only_division(parts, pool.amount, pool.weights, pool.shares)
    left = List.filled_by(parts.size, member => pool.shares[member] - parts[member])
    if left.all(amount => amount >= 0) {
      proof grant_rule.one_rate_is_fair(
        left,
        grant,
        shares,
        weights,
        pool.amount,
        pool.weights.sum(),
      )
      return left
    }

    // A part that's too large still reaches its share when it's rounded down, so the pool shrinks.
    spec overpaid = left.find_where(amount => amount < 0) else 0
    prove pool.can_pay_off(overpaid) and pool.weights[overpaid] > 0
    pool.pay_off()
  }

  pool.shares
}

// Pays the whole of each share that its member's part reaches. A part that would have to be rounded
// up doesn't count, since that would leave the others less than their parts.
fn Pool.pay_off(edit self) {
  proved require payers_have_weights(@shares, @weights) and can_divide(@amount, @weights)
  claim @has_paid_off(old self, @shares.size)
  claim every member in 0..@shares.size {
    if (old self).can_pay_off(member) and (old @weights)[member] > 0 {
      @weights.sum() < (old @weights).sum()
    }
  }

  spec before = self
  for member, part in rounded_down(@amount, @weights) {
    invariant @has_paid_off(before, member)

    if part >= @shares[member] {
      @amount -= @shares[member]
      @shares[member] = 0
      @weights[member] = 0
    }
  }
}

// Divides an amount into whole parts, in proportion to the weights. The units left over go to the
// largest fractions, then to the largest shares, and then to the lowest numbers.
fn divide(amount: Int, weights: [Int], shares: [Int]) -> List<Int> {
  proved require can_divide(amount, weights) and shares.size == weights.size
  proved require every share in shares { share >= 0 }
  claim is_division(result, amount, weights, shares)

  total = total_of(weights)
  var parts = rounded_down(amount, weights)
  remainders = weights.map(weight => i128(amount) * weight % total)

  // No more units are left over than there are fractions to round up.
  proof grant_rule.leaves_few_units(amount, weights, total)
  prove every part in parts { part >= 0 }
  prove remainders == weights.map(weight => amount * weight % total)
  prove parts.sum() <= amount <= parts.sum() + remainders.count(remainder => remainder > 0)
  left_over = amount - parts.sum()
  queue = queue_for_left_over(remainders, shares)
  spec before = parts
  for done, member in queue[..left_over] {
    invariant parts.sum() == before.sum() + done
    invariant every other, part in parts { part == before[other] + Int(queue[..done].has(other)) }

    prove every part in parts { part >= 0 }
    prove parts[member] <= parts.sum()
    parts[member] += 1
  }

  parts
}

fn rounded_down(amount: Int, weights: [Int]) -> List<Int> {
  proved require can_divide(amount, weights)
  claim result == weights.map(weight => amount * weight / weights.sum())

  total = total_of(weights)
  weights.map(weight => Int(i128(amount) * weight / total))
}

// The members whose parts aren't whole, with the next to be rounded up first.
fn queue_for_left_over(remainders: [i128], shares: [Int]) -> List<Int> {
  proved require remainders.size == shares.size and every share in shares { share >= 0 }
  claim result.size == remainders.count(remainder => remainder > 0)
  claim every member in result { 0 <= member < shares.size and remainders[member] > 0 }
  claim every member, remainder in remainders {
    if remainder > 0 { result.has(member) }
  }

  claim every index, later in result {
    every earlier in result[..index] {
      gets_unit_first(
        (remainders[earlier], shares[earlier], earlier),
        (remainders[later], shares[later], later),
      )
    }
  }

  var queue = List.filled_by(shares.size, member => Int(member))
  queue.retain(member => remainders[member] > 0)
  queue.sort_by(member => (-remainders[member], -shares[member], member))
  queue
}

fn total_of(weights: [Int]) -> i128 {
  claim result == weights.sum()

  weights.sum(weight => i128(weight))
}

// The claims are written in these terms.

// Each amount is from 0 to its member's share.
pub spec fn fit_in(amounts: [Int], shares: [Int]) -> Bool {
  amounts.size == shares.size and every member, amount in amounts { 0 <= amount <= shares[member] }
}

// The weights, with 0 for each member who has nothing to pay.
pub spec fn of_payers(weights: [Int], shares: [Int]) -> [Int] {
  range_list(0, weights.size)
    .map(member => if shares.get(member) == 0 { 0 } else { weights.get(member) else 0 })
}

// If the grant's whole parts all fit their shares, they're just what comes off.
pub spec fn follows_rule(left: [Int], grant: Int, shares: [Int], weights: [Int]) -> Bool {
  left.size == shares.size and every parts: List<Int> {
    if is_division(parts, grant, weights, shares) and fit_in(parts, shares) {
      every member, part in parts { left[member] == shares[member] - part }
    }
  }
}

// The parts add up to the amount. Each is its exact part rounded down, or up if those of all who
// get a unit first were too.
pub spec fn is_division(parts: [Int], amount: Int, weights: [Int], shares: [Int]) -> Bool {
  total = weights.sum()
  parts.size == weights.size
    and parts.size == shares.size
    and parts.sum() == amount
    and total > 0
    and (every member, part in parts { is_rounded(part, amount * weights[member], total) })
    and every one, weight in weights {
      every other, other_weight in weights {
        if parts[other] > amount * other_weight / total
            and gets_unit_first(
              (amount * weight % total, shares[one], one),
              (amount * other_weight % total, shares[other], other),
            ) {
          parts[one] > amount * weight / total
        }
      }
    }
}

// Each is a member's remainder, share and number.
spec fn gets_unit_first(one: (Int, Int, Int), other: (Int, Int, Int)) -> Bool {
  if one.0 != other.0 { return one.0 > other.0 }
  if one.1 != other.1 { return one.1 > other.1 }
  one.2 < other.2
}

// Whoever still pays got at least its part of the grant, rounded down. Nobody got more than it did
// for each unit of weight, apart from less than a unit of rounding on each side.
pub spec fn is_in_proportion(left: [Int], grant: Int, shares: [Int], weights: [Int]) -> Bool {
  left.size == shares.size and left.size == weights.size and every payer, amount in left {
    got = shares[payer] - amount
    if amount > 0 {
      (got + 1) * weights.sum() > grant * weights[payer] and every other, weight in weights {
        (got + 1) * weight > (shares[other] - left[other] - 1) * weights[payer]
      }
    }
  }
}

// Nothing is negative, and whoever has anything to pay has a weight.
spec fn payers_have_weights(shares: [Int], weights: [Int]) -> Bool {
  shares.size == weights.size and every member, weight in weights {
    weight >= 0 and shares[member] >= 0 and (weight > 0 or shares[member] == 0)
  }
}

spec fn can_divide(amount: Int, weights: [Int]) -> Bool {
  amount >= 0 and weights.sum() > 0 and every weight in weights { weight >= 0 }
}

// The member's exact part is at least its share.
spec fn Pool.can_pay_off(self, member: Int) -> Bool {
  (@shares.get(member) else 0) * @weights.sum() <= @amount * (@weights.get(member) else 0)
}

// Of the members below `end`, just those who could be paid off have been. That leaves the others
// no less for each unit of weight.
spec fn Pool.has_paid_off(self, before: Pool, end: Int) -> Bool {
  payers_have_weights(@shares, @weights)
    and @shares.size == before.shares.size
    and @weights.size == before.weights.size
    and @amount >= 0
    and @shares.sum() - @amount == before.shares.sum() - before.amount
    and @amount * before.weights.sum() >= before.amount * @weights.sum()
    and every member in 0..@shares.size {
      if member < end and before.can_pay_off(member) {
        @shares[member] == 0 and @weights[member] == 0
      } else {
        @shares[member] == before.shares[member] and @weights[member] == before.weights[member]
      }
    }
}

// Each member is as it was, or else is paid off and got no more for each unit of weight than the
// others now would. That's at least what they would have got at first.
spec fn Pool.is_rest_of(self, grant: Int, shares: [Int], weights: [Int]) -> Bool {
  @shares.size == shares.size
    and @weights.size == shares.size
    and weights.size == shares.size
    and @amount * weights.sum() >= grant * @weights.sum()
    and every member, share in shares {
      (@shares[member] == share and @weights[member] == weights[member])
        or (@weights[member] == 0 and share * @weights.sum() <= @amount * weights[member])
    }
}
