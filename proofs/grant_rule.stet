// Why a grant can be divided into whole parts in just one way, and why that favors nobody. It
// serves `after_grant`, after any of the four calls.
import ../grants { is_division, is_in_proportion }

// Rounding down loses less than a unit from each part that isn't whole, and nothing from the rest.
pub proof fn leaves_few_units(amount: Int, weights: [Int], total: Int) {
  require amount >= 0, total > 0, every weight in weights { weight >= 0 }

  spec units = weights.map(weight => amount * weight / total).sum()
  spec broken = weights.map(weight => amount * weight % total).count(remainder => remainder > 0)
  claim units * total <= amount * weights.sum() <= (units + broken) * total

  if weights.size > 0 { leaves_few_units(amount, weights[..weights.size - 1], total) }
}

// The rule leaves no choice.
pub proof fn is_only_division(parts: [Int], amount: Int, weights: [Int], shares: [Int]) {
  require is_division(parts, amount, weights, shares)
  claim every others: List<Int> {
    if is_division(others, amount, weights, shares) { others == parts }
  } by {
    // If they differed, each would round up somebody whom the other doesn't, and each of those
    // members would have to get its unit first.
    one_is_smaller(parts, others)
    one_is_smaller(others, parts)
  }
}

proof fn one_is_smaller(parts: [Int], others: [Int]) {
  require parts.size == others.size, parts.sum() <= others.sum()
  claim parts == others or any member, part in parts { part < others[member] }
}

// Those who still pay got `amount / total` for each unit of weight, give or take less than a unit,
// and nobody got more. That rate is at least the whole grant's.
pub proof fn one_rate_is_fair(
  left: [Int],
  grant: Int,
  shares: [Int],
  weights: [Int],
  amount: Int,
  total: Int,
) {
  require left.size == shares.size, left.size == weights.size
  require total > 0, weights.sum() > 0, amount * weights.sum() >= grant * total
  require every member, weight in weights {
    weight >= 0 and (shares[member] - left[member] - 1) * total < amount * weight
  }

  require every payer, weight in weights {
    if left[payer] > 0 {
      weight > 0 and (shares[payer] - left[payer] + 1) * total > amount * weight
    }
  }

  claim is_in_proportion(left, grant, shares, weights)
}
