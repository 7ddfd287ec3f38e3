// Why a grant can be divided into whole parts.

// Rounding down loses less than a unit from each part that isn't whole, and nothing from the rest.
pub proof fn leaves_few_units(amount: Int, weights: [Int], total: Int) {
  require amount >= 0, total > 0, every weight in weights { weight >= 0 }

  spec units = weights.map(weight => amount * weight / total).sum()
  spec broken = weights.map(weight => amount * weight % total).count(remainder => remainder > 0)
  claim units * total <= amount * weights.sum() <= (units + broken) * total

  if weights.size > 0 { leaves_few_units(amount, weights[..weights.size - 1], total) }
}
