// Finds a member's charges without reading anyone else's. Charges are nested, so all the payers of
// one have the same charge next.
import ./charges { Charge, are_nested, is_payer }

// Indexes of charges: each position's first, and the one after each charge. A chain ends with the
// number of charges.
pub data Chains { first: List<Size>, next: List<Size> }

pub fn link_up(member_count: Size, charges: [Charge]) -> Chains {
  proved require are_nested(charges) and every charge in charges { charge.end <= member_count }
  claim result.first.size == member_count and result.follow(charges)

  var first = List<Size>.filled(member_count, charges.size)
  var next = List<Size>.filled(charges.size, charges.size)
  for index, charge in reverse charges {
    // The chains are right for the charges from here on, and each new one goes on their front.
    invariant first.size == member_count
      and are_first(first, charges, index)
      and are_next(next, charges, index)

    next[index] = first[charge.start]
    for position in charge.start..charge.end { first[position] = index }
  }

  Chains { first, next }
}

// The charges that the member at this position shares, in order.
pub fn Chains.charges_at(self, position: Int, charges: [Charge]) -> List<Charge> {
  proved require @follow(charges) and 0 <= position < @first.size
  claim result == charges.filter(charge => is_payer(charge, position))
  claim terminates

  var found = List<Charge>(), index = @first[position]
  while index < charges.size {
    decreases charges.size - index
    invariant is_first(index, charges, position, index)
    invariant found == charges[..index].filter(charge => is_payer(charge, position))

    prove charges[index + 1..@next[index]].filter(charge => is_payer(charge, position)).is_empty()
    found.push(charges[index])
    index = @next[index]
  }

  found
}

// The claims are written in these terms.

pub spec fn Chains.follow(self, charges: [Charge]) -> Bool {
  are_first(@first, charges, 0) and are_next(@next, charges, 0)
}

spec fn are_first(first: [Size], charges: [Charge], from: Int) -> Bool {
  every position, index in first { is_first(index, charges, position, from) }
}

spec fn are_next(next: [Size], charges: [Charge], from: Int) -> Bool {
  next.size == charges.size and every index, charge in charges {
    index < from or every position in charge.start..charge.end {
      is_first(next[index], charges, position, index + 1)
    }
  }
}

// Of the charges from `from` on, the first that the position shares is at `index`, if it shares
// any.
spec fn is_first(index: Int, charges: [Charge], position: Int, from: Int) -> Bool {
  0 <= from <= index <= charges.size
    and (index == charges.size or is_payer(charges[index], position))
    and every skipped in from..index { not is_payer(charges[skipped], position) }
}
