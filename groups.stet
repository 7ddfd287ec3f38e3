// Joins groups from the cheapest link upward, and charges each while it's cut off from the source.
//
// Picture a price that rises from 0, and at which all links up to that price are built. A group is
// some members whom those links join to each other. A cheapest-first walk that enters a group
// visits all of it before it leaves, so every group is a run of stops, and ends where the walk next
// took a dearer link. So a group needs no list of its members, and only the stops' prices matter.
import ./charges {
  Charge, are_nested, are_widening, charged_for, cost_of, go_backward, is_of_stops,
}

// Returns a charge for each group, which runs from the price at which it formed to the price at
// which it joined another or the source. A group comes before any larger one that it's part of.
pub fn charge_groups(prices: [Int]) -> List<Charge> {
  proved require every price in prices { price >= 0 }
  claim every charge in result { is_group(charge, prices) }
  claim cost_of(result) == prices.sum()
  claim every stop, price in prices { charged_for(result, stop) == price }
  claim are_stacked(result) and leave_no_gap(result, prices, 0)
  claim are_nested(result) and are_widening(result) and go_backward(result)

  var charges = List<Charge>()

  // For each stop, the first later one that costs at least as much, or else the route's end.
  var ends = List.filled(prices.size, prices.size)

  for start in reverse 0..prices.size {
    invariant ends.size == prices.size
      and every stop in start..prices.size { is_next_as_dear(prices, stop, ends[stop]) }
    invariant every charge in charges { is_group(charge, prices) }
    invariant go_backward(charges) and every charge in charges { charge.start >= start }
    invariant cost_of(charges) == prices[start..].sum() and leave_no_gap(charges, prices, start)
    invariant every stop, price in prices {
      charged_for(charges, stop) == if stop >= start { price } else { 0 }
    }

    // The group that starts here grows until it has paid for the link that reaches it.
    var end: Size = start + 1, from = 0
    loop {
      decreases prices.size - end
      invariant start < end <= prices.size and 0 <= from <= exit_price(prices, start, end)
      invariant every inside in start + 1..end { prices[inside] <= from }
      invariant cost_of(charges) == prices[start + 1..].sum() + from
      invariant every stop, price in prices {
        charged_for(charges, stop)
          == if stop > start { price } else if stop == start { from } else { 0 }
      }

      invariant end > start + 1 or from == 0
      invariant go_backward(charges)
      invariant are_stacked(charges) and leave_no_gap(charges, prices, start + 1)
      invariant every price in 0..from { is_charged(charges, start, price) }
      invariant every charge in charges {
        charge.start > start or (charge.start == start and charge.to <= from)
      }

      to = exit_price(prices, start, end)

      // Where prices tie, a group forms and joins another at the same price, and owes nothing.
      if from < to { charges.push(Charge.of_stops(start, end, from, to)) }
      if to == prices[start] { break }
      from = to
      end = ends[end]
    }

    ends[start] = end
  }

  proof stacked_groups_widen(charges, prices)
  charges
}

// The price at which the group `start..end` joins what's before it or after it.
fn exit_price(prices: [Int], start: Size, end: Size) -> Int {
  require start < prices.size

  if end < prices.size { min(prices[start], prices[end]) } else { prices[start] }
}

// The claims are written in these terms.

// The payers are joined to each other at the price `from`, and first join anything else at `to`.
pub spec fn is_group(charge: Charge, prices: [Int]) -> Bool {
  is_of_stops(charge)
    and charge.end <= prices.size
    and charge.from < charge.to
    and (every inside in charge.start + 1..charge.end { prices[inside] <= charge.from })
    and charge.to <= prices[charge.start]
    and (charge.end == prices.size or charge.to <= prices[charge.end])
    and (charge.to == prices[charge.start] or charge.to == prices.get(charge.end))
}

// No member pays twice for the same rise in price.
pub spec fn are_stacked(charges: [Charge]) -> Bool {
  every index, later in charges {
    every before in 0..index {
      if charges[before].start < later.end and later.start < charges[before].end {
        charges[before].to <= later.from
      }
    }
  }
}

// From the stop `first` on, each unit of each link's price is charged to some group.
pub spec fn leave_no_gap(charges: [Charge], prices: [Int], first: Int) -> Bool {
  every stop, whole in prices {
    stop < first or every price in 0..whole { is_charged(charges, stop, price) }
  }
}

pub spec fn is_charged(charges: [Charge], stop: Int, price: Int) -> Bool {
  any charge in charges { charge.start == stop and charge.from <= price < charge.to }
}

spec fn is_next_as_dear(prices: [Int], stop: Int, end: Int) -> Bool {
  0 <= stop < end <= prices.size
    and (every inside in stop + 1..end { prices[inside] <= prices[stop] })
    and (end == prices.size or prices[end] >= prices[stop])
}

proof fn stacked_groups_widen(charges: [Charge], prices: [Int]) {
  require are_stacked(charges), every charge in charges { is_group(charge, prices) }
  claim are_nested(charges) and are_widening(charges)
}
