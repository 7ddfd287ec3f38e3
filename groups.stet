// Joins groups from the cheapest link upward, and charges each while it's cut off from the source.
//
// Picture a price that rises from 0, and at which all links up to that price are built. A group is
// some members whom those links join to each other. A cheapest-first walk that enters a group
// visits all of it before it leaves, so every group is a run of stops, and ends where the walk next
// took a dearer link. So a group needs no list of its members, and only the stops' prices matter.
import ./charges { Charge }

// Returns a charge for each group, which runs from the price at which it formed to the price at
// which it joined another or the source. A group comes before any larger one that it's part of.
pub fn charge_groups(prices: [Int]) -> List<Charge> {
  var charges = List<Charge>()

  // For each stop, the first later one that costs at least as much, or else the route's end.
  var ends = List.filled(prices.size, prices.size)

  for start in reverse 0..prices.size {
    // The group that starts here grows until it has paid for the link that reaches it.
    var end: Size = start + 1, from = 0
    loop {
      to = exit_price(prices, start, end)

      // Where prices tie, a group forms and joins another at the same price, and owes nothing.
      if from < to { charges.push(Charge { start, end, from, to }) }
      if to == prices[start] { break }
      from = to
      end = ends[end]
    }

    ends[start] = end
  }

  charges
}

// The price at which the group `start..end` joins what's before it or after it.
fn exit_price(prices: [Int], start: Size, end: Size) -> Int {
  if end < prices.size { min(prices[start], prices[end]) } else { prices[start] }
}
