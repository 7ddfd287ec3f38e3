// Joins groups from the cheapest link upward, and tolls each while it's cut off from the source.
//
// Picture a price that rises from 0, and at which all links up to that price are built. A group is
// some places that those links join to each other. A cheapest-first walk that enters a group visits
// all of it before it leaves, so every group is a run of stops, and ends where the walk next took a
// dearer link. So a group needs no list of its places, and only the stops' prices matter.
import ./tolls { Toll, are_widening, head_for_source, toll_for, total_toll }

// Returns a toll for each group, which runs from the price at which it formed to the price at
// which it joined another or the source. A group comes before any larger one that it's part of.
pub fn toll_groups(prices: [Int]) -> List<Toll> {
  proved require every price in prices { price >= 0 }
  claim every toll in result { is_group(toll, prices) }
  claim total_toll(result) == prices.sum()
  claim every stop, price in prices { toll_for(result, stop) == price }
  claim are_stacked(result) and leave_no_gap(result, prices, 0)
  claim are_widening(result) and head_for_source(result)

  var tolls = List<Toll>()

  // For each stop, the first later one that costs at least as much, or else the route's end.
  var ends = List.filled(prices.size, prices.size)

  for start in reverse 0..prices.size {
    invariant ends.size == prices.size
      and every stop in start..prices.size { is_next_as_dear(prices, stop, ends[stop]) }
    invariant every toll in tolls { is_group(toll, prices) }
    invariant head_for_source(tolls) and every toll in tolls { toll.stop >= start }
    invariant total_toll(tolls) == prices[start..].sum() and leave_no_gap(tolls, prices, start)
    invariant every stop, price in prices {
      toll_for(tolls, stop) == if stop >= start { price } else { 0 }
    }

    // The group that starts here grows until it has paid for the link that reaches it.
    var end: Size = start + 1, from = 0
    loop {
      decreases prices.size - end
      invariant start < end <= prices.size and 0 <= from <= exit_price(prices, start, end)
      invariant every inside in start + 1..end { prices[inside] <= from }
      invariant total_toll(tolls) == prices[start + 1..].sum() + from
      invariant every stop, price in prices {
        toll_for(tolls, stop) == if stop > start { price } else if stop == start { from } else { 0 }
      }

      invariant end > start + 1 or from == 0
      invariant head_for_source(tolls)
      invariant are_stacked(tolls) and leave_no_gap(tolls, prices, start + 1)
      invariant every price in 0..from { is_tolled(tolls, start, price) }
      invariant every toll in tolls {
        toll.stop > start or (toll.stop == start and toll.to <= from)
      }

      to = exit_price(prices, start, end)

      // Where prices tie, a group forms and joins another at the same price, and owes nothing.
      if from < to { tolls.push(Toll { stop: start, end_stop: end, from, to }) }
      if to == prices[start] { break }
      from = to
      end = ends[end]
    }

    ends[start] = end
  }

  proof stacked_groups_widen(tolls, prices)
  tolls
}

// The price at which the group `start..end` joins what's before it or after it.
fn exit_price(prices: [Int], start: Size, end: Size) -> Int {
  require start < prices.size

  if end < prices.size { min(prices[start], prices[end]) } else { prices[start] }
}

// The claims are written in these terms.

// The stops are joined to each other at the price `from`, and first join anything else at `to`.
pub spec fn is_group(toll: Toll, prices: [Int]) -> Bool {
  toll.end_stop <= prices.size
    and toll.from < toll.to
    and (every inside in toll.stop + 1..toll.end_stop { prices[inside] <= toll.from })
    and toll.to <= prices[toll.stop]
    and (toll.end_stop == prices.size or toll.to <= prices[toll.end_stop])
    and (toll.to == prices[toll.stop] or toll.to == prices.get(toll.end_stop))
}

// No stop is tolled twice for the same rise in price.
pub spec fn are_stacked(tolls: [Toll]) -> Bool {
  every index, later in tolls {
    every before in 0..index {
      if tolls[before].stop < later.end_stop and later.stop < tolls[before].end_stop {
        tolls[before].to <= later.from
      }
    }
  }
}

// From the stop `first` on, each unit of each link's price falls on some group.
pub spec fn leave_no_gap(tolls: [Toll], prices: [Int], first: Int) -> Bool {
  every stop, whole in prices {
    stop < first or every price in 0..whole { is_tolled(tolls, stop, price) }
  }
}

pub spec fn is_tolled(tolls: [Toll], stop: Int, price: Int) -> Bool {
  any toll in tolls { toll.stop == stop and toll.from <= price < toll.to }
}

spec fn is_next_as_dear(prices: [Int], stop: Int, end: Int) -> Bool {
  0 <= stop < end <= prices.size
    and (every inside in stop + 1..end { prices[inside] <= prices[stop] })
    and (end == prices.size or prices[end] >= prices[stop])
}

proof fn stacked_groups_widen(tolls: [Toll], prices: [Int]) {
  require are_stacked(tolls), every toll in tolls { is_group(toll, prices) }
  claim are_widening(tolls)
}
