// Charges each link of an existing tree to the members downstream of it.
//
// A depth-first walk visits everyone who's downstream of a link before it goes anywhere else, so
// they're a run of stops.
import ./charges { Charge, cost_of }
import ./network { Link, price_of }
import ./route { Stop }

// Returns a charge for each of `links`, which are the stops' links, in the same order. A link's
// charge comes before that of any link upstream of it.
pub fn charge_downstream(links: [Link], stops: [Stop]) -> List<Charge> {
  proved require links.size == stops.size
  claim every charge in result { charge.end <= stops.size }
  claim cost_of(result) == price_of(links)

  var charges = List<Charge>()

  // For each stop, where the run of those downstream of it ends.
  var ends = List.filled(stops.size, stops.size)

  for start in reverse 0..stops.size {
    invariant ends.size == stops.size
      and every stop in start..stops.size { stop < ends[stop] <= stops.size }
    invariant every charge in charges { charge.end <= stops.size }
    invariant cost_of(charges) == price_of(links[start..])

    var end: Size = start + 1
    while end < stops.size and stops[end].feeder >= start { end = ends[end] }
    ends[start] = end
    charges.push(Charge { start, end, from: 0, to: links[start].price })
  }

  charges
}

// Returns a link that the walk didn't need, which must close a loop.
pub fn spare_link(links: [Link], stops: [Stop]) -> Link? {
  var is_used = List.filled(links.size, false)
  for stop in stops { is_used[stop.link] = true }
  links[try is_used.find(false)]
}
