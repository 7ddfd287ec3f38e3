// Charges each link of an existing tree to the members downstream of it.
//
// A depth-first walk visits everyone who's downstream of a link before it goes anywhere else, so
// they're a run of stops.
import ./charges { Charge }
import ./network { Link }
import ./route { Stop }

// Returns a charge for each stop's link. A link comes before any that's upstream of it.
pub fn charge_downstream(links: [Link], stops: [Stop]) -> List<Charge> {
  var charges = List<Charge>()

  // For each stop, where the run of those downstream of it ends.
  var ends = List.filled(stops.size, stops.size)

  for start in reverse 0..stops.size {
    var end: Size = start + 1
    while end < stops.size and stops[end].feeder >= start { end = ends[end] }
    ends[start] = end
    charges.push(Charge { start, end, from: 0, to: links[stops[start].link].price })
  }

  charges
}

// Returns a link that the walk didn't need, which must close a loop.
pub fn spare_link(links: [Link], stops: [Stop]) -> Link? {
  var is_used = List.filled(links.size, false)
  for stop in stops { is_used[stop.link] = true }
  links[try is_used.find(false)]
}
