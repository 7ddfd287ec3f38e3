// Puts the price of each link of an existing tree, as a toll, on the stops downstream of it.
//
// A depth-first walk visits all that's downstream of a link before it goes anywhere else, so
// that's a run of stops.
import ./charges { Charge }
import ./network { Link, price_of }
import ./route { Route, Stop, stop_of }
import ./tolls { Toll, are_widening, falls_on, toll_for, total_toll }

// Returns a toll for each of `links`, which are the stops' links, in the same order. A link's
// toll comes before that of any link upstream of it.
pub fn toll_downstream(links: [Link], stops: [Stop]) -> List<Toll> {
  proved require links.size == stops.size and every link in links { link.price >= 0 }
  claim every toll in result { toll.end_stop <= stops.size }
  claim total_toll(result) == price_of(links)
  claim every stop, link in links { toll_for(result, stop) == link.price }
  claim result.size == stops.size and every index, toll in result {
    is_run(stops, toll.stop, toll.end_stop) and is_whole_link(toll, links, index)
  }

  var tolls = List<Toll>()

  // For each stop, where the run of those downstream of it ends.
  var ends = List.filled(stops.size, stops.size)

  for start in reverse 0..stops.size {
    invariant ends.size == stops.size
      and every stop in start..stops.size { is_run(stops, stop, ends[stop]) }
    invariant total_toll(tolls) == price_of(links[start..])
    invariant every stop, link in links {
      toll_for(tolls, stop) == if stop >= start { link.price } else { 0 }
    }

    var end: Size = start + 1
    while end < stops.size and stops[end].feeder >= start {
      decreases stops.size - end
      invariant start < end <= stops.size
        and every inside in start + 1..end { stops[inside].feeder >= start }

      end = ends[end]
    }

    ends[start] = end
    tolls.push(Toll { stop: start, end_stop: end, from: 0, to: links[start].price })
  }

  tolls
}

// Returns a link that the walk didn't need, which must close a loop.
pub fn spare_link(links: [Link], stops: [Stop]) -> Link? {
  proved require stops.all_distinct(stop => stop.link)
    and every stop in stops { stop.link < links.size }
  claim (result is none) == (links.size == stops.size)
  claim if result is some(link) {
    any index, given in links {
      given == link and every stop in stops { stop.link != index }
    }
  }

  claim if result is none {
    every index in 0..links.size {
      any stop in stops { stop.link == index }
    }
  }

  var is_used = List.filled(links.size, false)
  for done, stop in stops {
    invariant is_used.size == links.size and is_used.count(used => used) == done
    invariant every index, used in is_used {
      used == any earlier in stops[..done] { earlier.link == index }
    }

    is_used[stop.link] = true
  }

  links[try is_used.find(false)]
}

// Returns the links that no charge is for, in their own order.
pub fn idle_links(links: [Link], stops: [Stop], charges: [Charge]) -> List<Link> {
  proved require every charge in charges { charge.stop < stops.size }
  proved require every stop in stops { stop.link < links.size }
  claim result == uncharged(links, stops, charges)

  var is_charged = List.filled(links.size, false)
  for done, charge in charges {
    invariant is_charged.size == links.size
      and every index, is_so in is_charged { is_so == has_charge(index, stops, charges[..done]) }

    is_charged[stops[charge.stop].link] = true
  }

  var idle = List<Link>()
  for index, link in links {
    invariant idle == uncharged(links[..index], stops, charges)

    if not is_charged[index] { idle.push(link) }
  }

  idle
}

// The claims are written in these terms.

// There's one toll for each link, for its whole price. No other link joins its stops to anywhere
// else, and the source never pays, so in a connected network they're just those downstream of it.
pub spec fn are_downstream(tolls: [Toll], links: [Link], stop_at: [Int]) -> Bool {
  tolls.size == links.size and every index, toll in tolls {
    is_whole_link(toll, links, index)
      and every stop, link in links { leaves(link, toll, stop_at) == (stop == toll.stop) }
  }
}

pub spec fn uncharged(links: [Link], stops: [Stop], charges: [Charge]) -> [Link] {
  last = links.last() else return []
  before = uncharged(links[..links.size - 1], stops, charges)
  if has_charge(links.size - 1, stops, charges) { before } else { before + [last] }
}

pub spec fn has_charge(link: Int, stops: [Stop], charges: [Charge]) -> Bool {
  any charge in charges { stops.get(charge.stop)?.link == link }
}

spec fn is_whole_link(toll: Toll, links: [Link], index: Int) -> Bool {
  toll.stop == links.size - 1 - index and toll.from == 0 and toll.to == links.get(toll.stop)?.price
}

spec fn leaves(link: Link, toll: Toll, stop_at: [Int]) -> Bool {
  falls_on(toll, stop_of(link.a, stop_at)) != falls_on(toll, stop_of(link.b, stop_at))
}

// The stops after `start` are fed from within the run, up to `end`, which is the first that isn't.
spec fn is_run(stops: [Stop], start: Int, end: Int) -> Bool {
  0 <= start < end <= stops.size
    and (every inside in start + 1..end { stops[inside].feeder >= start })
    and (end == stops.size or stops[end].feeder < start)
}

// A depth-first walk never comes back to a run that it has left.
pub proof fn runs_are_downstream(given: [Link], route: Route, links: [Link], tolls: [Toll]) {
  require route.follows(given), route.strategy is :depth_first
  require links.size == route.stops.size,
    every index, stop in route.stops { links[index] == given[stop.link] }
  require tolls.size == links.size,
    every index, toll in tolls {
      is_run(route.stops, toll.stop, toll.end_stop) and is_whole_link(toll, links, index)
    }

  claim are_downstream(tolls, links, route.stop_at)
  claim are_widening(tolls)
}
