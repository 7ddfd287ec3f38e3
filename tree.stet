// Charges each link of an existing tree to the members downstream of it.
//
// A depth-first walk visits everyone who's downstream of a link before it goes anywhere else, so
// they're a run of stops.
import ./charges { Charge, are_nested, are_widening, charged_for, cost_of, is_of_stops, is_payer }
import ./network { Link, price_of }
import ./route { Route, Stop, position_of }

// Returns a charge for each of `links`, which are the stops' links, in the same order. A link's
// charge comes before that of any link upstream of it.
pub fn charge_downstream(links: [Link], stops: [Stop]) -> List<Charge> {
  proved require links.size == stops.size and every link in links { link.price >= 0 }
  claim every charge in result { charge.end <= stops.size }
  claim cost_of(result) == price_of(links)
  claim every stop, link in links { charged_for(result, stop) == link.price }
  claim result.size == stops.size and every index, charge in result {
    is_run(stops, charge.start, charge.end) and is_whole_link(charge, links, index)
  }

  var charges = List<Charge>()

  // For each stop, where the run of those downstream of it ends.
  var ends = List.filled(stops.size, stops.size)

  for start in reverse 0..stops.size {
    invariant ends.size == stops.size
      and every stop in start..stops.size { is_run(stops, stop, ends[stop]) }
    invariant cost_of(charges) == price_of(links[start..])
    invariant every stop, link in links {
      charged_for(charges, stop) == if stop >= start { link.price } else { 0 }
    }

    var end: Size = start + 1
    while end < stops.size and stops[end].feeder >= start {
      decreases stops.size - end
      invariant start < end <= stops.size
        and every inside in start + 1..end { stops[inside].feeder >= start }

      end = ends[end]
    }

    ends[start] = end
    charges.push(Charge.of_stops(start, end, 0, links[start].price))
  }

  charges
}

// Returns a link that the walk didn't need, which must close a loop.
pub fn spare_link(links: [Link], stops: [Stop]) -> Link? {
  proved require stops.all_distinct(stop => stop.link)
    and every stop in stops { stop.link < links.size }
  claim (result is none) == (links.size == stops.size)
  claim if result is some(link) {
    any index, given in links {
      given == link and every stop in stops { stop.link != index }
    }
  }

  claim if result is none {
    every index in 0..links.size {
      any stop in stops { stop.link == index }
    }
  }

  var is_used = List.filled(links.size, false)
  for done, stop in stops {
    invariant is_used.size == links.size and is_used.count(used => used) == done
    invariant every index, used in is_used {
      used == any earlier in stops[..done] { earlier.link == index }
    }

    is_used[stop.link] = true
  }

  links[try is_used.find(false)]
}

// Returns the links that no charge is for, in their own order.
pub fn idle_links(links: [Link], stops: [Stop], charges: [Charge]) -> List<Link> {
  proved require every charge in charges { charge.stop < stops.size }
  proved require every stop in stops { stop.link < links.size }
  claim result == uncharged(links, stops, charges)

  var is_charged = List.filled(links.size, false)
  for done, charge in charges {
    invariant is_charged.size == links.size
      and every index, is_so in is_charged { is_so == has_charge(index, stops, charges[..done]) }

    is_charged[stops[charge.stop].link] = true
  }

  var idle = List<Link>()
  for index, link in links {
    invariant idle == uncharged(links[..index], stops, charges)

    if not is_charged[index] { idle.push(link) }
  }

  idle
}

// The claims are written in these terms.

// There's one charge for each link, for its whole price. No other link joins its payers to anywhere
// else, and the source never pays, so in a connected network they're just those downstream of it.
pub spec fn are_downstream(charges: [Charge], links: [Link], positions: [Int]) -> Bool {
  charges.size == links.size and every index, charge in charges {
    is_whole_link(charge, links, index)
      and every stop, link in links { leaves(link, charge, positions) == (stop == charge.start) }
  }
}

pub spec fn uncharged(links: [Link], stops: [Stop], charges: [Charge]) -> [Link] {
  last = links.last() else return []
  before = uncharged(links[..links.size - 1], stops, charges)
  if has_charge(links.size - 1, stops, charges) { before } else { before + [last] }
}

pub spec fn has_charge(link: Int, stops: [Stop], charges: [Charge]) -> Bool {
  any charge in charges { stops.get(charge.stop)?.link == link }
}

spec fn is_whole_link(charge: Charge, links: [Link], index: Int) -> Bool {
  is_of_stops(charge)
    and charge.start == links.size - 1 - index
    and charge.from == 0
    and charge.to == links.get(charge.start)?.price
}

spec fn leaves(link: Link, charge: Charge, positions: [Int]) -> Bool {
  is_payer(charge, position_of(link.a, positions))
    != is_payer(charge, position_of(link.b, positions))
}

// The stops after `start` are fed from within the run, up to `end`, which is the first that isn't.
spec fn is_run(stops: [Stop], start: Int, end: Int) -> Bool {
  0 <= start < end <= stops.size
    and (every inside in start + 1..end { stops[inside].feeder >= start })
    and (end == stops.size or stops[end].feeder < start)
}

// A depth-first walk never comes back to a run that it has left.
pub proof fn runs_are_downstream(given: [Link], route: Route, links: [Link], charges: [Charge]) {
  require route.follows(given), route.strategy is :depth_first
  require links.size == route.stops.size,
    every index, stop in route.stops { links[index] == given[stop.link] }
  require charges.size == links.size,
    every index, charge in charges {
      is_run(route.stops, charge.start, charge.end) and is_whole_link(charge, links, index)
    }

  claim are_downstream(charges, links, route.positions)
  claim are_nested(charges) and are_widening(charges)
}
