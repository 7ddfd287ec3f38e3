// Walks outward from the source, one link at a time, and lists the places as it reaches them.
import ./network { Link, Problem, are_cut_off, are_valid, connects_all, source }
import ./proofs/joining

// How the walk chooses among the links that lead to a new place.
pub type Strategy =
  // Prim's algorithm. It chooses the same links as joining groups from the cheapest link upward.
  | cheapest_first
  | depth_first

// The link with the lowest rank is taken next. `feeder` is the stop at the end that's reached.
fn Strategy.rank(self, link: Link, feeder: Int) -> Int {
  require feeder >= source_stop

  match self {
    :cheapest_first => link.price
    :depth_first => -feeder
  }
}

// A place, the index of the link that reaches it, and the stop at that link's other end.
pub data Stop { place: Size, link: Size, feeder: Int, rank: Int }

// The places in the order that they were reached. A stop is known by its index in that order, and
// `stop_at` has each place's.
pub data Route { strategy: Strategy, stops: List<Stop>, stop_at: List<Int> }

// The source comes before every stop.
pub const source_stop = -1

pub fn walk(place_count: Size, links: [Link], strategy: Strategy) -> Route fails Problem {
  proved require are_valid(place_count, links)
  claim if succeeds {
    result.stops.size == place_count and result.strategy == strategy and result.follows(links)
  }

  claim if fails {
    fails :cut_off(places) and are_cut_off(place_count, links, places)
  }

  links_at = links_by_place(place_count, links)

  // A place that hasn't been reached comes after every stop.
  unreached = place_count
  var stop_at = List<Int>.filled(place_count + 1, unreached)
  var stops = List<Stop>(), frontier = Heap<Stop>()
  stop_at[source] = source_stop
  offer_links(edit frontier, links, links_at[source], source, stop_at, strategy)

  while stops.size < place_count {
    decreases (place_count - stops.size, frontier.size)
    invariant stop_at.size == place_count + 1 and stops.size <= place_count
    invariant stop_at.count(at => at == unreached) == place_count - stops.size
    invariant are_numbered(stops, stop_at)
    invariant every stop in stops { is_offered(stop, links, stop_at, strategy) }
    invariant every index, stop in stops { stop.feeder < index }
    invariant is_heap(frontier.items(), comes_first)
    invariant every stop in frontier.items() {
      is_offered(stop, links, stop_at, strategy) and stop.feeder < stops.size
    }

    invariant every index, link in links {
      if near_end(link, stop_at) < stops.size <= far_end(link, stop_at) {
        any stop in frontier.items() { stop.link == index }
      }
    }

    invariant are_greedy(stops, links, stop_at, strategy)

    stop = frontier.pop(comes_first) else {
      proof joining.just_those_reached(links, stops, stop_at, strategy)
      fail :cut_off(places_at(stop_at, unreached))
    }

    if stop_at[stop.place] != unreached { continue }
    stop_at[stop.place] = stops.size
    stops.push(stop)
    offer_links(edit frontier, links, links_at[stop.place], stop.place, stop_at, strategy)
  }

  Route { strategy, stops, stop_at }
}

// The links that the walk took, in order.
pub fn Route.links(self, given: [Link]) -> List<Link> {
  proved require @follows(given)
  claim result.size == @stops.size
    and every index, stop in @stops { result[index] == given[stop.link] }
  claim connects_all(result, @stops.size, given)

  @stops.map(stop => given[stop.link])
}

fn comes_first(a: Stop, b: Stop) -> Bool {
  a.rank < b.rank or (a.rank == b.rank and a.link < b.link)
}

// Lists, for each place, the indexes of the links that touch it.
fn links_by_place(place_count: Size, links: [Link]) -> List<List<Size>> {
  proved require are_valid(place_count, links)
  claim result.size == place_count + 1
  claim every place, indexes in result { all_touch(links, indexes, place) }
  claim every index, link in links { result[link.a].has(index) and result[link.b].has(index) }

  var links_at = List.filled(place_count + 1, List<Size>())
  for index, link in links {
    links_at[link.a].push(index)
    links_at[link.b].push(index)
  }

  links_at
}

// Adds the links that lead from a place that was just reached to a new place.
fn offer_links(
  edit frontier: Heap<Stop>,
  links: [Link],
  indexes: [Size],
  place: Size,
  stop_at: [Int],
  strategy: Strategy,
) {
  proved require are_valid(stop_at.size - 1, links) and all_touch(links, indexes, place)
  proved require place < stop_at.size and stop_at[place] >= source_stop
  proved require is_heap(frontier.items(), comes_first)
  claim is_heap(frontier.items(), comes_first)
  claim every stop in (old frontier).items() { frontier.items().has(stop) }
  claim every stop in frontier.items() {
    (old frontier).items().has(stop)
      or (is_offered(stop, links, stop_at, strategy) and stop.feeder == stop_at[place])
  }

  claim every index in indexes {
    if far_end(links[index], stop_at) > stop_at[place] {
      any stop in frontier.items() { stop.link == index }
    }
  }

  feeder = stop_at[place]
  for index in indexes {
    link = links[index]
    neighbor = if link.a == place { link.b } else { link.a }
    if stop_at[neighbor] > feeder {
      stop = Stop { place: neighbor, link: index, feeder, rank: strategy.rank(link, feeder) }
      frontier.push(stop, comes_first)
    }
  }
}

fn places_at(stop_at: [Int], wanted: Int) -> List<Int> {
  claim every place in result { 0 <= place < stop_at.size and stop_at[place] == wanted }
  claim every index in 1..result.size { result[index - 1] < result[index] }
  claim every place, at in stop_at {
    if at == wanted { result.has(place) }
  }

  var places = List<Int>()
  for place, at in stop_at {
    if at == wanted { places.push(place) }
  }

  places
}

// The claims are written in these terms.

// The route reaches every place once, each from an earlier place, and by the lowest-ranked link.
pub spec fn Route.follows(self, links: [Link]) -> Bool {
  @stop_at.size == @stops.size + 1
    and are_valid(@stops.size, links)
    and are_numbered(@stops, @stop_at)
    and (every at in @stop_at { at < @stops.size })
    and (every stop in @stops { is_offered(stop, links, @stop_at, @strategy) })
    and (every index, stop in @stops { stop.feeder < index })
    and are_greedy(@stops, links, @stop_at, @strategy)
}

// `stop_at` and `stops` are each other's inverse, apart from places that haven't been reached.
pub spec fn are_numbered(stops: [Stop], stop_at: [Int]) -> Bool {
  stop_at.size > stops.size
    and stop_at[source] == source_stop
    and (every index, stop in stops { stop.place < stop_at.size and stop_at[stop.place] == index })
    and every place in 1..stop_at.size {
      stop_at[place] == stop_at.size - 1
        or (0 <= stop_at[place] < stops.size and stops[stop_at[place]].place == place)
    }
}

pub spec fn are_all_numbered(stops: [Stop], stop_at: [Int]) -> Bool {
  stop_at.size == stops.size + 1
    and are_numbered(stops, stop_at)
    and every at in stop_at { at < stops.size }
}

// The stop's fields agree with its link.
pub spec fn is_offered(stop: Stop, links: [Link], stop_at: [Int], strategy: Strategy) -> Bool {
  link = links.get(stop.link) else return false
  feeder_place = if link.a == stop.place { link.b } else { link.a }
  (link.a == stop.place or link.b == stop.place)
    and stop_at.get(feeder_place) == stop.feeder
    and stop.rank == rank_of(strategy, link, stop.feeder)
}

// No stop ranks above a link that could have been taken in its place.
pub spec fn are_greedy(stops: [Stop], links: [Link], stop_at: [Int], strategy: Strategy) -> Bool {
  every link in links {
    every index, stop in stops {
      if near_end(link, stop_at) < index <= far_end(link, stop_at) {
        stop.rank <= rank_of(strategy, link, near_end(link, stop_at))
      }
    }
  }
}

pub spec fn rank_of(strategy: Strategy, link: Link, feeder: Int) -> Int {
  if strategy is :cheapest_first { link.price } else { -feeder }
}

pub spec fn stop_of(place: Int, stop_at: [Int]) -> Int { stop_at.get(place) else source_stop }

pub spec fn near_end(link: Link, stop_at: [Int]) -> Int {
  min(stop_of(link.a, stop_at), stop_of(link.b, stop_at))
}

pub spec fn far_end(link: Link, stop_at: [Int]) -> Int {
  max(stop_of(link.a, stop_at), stop_of(link.b, stop_at))
}

spec fn all_touch(links: [Link], indexes: [Size], place: Int) -> Bool {
  every index in indexes {
    index < links.size and (links[index].a == place or links[index].b == place)
  }
}
