// Walks outward from the source, one link at a time, and lists the places as it reaches them.
import ./network { Link, Problem, are_cut_off, are_valid, connects_all, source }
import ./proofs/joining

// How the walk chooses among the links that lead to a new place.
pub type Strategy =
  // Prim's algorithm. It chooses the same links as joining groups from the cheapest link upward.
  | cheapest_first
  | depth_first

// The link with the lowest rank is taken next. `feeder` is the position of the end that's reached.
fn Strategy.rank(self, link: Link, feeder: Int) -> Int {
  require feeder >= source_position

  match self {
    :cheapest_first => link.price
    :depth_first => -feeder
  }
}

// A place, the index of the link that reaches it, and the position of that link's other end.
pub data Stop { place: Size, link: Size, feeder: Int, rank: Int }

// The places in the order that they were reached, and each place's position in that order.
pub data Route { strategy: Strategy, stops: List<Stop>, positions: List<Int> }

// The source comes before every stop.
pub const source_position = -1

pub fn walk(place_count: Size, links: [Link], strategy: Strategy) -> Route fails Problem {
  proved require are_valid(place_count, links)
  claim if succeeds {
    result.stops.size == place_count and result.strategy == strategy and result.follows(links)
  }

  claim if fails {
    fails :cut_off(places) and are_cut_off(place_count, links, places)
  }

  links_at = links_by_place(place_count, links)

  // A place that hasn't been reached comes after every stop.
  unreached = place_count
  var positions = List<Int>.filled(place_count + 1, unreached)
  var stops = List<Stop>(), frontier = Heap<Stop>()
  positions[source] = source_position
  offer_links(edit frontier, links, links_at[source], source, positions, strategy)

  while stops.size < place_count {
    decreases (place_count - stops.size, frontier.size)
    invariant positions.size == place_count + 1 and stops.size <= place_count
    invariant positions.count(position => position == unreached) == place_count - stops.size
    invariant are_numbered(stops, positions)
    invariant every stop in stops { is_offered(stop, links, positions, strategy) }
    invariant every index, stop in stops { stop.feeder < index }
    invariant is_heap(frontier.items(), comes_first)
    invariant every stop in frontier.items() {
      is_offered(stop, links, positions, strategy) and stop.feeder < stops.size
    }

    invariant every index, link in links {
      if near_end(link, positions) < stops.size <= far_end(link, positions) {
        any stop in frontier.items() { stop.link == index }
      }
    }

    invariant are_greedy(stops, links, positions, strategy)

    stop = frontier.pop(comes_first) else {
      proof joining.just_those_reached(links, stops, positions, strategy)
      fail :cut_off(places_at(positions, unreached))
    }

    if positions[stop.place] != unreached { continue }
    positions[stop.place] = stops.size
    stops.push(stop)
    offer_links(edit frontier, links, links_at[stop.place], stop.place, positions, strategy)
  }

  Route { strategy, stops, positions }
}

// The links that the walk took, in order.
pub fn Route.links(self, given: [Link]) -> List<Link> {
  proved require @follows(given)
  claim result.size == @stops.size
    and every index, stop in @stops { result[index] == given[stop.link] }
  claim connects_all(result, @stops.size, given)

  @stops.map(stop => given[stop.link])
}

fn comes_first(a: Stop, b: Stop) -> Bool {
  a.rank < b.rank or (a.rank == b.rank and a.link < b.link)
}

// Lists, for each place, the indexes of the links that touch it.
fn links_by_place(place_count: Size, links: [Link]) -> List<List<Size>> {
  proved require are_valid(place_count, links)
  claim result.size == place_count + 1
  claim every place, indexes in result { all_touch(links, indexes, place) }
  claim every index, link in links { result[link.a].has(index) and result[link.b].has(index) }

  var links_at = List.filled(place_count + 1, List<Size>())
  for index, link in links {
    links_at[link.a].push(index)
    links_at[link.b].push(index)
  }

  links_at
}

// Adds the links that lead from a place that was just reached to a new place.
fn offer_links(
  edit frontier: Heap<Stop>,
  links: [Link],
  indexes: [Size],
  place: Size,
  positions: [Int],
  strategy: Strategy,
) {
  proved require are_valid(positions.size - 1, links) and all_touch(links, indexes, place)
  proved require place < positions.size and positions[place] >= source_position
  proved require is_heap(frontier.items(), comes_first)
  claim is_heap(frontier.items(), comes_first)
  claim every stop in (old frontier).items() { frontier.items().has(stop) }
  claim every stop in frontier.items() {
    (old frontier).items().has(stop)
      or (is_offered(stop, links, positions, strategy) and stop.feeder == positions[place])
  }

  claim every index in indexes {
    if far_end(links[index], positions) > positions[place] {
      any stop in frontier.items() { stop.link == index }
    }
  }

  feeder = positions[place]
  for index in indexes {
    link = links[index]
    neighbor = if link.a == place { link.b } else { link.a }
    if positions[neighbor] > feeder {
      stop = Stop { place: neighbor, link: index, feeder, rank: strategy.rank(link, feeder) }
      frontier.push(stop, comes_first)
    }
  }
}

fn places_at(positions: [Int], wanted: Int) -> List<Int> {
  claim every place in result { 0 <= place < positions.size and positions[place] == wanted }
  claim every index in 1..result.size { result[index - 1] < result[index] }
  claim every place, position in positions {
    if position == wanted { result.has(place) }
  }

  var places = List<Int>()
  for place, position in positions {
    if position == wanted { places.push(place) }
  }

  places
}

// The claims are written in these terms.

// The route reaches every place once, each from an earlier place, and by the lowest-ranked link.
pub spec fn Route.follows(self, links: [Link]) -> Bool {
  @positions.size == @stops.size + 1
    and are_valid(@stops.size, links)
    and are_numbered(@stops, @positions)
    and (every position in @positions { position < @stops.size })
    and (every stop in @stops { is_offered(stop, links, @positions, @strategy) })
    and (every index, stop in @stops { stop.feeder < index })
    and are_greedy(@stops, links, @positions, @strategy)
}

// `positions` and `stops` are each other's inverse, apart from places that haven't been reached.
pub spec fn are_numbered(stops: [Stop], positions: [Int]) -> Bool {
  positions.size > stops.size
    and positions[source] == source_position
    and (every index, stop in stops {
      stop.place < positions.size and positions[stop.place] == index
    })
    and every place in 1..positions.size {
      positions[place] == positions.size - 1
        or (0 <= positions[place] < stops.size and stops[positions[place]].place == place)
    }
}

pub spec fn are_all_numbered(stops: [Stop], positions: [Int]) -> Bool {
  positions.size == stops.size + 1
    and are_numbered(stops, positions)
    and every position in positions { position < stops.size }
}

// `members` has the member at each position, and `positions` the position of each member.
pub spec fn are_inverse(members: [Int], positions: [Int]) -> Bool {
  positions.size == members.size + 1
    and positions[source] == source_position
    and (every position, member in members {
      1 <= member <= members.size and positions[member] == position
    })
    and every member in 1..=members.size {
      0 <= positions[member] < members.size and members[positions[member]] == member
    }
}

// The stop's fields agree with its link.
pub spec fn is_offered(stop: Stop, links: [Link], positions: [Int], strategy: Strategy) -> Bool {
  link = links.get(stop.link) else return false
  feeder_place = if link.a == stop.place { link.b } else { link.a }
  (link.a == stop.place or link.b == stop.place)
    and positions.get(feeder_place) == stop.feeder
    and stop.rank == rank_of(strategy, link, stop.feeder)
}

// No stop ranks above a link that could have been taken in its place.
pub spec fn are_greedy(stops: [Stop], links: [Link], positions: [Int], strategy: Strategy) -> Bool {
  every link in links {
    every index, stop in stops {
      if near_end(link, positions) < index <= far_end(link, positions) {
        stop.rank <= rank_of(strategy, link, near_end(link, positions))
      }
    }
  }
}

pub spec fn rank_of(strategy: Strategy, link: Link, feeder: Int) -> Int {
  if strategy is :cheapest_first { link.price } else { -feeder }
}

pub spec fn position_of(place: Int, positions: [Int]) -> Int {
  positions.get(place) else source_position
}

pub spec fn near_end(link: Link, positions: [Int]) -> Int {
  min(position_of(link.a, positions), position_of(link.b, positions))
}

pub spec fn far_end(link: Link, positions: [Int]) -> Int {
  max(position_of(link.a, positions), position_of(link.b, positions))
}

spec fn all_touch(links: [Link], indexes: [Size], place: Int) -> Bool {
  every index in indexes {
    index < links.size and (links[index].a == place or links[index].b == place)
  }
}
