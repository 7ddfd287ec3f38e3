// Walks outward from the source, one link at a time, and lists the members as it reaches them.
import ./network { Link, Problem, source }

// How the walk chooses among the links that lead to somebody new.
pub type Strategy =
  // Prim's algorithm. It chooses the same links as joining groups from the cheapest link upward.
  | cheapest_first
  | depth_first

// The link with the lowest rank is taken next. `feeder` is the position of the end that's reached.
pub fn Strategy.rank(self, link: Link, feeder: Int) -> Int {
  match self {
    :cheapest_first => link.price
    :depth_first => -feeder
  }
}

// A member, the index of the link that reaches it, and the position of that link's other end.
pub data Stop { member: Size, link: Size, feeder: Int, rank: Int }

// The members in the order that they were reached, and each place's position in that order.
pub data Route { stops: List<Stop>, positions: List<Int> }

// The source comes before every stop.
pub const source_position = -1

pub fn walk(member_count: Size, links: [Link], strategy: Strategy) -> Route fails Problem {
  links_at = links_by_place(member_count, links)

  // A member who hasn't been reached comes after every stop.
  unreached = member_count
  var positions = List<Int>.filled(member_count + 1, unreached)
  var stops = List<Stop>(), frontier = Heap<Stop>()
  positions[source] = source_position
  offer_links(edit frontier, links, links_at[source], source, positions, strategy)

  while stops.size < member_count {
    stop = frontier.pop(comes_first) else fail :cut_off(places_at(positions, unreached))
    if positions[stop.member] != unreached { continue }
    positions[stop.member] = stops.size
    stops.push(stop)
    offer_links(edit frontier, links, links_at[stop.member], stop.member, positions, strategy)
  }

  Route { stops, positions }
}

fn comes_first(a: Stop, b: Stop) -> Bool {
  a.rank < b.rank or (a.rank == b.rank and a.link < b.link)
}

// Lists, for each place, the indexes of the links that touch it.
fn links_by_place(member_count: Size, links: [Link]) -> List<List<Size>> {
  var links_at = List.filled(member_count + 1, List<Size>())
  for index, link in links {
    links_at[link.a].push(index)
    links_at[link.b].push(index)
  }

  links_at
}

// Adds the links that lead from a place that was just reached to somebody new.
fn offer_links(
  edit frontier: Heap<Stop>,
  links: [Link],
  indexes: [Size],
  place: Size,
  positions: [Int],
  strategy: Strategy,
) {
  feeder = positions[place]
  for index in indexes {
    link = links[index]
    member = if link.a == place { link.b } else { link.a }
    if positions[member] > feeder {
      stop = Stop { member, link: index, feeder, rank: strategy.rank(link, feeder) }
      frontier.push(stop, comes_first)
    }
  }
}

fn places_at(positions: [Int], wanted: Int) -> List<Int> {
  var places = List<Int>()
  for place, position in positions {
    if position == wanted { places.push(place) }
  }

  places
}
