// Walks outward from the source, always by the cheapest link to somebody new (Prim's algorithm).
// That chooses the same links as joining groups from the cheapest link upward does.
import ./network { Link, Problem, source }

// A member, and the link that reaches it. The link is an index into the caller's list.
pub data Stop { member: Size, link: Size, price: Int }

// The members in the order that they were reached, and each place's position in that order.
pub data Route { stops: List<Stop>, positions: List<Int> }

// The source comes before every stop.
pub const source_position = -1

pub fn walk(member_count: Size, links: [Link]) -> Route fails Problem {
  links_at = links_by_place(member_count, links)

  // A member who hasn't been reached comes after every stop.
  unreached = member_count
  var positions = List<Int>.filled(member_count + 1, unreached)
  var stops = List<Stop>(), frontier = Heap<Stop>()
  positions[source] = source_position
  offer_links(edit frontier, links, links_at[source], source, positions)

  while stops.size < member_count {
    stop = frontier.pop(comes_first) else fail :cut_off(places_at(positions, unreached))
    if positions[stop.member] != unreached { continue }
    positions[stop.member] = stops.size
    stops.push(stop)
    offer_links(edit frontier, links, links_at[stop.member], stop.member, positions)
  }

  Route { stops, positions }
}

fn comes_first(a: Stop, b: Stop) -> Bool {
  a.price < b.price or (a.price == b.price and a.link < b.link)
}

// Lists, for each place, the indexes of the links that touch it.
fn links_by_place(member_count: Size, links: [Link]) -> List<List<Size>> {
  var links_at = List.filled(member_count + 1, List<Size>())
  for index, link in links {
    links_at[link.a].push(index)
    links_at[link.b].push(index)
  }

  links_at
}

// Adds the links that lead from a place that was just reached to somebody new.
fn offer_links(
  edit frontier: Heap<Stop>,
  links: [Link],
  indexes: [Size],
  place: Size,
  positions: [Int],
) {
  for index in indexes {
    link = links[index]
    member = if link.a == place { link.b } else { link.a }
    if positions[member] > positions[place] {
      frontier.push(Stop { member, link: index, price: link.price }, comes_first)
    }
  }
}

fn places_at(positions: [Int], wanted: Int) -> List<Int> {
  var places = List<Int>()
  for place, position in positions {
    if position == wanted { places.push(place) }
  }

  places
}
