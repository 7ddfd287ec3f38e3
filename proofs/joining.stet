// What it is for two places to be joined, for all four calls and their refusals. These lemmas say
// all there is to know of `are_joined`: it's the least equivalence that holds between the ends of
// each link.
import ../network { Link, are_joined, is_downstream, source, without_link }
import ../route { Route, Stop, Strategy, are_numbered, is_offered, stop_of }

pub proof fn to_itself(links: [Link], place: Int) {
  decreases links.size
  claim are_joined(links, place, place)

  if links.size > 0 { to_itself(links[..links.size - 1], place) }
}

pub proof fn both_ways(links: [Link], one: Int, other: Int) {
  decreases links.size
  claim are_joined(links, one, other) == are_joined(links, other, one)

  if links.last() is some(last) {
    before = links[..links.size - 1]
    both_ways(before, one, other)
    both_ways(before, one, last.a)
    both_ways(before, one, last.b)
    both_ways(before, other, last.a)
    both_ways(before, other, last.b)
  }
}

pub proof fn through(links: [Link], one: Int, middle: Int, other: Int) {
  decreases links.size
  claim if are_joined(links, one, middle) and are_joined(links, middle, other) {
    are_joined(links, one, other)
  }

  if links.last() is some(last) {
    before = links[..links.size - 1]
    through(before, one, middle, other)
    through(before, one, middle, last.a)
    through(before, one, middle, last.b)
    through(before, last.a, middle, other)
    through(before, last.b, middle, other)
    through(before, one, last.a, other)
    through(before, one, last.b, other)
  }
}

pub proof fn by_link(links: [Link], link: Link) {
  require links.has(link)
  decreases links.size
  claim are_joined(links, link.a, link.b)

  before = links[..links.size - 1]
  to_itself(before, link.a)
  to_itself(before, link.b)
  if before.has(link) { by_link(before, link) }
}

// If no link crosses a border, then nothing on one side of it is joined to the other.
pub proof fn not_across(links: [Link], is_inside: fn(Int) -> Bool, one: Int, other: Int) {
  require every link in links { is_inside(link.a) == is_inside(link.b) }
  decreases links.size
  claim if are_joined(links, one, other) { is_inside(one) == is_inside(other) }

  if links.last() is some(last) {
    before = links[..links.size - 1]
    not_across(before, is_inside, one, other)
    not_across(before, is_inside, one, last.a)
    not_across(before, is_inside, one, last.b)
    not_across(before, is_inside, last.a, other)
    not_across(before, is_inside, last.b, other)
  }
}

// The rest follow from those.

pub proof fn from_either_end(links: [Link], link: Link, place: Int) {
  require links.has(link)
  claim are_joined(links, link.a, place) == are_joined(links, link.b, place)

  by_link(links, link)
  both_ways(links, link.a, link.b)
  through(links, link.a, link.b, place)
}

// More links join no less.
proof fn by_more_links(links: [Link], more: [Link], one: Int, other: Int) {
  require every link in links { more.has(link) }
  claim if are_joined(links, one, other) { are_joined(more, one, other) }

  prove every link in links {
    are_joined(more, link.a, other) == are_joined(more, link.b, other)
  } by {
    from_either_end(more, link, other)
  }

  to_itself(more, other)

  // So none of the links leads out of what the others join to `other`.
  not_across(links, place => are_joined(more, place, other), one, other)
}

// What's downstream of a link doesn't depend on how the links are listed.
pub proof fn in_any_order(links: [Link], others: [Link], link: Link, place: Int) {
  require every each in links { others.has(each) }, every each in others { links.has(each) }
  claim is_downstream(place, link, links) == is_downstream(place, link, others)

  by_more_links(without_link(links, link), without_link(others, link), place, source)
  by_more_links(without_link(others, link), without_link(links, link), place, source)
}

// Any links that include those which a walk took join its stops to the source.
pub proof fn along_walk(
  links: [Link],
  given: [Link],
  stops: [Stop],
  stop_at: [Int],
  strategy: Strategy,
) {
  require is_walk(links, given, stops, stop_at, strategy)
  claim every stop in stops { are_joined(links, stop.place, source) }

  prove every index, stop in stops { are_joined(links, stop.place, source) } by {
    back_to_source(links, given, stops, stop_at, strategy, index)
  }
}

spec fn is_walk(
  links: [Link],
  given: [Link],
  stops: [Stop],
  stop_at: [Int],
  strategy: Strategy,
) -> Bool {
  are_numbered(stops, stop_at) and every index, stop in stops {
    is_offered(stop, given, stop_at, strategy)
      and stop.feeder < index
      and links.has(given[stop.link])
  }
}

proof fn back_to_source(
  links: [Link],
  given: [Link],
  stops: [Stop],
  stop_at: [Int],
  strategy: Strategy,
  index: Int,
) {
  require is_walk(links, given, stops, stop_at, strategy), 0 <= index < stops.size
  decreases index
  claim are_joined(links, stops[index].place, source)

  stop = stops[index]
  from_either_end(links, given[stop.link], source)
  if stop.feeder >= 0 {
    back_to_source(links, given, stops, stop_at, strategy, stop.feeder)
  }
}

// A walk that has no link left to take has reached all who are joined to the source.
pub proof fn just_those_reached(links: [Link], stops: [Stop], stop_at: [Int], strategy: Strategy) {
  require is_walk(links, links, stops, stop_at, strategy)
  require every link in links {
    (stop_of(link.a, stop_at) < stops.size) == (stop_of(link.b, stop_at) < stops.size)
  }

  claim every place in 1..stop_at.size {
    are_joined(links, place, source) == (stop_at[place] < stops.size)
  } by {
    along_walk(links, links, stops, stop_at, strategy)
    not_across(links, other => stop_of(other, stop_at) < stops.size, place, source)
  }
}

// Both ends of a link that the walk didn't take are joined to the source without it.
pub proof fn around_spare_links(given: [Link], route: Route) {
  require route.follows(given)
  claim every index, spare in given {
    if every stop in route.stops { stop.link != index } {
      are_joined(given.without(index), spare.a, spare.b)
    }
  } by {
    others = given.without(index)

    along_walk(others, given, route.stops, route.stop_at, route.strategy)
    both_ways(others, spare.b, source)
    through(others, spare.a, source, spare.b)
  }
}
