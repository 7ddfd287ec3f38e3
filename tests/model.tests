// Slow, plain versions, written from the spec's words. They call none of the package's code.
import costshare { Link }

// Joins groups from the cheapest link upward, and returns the links that joined two.
pub fn joining_links(member_count: Size, offers: [Link]) -> List<Link> {
  var group_of = List.filled_by(member_count + 1, place => Int(place)), built = List<Link>()
  for offer in offers.sorted_by(each => each.price) {
    kept = group_of[offer.a]
    joined = group_of[offer.b]
    if kept == joined { continue }
    built.push(offer)
    group_of = group_of.map(group => if group == joined { kept } else { group })
  }

  built
}

// The places that can be reached from one of them, by these links.
pub fn reached_from(place: Int, links: [Link]) -> Set<Int> {
  var reached = Set.of([place])
  while links.first_where(each => reached.has(each.a) != reached.has(each.b)) is some(link) {
    reached.extend([link.a, link.b])
  }

  reached
}

// For each unit that the price rises by while a member is cut off, the size of the member's group.
pub fn group_sizes(member: Int, offers: [Link]) -> List<Int> {
  var sizes = List<Int>()
  loop {
    group = reached_from(member, offers.filter(offer => offer.price <= sizes.size))
    if group.has(0) { return sizes }
    sizes.push(group.size)
  }
}

// The cost of the cheapest network among just these members and the source, if there is one.
pub fn cost_alone(member_count: Size, subgroup: [Int], offers: [Link]) -> Int? {
  places = Set.of(subgroup + [0])
  own = joining_links(
    member_count,
    offers.filter(each => places.has(each.a) and places.has(each.b)),
  )
  if own.size == subgroup.size { own.sum(link => link.price) } else { none }
}
