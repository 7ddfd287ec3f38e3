// Slow, plain versions, written from the spec's words. They call none of the package's code.
import costshare { Link }

// Joins groups from the cheapest link upward, and returns the links that joined two.
pub fn joining_links(member_count: Size, offers: [Link]) -> List<Link> {
  var group_of = List.filled_by(member_count + 1, place => Int(place)), built = List<Link>()
  for offer in offers.sorted_by(each => each.price) {
    kept = group_of[offer.a]
    joined = group_of[offer.b]
    if kept == joined { continue }
    built.push(offer)
    group_of = group_of.map(group => if group == joined { kept } else { group })
  }

  built
}
