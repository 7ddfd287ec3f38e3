// The spec's rule for sharing a planned network, in terms of the offers alone. Only claims use it.
import ./network { Link, are_joined, source }

// The member's share is `numerator / denominator`: its part of each rise of one unit in the price,
// up to the highest that a link can have. None of those parts is rounded.
pub spec fn is_share(
  member_count: Int,
  offers: [Link],
  member: Int,
  numerator: Int,
  denominator: Int,
) -> Bool {
  denominator > 0
    and (every price in all_prices() {
      divides(payer_count(member_count, offers, member, price), denominator)
    })
    and numerator == all_prices()
      .sum(price => part(payer_count(member_count, offers, member, price), denominator))
}

// How many share the rise from this price with the member, itself included. That's its whole group
// while it's cut off from the source, and 0 after that.
pub spec fn payer_count(member_count: Int, offers: [Link], member: Int, price: Int) -> Int {
  built = up_to(offers, price)
  if are_joined(built, member, source) { return 0 }
  range_list(1, member_count + 1).count(other => are_joined(built, member, other))
}

pub spec fn up_to(offers: [Link], price: Int) -> [Link] {
  offers.filter(offer => offer.price <= price)
}

pub spec fn all_prices() -> [Int] { range_list(0, Int.max_value()) }

pub spec fn part(count: Int, whole: Int) -> Int {
  if count > 0 { whole / count } else { 0 }
}

pub spec fn divides(count: Int, whole: Int) -> Bool { count <= 0 or whole % count == 0 }
