// The spec's rule for sharing a planned network, in terms of the offers alone. Only claims use it.
import ./bills { Line, WeightedLine }
import ./households { Member }
import ./network { Link, are_joined, source }

// The member's share is `numerator / denominator`: its part of each rise of one unit in the price,
// up to the highest that a link can have. None of those parts is rounded.
pub spec fn is_share(
  member_count: Int,
  offers: [Link],
  member: Int,
  numerator: Int,
  denominator: Int,
) -> Bool {
  denominator > 0
    and (every price in all_prices() {
      divides(payer_count(member_count, offers, member, price), denominator)
    })
    and numerator == all_prices()
      .sum(price => part(payer_count(member_count, offers, member, price), denominator))
}

// The bill has each rise that the member shares once, from the lowest up, and no line of zero.
pub spec fn is_bill(member_count: Int, offers: [Link], member: Int, bill: [Line]) -> Bool {
  (every line in bill { is_line(member_count, offers, member, line) })
    and (every index in 1..bill.size { bill[index - 1].to <= bill[index].from })
    and every price in all_prices() {
      payer_count(member_count, offers, member, price) == 0
        or any line in bill { line.from <= price < line.to }
    }
}

// The line is shared by the member's group, and is for part of a link that leads out of it.
pub spec fn is_line(member_count: Int, offers: [Link], member: Int, line: Line) -> Bool {
  0 <= line.from < line.to <= line.link.price and every price in line.from..line.to {
    line.payer_count == payer_count(member_count, offers, member, price)
      and are_joined(up_to(offers, price), member, line.link.a)
        != are_joined(up_to(offers, price), member, line.link.b)
  }
}

// How many share the rise from this price with the member, itself included. That's its whole group
// while it's cut off from the source, and 0 after that.
pub spec fn payer_count(member_count: Int, offers: [Link], member: Int, price: Int) -> Int {
  built = up_to(offers, price)
  if are_joined(built, member, source) { return 0 }
  range_list(1, member_count + 1).count(other => are_joined(built, member, other))
}

// The same rule for a list of members. Those at this place pay `rate / denominator` for each unit
// of weight.
pub spec fn is_rate(
  offers: [Link],
  members: [Member],
  place: Int,
  rate: Int,
  denominator: Int,
) -> Bool {
  denominator > 0
    and (every price in all_prices() {
      divides(paying_weight(offers, members, place, price), denominator)
    })
    and rate
      == all_prices().sum(price => part(paying_weight(offers, members, place, price), denominator))
}

pub spec fn is_weighted_bill(
  offers: [Link],
  members: [Member],
  place: Int,
  bill: [WeightedLine],
) -> Bool {
  (every line in bill { is_weighted_line(offers, members, place, line) })
    and (every index in 1..bill.size { bill[index - 1].to <= bill[index].from })
    and every price in all_prices() {
      are_joined(up_to(offers, price), place, source)
        or any line in bill { line.from <= price < line.to }
    }
}

pub spec fn is_weighted_line(
  offers: [Link],
  members: [Member],
  place: Int,
  line: WeightedLine,
) -> Bool {
  0 <= line.from < line.to <= line.link.price and every price in line.from..line.to {
    built = up_to(offers, price)
    not are_joined(built, place, source)
      and line.payer_count == members.count(member => are_joined(built, place, member.place))
      and line.total_weight == paying_weight(offers, members, place, price)
      and are_joined(built, place, line.link.a) != are_joined(built, place, line.link.b)
  }
}

// The weight of all who live in the place's group while it's cut off from the source, and then 0.
pub spec fn paying_weight(offers: [Link], members: [Member], place: Int, price: Int) -> Int {
  built = up_to(offers, price)
  if are_joined(built, place, source) { return 0 }
  members.sum(member => if are_joined(built, place, member.place) { member.weight } else { 0 })
}

pub spec fn up_to(offers: [Link], price: Int) -> [Link] {
  offers.filter(offer => offer.price <= price)
}

pub spec fn all_prices() -> [Int] { range_list(0, Int.max_value()) }

pub spec fn part(count: Int, whole: Int) -> Int {
  if count > 0 { whole / count } else { 0 }
}

pub spec fn divides(count: Int, whole: Int) -> Bool { count <= 0 or whole % count == 0 }
