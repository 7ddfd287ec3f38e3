// Runs 5,000 weighted members through the built package, on the layouts with the longest fractions
// and the most junctions, and checks their shares against ones that are worked out in floats.
import costshare { Link, Member, WeightedSplit }
import random
import ./common { falling_street }

const member_count = 5000

// Member i lives at the i-th of the street's last places.
fn at_far_end(place_count: Size, max_weight: Int) -> List<Member> {
  var rng = random.new(1)
  List.filled_by(member_count, index => Member {
    place: place_count - member_count + index + 1,
    weight: rng.between(1, max_weight),
  })
}

// What each place pays for a unit of weight, if all who live beyond a link share `parts[link]`.
fn rates(parts: [Int], members: [Member]) -> List<F64> {
  var beyond = List.filled(parts.size + 1, 0), found = List.filled(parts.size + 1, 0.0)
  for member in members { beyond[member.place - 1] += member.weight }
  for at in reverse 0..parts.size { beyond[at] += beyond[at + 1] }
  for at, part in parts { found[at + 1] = found[at] + F64(part) / F64(beyond[at]) }
  found
}

fn check(name: Str, split: WeightedSplit, expected: fn(Member) -> F64) {
  rounded = split.rounded_shares()
  if rounded.sum() != split.cost { panic("{name}: the rounded shares don't add up") }
  for index, member in split.members {
    if (F64(rounded[index + 1]) - expected(member)).abs() > 1.001 {
      panic("{name}: member {index + 1}'s rounded share is a unit or more out")
    }
  }

  // One exact share can have tens of thousands of digits, so only some are read.
  for number in [1, 2, member_count / 2, member_count] {
    share = split.share(number).to_float() else panic("a share fits in a float")
    itemized = split.items(number).map(item => item.amount.to_float() else panic("so does an item"))
    if (share - expected(split.members[number - 1])).abs() > 0.001
        or (share - itemized.sum()).abs() > 0.001 {
      panic("{name}: member {number} has the wrong share or bill")
    }
  }
}

fn check_tree(place_count: Size, max_weight: Int) fails costshare.WeightedProblem {
  (links, members) = (falling_street(place_count, 100), at_far_end(place_count, max_weight))
  rate = rates(links.map(link => link.price), members)
  check(
    "a tree of {place_count} places, with weights up to {max_weight}",
    costshare.split_weighted_tree(place_count, links, members),
    member => F64(member.weight) * rate[member.place],
  )
}

// A place pays alone until the link beyond it is built. After that it shares each rise with all
// who live beyond the nearest link that is still unbuilt.
fn check_plan(max_weight: Int) fails costshare.WeightedProblem {
  (offers, members) = (falling_street(member_count, 100), at_far_end(member_count, max_weight))
  next_prices = offers[1..].map(link => link.price) + [0]
  rate = rates(List.filled_by(member_count, at => offers[at].price - next_prices[at]), members)
  check(
    "a plan with weights up to {max_weight}",
    costshare.plan_weighted(member_count, offers, members),
    member => F64(next_prices[member.place - 1]) + F64(member.weight) * rate[member.place],
  )
}

fn main() {
  for max_weight in [5, 1_000_000] {
    check_plan(max_weight)
    check_tree(member_count, max_weight)
  }

  check_tree(200_000, 5)
}
