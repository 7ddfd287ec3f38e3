// Takes grants off 100,000 members' shares through the built package. Paying members off one at a
// time, with the grant divided again for each, would take too long to finish here.
import costshare { Link, Member, WeightedSplit }

const member_count = 100_000

fn check(name: Str, split: WeightedSplit) {
  shares = split.rounded_shares()
  for grant in [1, split.cost / 2, split.cost - 1, split.cost] {
    left = split.after_grant(grant)
    if left.sum() + grant != split.cost { panic("{name}: a grant of {grant} doesn't add up") }
    for member, share in shares {
      if not (0 <= left[member] <= share) {
        panic("{name}: a grant of {grant} leaves member {member} with {left[member]} of {share}")
      }
    }
  }
}

// No two have the same share for each unit of weight, so each division pays off only some of them.
fn all_different() -> WeightedSplit {
  costshare.plan_weighted(
    member_count,
    List.filled_by(member_count, index => Link { a: 0, b: index + 1, price: index * index }),
    List.filled_by(member_count, index => Member {
      place: index + 1,
      weight: 1_000_000 / (index + 1),
    }),
  )
}

// All but one live at the source and take no part, so the last member gets the whole of each grant.
fn crowded_source() -> WeightedSplit {
  costshare.split_weighted_tree(
    1,
    [Link { a: 0, b: 1, price: Int.max_value() }],
    List.filled(member_count - 1, Member { place: 0, weight: 2 })
      + [Member { place: 1, weight: 1 }],
  )
}

fn main() {
  check("all different", all_different())
  check("a crowded source", crowded_source())
}
