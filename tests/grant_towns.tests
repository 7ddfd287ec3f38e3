// Takes grants of every size off generated networks.
import costshare { Link, Member, plan, plan_weighted, split_tree, split_weighted_tree }
import random
import ./helpers { Census, Town, link, weighted_splits }
import ./model

// Small grants tend to fit every share, and large ones to pay some members off.
fn grants_up_to(cost: Int, seed: u64) -> List<Int> {
  var rng = random.new(seed)
  small = rng.between(0, min(cost, 100))
  [0, small, rng.between(0, cost) >> rng.below(12), rng.between(0, cost), cost - small, cost]
}

test "a grant in equal parts leaves what the model says" (town: Town, seed: u64) {
  count = town.place_count()
  for split in [plan(count, town.offers()), split_tree(count, town.tree())] {
    shares = split.rounded_shares()
    for grant in grants_up_to(split.cost, seed) {
      expect split.after_grant(grant)
        == [0] + model.after_grant(grant, shares[1..], List.filled(count, 1))
    }
  }
}

test "a grant by weight leaves what the model says" (town: Town, census: Census, seed: u64) {
  for split in weighted_splits(town, census) {
    (shares, weights) = (split.rounded_shares(), split.members.map(member => member.weight))
    for grant in grants_up_to(split.cost, seed) {
      expect split.after_grant(grant) == [0] + model.after_grant(grant, shares[1..], weights)
    }
  }
}

test "the cost is met, and nobody pays more or is paid" (town: Town, census: Census, seed: u64) {
  for split in weighted_splits(town, census) {
    shares = split.rounded_shares()
    for grant in grants_up_to(split.cost, seed) {
      left = split.after_grant(grant)
      expect left.sum() + grant == split.cost
      for member, share in shares { expect 0 <= left[member] <= share }
    }
  }
}

test "a member who pays nothing changes what nobody else has left to pay" (
  town: Town,
  census: Census,
  seed: u64,
) {
  count = town.place_count()
  (members, tree, offers) =
    (census.everywhere(count).filter(member => member.place != 0), town.tree(), town.offers())

  // The newcomer lives at the source or beyond a free link, and has any weight and any number.
  var rng = random.new(seed), more = copy members
  place = each(0, count + 1)
  free: List<Link> = if place == 0 { [] } else { [link(0, place, 0)] }
  at = rng.between(0, members.size)
  more.insert(at, Member { place, weight: 1 + (rng.below(1_000_000) >> rng.below(20)) })

  for (before, after) in [
    (plan_weighted(count, offers, members), plan_weighted(count + free.size, offers + free, more)),
    (
      split_weighted_tree(count, tree, members),
      split_weighted_tree(count + free.size, tree + free, more),
    ),
  ] {
    for grant in grants_up_to(before.cost, seed) {
      var expected = before.after_grant(grant)
      expected.insert(at + 1, 0)
      expect after.after_grant(grant) == expected
    }
  }
}
