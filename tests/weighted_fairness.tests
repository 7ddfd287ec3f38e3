// What must never happen to weighted members, whatever the rule for sharing says.
import costshare { Fraction, WeightedSplit, plan_weighted, split_weighted_tree }
import ./helpers { Census, Sketch, Town, subgroups, total, twice, weighted_shares, weighted_splits }
import ./model

test "shares add up to the cost, and items to each link's price" (town: Town, census: Census) {
  for split in weighted_splits(town, census) {
    expect total(weighted_shares(split)) == Fraction(split.cost)
    rounded = split.rounded_shares()
    expect rounded.sum() == split.cost and rounded.all(amount => amount >= 0)

    var paid = Map.of(split.links, each => (each, Fraction(0)))
    for member in 1..=split.members.size {
      for line in split.items(member) { paid[line.link] = paid[line.link].add(line.amount) }
    }

    for each, amount in paid { expect amount == Fraction(each.price) }
  }
}

// No share is negative, so it's enough to try all who live at the places.
fn expect_at_most(cost: Int, places: [Int], split: WeightedSplit) {
  subgroup = List
    .filled_by(split.members.size, index => index + 1)
    .filter(member => (places + [0]).has(split.members[member - 1].place))
  expect total(subgroup.map(member => split.share(member))).compare(Fraction(cost)) <= 0
  rounded = split.rounded_shares()
  expect subgroup.sum(member => rounded[member]) <= cost
}

test "no subgroup would pay less for a network of its own" (sketch: Sketch, census: Census) {
  (count, offers) = (sketch.place_count(), sketch.offers())
  split = plan_weighted(count, offers, census.everywhere(count))
  for places in subgroups(count) {
    if model.cost_alone(count, places, offers) is some(cost) { expect_at_most(cost, places, split) }
  }
}

test "no subgroup pays more than the links that it uses" (sketch: Sketch, census: Census) {
  links = Sketch { ..sketch, extras: [] }.offers()
  split = split_weighted_tree(links.size, links, census.scattered(links.size))
  users = model.users_of(links)
  for places in subgroups(links.size) {
    used = links.filter(each => users[each].any(place => places.has(place)))
    expect_at_most(used.sum(each => each.price), places, split)
  }
}

test "two at one place pay the same for each unit of weight" (town: Town, census: Census) {
  for split in weighted_splits(town, census) {
    for index, member in split.members {
      first =
        split.members.find_where(other => other.place == member.place) else panic("it's there")
      expect model.times(split.share(index + 1), split.members[first].weight)
        == model.times(split.share(first + 1), member.weight)
    }
  }
}

test "members in identical positions pay the same" (town: Town, census: Census, seed: u64) {
  count = town.place_count()
  (offers, everywhere) = twice(count, town.offers(), census.everywhere(count), seed)
  (links, scattered) = twice(count, town.tree(), census.scattered(count), seed)
  for split in [
    plan_weighted(2 * count + 1, offers, everywhere),
    split_weighted_tree(2 * count + 1, links, scattered),
  ] {
    half = split.members.size / 2
    for member in 1..=half { expect split.share(member) == split.share(member + half) }
  }
}
