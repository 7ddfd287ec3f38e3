// Compares everything that a caller gets for weighted members with the model, and with the calls
// that have one member at each place.
import costshare {
  Item, Member, WeightedItem, WeightedSplit, plan, plan_weighted, split_tree, split_weighted_tree,
}
import ./helpers { Census, Town, shares, total, weighted_shares }
import ./model

fn without_weight(line: WeightedItem) -> Item {
  Item {
    link: line.link,
    from: line.from,
    to: line.to,
    payer_count: line.payer_count,
    amount: line.amount,
  }
}

fn expect_bills(split: WeightedSplit, bills: [List<WeightedItem>]) {
  for index, bill in bills { expect split.items(index + 1) == bill }
  exact = bills.map(bill => total(bill.map(line => line.amount)))
  expect weighted_shares(split) == exact
  expect split.rounded_shares()
    == [0] + model.rounded(exact, bills.map(bill => bill.map(line => without_weight(line))))
}

test "a plan's links, bills and shares are the model's" (town: Town, census: Census) {
  (count, offers) = (town.place_count(), town.offers())
  members = census.everywhere(count)
  (split, plain) = (plan_weighted(count, offers, members), plan(count, offers))
  expect split.links == plain.links and split.cost == plain.cost and split.idle_links.is_empty()

  users = model.users_of(model.joining_links(count, offers))
  expect_bills(
    split,
    members.map(each => model.weighted_planned_bill(each, members, offers, users)),
  )
}

test "a tree's links, bills and shares are the model's" (town: Town, census: Census) {
  (count, links) = (town.place_count(), town.tree())
  members = census.scattered(count)
  split = split_weighted_tree(count, links, members)

  users = model.users_of(links)
  idle = links.filter(link => not members.any(member => users[link].has(member.place)))
  expect split.idle_links == idle
  expect split.links == split_tree(count, links).links.filter(link => not idle.has(link))
  expect split.cost == split.links.sum(link => link.price)
  expect_bills(split, members.map(each => model.weighted_tree_bill(each, members, users)))
}

test "with one member of weight 1 at each place, nothing changes" (town: Town) {
  count = town.place_count()
  members = List.filled_by(count, index => Member { place: index + 1, weight: 1 })
  for (split, plain) in [
    (plan_weighted(count, town.offers(), members), plan(count, town.offers())),
    (split_weighted_tree(count, town.tree(), members), split_tree(count, town.tree())),
  ] {
    expect split.links == plain.links and split.cost == plain.cost and split.idle_links.is_empty()
    expect weighted_shares(split) == shares(plain)
    expect split.rounded_shares() == plain.rounded_shares()
    for member in 1..=count {
      expect split.items(member).map(line => without_weight(line)) == plain.items(member)
      expect split.items(member).all(line => line.total_weight == line.payer_count)
    }
  }
}
