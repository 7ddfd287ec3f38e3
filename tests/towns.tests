// Compares everything that a caller gets with the model, on networks of real sizes and prices.
import costshare { plan, split_tree }
import random
import ./helpers { Town, link, shuffled_numbers, total, twice }
import ./model

test "a town's planned links, bills and shares are the model's" (town: Town) {
  offers = town.offers()
  split = plan(town.place_count(), offers)
  built = model.joining_links(town.place_count(), offers)
  expect split.links.size == built.size and Set.of(split.links) == Set.of(built)

  users = model.users_of(built)
  for member in 1..=town.place_count() {
    bill = model.planned_bill(member, offers, users)
    expect split.items(member) == bill
    expect split.share(member) == total(bill.map(item => item.amount))
  }
}

test "an existing town's bills and shares are the model's" (town: Town) {
  split = split_tree(town.place_count(), town.tree())
  users = model.users_of(town.tree())
  for member in 1..=town.place_count() {
    bill = model.tree_bill(member, users)
    expect split.items(member) == bill
    expect split.share(member) == total(bill.map(item => item.amount))
  }
}

test "any renumbering and reordering leaves a town's shares alone" (town: Town, seed: u64) {
  count = town.place_count()
  var rng = random.new(seed)
  numbers = shuffled_numbers(count, edit rng)
  var offers = town.offers().map(each => link(numbers[each.b], numbers[each.a], each.price))
  rng.shuffle(edit offers)

  (split, renumbered) = (plan(count, town.offers()), plan(count, offers))
  for member in 1..=count {
    expect renumbered.share(numbers[member]) == split.share(member)
  }
}

test "two who hang off one place of a tree at one price pay the same" (
  town: Town,
  at: u8,
  price: u8,
) {
  count = town.place_count()
  feeder = Int(at) % (count + 1)

  // The others' prices are halved, to leave room in the cost for these two.
  others = town.tree().map(each => link(each.a, each.b, each.price / 2))
  links = [link(feeder, count + 1, price)] + others + [link(count + 2, feeder, price)]
  split = split_tree(count + 2, links)
  expect split.share(count + 1) == split.share(count + 2)
}

test "members in the same place on two identical branches pay the same" (town: Town, seed: u64) {
  count = town.place_count()
  (links, _) = twice(count, town.tree(), [], seed)
  for split in [plan(2 * count + 1, links), split_tree(2 * count + 1, links)] {
    for member in 1..=count { expect split.share(member) == split.share(member + count) }
  }
}
