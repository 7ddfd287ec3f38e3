import costshare { Fraction, split_weighted_tree }
import ./helpers { item, link, living, road, weighted_shares }

test "a road's tees aren't billed" {
  split = split_weighted_tree(4, road, living([(3, 1), (4, 1)]))
  expect split.cost == 190 and split.idle_links.is_empty()
  expect "{weighted_shares(split)}" == "[60, 130]"
  expect split.items(2) == [
    item(link(2, 4, 20), (0, 20), 1, 1, 20),
    item(link(1, 2, 60), (0, 60), 1, 1, 60),
    item(link(0, 1, 100), (0, 100), 2, 2, 50),
  ]
}

test "each link is shared by weight, and a member at the source pays nothing" {
  split = split_weighted_tree(4, road, living([(4, 3), (3, 1), (4, 2), (0, 5)]))
  expect "{weighted_shares(split)}" == "[98, 80/3, 196/3, 0]"
  expect split.rounded_shares() == [0, 98, 27, 65, 0]
  expect split.items(1) == [
    item(link(2, 4, 20), (0, 20), 2, 5, 12),
    item(link(1, 2, 60), (0, 60), 2, 5, 36),
    item(link(0, 1, 100), (0, 100), 3, 6, 50),
  ]

  expect split.items(4).is_empty()
}

test "a tree's bill lists a free link" {
  split = split_weighted_tree(2, [link(0, 1, 0), link(1, 2, 8)], living([(2, 4)]))
  expect split.items(1)
    == [item(link(1, 2, 8), (0, 8), 1, 4, 8), item(link(0, 1, 0), (0, 0), 1, 4, 0)]
}

test "idle links are listed as given, and are no part of the network or its cost" {
  (dear, spur) = (link(5, 6, Int.max_value()), link(2, 5, 7))
  members = living([(3, 1), (4, 1)])
  split = split_weighted_tree(6, [dear] + road + [spur], members)
  expect split.cost == 190 and split.idle_links == [dear, spur]
  expect split.links.size == 4 and Set.of(split.links) == Set.of(road)
  expect "{weighted_shares(split)}" == "[60, 130]"

  bare = split_weighted_tree(4, road, members)
  expect split.links == bare.links
  for member in 1..=2 { expect split.items(member) == bare.items(member) }
}

test "with nobody beyond the source, every link is idle" {
  split = split_weighted_tree(4, road, each(living([]), living([(0, 2)])))
  expect split.cost == 0 and split.links.is_empty() and split.idle_links == road
  expect weighted_shares(split).all(share => share == Fraction(0))
  expect split.rounded_shares() == List.filled(split.members.size + 1, 0)
}

test "the dearest link is shared exactly by the heaviest member and the lightest" {
  split = split_weighted_tree(1, [link(0, 1, Int.max_value())], living([(1, 1_000_000), (1, 1)]))
  expect "{weighted_shares(split)}"
    == "[9223372036854775807000000/1000001, 9223372036854775807/1000001]"
  expect split.rounded_shares() == [0, 9223362813491962315, 9223362813492]
  for member in 1..=2 {
    expect split.items(member).map(line => line.amount) == [split.share(member)]
  }
}

test "a unit that's left over goes to the lowest number, wherever that member lives" {
  links = [link(0, 1, 100), link(1, 2, 0), link(1, 3, 0)]
  homes = each([(1, 2), (2, 2), (3, 2)], [(3, 2), (2, 2), (1, 2)], [(2, 2), (3, 2), (2, 2)])
  expect split_weighted_tree(3, links, living(homes)).rounded_shares() == [0, 34, 33, 33]
}

test "a group covers every link of a drive that only it uses" {
  // Each drive has three links, and everyone's exact share is 3/2.
  links = List.filled_by(6, last => link(if last % 3 == 0 { 0 } else { last }, last + 1, 1))
  split = split_weighted_tree(6, links, living([(3, 1), (3, 1), (6, 1), (6, 1)]))
  expect split.rounded_shares() == [0, 2, 1, 2, 1]
}

test "multiplying all the weights changes only the items' total weights" {
  split = split_weighted_tree(4, road, living([(4, 300_000), (3, 100_000), (4, 200_000)]))
  expect "{weighted_shares(split)}" == "[98, 80/3, 196/3]"
  expect split.rounded_shares() == [0, 98, 27, 65]
  expect split.after_grant(10) == [0, 93, 25, 62]
  expect split.items(2).map(line => (line.total_weight, line.amount))
    == [(100_000, Fraction(10)), (600_000, Fraction(50, 3))]
}

test "a tee that cuts a link in two changes no share, and each half has an item" {
  links = [link(0, 5, 70), link(5, 1, 30)] + road[1..]
  split = split_weighted_tree(5, links, living([(4, 3), (3, 1), (4, 2)]))
  expect "{weighted_shares(split)}" == "[98, 80/3, 196/3]"
  expect split.rounded_shares() == [0, 98, 27, 65]
  expect split.items(2).map(line => (line.link, line.amount)) == [
    (link(1, 3, 10), Fraction(10)),
    (link(5, 1, 30), Fraction(5)),
    (link(0, 5, 70), Fraction(35, 3)),
  ]
}
