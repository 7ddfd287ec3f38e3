import costshare { Fraction, plan, plan_weighted }
import ./helpers { item, link, living, road, village, weighted_shares }

test "each rise is shared by weight" {
  split = plan_weighted(3, village, living([(1, 1), (2, 1), (2, 1), (3, 3)]))
  expect split.cost == 140 and split.links == plan(3, village).links and split.idle_links.is_empty()
  expect "{weighted_shares(split)}" == "[125/3, 62/3, 62/3, 57]"
  expect split.rounded_shares() == [0, 42, 21, 20, 57]
  expect split.items(4) == [
    item(link(2, 3, 10), (0, 10), 1, 3, 10),
    item(link(1, 2, 30), (10, 30), 3, 5, 12),
    item(link(0, 1, 100), (30, 100), 4, 6, 35),
  ]
}

test "one member of weight 1 at each place pays what a plain plan says" {
  split = plan_weighted(3, village, living([(1, 1), (2, 1), (3, 1)]))
  expect "{weighted_shares(split)}" == "[160/3, 130/3, 130/3]"
}

test "members at one place are one group from the start" {
  members = living([(1, 2), (1, 2), (1, 2), (2, 1), (2, 1)])
  split = plan_weighted(2, [link(0, 1, 5), link(0, 2, 5)], members)
  expect "{weighted_shares(split)}" == "[5/3, 5/3, 5/3, 5/2, 5/2]"

  // Each building pays its own 5.
  expect split.rounded_shares() == [0, 2, 2, 1, 3, 2]
}

test "the dearest link is shared exactly by the heaviest member and the lightest" {
  split = plan_weighted(1, [link(0, 1, Int.max_value())], living([(1, 1_000_000), (1, 1)]))
  expect "{weighted_shares(split)}"
    == "[9223372036854775807000000/1000001, 9223372036854775807/1000001]"
  expect split.rounded_shares() == [0, 9223362813491962315, 9223362813492]
}

test "neither a free link nor a member at the source gets an item" {
  split = plan_weighted(2, [link(0, 1, 0), link(1, 2, 8)], living([(0, 9), (1, 2), (2, 4)]))
  expect split.links.size == 2 and split.idle_links.is_empty()
  expect "{weighted_shares(split)}" == "[0, 0, 8]"
  expect split.items(1).is_empty() and split.items(2).is_empty()
  expect split.items(3) == [item(link(1, 2, 8), (0, 8), 1, 4, 8)]
}

expect plan_weighted(0, [], []).cost == 0
expect plan_weighted(0, [], living([(0, 1)])).items(1).is_empty()

test "places with the same prices aren't identical if their weights differ" {
  (links, members) = ([link(0, 1, 100), link(0, 2, 100)], living([(1, 1), (2, 4)]))
  expect weighted_shares(plan_weighted(2, links, members)) == [Fraction(100), Fraction(100)]
}

test "a bill names a link once for each group that pays toward it" {
  offers = [link(1, 2, 8), link(0, 2, 20), link(0, 1, 20), link(2, 1, 4)]
  split = plan_weighted(2, offers, living([(1, 1), (2, 3)]))
  expect split.links == [link(0, 2, 20), link(2, 1, 4)] and split.cost == 24
  expect "{weighted_shares(split)}" == "[8, 16]"
  expect split.items(2)
    == [item(link(0, 2, 20), (0, 4), 1, 3, 4), item(link(0, 2, 20), (4, 20), 2, 4, 12)]
}
