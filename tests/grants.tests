import costshare { GrantProblem, Link, plan, plan_weighted, split_tree, split_weighted_tree }
import ./helpers { link, living, road, shares, village, weighted_shares }

// Each place has a link of its own to the source.
fn star(prices: [Int]) -> List<Link> {
  List.filled_by(prices.size, index => link(0, index + 1, prices[index]))
}

test "several grants can be tried on one split, which stays as it was" {
  split = plan(3, village)
  expect split.after_grant(30) == [0, 44, 33, 33]
  expect split.after_grant(32) == [0, 43, 32, 33]
  expect split.after_grant(0) == [0, 54, 43, 43]
  expect split.cost == 140 and split.rounded_shares() == [0, 54, 43, 43]
  expect "{shares(split)}" == "[160/3, 130/3, 130/3]"
}

test "among equal fractions, the larger share gets the unit that's left over" {
  expect split_tree(2, [link(0, 1, 100), link(1, 2, 30)]).after_grant(21) == [0, 40, 69]

  split = plan_weighted(2, star([11, 11]), living([(1, 1), (1, 1), (2, 1), (2, 1)]))
  expect split.rounded_shares() == [0, 6, 5, 6, 5]
  expect split.after_grant(2) == [0, 5, 5, 5, 5]
}

test "a tree's grant goes by weight" {
  split = split_weighted_tree(4, road, living([(4, 3), (3, 1), (4, 2)]))
  expect split.after_grant(60) == [0, 68, 17, 45]
  expect split.after_grant(10) == [0, 93, 25, 62]
}

test "a plan's grant goes by weight" {
  split = plan_weighted(3, village, living([(1, 1), (2, 1), (2, 1), (3, 3)]))
  expect split.after_grant(25) == [0, 38, 17, 16, 44]
}

test "the largest cost and weight don't overflow" {
  (links, members) = (star([Int.max_value()]), living([(1, 1_000_000), (1, 1)]))
  for split in [plan_weighted(1, links, members), split_weighted_tree(1, links, members)] {
    expect split.after_grant(1_000_000_000_000_000_000)
      == [0, 8_223_363_813_490_962_316, 8_223_363_813_491]
    expect split.after_grant(Int.max_value()) == [0, 0, 0]
  }
}

test "a grant has to be from 0 to the cost" {
  split = plan(3, village)
  expect split.after_grant(each(-1, Int.min_value())) fails :negative
  expect split.after_grant(each(141, Int.max_value())) fails :more_than_cost
  expect split.after_grant(140) == [0, 0, 0, 0]
}

test "a refusal says what's wrong with the grant" {
  expect "{GrantProblem.negative}" == "the grant is negative"
  expect "{GrantProblem.more_than_cost}" == "the grant is more than the network's cost"
}

test "idle links don't count toward the cost" {
  empty = split_weighted_tree(4, road, [])
  expect empty.after_grant(0) == [0]
  expect empty.after_grant(1) fails :more_than_cost

  split = split_weighted_tree(4, road, living([(3, 1)]))
  expect split.after_grant(110) == [0, 0]
  expect split.after_grant(111) fails :more_than_cost
}

test "a plan for nobody takes only a grant of 0" {
  expect plan(0, []).after_grant(0) == [0]
  expect plan(0, []).after_grant(1) fails :more_than_cost
}

test "a member whose part is more than its share pays 0, and the others get the rest" {
  expect plan(2, star([1, 99])).after_grant(10) == [0, 0, 90]
  expect split_tree(2, star([1, 99])).after_grant(10) == [0, 0, 90]

  // Member 2's part only becomes too large once member 1 is paid off.
  expect split_tree(3, star([1, 12, 99])).after_grant(30) == [0, 0, 0, 82]
}

test "a member at the source pays 0 and is paid nothing" {
  split = plan_weighted(1, star([90]), living([(0, 5), (1, 2), (1, 1)]))
  expect split.after_grant(30) == [0, 0, 40, 20]
  expect split.after_grant(1) == [0, 0, 59, 30]

  // Its weight doesn't count, so the parts are 8/5 and 2/5.
  uneven = plan_weighted(2, star([10, 20]), living([(0, 1), (1, 4), (2, 1)]))
  expect uneven.after_grant(2) == [0, 0, 8, 20]
}

test "if every whole part fits its share, the parts stand" {
  // The parts are 4/3, 16/3 and 4/3. If member 1 were paid off first, member 2 would get 6.
  split = plan_weighted(3, star([1, 10, 20]), living([(1, 1), (2, 4), (3, 1)]))
  expect split.after_grant(8) == [0, 0, 5, 18]
}

test "listing a member at the source moves no unit of a grant between the others" {
  links = star([100_000])
  (last, first) = (living([(1, 16), (1, 3), (0, 1)]), living([(0, 1), (1, 16), (1, 3)]))
  expect plan_weighted(1, links, last[..2]).after_grant(3) == [0, 84_208, 15_789]
  for split in [plan_weighted(1, links, last), split_weighted_tree(1, links, last)] {
    expect split.rounded_shares() == [0, 84_211, 15_789, 0]
    expect split.after_grant(3) == [0, 84_208, 15_789, 0]
  }

  for split in [plan_weighted(1, links, first), split_weighted_tree(1, links, first)] {
    expect split.after_grant(3) == [0, 0, 84_208, 15_789]
  }
}

test "a member whose link is free moves no unit of a grant between the others" {
  split = split_weighted_tree(2, star([100_000, 0]), living([(1, 16), (1, 3), (2, 1)]))
  expect split.after_grant(3) == [0, 84_208, 15_789, 0]
}

test "a member whose share is rounded down to 0 takes no part either" {
  split = plan_weighted(1, star([1000]), living([(1, 1), (1, 10_000), (1, 40_000), (1, 10_000)]))
  expect split.rounded_shares() == [0, 0, 167, 666, 167]
  expect split.after_grant(2) == [0, 0, 167, 664, 167]
}

test "if nobody pays, only a grant of 0 is taken" {
  split = split_weighted_tree(1, star([100]), living([(0, 1), (0, 2)]))
  expect split.cost == 0 and split.after_grant(0) == [0, 0, 0]
  expect split.after_grant(1) fails :more_than_cost
}

test "a larger grant can leave a member a unit more to pay" {
  split = split_weighted_tree(1, star([1400]), living([(1, 6), (1, 6), (1, 2)]))
  expect split.rounded_shares() == [0, 600, 600, 200]
  expect split.after_grant(10) == [0, 596, 596, 198]
  expect split.after_grant(11) == [0, 595, 595, 199]
}

test "a grant can leave a smaller household more to pay than a larger one" {
  split = split_weighted_tree(1, star([2]), living([(1, 5), (1, 4)]))
  expect "{weighted_shares(split)}" == "[10/9, 8/9]"
  expect split.rounded_shares() == [0, 1, 1]
  expect split.after_grant(1) == [0, 0, 1]
}

test "when a grant is divided again, the odd unit goes to the larger share" {
  expect split_tree(3, star([1, 50, 60])).after_grant(12) == [0, 0, 45, 54]
}
