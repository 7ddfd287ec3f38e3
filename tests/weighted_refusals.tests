import costshare { Member, WeightedProblem, plan_weighted, split_weighted_tree }
import sim
import tasks
import ./helpers { Call, Census, Town, link, living, road }

const wild = 1_000_000_000_000

test "the first bad link is refused before a bad member or a wild count" {
  (bad, problem) = each(
    (link(1, -1, 5), WeightedProblem.unknown_place(link(1, -1, 5))),
    (link(2, 2, 5), WeightedProblem.same_ends(link(2, 2, 5))),
    (link(1, 2, -5), WeightedProblem.negative_price(link(1, 2, -5))),
  )

  links = road + [bad, link(0, 0, 1)]
  expect each(Call.all).weighted_split(each(4, wild), links, living([(-1, 0)])) fails problem
}

test "the first bad member is refused, for its place before its weight" {
  (call, count) = (each(Call.all), each(4, 5, wild))
  expect call.weighted_split(count, road, living([(3, 1), (4, 0), (-1, 1)])) fails :bad_weight(2)
  expect call.weighted_split(count, road, living([(-1, 1_000_001)])) fails :unknown_home(1)
}

test "a place or a weight is refused as soon as it's out of range" {
  (call, links) = (each(Call.all), [link(0, 1, 5)])
  _ = call.weighted_split(1, links, living([(0, 1), (1, 1_000_000)]))
  for place in [Int.min_value(), -1, 2, Int.max_value()] {
    expect call.weighted_split(1, links, living([(1, 1), (place, 1)])) fails :unknown_home(2)
  }

  // A member at the source pays nothing, but still needs a weight.
  for weight in [Int.min_value(), -1, 0, 1_000_001, Int.max_value()] {
    expect call.weighted_split(1, links, living([(0, weight), (1, 1)])) fails :bad_weight(1)
  }
}

test "a count is wild once it's more than 10,000 above the links, however many members there are" {
  call = each(Call.all)
  members = List.filled(each(1, 20_000), Member { place: 3, weight: 1 })
  cut_off = List.filled_by(10_000, index => index + 5)
  expect call.weighted_split(10_004, road, members) fails :cut_off(cut_off)
  expect call.weighted_split(each(10_005, wild, 1 << 56), road, members) fails :too_few_links
}

test "a wild count of places takes no memory" {
  (call, members) = (each(Call.all), each(living([(3, 1)]), living([(3, 1), (4, 0)])))
  expect sim.bytes_allocated(() => {
    _ = call.weighted_split(wild, road, members) catch _ {}
  }) == 0
}

test "a junction that's cut off is named, before any other junction, a loop or a cost" {
  (call, members) = (each(Call.all), living([(3, 1), (4, 1)]))
  expect call.weighted_split(5, road, members) fails :cut_off([5])
  dear = (road + [link(3, 4, 1)]).map(each => link(each.a, each.b, Int.max_value()))
  expect call.weighted_split(6, dear, members) fails :cut_off([5, 6])
}

test "a plan's junctions are all named, in order" {
  expect plan_weighted(4, road, living([(3, 1), (4, 1)])) fails :has_junctions([1, 2])
  expect plan_weighted(4, road, living([(0, 1)])) fails :has_junctions([1, 2, 3, 4])
}

test "a junction is refused before a cost is" {
  offers = [link(0, 1, Int.max_value()), link(1, 2, 1)]
  expect plan_weighted(2, offers, living([(2, 1)])) fails :has_junctions([1])
  expect plan_weighted(2, offers, living([(2, 1), (1, 1)])) fails :cost_too_large
}

test "a plan is refused for just the places where nobody lives" (town: Town, census: Census) {
  count = town.place_count()
  members = census.scattered(count).filter(member => member.place != count / 2)
  empty = List
    .filled_by(count, index => index + 1)
    .filter(place => not members.any(member => member.place == place))
  expect plan_weighted(count, town.offers(), members) fails :has_junctions(empty)
}

test "a loop is refused even if it serves nobody, and before a cost is" {
  links = [link(0, 1, Int.max_value()), link(1, 2, 1), link(0, 3, 9), link(3, 0, 9)]
  expect split_weighted_tree(3, links, living([(2, 1)])) fails :closes_loop(link(3, 0, 9))
}

test "a cost is too large only if the links in use make it so" {
  links = [link(0, 1, Int.max_value()), link(1, 2, 1)]
  expect split_weighted_tree(2, links, living([(1, 1)])).cost == Int.max_value()
  expect split_weighted_tree(2, links, living([(2, 1)])) fails :cost_too_large
}

test "a number that's no member's has no share or bill, even if it's a place's" {
  split = split_weighted_tree(4, road, living([(3, 1), (4, 1)]))
  stranger = each(Int.min_value(), -1, 0, 3, Int.max_value())
  sim.allow_panics(2)
  expect tasks.isolated(() => split.share(stranger)) fails tasks.StopReport { reason: :panic, .. }
  expect tasks.isolated(() => split.items(stranger)) fails tasks.StopReport { reason: :panic, .. }
}
