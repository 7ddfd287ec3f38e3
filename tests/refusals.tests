import costshare { Link, Problem, plan, split_tree }
import sim
import tasks
import ./helpers { Town, link, shares }
import ./model

type Call = planning | splitting

fn Call.refusal(self, member_count: Size, links: [Link]) -> Problem? {
  _ = (if self is :planning {
    plan(member_count, links)
  } else {
    split_tree(member_count, links)
  }) catch problem {
    return problem
  }

  none
}

test "of two bad links the first is named, even if there are too few links" {
  faults = [
    (link(1, 70, 5), Problem.unknown_place(link(1, 70, 5))),
    (link(-1, 1, 4), Problem.unknown_place(link(-1, 1, 4))),
    (link(1, 1, 3), Problem.same_ends(link(1, 1, 3))),
    (link(0, 0, 6), Problem.same_ends(link(0, 0, 6))),
    (link(0, 1, -1), Problem.negative_price(link(0, 1, -1))),
    (link(1, 0, -9), Problem.negative_price(link(1, 0, -9))),
  ]

  (first, problem) = faults[each(0..6)]
  (second, _) = faults[each(0..6)]
  links = [link(0, 1, 1), first, link(0, 1, 2), second]
  expect each(Call.all).refusal(each(1, 9), links) == problem
}

test "a link with several faults is refused for its places before its price" {
  call = each(Call.all)
  expect call.refusal(1, [link(2, 2, -1)]) == Problem.unknown_place(link(2, 2, -1))
  expect call.refusal(1, [link(1, 1, -1)]) == Problem.same_ends(link(1, 1, -1))
}

test "a dear offer that wouldn't be built changes nothing" (town: Town) {
  count = town.member_count()
  dear = List.filled_by(count, index => link(0, index + 1, Int.max_value()))
  expect shares(plan(count, dear + town.offers())) == shares(plan(count, town.offers()))
}

test "a cost is refused as soon as it passes the largest Int" (town: Town) {
  var links = town.tree()
  links[0].price += Int.max_value() - links.sum(each => each.price)
  for call in Call.all { expect call.refusal(links.size, links) is none }
  links[1].price += 1
  for call in Call.all {
    expect call.refusal(links.size, links) == Problem.cost_too_large
  }
}

test "all who are cut off are named, before a loop or a cost is" (town: Town, at: u8) {
  var links = town.tree()
  broken = links.remove(Int(at) % links.size)
  cut_off = model.users_of(town.tree())[broken]
  links.extend([links[0], links[1]])
  for edit each in links { each.price = Int.max_value() }
  for call in Call.all {
    expect call.refusal(town.member_count(), links) == Problem.cut_off(cut_off)
  }
}

test "a loop is reported before a cost is" {
  links = [link(0, 1, Int.max_value()), link(1, 2, 9), link(1, 2, 9)]
  expect split_tree(2, links) fails :closes_loop(link(1, 2, 9))
}

test "neither the source nor a stranger is given a share or a bill" {
  split = plan(2, [link(0, 1, 5), link(1, 2, 3)])
  stranger = each(Int.min_value(), -1, 0, 3, Int.max_value())
  sim.allow_panics(2)
  expect tasks.isolated(() => split.share(stranger)) fails tasks.StopReport { reason: :panic, .. }
  expect tasks.isolated(() => split.items(stranger)) fails tasks.StopReport { reason: :panic, .. }
}
