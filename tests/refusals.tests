import costshare { Problem, plan, split_tree }
import random
import sim
import tasks
import ./helpers { Call, Sketch, Town, link, shares }
import ./model

test "a bad link is refused, even if it wouldn't be built" {
  good = link(0, 1, 1)
  stray = each(link(1, 2, 9), link(2, 1, 9), link(-1, 1, 9), link(1, -1, 9))
  expect plan(1, [good, stray]) fails :unknown_place(stray)
  expect plan(1, [good, link(1, 1, 9)]) fails :same_ends(link(1, 1, 9))
  expect plan(1, [good, link(0, 1, -1)]) fails :negative_price(link(0, 1, -1))
}

expect split_tree(1, [link(0, 1, -5)]) fails :negative_price(link(0, 1, -5))

test "of two bad links the first is named, even if there are too few links" {
  faults = [
    (link(1, 1 << 50, 5), Problem.unknown_place(link(1, 1 << 50, 5))),
    (link(-1, 1, 4), Problem.unknown_place(link(-1, 1, 4))),
    (link(1, 1, 3), Problem.same_ends(link(1, 1, 3))),
    (link(0, 0, 6), Problem.same_ends(link(0, 0, 6))),
    (link(0, 1, -1), Problem.negative_price(link(0, 1, -1))),
    (link(1, 0, -9), Problem.negative_price(link(1, 0, -9))),
  ]

  (first, problem) = faults[each(0..6)]
  (second, _) = faults[each(0..6)]
  links = [link(0, 1, 1), first, link(0, 1, 2), second]
  expect each(Call.all).split(each(1, 9, 1_000_000_000_000), links) fails problem
}

test "a link with several faults is refused for its places before its price" {
  call = each(Call.all)
  expect call.split(1, [link(2, 2, -1)]) fails :unknown_place(link(2, 2, -1))
  expect call.split(1, [link(1, 1, -1)]) fails :same_ends(link(1, 1, -1))
}

test "a dear offer that wouldn't be built changes nothing" (town: Town) {
  count = town.place_count()
  dear = List.filled_by(count, index => link(0, index + 1, Int.max_value()))
  expect shares(plan(count, dear + town.offers())) == shares(plan(count, town.offers()))
}

test "the cost may be the largest Int, and no more" {
  most = Int.max_value()
  expect plan(2, [link(0, 1, most - 1), link(1, 2, 1), link(0, 2, most)]).cost == most
  expect plan(2, [link(0, 1, most), link(1, 2, 1)]) fails :cost_too_large
}

expect split_tree(2, [link(0, 1, Int.max_value()), link(1, 2, 1)]) fails :cost_too_large

test "a cost is refused as soon as it passes the largest Int" (town: Town) {
  var links = town.tree()
  links[0].price += Int.max_value() - links.sum(each => each.price)
  for call in Call.all { _ = call.split(links.size, links) }
  links[1].price += 1
  for call in Call.all { expect call.split(links.size, links) fails :cost_too_large }
}

test "everyone who's cut off is named" {
  offers = [link(0, 2, 1), link(2, 0, 2), link(1, 4, 1), link(4, 1, 2)]
  expect plan(4, offers) fails :cut_off([1, 3, 4])
}

expect plan(2, [link(0, 1, 1)]) fails :cut_off([2])
expect split_tree(3, [link(0, 1, 5), link(2, 3, 5), link(3, 2, 5)]) fails :cut_off([2, 3])

test "all who are cut off are named, before a loop or a cost is" (town: Town, at: u8) {
  var links = town.tree()
  broken = links.remove(Int(at) % links.size)
  cut_off = model.users_of(town.tree())[broken]
  links.extend([links[0], links[1]])
  for edit each in links { each.price = Int.max_value() }
  for call in Call.all {
    expect call.split(town.place_count(), links) fails :cut_off(cut_off)
  }
}

test "those beyond a link that's left out are named" {
  expect each(Call.all).split(3, [link(0, 1, 5), link(2, 3, 4)]) fails :cut_off([2, 3])
}

test "with no links everyone is named, unless there's nobody" {
  expect each(Call.all).split(2, []) fails :cut_off([1, 2])
  expect plan(0, []).cost == 0 and split_tree(0, []).cost == 0
}

test "with fewer links than members, who's cut off still comes before a loop or a cost" {
  call = each(Call.all)
  most = Int.max_value()
  ring = [link(0, 1, 1), link(1, 2, 1), link(2, 0, 1)]
  expect call.split(5, ring) fails :cut_off([3, 4, 5])
  expect call.split(3, [link(0, 1, most), link(1, 2, most)]) fails :cut_off([3])
}

test "whichever link of a tree is left out, its users are named" (town: Town, at: u8) {
  var links = town.tree()
  left_out = links.remove(Int(at) % links.size)
  cut_off = model.users_of(town.tree())[left_out]
  for call in Call.all {
    expect call.split(town.place_count(), links) fails :cut_off(cut_off)
  }
}

test "however few links are kept, just those out of reach are named" (town: Town, seed: u64) {
  count = town.place_count()
  var rng = random.new(seed)
  kept = rng.sample(town.offers(), rng.below(count))
  reached = model.reached_from(0, kept)
  cut_off = List.filled_by(count, index => index + 1).filter(member => not reached.has(member))
  for call in Call.all { expect call.split(count, kept) fails :cut_off(cut_off) }
}

test "members are named when 10,000 links are missing" {
  cut_off = List.filled_by(10_000, index => index + 2)
  expect each(Call.all).split(10_001, [link(0, 1, 5)]) fails :cut_off(cut_off)
}

test "with more than 10,000 missing, there are too few links" {
  count = each(10_002, 1_000_000_000_000, 1 << 56)
  expect each(Call.all).split(count, [link(0, 1, 5)]) fails :too_few_links
}

expect plan(1 << 56, []) fails :too_few_links

test "a wild member count takes no memory" {
  (call, count) = (each(Call.all), each(10_002, 1_000_000_000_000))
  links = [link(0, 1, 5)]
  expect sim.bytes_allocated(() => {
    _ = call.split(count, links) catch _ {}
  }) == 0
}

test "a repeated link counts among those given" {
  cut_off = List.filled_by(10_001, index => index + 2)
  expect each(Call.all).split(10_002, [link(0, 1, 5), link(0, 1, 5)]) fails :cut_off(cut_off)
}

test "a bad link is reported before a wild member count is" {
  bad = link(0, 1, -5)
  expect each(Call.all).split(1_000_000_000_000, [bad]) fails :negative_price(bad)
}

test "a link too many is refused, and the one that's named is on a loop" (sketch: Sketch) {
  links = sketch.offers()
  _ = split_tree(sketch.place_count(), links) catch :closes_loop(spare) {
    var others = copy links
    _ = others.remove(links.find(spare) else panic("it's one of the links"))
    expect model.reached_from(spare.a, others).has(spare.b)
    return
  }

  expect links.size == sketch.place_count()
}

expect split_tree(1, [link(0, 1, 5), link(0, 1, 5)]) fails :closes_loop(link(0, 1, 5))

test "a loop is reported before a cost is" {
  links = [link(0, 1, Int.max_value()), link(1, 2, 9), link(1, 2, 9)]
  expect split_tree(2, links) fails :closes_loop(link(1, 2, 9))
}

test "neither the source nor a stranger is given a share or a bill" {
  split = plan(2, [link(0, 1, 5), link(1, 2, 3)])
  stranger = each(Int.min_value(), -1, 0, 3, Int.max_value())
  sim.allow_panics(2)
  expect tasks.isolated(() => split.share(stranger)) fails tasks.StopReport { reason: :panic, .. }
  expect tasks.isolated(() => split.items(stranger)) fails tasks.StopReport { reason: :panic, .. }
}
