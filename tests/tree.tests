import costshare { Fraction, Item, split_tree }
import ./helpers { Sketch, link, shares, total }
import ./model

test "each link is shared by those downstream of it" {
  split = split_tree(4, [link(3, 1, 10), link(0, 1, 100), link(1, 2, 30), link(0, 4, 7)])
  expect split.cost == 147
  expect "{shares(split)}" == "[100/3, 190/3, 130/3, 7]"
  expect split.items(2) == [
    Item { link: link(1, 2, 30), from: 0, to: 30, payer_count: 1, amount: Fraction(30) },
    Item { link: link(0, 1, 100), from: 0, to: 100, payer_count: 3, amount: Fraction(100, 3) },
  ]
}

test "a member pays equally for each link that it would be cut off without" (sketch: Sketch) {
  links = Sketch { ..sketch, extras: [] }.offers()
  split = split_tree(links.size, links)
  expect split.links.size == links.size and Set.of(split.links) == Set.of(links)
  for member in 1..=links.size {
    var expected = List<Item>()
    for built in links {
      upstream = model.reached_from(0, links.filter(other => other != built))
      if upstream.has(member) { continue }
      payer_count = links.size + 1 - upstream.size
      amount = Fraction(built.price, payer_count)
      expected.push(Item { link: built, from: 0, to: built.price, payer_count, amount })
    }

    expect split.items(member) == expected.sorted_by(item => item.payer_count)
    expect split.share(member) == total(expected.map(item => item.amount))
  }

  expect total(shares(split)) == Fraction(links.sum(each => each.price))
}

test "a link too many is refused, and the one that's named is on a loop" (sketch: Sketch) {
  links = sketch.offers()
  _ = split_tree(sketch.member_count(), links) catch :closes_loop(spare) {
    var others = copy links
    _ = others.remove(links.find(spare) else panic("it's one of the links"))
    expect model.reached_from(spare.a, others).has(spare.b)
    return
  }

  expect links.size == sketch.member_count()
}

expect split_tree(0, []).cost == 0
expect split_tree(1, [link(0, 1, 5), link(0, 1, 5)]) fails :closes_loop(link(0, 1, 5))
expect split_tree(3, [link(0, 1, 5), link(2, 3, 5), link(3, 2, 5)]) fails :cut_off([2, 3])
expect split_tree(1, [link(0, 1, -5)]) fails :negative_price(link(0, 1, -5))
expect split_tree(2, [link(0, 1, Int.max_value()), link(1, 2, 1)]) fails :cost_too_large
