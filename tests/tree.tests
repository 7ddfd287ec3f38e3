import costshare { Fraction, Item, split_tree }
import ./helpers { Sketch, link, shares, total }
import ./model

test "each link is shared by those downstream of it" {
  split = split_tree(4, [link(3, 1, 10), link(0, 1, 100), link(1, 2, 30), link(0, 4, 7)])
  expect split.cost == 147
  expect "{shares(split)}" == "[100/3, 190/3, 130/3, 7]"
  expect split.items(2) == [
    Item { link: link(1, 2, 30), from: 0, to: 30, payer_count: 1, amount: Fraction(30) },
    Item { link: link(0, 1, 100), from: 0, to: 100, payer_count: 3, amount: Fraction(100, 3) },
  ]
}

test "a member pays equally for each link that it would be cut off without" (sketch: Sketch) {
  links = Sketch { ..sketch, extras: [] }.offers()
  split = split_tree(links.size, links)
  expect split.links.size == links.size and Set.of(split.links) == Set.of(links)
  for member in 1..=links.size {
    var expected = List<Item>()
    for built in links {
      upstream = model.reached_from(0, links.filter(other => other != built))
      if upstream.has(member) { continue }
      payer_count = links.size + 1 - upstream.size
      amount = Fraction(built.price, payer_count)
      expected.push(Item { link: built, from: 0, to: built.price, payer_count, amount })
    }

    expect split.items(member) == expected.sorted_by(item => item.payer_count)
    expect split.share(member) == total(expected.map(item => item.amount))
  }

  expect total(shares(split)) == Fraction(links.sum(each => each.price))
}

expect split_tree(0, []).cost == 0
