import costshare { Fraction, Item, plan, split_tree }
import ./helpers { Sketch, link }
import ./model

test "a member pays alone, and then with each larger group" {
  split = plan(3, [link(0, 1, 90), link(1, 2, 30), link(2, 3, 10), link(0, 3, 95)])
  expect split.items(3) == [
    Item { link: link(2, 3, 10), from: 0, to: 10, payer_count: 1, amount: Fraction(10) },
    Item { link: link(1, 2, 30), from: 10, to: 30, payer_count: 2, amount: Fraction(10) },
    Item { link: link(0, 1, 90), from: 30, to: 90, payer_count: 3, amount: Fraction(20) },
  ]
}

test "a group stops paying once it reaches the source" {
  split = plan(2, [link(0, 1, 5), link(1, 2, 40)])
  expect split.items(1).map(item => item.amount) == [Fraction(5)]
  expect split.items(2).map(item => item.amount) == [Fraction(40)]
}

test "a member with a free link to the source has no items" {
  expect plan(2, [link(0, 1, 0), link(1, 2, 40)]).items(1).is_empty()
}

test "each increment is charged equally to the group that's cut off" (sketch: Sketch) {
  split = plan(sketch.place_count(), sketch.offers())
  for member in 1..=split.member_count {
    var sizes = List<Int>()
    for item in split.items(member) {
      expect item.from == sizes.size and item.from < item.to
      expect item.amount == Fraction(item.to - item.from, item.payer_count)
      sizes.grow_to(item.to, item.payer_count)
    }

    expect sizes == model.group_sizes(member, sketch.offers())
  }
}

test "a link is paid for in full, and only by members who use it" (sketch: Sketch) {
  split = plan(sketch.place_count(), sketch.offers())
  for built in split.links {
    upstream = model.reached_from(0, split.links.filter(other => other != built))
    var paid = Fraction(0)
    for member in 1..=split.member_count {
      for item in split.items(member).filter(each => each.link == built) {
        expect not upstream.has(member)
        paid = paid.add(item.amount)
      }
    }

    expect paid == Fraction(built.price)
  }
}

test "a free link is on a tree's bills, but not on a plan's" {
  links = [link(0, 1, 0), link(1, 2, 8)]
  free = Item { link: links[0], from: 0, to: 0, payer_count: 2, amount: Fraction(0) }
  own = Item { link: links[1], from: 0, to: 8, payer_count: 1, amount: Fraction(8) }
  (existing, planned) = (split_tree(2, links), plan(2, links))
  expect existing.items(1) == [free] and existing.items(2) == [own, free]
  expect planned.items(1).is_empty() and planned.items(2) == [own]
}
