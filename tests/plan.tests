import costshare { plan }
import ./helpers { Sketch, link }
import ./model

test "the cheapest network is listed from the source outward" {
  split = plan(3, [link(2, 3, 10), link(0, 3, 95), link(2, 1, 30), link(0, 1, 90)])
  expect split.links == [link(0, 1, 90), link(2, 1, 30), link(2, 3, 10)]
  expect split.cost == 130
}

test "no members need no links" {
  split = plan(0, [])
  expect split.links.is_empty() and split.cost == 0
}

test "the cheaper of two offers for one pair is built" {
  expect plan(1, [link(0, 1, 7), link(1, 0, 5)]).links == [link(1, 0, 5)]
}

test "the earlier offer wins a tie" {
  expect plan(2, [link(1, 2, 1), link(0, 2, 5), link(0, 1, 5)]).links[0] == link(0, 2, 5)
}

test "the links are those that join groups from the cheapest upward" (sketch: Sketch) {
  split = plan(sketch.place_count(), sketch.offers())
  expected = model.joining_links(sketch.place_count(), sketch.offers())
  expect split.links.size == expected.size and Set.of(split.links) == Set.of(expected)
  expect split.cost == expected.sum(each => each.price)
}
