import costshare { Fraction, Link, plan }
import ./helpers { Sketch, link, shares, subgroups, total }
import ./model

test "three neighbors share a main line" {
  split = plan(3, [link(0, 1, 100), link(1, 2, 30), link(2, 3, 10), link(0, 3, 120)])
  expect "{shares(split)}" == "[160/3, 130/3, 130/3]"
}

test "a share is what the rising price adds up to" (sketch: Sketch) {
  split = plan(sketch.place_count(), sketch.offers())
  for member in 1..=split.member_count {
    expected = total(model.group_sizes(member, sketch.offers()).map(size => Fraction(1, size)))
    expect split.share(member) == expected
    expect total(split.items(member).map(item => item.amount)) == expected
  }

  expect total(shares(split)) == Fraction(split.cost)
}

test "no subgroup would pay less alone" (sketch: Sketch) {
  offers = sketch.offers()
  split = plan(sketch.place_count(), offers)
  for subgroup in subgroups(split.member_count) {
    alone = model.cost_alone(split.member_count, subgroup, offers) else continue
    expect total(subgroup.map(member => split.share(member))).compare(Fraction(alone)) <= 0
  }
}

test "a member who's offered the same prices as another pays the same" (sketch: Sketch, gap: u8?) {
  if sketch.place_count() == 0 { return }
  twin = sketch.place_count() + 1
  var offers = sketch.offers()
  for offer in sketch.offers().filter(each => each.a == 1 or each.b == 1) {
    offers.push(link(twin, offer.a + offer.b - 1, offer.price))
  }

  if gap is some(price) { offers.push(link(1, twin, price % 10)) }
  split = plan(twin, offers)
  expect split.share(1) == split.share(twin)
}

test "shares don't depend on members' numbers or the order of offers" (sketch: Sketch) {
  count = sketch.place_count()
  numbers = List.filled_by(count + 1, place => if place == 0 { 0 } else { count + 1 - place })
  mirrored =
    sketch.offers().reversed().map(each => link(numbers[each.b], numbers[each.a], each.price))
  expect shares(plan(count, mirrored)).reversed() == shares(plan(count, sketch.offers()))
}

test "everyone on a ring pays the same, though one link is left out" {
  var offers = List<Link>()
  for member in 1..=7 {
    offers.extend([link(0, member, 50), link(member, member % 7 + 1, 10)])
  }

  expect shares(plan(7, offers)) == List.filled(7, Fraction(110, 7))
}

test "shares stay exact with groups of every size and huge prices" {
  unit = 1 << 50
  var offers: List<Link> = [link(0, 1, 100 * unit)]
  for member in 2..=100 { offers.push(link(member - 1, member, (member - 1) * unit)) }
  split = plan(100, offers)
  expect split.share(1) == total(List.filled_by(100, index => Fraction(unit, index + 1)))
  expect total(shares(split)) == Fraction(5050 * unit)
}
