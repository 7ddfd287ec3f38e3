import costshare { Fraction, Split, plan, split_tree }
import random
import ./helpers { Sketch, Town, link, shares, subgroups }
import ./model

test "a unit that's left over goes to the lowest number among equals" {
  split = plan(3, [link(0, 3, 100), link(3, 2, 0), link(2, 1, 0)])
  expect split.rounded_shares() == [0, 34, 33, 33]
}

test "the largest fractions are rounded up" {
  // The exact shares are 1/3, 5/6 and 5/6.
  split = split_tree(3, [link(0, 1, 1), link(1, 2, 1), link(2, 3, 0)])
  expect split.rounded_shares() == [0, 0, 1, 1]
}

test "one street's odd unit isn't billed to another street" {
  // Each street costs 111, and everyone's exact share ends in a half.
  links = [link(0, 1, 101), link(1, 2, 10), link(0, 3, 101), link(3, 4, 10)]
  expect plan(4, links).rounded_shares() == [0, 56, 55, 56, 55]
  expect split_tree(4, links).rounded_shares() == [0, 51, 60, 51, 60]
}

test "a street's small fractions go up before another street is overcharged" {
  // 100 members have 0.6 each, and 150 have 0.4.
  links = List.filled_by(250, last => if last is 0 | 100 {
    link(0, last + 1, 60)
  } else {
    link(last, last + 1, 0)
  })

  amounts = plan(250, links).rounded_shares()
  expect amounts[..101].sum() == 60 and amounts[101..].sum() == 60
}

expect plan(0, []).rounded_shares() == [0]
expect plan(1, [link(0, 1, Int.max_value())]).rounded_shares() == [0, Int.max_value()]

fn expect_close_to_exact(split: Split) {
  amounts = split.rounded_shares()
  expect amounts.size == split.member_count + 1 and amounts[0] == 0
  expect amounts.sum() == split.cost
  for member in 1..=split.member_count {
    expect split.share(member).compare(Fraction(amounts[member] + 1)) < 0
    expect split.share(member).add(Fraction(1)).compare(Fraction(amounts[member])) > 0
  }
}

test "rounded shares add up, and each is less than a unit from the exact one" (sketch: Sketch) {
  expect_close_to_exact(plan(sketch.place_count(), sketch.offers()))
  expect_close_to_exact(split_tree(sketch.place_count(), Sketch { ..sketch, extras: [] }.offers()))
}

test "the largest fractions go up, as far as that leaves no group short" (town: Town) {
  for split in [
    plan(town.place_count(), town.offers()),
    split_tree(town.place_count(), town.tree()),
  ] {
    bills = List.filled_by(split.member_count, index => split.items(index + 1))
    expect split.rounded_shares() == [0] + model.rounded(shares(split), bills)
  }
}

// Low prices leave a subgroup little to gain by staying, so that one unit can tip it.
test "no subgroup's rounded shares come to more than its own network would" (seed: u64) {
  var rng = random.new(seed)
  for _ in 0..20 {
    sketch = Sketch {
      feeds: List.filled_by(6, _ => (rng.below(7), rng.below(4))),
      extras: List.filled_by(rng.below(3), _ => (rng.below(7), rng.below(7), rng.below(4))),
      seed,
    }

    offers = sketch.offers()
    amounts = plan(6, offers).rounded_shares()
    for subgroup in subgroups(6) {
      alone = model.cost_alone(6, subgroup, offers) else continue
      expect subgroup.sum(member => amounts[member]) <= alone
    }
  }
}

test "after rounding, each branch of a tree still pays for all of its own links" (town: Town) {
  amounts = split_tree(town.place_count(), town.tree()).rounded_shares()
  for _, branch in model.users_of(town.tree()) {
    own = town.tree().filter(each => branch.has(each.a) or branch.has(each.b))
    expect branch.sum(member => amounts[member]) >= own.sum(each => each.price)
  }
}
