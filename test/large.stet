// Runs networks far larger than any neighborhood through the built package, and checks the totals.
import costshare { Fraction, Link, Split }
import random

// A price for every pair of places, by the distance between random points.
fn every_pair(member_count: Size) -> List<Link> {
  var rng = random.new(1), offers = List<Link>()
  points = List.filled_by(member_count + 1, _ => (rng.below(100_000), rng.below(100_000)))
  for a, (x, y) in points {
    for b, (other_x, other_y) in points[..a] {
      offers.push(Link { a, b, price: ((x - other_x).pow(2) + (y - other_y).pow(2)).isqrt() })
    }
  }

  offers
}

// One long street, which has a group of every size, and so the longest fractions.
fn street(member_count: Size) -> List<Link> {
  List.filled_by(member_count, a => Link { a, b: a + 1, price: 1000 * (member_count - a) + 1 })
}

fn check(name: Str, make: fn() -> Split fails costshare.Problem) fails costshare.Problem {
  started = Clock.monotonic()
  split = make()
  made = Clock.monotonic()

  var total = Fraction(0), itemized = Fraction(0)
  for member in 1..=split.member_count { total = total.add(split.share(member)) }
  for item in split.items(split.member_count) { itemized = itemized.add(item.amount) }
  if total != Fraction(split.cost) { panic("the exact shares don't add up") }
  if itemized != split.share(split.member_count) { panic("the items don't add up") }
  if split.rounded_shares().sum() != split.cost { panic("the rounded shares don't add up") }
  Console.print("{name}: split in {made - started}, checked in {Clock.monotonic() - made}")
}

fn main() {
  offers = every_pair(2000)
  check("2,000 members, every pair", () => costshare.plan(2000, offers))
  check("a new street of 5,000", () => costshare.plan(5000, street(5000)))
  check("an old street of 5,000", () => costshare.split_tree(5000, street(5000)))
}
