// Runs networks far larger than any neighborhood through the built package, and checks each
// member's share against one that's worked out another way. It also leaves links out of one.
import costshare { Fraction, Link, Split }
import random
import ./common { falling_street }

// A price for every pair of places, by the distance between random points.
fn every_pair(member_count: Size) -> List<Link> {
  var rng = random.new(1), offers = List<Link>()
  points = List.filled_by(member_count + 1, _ => (rng.below(100_000), rng.below(100_000)))
  for a, (x, y) in points {
    for b, (other_x, other_y) in points[..a] {
      offers.push(Link { a, b, price: ((x - other_x).pow(2) + (y - other_y).pow(2)).isqrt() })
    }
  }

  offers
}

// A tree with long branches, in which link i leads from a lower place to member i + 1.
fn valley(member_count: Size) -> List<Link> {
  var rng = random.new(2)
  List.filled_by(member_count, last => Link {
    a: max(last - rng.below(20), 0),
    b: last + 1,
    price: rng.below(1 << 48),
  })
}

// Some places that were joined at one price, and the larger group that they later became part of.
data Group { size: Int, formed_at: Int, has_source: Bool, part_of: Size? = none }

fn outermost(groups: [Group], place: Int) -> Int {
  var at = place
  while groups[at].part_of is some(larger) { at = larger }
  at
}

// Joins groups from the cheapest link upward, as the spec says, and returns each place's share.
fn planned_shares(member_count: Size, offers: [Link]) -> List<Fraction> {
  var groups = List.filled_by(member_count + 1, place => Group {
    size: 1,
    formed_at: 0,
    has_source: place == 0,
  })

  for offer in offers.sorted_by(each => each.price) {
    (a, b) = (outermost(groups, offer.a), outermost(groups, offer.b))
    if a == b { continue }
    groups[a].part_of = groups.size
    groups[b].part_of = groups.size
    size = groups[a].size + groups[b].size
    has_source = groups[a].has_source or groups[b].has_source
    groups.push(Group { size, formed_at: offer.price, has_source })
    if size > member_count { break }
  }

  // What each of a group's members pays from the price at which it formed.
  var owed = List.filled(groups.size, Fraction(0))
  for at, group in reverse groups {
    if not group.has_source and group.part_of is some(larger) {
      owed[at] = owed[larger].add(Fraction(groups[larger].formed_at - group.formed_at, group.size))
    }
  }

  copy owed[..member_count + 1]
}

// Each place's share of a tree whose links are listed and facing outward from the source.
fn tree_shares(links: [Link]) -> List<Fraction> {
  var user_counts = List.filled(links.size + 1, 1), owed = List.filled(links.size + 1, Fraction(0))
  for link in reverse links { user_counts[link.a] += user_counts[link.b] }
  for link in links {
    owed[link.b] = owed[link.a].add(Fraction(link.price, user_counts[link.b]))
  }

  owed
}

fn check(name: Str, expected: [Fraction], make: fn() -> Split fails costshare.Problem)
    fails costshare.Problem {
  started = Clock.monotonic()
  split = make()
  made = Clock.monotonic()

  rounded = split.rounded_shares()
  var total = Fraction(0), itemized = Fraction(0)
  for member in 1..expected.size {
    share = split.share(member)
    if share != expected[member] { panic("{name}: member {member} has the wrong share") }
    if share.compare(Fraction(rounded[member] + 1)) >= 0
        or share.add(Fraction(1)).compare(Fraction(rounded[member])) <= 0 {
      panic("{name}: member {member}'s rounded share is a unit or more out")
    }

    total = total.add(share)
  }

  for item in split.items(split.member_count) { itemized = itemized.add(item.amount) }
  if total != Fraction(split.cost) { panic("the exact shares don't add up") }
  if itemized != split.share(split.member_count) { panic("the items don't add up") }
  if rounded.sum() != split.cost { panic("the rounded shares don't add up") }
  Console.print("{name}: split in {made - started}, checked in {Clock.monotonic() - made}")
}

fn check_plan(name: Str, member_count: Size, offers: [Link]) fails costshare.Problem {
  check(name, planned_shares(member_count, offers), () => costshare.plan(member_count, offers))
}

fn check_tree(name: Str, links: [Link]) fails costshare.Problem {
  check(name, tree_shares(links), () => costshare.split_tree(links.size, links))
}

fn check_refusal(member_count: Size, links: [Link], expected: costshare.Problem) {
  if refusal(() => costshare.plan(member_count, links)) != expected
      or refusal(() => costshare.split_tree(member_count, links)) != expected {
    panic("{member_count} members with {links.size} links aren't refused as they should be")
  }
}

fn refusal(make: fn() -> Split fails costshare.Problem) -> costshare.Problem? {
  _ = make() catch problem { return problem }
  none
}

fn main() {
  check_plan("2,000 members, every pair", 2000, every_pair(2000))
  check_plan("a new street of 5,000", 5000, falling_street(5000, 1000))
  check_plan("a new valley of 5,000", 5000, valley(5000))
  check_tree("an old street of 5,000", falling_street(5000, 1000))
  check_tree("an old valley of 5,000", valley(5000))

  survey = valley(990_000)
  check_refusal(1_000_000, survey, :cut_off(List.filled_by(10_000, index => 990_001 + index)))
  check_refusal(1_000_001, survey, :too_few_links)
  check_refusal(1_000_000_000_000, survey, :too_few_links)
}
