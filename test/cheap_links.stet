// Checks that cheap or free links don't slow rounding down. Each network is timed against one of
// the same shape with dear links, in the same run, so the machine's speed doesn't matter.
import costshare { Link, Member, Split, WeightedSplit }
import random
import ./common { Method, Pace, street }

const pace = Pace { max_slowdown: 2, try_count: 5 }

type Fault = too_slow(Text) | shares_changed(Text)

fn run(round: fn() -> List<Int>) {
  if round().is_empty() { panic("rounding gave no amounts") }
}

fn check_pace(name: Str, cheap: fn() -> List<Int>, dear: fn() -> List<Int>) {
  if not pace.is_kept(() => run(cheap), () => run(dear)) { fail Fault.too_slow(name) }
}

// The digest stands for the whole list, so that no unit can move between members unnoticed.
fn check_amounts(name: Str, amounts: [Int], cost: Int, digest: Int) {
  var found = 0
  for amount in amounts { found = found *% 1_000_003 +% amount }
  if amounts.sum() != cost or found != digest { fail Fault.shares_changed(name) }
}

// Past the first link, the one from place i to the next costs i.
fn rising_street(first_price: Int) -> Split {
  costshare.plan(30_000, street(30_000, a => if a == 0 { first_price } else { a }))
}

fn check_street() {
  (cheap, dear) = (rising_street(30_000), rising_street(1_000_000_000))
  check_amounts("a street", cheap.rounded_shares(), 450_015_000, 3_962_012_817_624_436_774)
  check_pace("a street", () => cheap.rounded_shares(), () => dear.rounded_shares())
}

// Each tee on the main has a spur to two members.
fn main_with_tees(price: Int) -> WeightedSplit {
  tee_count = 20_000
  costshare.split_weighted_tree(
    2 * tee_count,
    street(tee_count, _ => price)
      + List.filled_by(tee_count, at => Link { a: at + 1, b: tee_count + at + 1, price: 1000 }),
    List.filled_by(2 * tee_count, at => Member {
      place: tee_count + at / 2 + 1,
      weight: 1 + at % 2,
    }),
  )
}

fn check_tees() {
  dear = main_with_tees(1000)
  check_amounts("a main at 1000", dear.rounded_shares(), 40_000_000, -5_761_039_362_202_139_592)
  for (price, cost, digest) in [
    (1, 20_020_000, 2_225_399_373_853_511_304),
    (0, 20_000_000, 7_168_211_411_198_100_288),
  ] {
    cheap = main_with_tees(price)
    check_amounts("a main at {price}", cheap.rounded_shares(), cost, digest)
    check_pace("a main at {price}", () => cheap.rounded_shares(), () => dear.rounded_shares())
  }
}

// The rest of the networks are drawn at random, in every shape and at every kind of price.
const place_count = 12_000

// How far back a place's feeder may be. The less it is, the longer the way to the source.
table Shape | reach: Int {
  street    | 1
  winding   | 4
  scattered | place_count
}

type Pricing = dear | rising | falling | few_units | one_unit | free

// The price of the link to each place but the first. Dear links rise too, so that a plan has as
// many groups with them as with any others.
fn Pricing.price(self, place: Int, edit rng: random.Rng) -> Int {
  match self {
    :dear => 1_000_000 * place + rng.below(1_000_000)
    :rising => place / 2
    :falling => (place_count - place) / 2
    :few_units => rng.below(4)
    :one_unit => 1
    :free => 0
  }
}

// Everyone shares the first link, and unless it's dear, that comes to about half a unit each. The
// numbers are shuffled, so that members whose fractions tie aren't in turn already.
fn Shape.links(self, pricing: Pricing) -> List<Link> {
  var rng = random.new(1), numbers = List.filled_by(place_count + 1, place => Int(place))
  rng.shuffle(edit numbers[1..])
  feeders = List.filled_by(place_count + 1, place => max(1, place - rng.between(1, @reach)))

  first_price = if pricing == :dear { 1_000_000_000_000_001 } else { place_count / 2 + 1 }
  var links: List<Link> = [Link { a: 0, b: numbers[1], price: first_price }]
  for place in 2..=place_count {
    price = pricing.price(place, edit rng)
    links.push(Link { a: numbers[feeders[place]], b: numbers[place], price })
  }

  links
}

fn check_drawn(shape: Shape, method: Method) {
  members = List.filled_by(place_count, at => Member { place: at + 1, weight: 1 + at % 3 })
  dear = method.split(shape.links(:dear))
  weighted_dear = method.weighted_split(shape.links(:dear), members)
  for pricing in Pricing.all.filter(each => each != :dear) {
    (name, links) = ("{shape}, {method}, {pricing}", shape.links(pricing))
    (cheap, weighted_cheap) = (method.split(links), method.weighted_split(links, members))
    check_pace(name, () => cheap.rounded_shares(), () => dear.rounded_shares())
    check_pace(
      "{name}, weighted",
      () => weighted_cheap.rounded_shares(),
      () => weighted_dear.rounded_shares(),
    )
  }
}

fn main() {
  for shape in Shape.all {
    for method in Method.all { check_drawn(shape, method) }
  }

  check_street()
  check_tees()
}
