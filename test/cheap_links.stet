// Checks that cheap or free links don't slow rounding down. Each network is timed against one of
// the same shape with dear links, in the same run, so the machine's speed doesn't matter.
import costshare { Link, Member, Split, WeightedSplit }

const max_slowdown = 2

fn time(round: fn() -> List<Int>) -> Duration {
  started = Clock.monotonic()
  if round().is_empty() { panic("rounding gave no amounts") }
  Clock.monotonic() - started
}

fn check_pace(name: Str, cheap: fn() -> List<Int>, dear: fn() -> List<Int>) {
  // A busy machine can stall any one try.
  for _ in 0..5 {
    if time(cheap) <= time(dear) * max_slowdown { return }
  }

  panic("{name}: rounding is over {max_slowdown} times as slow as with dear links")
}

// The digest stands for the whole list, so that no unit can move between members unnoticed.
fn check_amounts(name: Str, amounts: [Int], cost: Int, digest: Int) {
  var found = 0
  for amount in amounts { found = found *% 1_000_003 +% amount }
  if amounts.sum() != cost or found != digest { panic("{name}: the rounded shares have changed") }
}

// Past the first link, the one from place i to the next costs i.
fn street(first_price: Int) -> Split {
  costshare.plan(30_000, List.filled_by(30_000, a => Link {
    a,
    b: a + 1,
    price: if a == 0 { first_price } else { a },
  }))
}

fn check_street() {
  (cheap, dear) = (street(30_000), street(1_000_000_000))
  check_amounts("a street", cheap.rounded_shares(), 450_015_000, 3_962_012_817_624_436_774)
  check_pace("a street", () => cheap.rounded_shares(), () => dear.rounded_shares())
}

// Each tee on the main has a spur to two members.
fn main_with_tees(price: Int) -> WeightedSplit {
  tee_count = 20_000
  costshare.split_weighted_tree(
    2 * tee_count,
    List.filled_by(tee_count, a => Link { a, b: a + 1, price })
      + List.filled_by(tee_count, at => Link { a: at + 1, b: tee_count + at + 1, price: 1000 }),
    List.filled_by(2 * tee_count, at => Member {
      place: tee_count + at / 2 + 1,
      weight: 1 + at % 2,
    }),
  )
}

fn check_tees() {
  dear = main_with_tees(1000)
  check_amounts("a main at 1000", dear.rounded_shares(), 40_000_000, -5_761_039_362_202_139_592)
  for (price, cost, digest) in [
    (1, 20_020_000, 2_225_399_373_853_511_304),
    (0, 20_000_000, 7_168_211_411_198_100_288),
  ] {
    cheap = main_with_tees(price)
    check_amounts("a main at {price}", cheap.rounded_shares(), cost, digest)
    check_pace("a main at {price}", () => cheap.rounded_shares(), () => dear.rounded_shares())
  }
}

fn main() {
  check_street()
  check_tees()
}
