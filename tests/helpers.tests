import costshare { Fraction, Link, Split }
import random

pub fn link(a: Int, b: Int, price: Int) -> Link { Link { a, b, price } }

pub fn shares(split: Split) -> List<Fraction> {
  List.filled_by(split.member_count, index => split.share(index + 1))
}

pub fn total(amounts: [Fraction]) -> Fraction {
  var sum = Fraction(0)
  for amount in amounts { sum = sum.add(amount) }
  sum
}

// There are few places and prices, so that ties, free links and rival offers are common.
type Place = Int where 0 <= it <= 6
type Price = Int where 0 <= it <= 9

// What a test generates. Each member gets one link to a lower place, so nobody is cut off.
pub data Sketch { feeds: List<(Place, Price)>, extras: List<(Place, Place, Price)>, seed: u64 }

pub fn Sketch.member_count(self) -> Size { min(@feeds.size, 6) }

// The links, with their order and the members' numbers shuffled.
pub fn Sketch.offers(self) -> List<Link> {
  place_count = @member_count() + 1
  var rng = random.new(@seed), numbers = List.filled_by(place_count, place => Int(place))
  rng.shuffle(edit numbers[1..])

  var links = List<Link>()
  for member in 1..place_count {
    (feeder, price) = @feeds[member - 1]
    links.push(link(numbers[feeder % member], numbers[member], price))
  }

  for (a, b, price) in @extras {
    if a % place_count != b % place_count {
      links.push(link(a % place_count, b % place_count, price))
    }
  }

  rng.shuffle(edit links)
  links
}
