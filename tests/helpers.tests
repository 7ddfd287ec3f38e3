import costshare {
  Fraction, Link, Member, Split, WeightedItem, WeightedSplit, plan, plan_weighted, split_tree,
  split_weighted_tree,
}
import random

pub fn link(a: Int, b: Int, price: Int) -> Link { Link { a, b, price } }

// Lets one test try both a plan and an existing tree.
pub type Call = planning | splitting

pub fn Call.split(self, member_count: Size, links: [Link]) -> Split {
  match self {
    :planning => plan(member_count, links)
    :splitting => split_tree(member_count, links)
  }
}

pub fn Call.weighted_split(
  self,
  place_count: Size,
  links: [Link],
  members: [Member],
) -> WeightedSplit {
  match self {
    :planning => plan_weighted(place_count, links, members)
    :splitting => split_weighted_tree(place_count, links, members)
  }
}

pub fn shares(split: Split) -> List<Fraction> {
  List.filled_by(split.member_count, index => split.share(index + 1))
}

// Members, from their places and weights.
pub fn living(pairs: [(Int, Int)]) -> List<Member> {
  pairs.map(((place, weight)) => Member { place, weight })
}

pub const village: List<Link> = [link(0, 1, 100), link(0, 3, 120), link(1, 2, 30), link(2, 3, 10)]

// Places 1 and 2 are tees, on the way to 3 and 4.
pub const road: List<Link> = [link(0, 1, 100), link(1, 3, 10), link(1, 2, 60), link(2, 4, 20)]

pub fn weighted_shares(split: WeightedSplit) -> List<Fraction> {
  List.filled_by(split.members.size, index => split.share(index + 1))
}

// An item whose amount is a whole number.
pub fn item(
  link: Link,
  rise: (Int, Int),
  payer_count: Int,
  total_weight: Int,
  amount: Int,
) -> WeightedItem {
  WeightedItem {
    link,
    from: rise.0,
    to: rise.1,
    payer_count,
    total_weight,
    amount: Fraction(amount),
  }
}

pub fn total(amounts: [Fraction]) -> Fraction {
  var sum = Fraction(0)
  for amount in amounts { sum = sum.add(amount) }
  sum
}

pub fn subgroups(member_count: Size) -> List<List<Int>> {
  members = List.filled_by(member_count, index => index + 1)
  List.filled_by(
    1 << member_count,
    chosen => members.filter(member => ((chosen >> (member - 1)) & 1) == 1),
  )
}

// A new number for each place. The source keeps its own.
pub fn shuffled_numbers(place_count: Size, edit rng: random.Rng) -> List<Int> {
  var numbers = List.filled_by(place_count + 1, place => Int(place))
  rng.shuffle(edit numbers[1..])
  numbers
}

// Two copies of a network hang off one more place, so a renumbering can exchange them.
pub fn twice(
  count: Size,
  links: [Link],
  members: [Member],
  seed: u64,
) -> (List<Link>, List<Member>) {
  fork = 2 * count + 1
  var all_links: List<Link> = [link(0, fork, 100)], all_members = List<Member>()
  for offset in [0, count] {
    places = List.filled_by(count + 1, place => if place == 0 { fork } else { place + offset })

    // The prices are cut, to fit in the cost.
    all_links.append(links.map(each => link(places[each.a], places[each.b], each.price / 3)))
    all_members.append(members.map(each => Member { ..each, place: places[each.place] }))
  }

  var rng = random.new(seed)
  rng.shuffle(edit all_links)
  (all_links, all_members + [Member { place: fork, weight: 3 }])
}

// There are few places and prices, so that ties, free links and rival offers are common.
type Place = Int where 0 <= it <= 6
type Price = Int where 0 <= it <= 9

// What a test generates. Each place gets one link to a lower one, so none is cut off.
pub data Sketch { feeds: List<(Place, Price)>, extras: List<(Place, Place, Price)>, seed: u64 }

pub fn Sketch.place_count(self) -> Size { min(@feeds.size, 6) }

// The links, with their order and the places' numbers shuffled.
pub fn Sketch.offers(self) -> List<Link> {
  var rng = random.new(@seed)
  numbers = shuffled_numbers(@place_count(), edit rng)

  var links = List<Link>()
  for place in 1..numbers.size {
    (feeder, price) = @feeds[place - 1]
    links.push(link(numbers[feeder % place], numbers[place], price))
  }

  for (a, b, price) in @extras {
    if a % numbers.size != b % numbers.size {
      links.push(link(a % numbers.size, b % numbers.size, price))
    }
  }

  rng.shuffle(edit links)
  links
}

// Where each place's first link comes from.
type Layout = scattered | street | branching | hubs

type Pricing = tied | spread | near_limit | every_size

// A larger network than a Sketch, of 7 to 60 places, with prices up to the most that can't make
// the cost overflow. It's drawn from a seed, since generated lists and numbers lean toward small.
pub data Town { layout: Layout, pricing: Pricing, seed: u64 }

pub fn Town.place_count(self) -> Size {
  var rng = random.new(@seed)
  rng.between(7, 60)
}

pub fn Town.tree(self) -> List<Link> { @links(0) }

pub fn Town.offers(self) -> List<Link> { @links(Int(@seed % 4) * @place_count()) }

fn Town.links(self, extra_count: Int) -> List<Link> {
  var rng = random.new(@seed)
  numbers = shuffled_numbers(@place_count(), edit rng)

  var links = List<Link>()
  for place in 1..numbers.size {
    feeder = match @layout {
      :scattered => rng.below(place)
      :street => place - 1
      :branching => place / 2
      :hubs => rng.below(min(place, 4))
    }

    (a, b) = if rng.chance(0.5) { (feeder, place) } else { (place, feeder) }
    links.push(link(numbers[a], numbers[b], @draw_price(edit rng)))
  }

  for _ in 0..extra_count {
    ends = rng.sample(numbers, 2)
    links.push(link(ends[0], ends[1], @draw_price(edit rng)))
  }

  rng.shuffle(edit links)
  links
}

fn Town.draw_price(self, edit rng: random.Rng) -> Int {
  most = Int.max_value() / @place_count()
  match @pricing {
    :tied => rng.below(4)
    :spread => rng.below(1_000_000)
    :near_limit => most - rng.below(100)  // These would all tie as floats.
    :every_size => rng.below(most) >> rng.below(60)
  }
}

type Weighing = all_one | light | heavy | extremes

// Who lives in a generated network. There are up to twice as many members as places.
pub data Census { weighing: Weighing, seed: u64 }

// The members live anywhere, so some places are junctions.
pub fn Census.scattered(self, place_count: Size) -> List<Member> {
  var rng = random.new(@seed)
  List.filled_by(rng.below(2 * place_count + 2), _ => @draw(rng.below(place_count + 1), edit rng))
}

// Somebody lives at each place, and maybe at the source.
pub fn Census.everywhere(self, place_count: Size) -> List<Member> {
  var rng = random.new(@seed)
  var members = List.filled_by(place_count, index => @draw(index + 1, edit rng))
  for _ in 0..rng.below(place_count + 2) {
    members.push(@draw(rng.below(place_count + 1), edit rng))
  }

  rng.shuffle(edit members)
  members
}

fn Census.draw(self, place: Int, edit rng: random.Rng) -> Member {
  weight = match @weighing {
    :all_one => 1
    :light => rng.between(1, 5)
    :heavy => rng.between(1, 1_000_000)
    :extremes => if rng.chance(0.5) { 1 } else { 1_000_000 }
  }

  Member { place, weight }
}

// Three splits of one town: a plan with nobody at the source, a plan that may have members there,
// and an existing tree that may also have junctions and idle links.
pub fn weighted_splits(town: Town, census: Census) -> List<WeightedSplit> {
  count = town.place_count()
  away_from_source = census.everywhere(count).filter(member => member.place != 0)
  [
    plan_weighted(count, town.offers(), away_from_source),
    plan_weighted(count, town.offers(), census.everywhere(count)),
    split_weighted_tree(count, town.tree(), census.scattered(count)),
  ]
}
