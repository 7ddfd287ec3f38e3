// The links that a caller gives, and what can be wrong with them.

// The place that everyone has to be connected to. The others are numbered from 1.
pub const source = 0

// A link between two places, which works in both directions. Its price is a whole number of any
// unit, such as cents.
pub data Link { a: Int, b: Int, price: Int }

// Why a network was refused.
pub type Problem =
  | unknown_place(Link)
  | same_ends(Link)
  | negative_price(Link)
  | too_few_links       // The count of places exceeds the number of links by more than 10,000.
  | cut_off(List<Int>)  // All the places that have no way to the source, in order.
  | closes_loop(Link)   // Only an existing tree is refused for this.
  | cost_too_large

// Only `plan` and `split_tree` fail with these, and their callers know each place as a member.
Problem is Shown {
  fn text(self) -> Text {
    match self {
      :unknown_place(link) => "{named(link)} has an end that's neither the source nor a member"
      :same_ends(link) => "{named(link)} joins a place to itself"
      :negative_price(link) => "{named(link)} has a negative price, {link.price}"
      :too_few_links => "there are fewer links than members, so somebody is cut off from the source"
      :cut_off(places) => "these members have no way to the source: {places}"
      :closes_loop(link) => "{named(link)} closes a loop, so the links aren't a tree"
      :cost_too_large => "the network costs more than {Int.max_value()}"
    }
  }
}

pub fn named(link: Link) -> Text { "the link between {link.a} and {link.b}" }

// Naming what's cut off takes memory for each place, so a count of places that's further than this
// above the number of links is refused without names.
const max_missing_links = 10_000

pub fn check_links(place_count: Size, links: [Link]) fails Problem {
  claim succeeds == (are_valid(place_count, links) and not is_wild_count(place_count, links))
  claim if fails problem { is_true_of(problem, place_count, links) }
  claim never fails :cost_too_large
  claim never allocates

  check_each_link(place_count, links)
  if has_too_few(place_count, links) { fail :too_few_links }
}

pub fn check_each_link(place_count: Size, links: [Link]) fails Problem {
  for link in links {
    if not (source <= link.a <= place_count and source <= link.b <= place_count) {
      fail :unknown_place(link)
    }

    if link.a == link.b { fail :same_ends(link) }
    if link.price < 0 { fail :negative_price(link) }
  }
}

pub fn has_too_few(place_count: Size, links: [Link]) -> Bool {
  place_count - links.size > max_missing_links
}

pub fn total_price(links: [Link]) -> Int fails Problem {
  proved require every link in links { link.price >= 0 }
  claim if succeeds {
    result == price_of(links)
  } else {
    fails :cost_too_large and price_of(links) > Int.max_value()
  }

  var total = 0
  for link in links {
    total = total.checked_add(link.price) else fail :cost_too_large
  }

  total
}

// The claims are written in these terms.

pub spec fn is_valid(place_count: Int, link: Link) -> Bool {
  0 <= link.a <= place_count and 0 <= link.b <= place_count and link.a != link.b and link.price >= 0
}

pub spec fn are_valid(place_count: Int, links: [Link]) -> Bool {
  every link in links { is_valid(place_count, link) }
}

pub spec fn is_first_bad(link: Link, place_count: Int, links: [Link]) -> Bool {
  not is_valid(place_count, link)
    and any index, given in links { given == link and are_valid(place_count, links[..index]) }
}

// The limit is written out, so that a slip in `max_missing_links` can't change the claims too.
pub spec fn is_wild_count(place_count: Int, links: [Link]) -> Bool {
  place_count > links.size + 10_000
}

pub spec fn price_of(links: [Link]) -> Int { links.sum(link => link.price) }

pub spec fn reaches(links: [Link], place: Int) -> Bool {
  place == source or any link in links { link.a == place or link.b == place }
}

// Each link has an end at the source or on an earlier link. Any network that's all connected to the
// source can be listed that way.
pub spec fn grows_from_source(links: [Link]) -> Bool {
  every index, link in links {
    reaches(links[..index], link.a) or reaches(links[..index], link.b)
  }
}

// A network that a subgroup could build for itself.
pub spec fn can_be_built(own: [Link], offers: [Link]) -> Bool {
  (every link in own { offers.has(link) }) and grows_from_source(own)
}

// The network is made of the given links, one for each place, and connects everyone to the source.
pub spec fn connects_all(built: [Link], place_count: Int, given: [Link]) -> Bool {
  built.size == place_count
    and can_be_built(built, given)
    and every place in 1..=place_count { reaches(built, place) }
}

pub spec fn touches(link: Link, place: Int) -> Bool { link.a == place or link.b == place }

pub spec fn joins(link: Link, one: Int, other: Int) -> Bool {
  (link.a == one and link.b == other) or (link.a == other and link.b == one)
}

// Some of the links make a path between the two places: without the last link, or over it.
pub spec fn are_joined(links: [Link], one: Int, other: Int) -> Bool {
  opaque

  last = links.last() else return one == other
  before = links[..links.size - 1]
  are_joined(before, one, other)
    or (are_joined(before, one, last.a) and are_joined(before, last.b, other))
    or (are_joined(before, one, last.b) and are_joined(before, last.a, other))
}

pub spec fn are_all_joined(place_count: Int, links: [Link]) -> Bool {
  every place in 1..=place_count { are_joined(links, place, source) }
}

// The place would have no way to the source without this link.
pub spec fn is_downstream(place: Int, link: Link, links: [Link]) -> Bool {
  not are_joined(without_link(links, link), place, source)
}

pub spec fn without_link(links: [Link], link: Link) -> [Link] {
  links.filter(other => other != link)
}

// Each is offered a link to any third place that the other is, and at the same best price.
pub spec fn are_alike(offers: [Link], one: Int, other: Int) -> Bool {
  is_matched(offers, one, other) and is_matched(offers, other, one)
}

pub spec fn is_matched(offers: [Link], place: Int, rival: Int) -> Bool {
  every offer in offers {
    if (offer.a == place or offer.b == place) and not joins(offer, place, rival) {
      any reply in offers {
        joins(reply, rival, offer.a + offer.b - place) and reply.price <= offer.price
      }
    }
  }
}

// Both hang off the same place at the same price, and have no link to anywhere else.
pub spec fn are_twin_ends(links: [Link], one: Int, other: Int) -> Bool {
  every own in links {
    every twin in links {
      if touches(own, one) and touches(twin, other) {
        own.a + own.b - one == twin.a + twin.b - other and own.price == twin.price
      }
    }
  }
}

// `others` has the same best prices as `offers`, once the places have these new numbers. The
// offers may be in any order, and face either way.
pub spec fn is_renumbering(
  numbers: [Int],
  place_count: Int,
  offers: [Link],
  others: [Link],
) -> Bool {
  is_permutation(numbers, range_list(1, place_count + 1))
    and (every offer in offers {
      any other in others {
        stands_for(other, offer, numbers) and other.price <= offer.price
      }
    })
    and every other in others {
      any offer in offers {
        stands_for(other, offer, numbers) and offer.price <= other.price
      }
    }
}

// `numbers` starts with place 1's new number. The source keeps its own.
pub spec fn renumbered(place: Int, numbers: [Int]) -> Int { numbers.get(place - 1) else place }

pub spec fn stands_for(other: Link, offer: Link, numbers: [Int]) -> Bool {
  joins(other, renumbered(offer.a, numbers), renumbered(offer.b, numbers))
}

// What a refusal says is so, and no reason that comes before it applies.
pub spec fn is_true_of(problem: Problem, place_count: Int, links: [Link]) -> Bool {
  is_well_formed = are_valid(place_count, links) and not is_wild_count(place_count, links)
  is_connected = is_well_formed and are_all_joined(place_count, links)
  match problem {
    :unknown_place(link) => is_first_bad(link, place_count, links)
      and (min(link.a, link.b) < 0 or max(link.a, link.b) > place_count)
    :same_ends(link) => is_first_bad(link, place_count, links) and link.a == link.b
    :negative_price(link) => is_first_bad(link, place_count, links) and link.price < 0
    :too_few_links => are_valid(place_count, links) and is_wild_count(place_count, links)
    :cut_off(places) => is_well_formed and are_cut_off(place_count, links, places)
    :closes_loop(link) => is_connected and links.size > place_count and is_on_loop(link, links)
    :cost_too_large => is_connected and are_too_dear(place_count, links)
  }
}

// These are all the places that have no way to the source, in order.
pub spec fn are_cut_off(place_count: Int, links: [Link], places: [Int]) -> Bool {
  places.size > 0
    and (every place in places { 1 <= place <= place_count })
    and (every index in 1..places.size { places[index - 1] < places[index] })
    and every place in 1..=place_count { places.has(place) != are_joined(links, place, source) }
}

pub spec fn is_on_loop(link: Link, links: [Link]) -> Bool {
  any index, given in links {
    given == link and are_joined(links.without(index), link.a, link.b)
  }
}

// Even the cheapest network that connects everyone costs more than an Int holds.
pub spec fn are_too_dear(place_count: Int, links: [Link]) -> Bool {
  every built: List<Link> {
    if connects_all(built, place_count, links) { price_of(built) > Int.max_value() }
  }
}
