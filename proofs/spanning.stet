// Why a tree can't connect everyone without all of its links, so that it costs what they do in any
// order. It serves `split_tree` and `split_weighted_tree`.
import ../network { Link, connects_all, grows_from_source, price_of, reaches }

pub proof fn all_cost_the_same(given: [Link], outward: [Link]) {
  require connects_all(outward, given.size, given)
  claim price_of(outward) == price_of(given) by { needs_every_link(given, outward) }
  claim every own: List<Link> {
    if connects_all(own, given.size, given) { price_of(own) == price_of(given) }
  } by {
    // Such a network is the given links in another order.
    needs_every_link(given, own)
  }
}

proof fn needs_every_link(given: [Link], own: [Link]) {
  require connects_all(own, given.size, given)
  claim price_of(own) == price_of(given)

  each_reaches_one(own, given.size)
  same_links_reordered(given, own)
}

// Each link reaches at most one more place, and a repeated one reaches none.
proof fn each_reaches_one(own: [Link], place_count: Int) {
  require grows_from_source(own)
  decreases own.size

  spec places = range_list(1, place_count + 1)
  claim places.count(place => reaches(own, place)) <= own.size
  claim if places.count(place => reaches(own, place)) == own.size { own.all_distinct(link => link) }

  if own.last() is some(last) {
    before = own[..own.size - 1]
    each_reaches_one(before, place_count)
    far = if reaches(before, last.a) { last.b } else { last.a }
    if 1 <= far <= place_count and not reaches(before, far) {
      count_differs_at(
        places,
        far - 1,
        place => reaches(own, place),
        place => reaches(before, place),
      )
    }
  }
}

pub proof fn same_links_reordered(given: [Link], own: [Link]) {
  require own.size == given.size,
    own.all_distinct(link => link),
    every link in own { given.has(link) }
  decreases own.size
  claim is_permutation(own, given)

  if own.last() is some(last) and given.find(last) is some(at) {
    same_links_reordered(given.without(at), own[..own.size - 1])
  }
}
