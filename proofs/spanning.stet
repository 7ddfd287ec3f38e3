// Why a tree can't connect everyone without all of its links.
import ../network { Link, connects_all, grows_from_source, price_of, reaches }

pub proof fn all_cost_the_same(given: [Link], outward: [Link]) {
  require connects_all(outward, given.size, given)
  claim price_of(outward) == price_of(given) by { needs_every_link(given, outward) }
  claim every own: List<Link> {
    if connects_all(own, given.size, given) { price_of(own) == price_of(given) }
  } by {
    // Such a network is the given links in another order.
    needs_every_link(given, own)
  }
}

proof fn needs_every_link(given: [Link], own: [Link]) {
  require connects_all(own, given.size, given)
  claim price_of(own) == price_of(given)

  each_reaches_one(own, given.size)
  same_links_cost_the_same(given, own)
}

// Each link reaches at most one more member, and a repeated one reaches none.
proof fn each_reaches_one(own: [Link], member_count: Int) {
  require grows_from_source(own)
  decreases own.size

  spec members = range_list(1, member_count + 1)
  claim members.count(member => reaches(own, member)) <= own.size
  claim if members.count(member => reaches(own, member)) == own.size {
    own.all_distinct(link => link)
  }

  if own.last() is some(last) {
    before = own[..own.size - 1]
    each_reaches_one(before, member_count)
    far = if reaches(before, last.a) { last.b } else { last.a }
    if 1 <= far <= member_count and not reaches(before, far) {
      count_differs_at(
        members,
        far - 1,
        member => reaches(own, member),
        member => reaches(before, member),
      )
    }
  }
}

proof fn same_links_cost_the_same(given: [Link], own: [Link]) {
  require own.size == given.size,
    own.all_distinct(link => link),
    every link in own { given.has(link) }
  decreases own.size
  claim price_of(own) == price_of(given)

  if own.last() is some(last) and given.find(last) is some(at) {
    same_links_cost_the_same(given.without(at), own[..own.size - 1])
  }
}
