// Rules about several calls of the package. This file is only here for its proofs.
import ./bills
import ./costshare {
  Item, Link, Member, Split, WeightedSplit, plan, plan_weighted, split_weighted_tree,
}
import ./grants
import ./households { one_at_each_place }
import ./network { can_be_built, is_renumbering, price_of, reaches, renumbered, stands_for }
import ./proofs/equal_pay
import ./proofs/subgroups { paid_by_users }
import ./proofs/unweighted

// Even in whole units, no subgroup pays more than a network of its own would cost.
pub proof fn rounding_overcharges_no_subgroup(member_count: Size, offers: [Link], own: List<Link>) {
  require can_be_built(own, offers)
  claim if plan(member_count, offers) returns split and split.rounded_shares() returns amounts {
    range_list(1, member_count + 1)
        .sum(member => if reaches(own, member) { amounts[member] } else { 0 })
      <= price_of(own)
  }

  // `rounded_shares` states the same sum for a list of members.
  if plan(member_count, offers) returns split and split.rounded_shares() returns amounts {
    prove amounts.size == member_count + 1
    prove paid_by_users(amounts, one_at_each_place(member_count), own) <= price_of(own)
    unweighted.users_are_places(amounts, member_count, own)
  }
}

// Nor does a subgroup of weighted members, in a plan or in an existing tree.
pub proof fn rounding_overcharges_no_households(
  place_count: Size,
  links: [Link],
  members: [Member],
  own: List<Link>,
) {
  require can_be_built(own, links)
  claim if plan_weighted(place_count, links, members) returns split
      and split.rounded_shares() returns amounts {
    paid_by_users(amounts, members, own) <= price_of(own)
  }

  claim if split_weighted_tree(place_count, links, members) returns split
      and split.rounded_shares() returns amounts {
    paid_by_users(amounts, members, own) <= price_of(own)
  }
}

// A share doesn't depend on how the members are numbered, or on the order of the offers, and so
// not on which link is built in a tie.
pub proof fn renumbering_changes_no_share(
  numbers: [Int],
  member_count: Size,
  offers: [Link],
  others: [Link],
  member: Int,
) {
  require is_renumbering(numbers, member_count, offers, others), 1 <= member <= member_count

  spec moved = renumbered(member, numbers)
  claim if plan(member_count, offers) returns split
      and plan(member_count, others) returns new_split {
    split.numerator(member) * new_split.denominator()
      == new_split.numerator(moved) * split.denominator()
  }

  equal_pay.stays_member(numbers, member_count, member)
  if plan(member_count, offers) returns split and plan(member_count, others) returns new_split {
    equal_pay.keeps_share(
      numbers,
      member_count,
      offers,
      others,
      member,
      (split.numerator(member), split.denominator()),
      (new_split.numerator(moved), new_split.denominator()),
    )
  }
}

// On a ring, each member has a link to the source at one price, and to the next member at another.
// Moving everyone on by a place keeps those prices, so each pays what the next does.
pub proof fn ring_pays_equally(member_count: Size, offers: [Link], spoke: Int, rim: Int) {
  require member_count > 1
  require every offer in offers {
    1 <= offer.a <= member_count
      and ((offer.b == 0 and offer.price == spoke)
        or (offer.b == next(offer.a, member_count) and offer.price == rim))
  }

  require every member in 1..=member_count {
    is_listed(offers, member, 0) and is_listed(offers, member, next(member, member_count))
  }

  claim if plan(member_count, offers) returns split {
    every member in 1..member_count { split.numerator(member) == split.numerator(member + 1) }
  }

  numbers = range_list(2, member_count + 1) + [1]
  prove range_list(1, member_count + 1) == [1] + range_list(2, member_count + 1)

  // These numbers move everyone on by a place.
  prove every member in 1..=member_count {
    renumbered(member, numbers) == next(member, member_count)
  }

  prove every offer in offers {
    after = next(offer.a, member_count)
    is_listed(offers, after, 0) and is_listed(offers, after, next(after, member_count))
  }

  prove every other in offers {
    any offer in offers {
      stands_for(other, offer, numbers) and offer.price <= other.price
    }
  } by {
    before = if other.a > 1 { other.a - 1 } else { member_count }
    prove is_listed(offers, before, 0) and is_listed(offers, before, next(before, member_count))
  }

  prove is_renumbering(numbers, member_count, offers, offers)
}

spec fn is_listed(offers: [Link], a: Int, b: Int) -> Bool {
  any offer in offers { offer.a == a and offer.b == b }
}

spec fn next(member: Int, member_count: Int) -> Int {
  if member < member_count { member + 1 } else { 1 }
}

// Ask for every member's items. Those that name a link add up to exactly its price.
pub proof fn items_pay_for_link(split: Split, all_items: [List<Item>], link: Link) {
  require split.links.has(link), all_items.size == split.member_count
  require every index, items in all_items {
    split.items(index + 1) returns _ and split.items(index + 1) == items
  }

  spec denominator = split.denominator()
  claim all_items.sum(items => paid_toward(items, link, denominator)) == link.price * denominator

  prove every index, items in all_items {
    paid_toward(items, link, denominator) == bills.toward(split.bill(index + 1), link, denominator)
  } by {
    lines_pay_the_same(items, link, denominator)
  }
}

spec fn paid_toward(items: [Item], link: Link, denominator: Int) -> Int {
  items.sum(item => if item.link == link { item.numerator(denominator) } else { 0 })
}

proof fn lines_pay_the_same(items: [Item], link: Link, denominator: Int) {
  claim paid_toward(items, link, denominator)
    == bills.toward(items.map(item => item.line()), link, denominator)
}

// However often a grant has to be divided, the weights of those who pay nothing play no part.
pub proof fn grant_ignores_nonpayers(
  one: WeightedSplit,
  other: WeightedSplit,
  shares: List<Int>,
  grant: Int,
) {
  require one.rounded_shares() returns _ and one.rounded_shares() == shares
  require other.rounded_shares() returns _ and other.rounded_shares() == shares
  require every member, share in shares {
    share == 0 or one.weights().get(member) == other.weights().get(member)
  }

  claim if one.after_grant(grant) returns left and other.after_grant(grant) returns other_left {
    left == other_left
  }

  prove grants.of_payers(one.weights(), shares) == grants.of_payers(other.weights(), shares)
}
