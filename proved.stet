// Rules about several calls of the package. This file is only here for its proofs.
import ./bills
import ./costshare { Item, Link, Split, plan }
import ./network { is_renumbering, renumbered }
import ./proofs/equals

// A share doesn't depend on how the members are numbered, or on the order of the offers, and so
// not on which link is built in a tie.
pub proof fn renumbering_changes_no_share(
  numbers: [Int],
  member_count: Size,
  offers: [Link],
  others: [Link],
  member: Int,
) {
  require is_renumbering(numbers, member_count, offers, others), 1 <= member <= member_count

  spec moved = renumbered(member, numbers)
  claim if plan(member_count, offers) returns split
      and plan(member_count, others) returns new_split {
    split.numerator(member) * new_split.denominator()
      == new_split.numerator(moved) * split.denominator()
  }

  equals.stays_member(numbers, member_count, member)
  if plan(member_count, offers) returns split and plan(member_count, others) returns new_split {
    equals.keeps_share(
      numbers,
      member_count,
      offers,
      others,
      member,
      (split.numerator(member), split.denominator()),
      (new_split.numerator(moved), new_split.denominator()),
    )
  }
}

// Ask for every member's items. Those that name a link add up to exactly its price.
pub proof fn items_pay_for_link(split: Split, all_items: [List<Item>], link: Link) {
  require split.links.has(link), all_items.size == split.member_count
  require every index, items in all_items {
    split.items(index + 1) returns _ and split.items(index + 1) == items
  }

  spec denominator = split.denominator()
  claim all_items.sum(items => paid_toward(items, link, denominator)) == link.price * denominator

  prove every index, items in all_items {
    paid_toward(items, link, denominator) == bills.toward(split.bill(index + 1), link, denominator)
  } by {
    lines_pay_the_same(items, link, denominator)
  }

  prove all_items.map(items => paid_toward(items, link, denominator))
    == range_list(1, split.member_count + 1)
      .map(member => bills.toward(split.bill(member), link, denominator))
}

spec fn paid_toward(items: [Item], link: Link, denominator: Int) -> Int {
  items.sum(item => if item.link == link { item.numerator(denominator) } else { 0 })
}

proof fn lines_pay_the_same(items: [Item], link: Link, denominator: Int) {
  claim paid_toward(items, link, denominator)
    == bills.toward(items.map(item => item.line()), link, denominator)
}
