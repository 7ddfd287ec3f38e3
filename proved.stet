// Rules about several calls of the package. This file is only here for its proofs.
import ./costshare { Link, plan }
import ./network { is_renumbering, renumbered }
import ./proofs/equals

// A share doesn't depend on how the members are numbered, or on the order of the offers, and so
// not on which link is built in a tie.
pub proof fn renumbering_changes_no_share(
  numbers: [Int],
  member_count: Size,
  offers: [Link],
  others: [Link],
  member: Int,
) {
  require is_renumbering(numbers, member_count, offers, others), 1 <= member <= member_count

  spec moved = renumbered(member, numbers)
  claim if plan(member_count, offers) returns split
      and plan(member_count, others) returns new_split {
    split.numerator(member) * new_split.denominator()
      == new_split.numerator(moved) * split.denominator()
  }

  equals.stays_member(numbers, member_count, member)
  if plan(member_count, offers) returns split and plan(member_count, others) returns new_split {
    equals.keeps_share(
      numbers,
      member_count,
      offers,
      others,
      member,
      (split.numerator(member), split.denominator()),
      (new_split.numerator(moved), new_split.denominator()),
    )
  }
}
