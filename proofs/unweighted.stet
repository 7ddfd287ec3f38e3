// Why `plan` and `split_tree` keep the rules that the other files prove for a list of members. They
// are the case of one member of weight 1 at each place, where every total weight is a count.
import ../bills {
  WeightedLine, is_tree_bill, is_weighted_tree_bill, rate_toward, starts_with_fewest, toward,
  user_count, without_weights,
}
import ../charges { Charge, cost_of, owed }
import ../households { numbered, one_at_each_place }
import ../ledger { Ledger }
import ../network { Link, is_downstream, reaches }
import ../roll { Roll }
import ../rule { is_bill, is_rate, is_share, is_weighted_bill, payer_count, paying_weight }
import ../tolls { Toll, are_widening, falls_on, total_toll }
import ./billing { charged_on }
import ./joining
import ./passing { fit }
import ./share_totals
import ./subgroups { paid_by_users }

// The member of each stop has that position, so each charge has its toll's numbers.
pub spec fn mirror(charges: [Charge], tolls: [Toll]) -> Bool {
  charges.size == tolls.size and every index, charge in charges {
    toll = tolls[index]
    charge.start == toll.stop
      and charge.end == toll.end_stop
      and charge.stop == toll.stop
      and charge.from == toll.from
      and charge.to == toll.to
      and charge.weight == toll.end_stop - toll.stop
  }
}

pub proof fn charges_mirror_tolls(roll: Roll, tolls: [Toll]) {
  require fit(roll, tolls), roll.is_unweighted()
  claim mirror(roll.passed(tolls), tolls) and cost_of(roll.passed(tolls)) == total_toll(tolls)

  passing.all_are_moved(roll, tolls)
}

// What the member at a stop pays, as a numerator, if each toll is divided equally among its stops.
pub spec fn equal_share(tolls: [Toll], stop: Int, denominator: Int) -> Int {
  tolls.sum(toll => if falls_on(toll, stop) {
    (toll.to - toll.from) * (denominator / (toll.end_stop - toll.stop))
  } else {
    0
  })
}

pub proof fn owes_equal_share(charges: [Charge], tolls: [Toll], stop: Int, denominator: Int) {
  require mirror(charges, tolls)
  decreases tolls.size
  claim owed(charges, stop, denominator) == equal_share(tolls, stop, denominator)

  if tolls.size > 0 {
    owes_equal_share(charges[..tolls.size - 1], tolls[..tolls.size - 1], stop, denominator)
  }
}

pub spec fn is_unweighted(ledger: Ledger, count: Size) -> Bool {
  ledger.member_count() == count
    and ledger.roll.lists(one_at_each_place(count))
    and every charge in ledger.charges { charge.weight == charge.end - charge.start }
}

pub proof fn shares_add_up(ledger: Ledger, count: Size) {
  require is_unweighted(ledger, count)
  claim range_list(1, count + 1).sum(member => ledger.rate(member))
    == ledger.cost() * ledger.denominator()

  share_totals.all_pay_the_cost(
    one_at_each_place(count),
    ledger.roll,
    ledger.charges,
    ledger.denominator(),
  )
}

pub proof fn bills_pay_for_links(ledger: Ledger, count: Size, links: [Link]) {
  require is_unweighted(ledger, count)

  spec denominator = ledger.denominator()
  claim every link in links {
    range_list(1, count + 1)
        .sum(member => toward(without_weights(ledger.bill(member, links)), link, denominator))
      == charged_on(ledger.charges, links, link) * denominator
  } by {
    members = one_at_each_place(count)
    billing.all_are_paid_for(members, ledger.roll, ledger.charges, links, links, denominator)
    prove every member in range_list(1, count + 1) {
      toward(without_weights(ledger.bill(member, links)), link, denominator)
        == numbered(members, member).weight
          * rate_toward(ledger.bill(member, links), link, denominator)
    } by {
      prove every line in ledger.bill(member, links) { line.total_weight == line.payer_count }
    }
  }
}

// With a list of members, two items on a bill can have the same payers.
pub proof fn bills_start_with_fewest(ledger: Ledger, tolls: [Toll], links: [Link]) {
  require mirror(ledger.charges, tolls), are_widening(tolls)
  claim every member in 1..=links.size {
    starts_with_fewest(without_weights(ledger.bill(member, links)))
  }
}

pub proof fn users_are_places(by_number: [Int], count: Size, own: [Link]) {
  require by_number.size == count + 1
  claim paid_by_users(by_number, one_at_each_place(count), own)
    == range_list(1, count + 1)
      .sum(member => if reaches(own, member) { by_number[member] } else { 0 })
}

pub proof fn follows_plan_rule(ledger: Ledger, count: Size, offers: [Link], outward: [Link]) {
  spec members = one_at_each_place(count)

  require every index, member in members {
    is_weighted_bill(offers, members, member.place, ledger.bill(index + 1, outward))
      and is_rate(offers, members, member.place, ledger.rate(index + 1), ledger.denominator())
  }

  claim every member in 1..=count {
    is_bill(count, offers, member, without_weights(ledger.bill(member, outward)))
      and is_share(count, offers, member, ledger.rate(member), ledger.denominator())
  } by {
    plan_rules_agree(
      count,
      offers,
      member,
      ledger.bill(member, outward),
      ledger.rate(member),
      ledger.denominator(),
    )
  }
}

proof fn plan_rules_agree(
  count: Size,
  offers: [Link],
  member: Int,
  bill: [WeightedLine],
  rate: Int,
  denominator: Int,
) {
  spec members = one_at_each_place(count)

  require is_weighted_bill(offers, members, member, bill),
    is_rate(offers, members, member, rate, denominator)

  claim is_bill(count, offers, member, without_weights(bill))
  claim is_share(count, offers, member, rate, denominator)

  // A group's weight is its size.
  prove every price in 0..Int.max_value() {
    paying_weight(offers, members, member, price) == payer_count(count, offers, member, price)
  }
}

pub proof fn follows_tree_rule(ledger: Ledger, count: Size, given: [Link], outward: [Link]) {
  require outward.size == count
  require every link in given { outward.has(link) }, every link in outward { given.has(link) }
  require every index, member in one_at_each_place(count) {
    is_weighted_tree_bill(
      ledger.bill(index + 1, outward),
      given,
      one_at_each_place(count),
      member.place,
    )
  }

  claim every member in 1..=count {
    is_tree_bill(without_weights(ledger.bill(member, outward)), outward, member)
  } by {
    tree_rules_agree(ledger.bill(member, outward), count, given, outward, member)
  }
}

proof fn tree_rules_agree(
  bill: [WeightedLine],
  count: Size,
  given: [Link],
  outward: [Link],
  member: Int,
) {
  require outward.size == count, 1 <= member <= count
  require every link in given { outward.has(link) }, every link in outward { given.has(link) }
  require is_weighted_tree_bill(bill, given, one_at_each_place(count), member)
  claim is_tree_bill(without_weights(bill), outward, member)

  prove every link in outward {
    without_weights(bill).count(line => line.link == link)
      == Int(is_downstream(member, link, outward))
  } by {
    joining.in_any_order(given, outward, link, member)
  }

  prove every line in bill { line.payer_count == user_count(line.link, outward) } by {
    prove every place in range_list(1, count + 1) {
      is_downstream(place, line.link, given) == is_downstream(place, line.link, outward)
    }
  }
}
