// Why a planned network's bills list the rising price, group by group.
import ../bills { bill_of, line_of }
import ../charges { Charge, is_payer }
import ../network { Link, are_joined }
import ../route { Route, position_of }
import ../rule { all_prices, is_bill, is_line, payer_count, up_to }
import ./billing { is_taken }
import ./rising { groups_are_charged, is_whole_group, pays_at }
import ./subgroups { is_plan }

pub proof fn all_follow_rule(
  offers: [Link],
  route: Route,
  prices: [Int],
  charges: [Charge],
  links: [Link],
) {
  require is_plan(offers, route, prices, charges), is_taken(offers, route, links)
  claim every member in 1..=links.size {
    is_bill(
      links.size,
      offers,
      member,
      bill_of(charges, links, position_of(member, route.positions)),
    )
  } by {
    position = position_of(member, route.positions)
    prove every charge in charges {
      if is_payer(charge, position) { is_line(links.size, offers, member, line_of(charge, links)) }
    } by {
      charge_is_line(offers, route, prices, charges, links, charge, member)
    }

    prove every price in all_prices() {
      payer_count(links.size, offers, member, price) == 0
        or any charge in charges { pays_at(charge, position, price) }
    } by {
      groups_are_charged(offers, route, prices, charges, member, price)
    }
  }
}

proof fn charge_is_line(
  offers: [Link],
  route: Route,
  prices: [Int],
  charges: [Charge],
  links: [Link],
  charge: Charge,
  member: Int,
) {
  require is_plan(offers, route, prices, charges),
    is_taken(offers, route, links),
    charges.has(charge)
  require 1 <= member <= links.size, is_payer(charge, position_of(member, route.positions))
  claim is_line(links.size, offers, member, line_of(charge, links))

  link = links[charge.start]
  prove every price in charge.from..charge.to {
    charge.end - charge.start == payer_count(links.size, offers, member, price)
      and are_joined(up_to(offers, price), member, link.a)
        != are_joined(up_to(offers, price), member, link.b)
  } by {
    is_whole_group(offers, route, prices, charges, charge, member, price)
  }
}
