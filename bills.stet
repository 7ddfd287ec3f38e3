// What a member's bill holds. Only claims use this.
import ./charges { Charge, is_payer }
import ./households { Member }
import ./network { Link, is_downstream }

// An item without its amount, which follows from the rest.
pub spec data Line { link: Link, from: Int, to: Int, payer_count: Int }

pub spec fn without_weights(bill: [WeightedLine]) -> [Line] {
  bill.map(line => Line {
    link: line.link,
    from: line.from,
    to: line.to,
    payer_count: line.payer_count,
  })
}

// What the bill pays toward one link, as a numerator.
pub spec fn toward(bill: [Line], link: Link, denominator: Int) -> Int {
  bill.sum(line => line.toward(link, denominator))
}

pub spec fn Line.toward(self, link: Link, denominator: Int) -> Int {
  if @link == link and @payer_count > 0 { (@to - @from) * (denominator / @payer_count) } else { 0 }
}

// Each link that's named is one of these, and lies between the member and the source.
pub spec fn names_used_links(bill: [Line], links: [Link], member: Int) -> Bool {
  every line in bill {
    links.has(line.link) and is_downstream(member, line.link, links)
  }
}

// The bill has each link between the member and the source once, and no other of the tree's. The
// link's whole price is shared by all who use it.
pub spec fn is_tree_bill(bill: [Line], links: [Link], member: Int) -> Bool {
  (every link in links {
    bill.count(line => line.link == link) == Int(is_downstream(member, link, links))
  })
    and every line in bill {
      line.from == 0
        and line.to == line.link.price
        and line.payer_count == user_count(line.link, links)
    }
}

pub spec fn user_count(link: Link, links: [Link]) -> Int {
  range_list(1, links.size + 1).count(member => is_downstream(member, link, links))
}

pub spec fn starts_with_fewest(bill: [Line]) -> Bool {
  every index in 1..bill.size { bill[index - 1].payer_count < bill[index].payer_count }
}

// The same for a list of members, who have weights.

pub spec data WeightedLine { link: Link, from: Int, to: Int, payer_count: Int, total_weight: Int }

pub spec fn weighted_bill_of(charges: [Charge], links: [Link], position: Int) -> [WeightedLine] {
  charges
    .filter(charge => is_payer(charge, position))
    .map(charge => weighted_line_of(charge, links))
}

pub spec fn weighted_line_of(charge: Charge, links: [Link]) -> WeightedLine {
  WeightedLine {
    link: link_to(charge.stop, links),
    from: charge.from,
    to: charge.to,
    payer_count: charge.end - charge.start,
    total_weight: charge.weight,
  }
}

pub spec fn link_to(stop: Int, outward: [Link]) -> Link {
  outward.get(stop) else Link { a: 0, b: 0, price: 0 }
}

// What the line costs for each unit of weight, as a numerator.
pub spec fn WeightedLine.rate(self, denominator: Int) -> Int {
  if @total_weight > 0 { (@to - @from) * (denominator / @total_weight) } else { 0 }
}

// The same for all of a bill's lines that name one link.
pub spec fn rate_toward(bill: [WeightedLine], link: Link, denominator: Int) -> Int {
  bill.sum(line => if line.link == link { line.rate(denominator) } else { 0 })
}

pub spec fn names_links_used_at(bill: [WeightedLine], links: [Link], place: Int) -> Bool {
  every line in bill {
    links.has(line.link) and is_downstream(place, line.link, links)
  }
}

// The bill has each link between the place and the source once, and no other. The link's whole
// price is shared by all who live downstream of it.
pub spec fn is_weighted_tree_bill(
  bill: [WeightedLine],
  links: [Link],
  members: [Member],
  place: Int,
) -> Bool {
  (every link in links {
    bill.count(line => line.link == link) == Int(is_downstream(place, link, links))
  })
    and every line in bill {
      links.has(line.link) and is_shared_downstream(line, links, members)
    }
}

pub spec fn is_shared_downstream(line: WeightedLine, links: [Link], members: [Member]) -> Bool {
  line.from == 0
    and line.to == line.link.price
    and line.payer_count == members.count(member => is_downstream(member.place, line.link, links))
    and line.total_weight
      == members.sum(member => if is_downstream(member.place, line.link, links) {
        member.weight
      } else {
        0
      })
}

// Somebody lives downstream of the link.
pub spec fn is_in_use(link: Link, links: [Link], members: [Member]) -> Bool {
  any member in members { is_downstream(member.place, link, links) }
}
