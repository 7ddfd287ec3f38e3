// Divides the cost of connecting everyone to a common source, so that no subgroup would pay less by
// building its own network.

pub module

import ./fraction
import ./network
import ./route

pub type Fraction = fraction.Fraction
pub type Link = network.Link
pub type Problem = network.Problem

// The place that everyone has to be connected to. Members are numbered from 1.
pub const source = network.source

// A network, and how its cost is shared.
pub type Split {
  pub readonly member_count: Size,

  // One link for each member, in an order in which each extends the network from the source.
  pub readonly links: List<Link>,
  pub readonly cost: Int,
}

// Chooses the cheapest network that connects members 1 to `member_count` to the source. `offers`
// has every link that could be built. Where prices tie, the earlier offer is preferred.
pub fn plan(member_count: Size, offers: [Link]) -> Split fails Problem {
  network.check_links(member_count, offers)
  found = route.walk(member_count, offers)
  links = found.stops.map(stop => offers[stop.link])
  Split { member_count, cost: network.total_price(links), links }
}
