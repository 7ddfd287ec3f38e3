// The links that a caller gives, and what can be wrong with them.

// The place that everyone has to be connected to. Members are numbered from 1.
pub const source = 0

// A link between two places, which works in both directions. Its price is a whole number of any
// unit, such as cents.
pub data Link { a: Int, b: Int, price: Int }

// Why a network was refused.
pub type Problem =
  | unknown_place(Link)
  | same_ends(Link)
  | negative_price(Link)
  | too_few_links
  | cut_off(List<Int>)  // All the members who have no way to the source, in order.
  | closes_loop(Link)   // Only an existing tree is refused for this.
  | cost_too_large

Problem is Shown {
  fn text(self) -> Text {
    match self {
      :unknown_place(link) => "{named(link)} has an end that's neither the source nor a member"
      :same_ends(link) => "{named(link)} joins a place to itself"
      :negative_price(link) => "{named(link)} has a negative price, {link.price}"
      :too_few_links => "there are fewer links than members, so somebody is cut off from the source"
      :cut_off(members) => "these members have no way to the source: {members}"
      :closes_loop(link) => "{named(link)} closes a loop, so the links aren't a tree"
      :cost_too_large => "the network costs more than {Int.max_value()}"
    }
  }
}

fn named(link: Link) -> Text { "the link between {link.a} and {link.b}" }

pub fn check_links(member_count: Size, links: [Link]) fails Problem {
  for link in links {
    if not (source <= link.a <= member_count and source <= link.b <= member_count) {
      fail :unknown_place(link)
    }

    if link.a == link.b { fail :same_ends(link) }
    if link.price < 0 { fail :negative_price(link) }
  }

  // This also keeps a wild member count from deciding how much memory is allocated.
  if links.size < member_count { fail :too_few_links }
}

pub fn total_price(links: [Link]) -> Int fails Problem {
  var total = 0
  for link in links {
    total = total.checked_add(link.price) else fail :cost_too_large
  }

  total
}
