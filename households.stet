// The members that a caller lists, and what can be wrong with a network that has such a list.
import ./network {
  Link, Problem, are_all_joined, are_cut_off, are_valid, is_wild_count, renumbered, source,
}

// Somebody who lives at a place, and pays in proportion to a weight from 1 to 1,000,000.
pub data Member { place: Int, weight: Int }

const max_weight = 1_000_000

// Why a network with a list of members was refused. A member is named by its number.
pub type WeightedProblem =
  | unknown_place(Link)
  | same_ends(Link)
  | negative_price(Link)
  | unknown_home(Int)         // The member's place is unknown.
  | bad_weight(Int)           // The member's weight is out of range.
  | too_few_links             // There are over 10,000 more places than links.
  | cut_off(List<Int>)        // All the places that have no way to the source, in order.
  | has_junctions(List<Int>)  // All the places where nobody lives, in order. Only for a plan.
  | closes_loop(Link)         // Only an existing tree is refused for this.
  | cost_too_large

WeightedProblem is Shown {
  fn text(self) -> Text {
    match self {
      :unknown_place(link) => "{network.named(link)} has an end at an unknown place"
      :same_ends(link) => "{Problem.same_ends(link)}"
      :negative_price(link) => "{Problem.negative_price(link)}"
      :unknown_home(member) => "member {member} lives at an unknown place"
      :bad_weight(member) => "member {member} has a weight that isn't from 1 to {max_weight}"
      :too_few_links => "there are fewer links than places, so a place is cut off from the source"
      :cut_off(places) => "these places have no way to the source: {places}"
      :has_junctions(places) =>
        "nobody lives at these places, and a plan can't have junctions: {places}"
      :closes_loop(link) => "{Problem.closes_loop(link)}"
      :cost_too_large => "{Problem.cost_too_large}"
    }
  }
}

// The same fault, for a caller whose places aren't members.
pub fn WeightedProblem.of(take problem: Problem) -> WeightedProblem {
  match take problem {
    :unknown_place(link) => :unknown_place(link)
    :same_ends(link) => :same_ends(link)
    :negative_price(link) => :negative_price(link)
    :too_few_links => :too_few_links
    :cut_off(places) => :cut_off(places)
    :closes_loop(link) => :closes_loop(link)
    :cost_too_large => :cost_too_large
  }
}

// Makes the checks that need no memory.
pub fn check(place_count: Size, links: [Link], members: [Member]) fails WeightedProblem {
  claim succeeds == is_well_formed(place_count, links, members)
  claim if fails problem { is_true_of(problem, place_count, links, members) }
  claim never fails :cost_too_large
  claim never allocates

  network.check_each_link(place_count, links) catch problem { fail WeightedProblem.of(problem) }
  for index, member in members {
    if not (source <= member.place <= place_count) { fail :unknown_home(index + 1) }
    if not (1 <= member.weight <= max_weight) { fail :bad_weight(index + 1) }
  }

  if network.has_too_few(place_count, links) { fail :too_few_links }
}

// Lists the places other than the source where nobody lives, in order.
pub fn junctions(place_count: Size, members: [Member]) -> List<Int> {
  proved require are_good(place_count, members)
  claim are_junctions(place_count, members, result)

  var is_lived_in = List.filled(place_count + 1, false)
  for done, member in members {
    invariant is_lived_in.size == place_count + 1
      and every place, is_so in is_lived_in { is_so == is_home(place, members[..done]) }

    is_lived_in[member.place] = true
  }

  var places = List<Int>()
  for place in 1..is_lived_in.size {
    invariant are_junctions(place - 1, members, places)

    if not is_lived_in[place] { places.push(place) }
  }

  places
}

// The claims are written in these terms.

// The limit is written out, so that a slip in `max_weight` can't change the claims too.
pub spec fn is_good(place_count: Int, member: Member) -> Bool {
  0 <= member.place <= place_count and 1 <= member.weight <= 1_000_000
}

pub spec fn are_good(place_count: Int, members: [Member]) -> Bool {
  every member in members { is_good(place_count, member) }
}

pub spec fn is_well_formed(place_count: Int, links: [Link], members: [Member]) -> Bool {
  are_valid(place_count, links)
    and are_good(place_count, members)
    and not is_wild_count(place_count, links)
}

pub spec fn numbered(members: [Member], number: Int) -> Member {
  members.get(number - 1) else Member { place: source, weight: 0 }
}

// The members that `plan` and `split_tree` stand for.
pub spec fn one_at_each_place(place_count: Size) -> [Member] {
  claim result.size == place_count
  claim every index, member in result { member.place == index + 1 and member.weight == 1 }

  if place_count == 0 { return [] }
  one_at_each_place(place_count - 1) + [Member { place: place_count, weight: 1 }]
}

pub spec fn is_home(place: Int, members: [Member]) -> Bool {
  any member in members { member.place == place }
}

// A member as a claim builds one, with numbers of any size.
pub spec data Home { place: Int, weight: Int }

// Once the places have these new numbers, each has the same weights living at it as before.
pub spec fn keeps_weights(numbers: [Int], members: [Member]) -> Bool {
  is_permutation(
    members.map(member => Home { place: renumbered(member.place, numbers), weight: member.weight }),
    members.map(member => Home { place: member.place, weight: member.weight }),
  )
}

// These are all the places but the source where nobody lives, in order.
pub spec fn are_junctions(place_count: Int, members: [Member], places: [Int]) -> Bool {
  (every place in places { 1 <= place <= place_count })
    and (every index in 1..places.size { places[index - 1] < places[index] })
    and every place in 1..=place_count { places.has(place) != is_home(place, members) }
}

pub spec fn is_first_bad(number: Int, place_count: Int, members: [Member]) -> Bool {
  1 <= number <= members.size
    and not is_good(place_count, members[number - 1])
    and are_good(place_count, members[..number - 1])
}

// What a refusal says is so, and no reason that comes before it applies. Whether a cost is too
// large depends on the call, which claims that for itself.
pub spec fn is_true_of(
  problem: WeightedProblem,
  place_count: Int,
  links: [Link],
  members: [Member],
) -> Bool {
  has_good_links = are_valid(place_count, links)
  is_checked = is_well_formed(place_count, links, members)
  is_connected = is_checked and are_all_joined(place_count, links)
  match problem {
    :unknown_place(link) => network.is_true_of(:unknown_place(link), place_count, links)
    :same_ends(link) => network.is_true_of(:same_ends(link), place_count, links)
    :negative_price(link) => network.is_true_of(:negative_price(link), place_count, links)
    :unknown_home(number) => has_good_links
      and is_first_bad(number, place_count, members)
      and not (0 <= numbered(members, number).place <= place_count)
    :bad_weight(number) => has_good_links
      and is_first_bad(number, place_count, members)
      and 0 <= numbered(members, number).place <= place_count
    :too_few_links =>
      has_good_links and are_good(place_count, members) and is_wild_count(place_count, links)
    :cut_off(places) => is_checked and are_cut_off(place_count, links, places)
    :has_junctions(places) =>
      is_connected and places.size > 0 and are_junctions(place_count, members, places)
    :closes_loop(link) => is_checked and network.is_true_of(:closes_loop(link), place_count, links)
    :cost_too_large => is_connected
  }
}
