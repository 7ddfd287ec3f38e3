// What stays true of charges when they're passed on from stops to the members who live there.
import ../charges { Charge, are_nested, are_weighed, cost_of, go_backward, is_payer, sum_between }
import ../households { Member, is_home, numbered }
import ../network { Link }
import ../roll { Roll }
import ../route { Route, position_of }
import ./total { are_all_numbered }

pub proof fn run_has_weight(roll: Roll, start: Int, end: Int) {
  require roll.is_sound(), 0 <= start < end <= roll.numbers.size
  claim roll.weights_before[start] >= 0
  claim sum_between(roll.weights, start, end)
    == roll.weights_before[end] - roll.weights_before[start]
  claim 0 < sum_between(roll.weights, start, end) <= Int.max_value()
}

pub spec fn fit(roll: Roll, charges: [Charge]) -> Bool {
  roll.is_sound() and every charge in charges { charge.end < roll.starts.size }
}

pub spec fn is_moved(moved: Charge, charge: Charge, roll: Roll) -> Bool {
  moved.start == roll.start_of(charge.start)
    and moved.end == roll.start_of(charge.end)
    and moved.weight == sum_between(roll.weights, moved.start, moved.end)
    and moved.stop == charge.stop
    and moved.from == charge.from
    and moved.to == charge.to
}

pub proof fn all_are_moved(roll: Roll, charges: [Charge]) {
  require fit(roll, charges)
  claim every charge in charges {
    if roll.has_payers(charge) { is_moved(roll.moved(charge), charge, roll) }
  } by {
    run_has_weight(roll, roll.start_of(charge.start), roll.start_of(charge.end))
  }
}

pub proof fn keeps_order(roll: Roll, charges: [Charge]) {
  require fit(roll, charges), are_nested(charges), go_backward(charges)

  spec passed = roll.passed(charges)
  claim are_weighed(passed, roll.weights) and are_nested(passed) and go_backward(passed)

  kept = charges.filter(charge => roll.has_payers(charge))
  prove are_nested(kept) and go_backward(kept) and fit(roll, kept)
  all_are_moved(roll, kept)
  prove every index, charge in kept { is_moved(passed[index], charge, roll) }
}

// If somebody lives at every stop, no charge is dropped.
pub proof fn keeps_cost(roll: Roll, charges: [Charge]) {
  require every charge in charges { roll.has_payers(charge) }
  claim cost_of(roll.passed(charges)) == cost_of(charges)
}

pub proof fn is_lived_in(roll: Roll, members: [Member], route: Route, charge: Charge) {
  require roll.lists(members), roll.follows(members, route.positions)
  require are_all_numbered(route.stops, route.positions), charge.end <= route.stops.size
  require is_home(route.stops[charge.start].member, members)
  claim roll.has_payers(charge)

  if members.find_where(member => member.place == route.stops[charge.start].member) is some(index) {
    prove position_of(numbered(members, index + 1).place, route.positions) == charge.start
    prove roll.starts[charge.start]
      <= position_of(index + 1, roll.positions)
      < roll.starts[charge.end]
  }
}

// Each of a tree's charges is for the whole of one link.
pub proof fn keeps_whole_links(roll: Roll, charges: [Charge], links: [Link]) {
  require every charge in charges {
    charge.stop < links.size and charge.from == 0 and charge.to == links[charge.stop].price
  }

  claim every charge in roll.passed(charges) {
    charge.stop < links.size and charge.from == 0 and charge.to == links[charge.stop].price
  }
}

// A charge's new payers are just those who live at its stops.
pub proof fn keeps_payers(roll: Roll, members: [Member], stops: [Int], charge: Charge) {
  require roll.is_sound(), roll.follows(members, stops), charge.end < roll.starts.size
  claim every number in 1..=members.size {
    is_payer(charge, position_of(numbered(members, number).place, stops))
      == (roll.has_payers(charge)
        and is_payer(roll.moved(charge), position_of(number, roll.positions)))
  }

  if roll.has_payers(charge) {
    run_has_weight(roll, roll.start_of(charge.start), roll.start_of(charge.end))
  }
}
