// What stays true of charges when they're passed on from stops to the members who live there.
import ../bills { WeightedLine, weighted_line_of }
import ../charges { Charge, are_nested, are_weighed, cost_of, go_backward, is_payer, sum_between }
import ../households { Member, is_home, numbered }
import ../network { Link }
import ../roll { Roll }
import ../route { Route, are_all_numbered, position_of }
import ./total { sum_by_number }

pub proof fn run_has_weight(roll: Roll, start: Int, end: Int) {
  require roll.is_sound(), 0 <= start < end <= roll.numbers.size
  claim roll.weights_before[start] >= 0
  claim sum_between(roll.weights, start, end)
    == roll.weights_before[end] - roll.weights_before[start]
  claim 0 < sum_between(roll.weights, start, end) <= Int.max_value()
}

pub spec fn fit(roll: Roll, charges: [Charge]) -> Bool {
  roll.is_sound() and every charge in charges { charge.end < roll.starts.size }
}

pub spec fn is_moved(moved: Charge, charge: Charge, roll: Roll) -> Bool {
  moved.start == roll.start_of(charge.start)
    and moved.end == roll.start_of(charge.end)
    and moved.weight == sum_between(roll.weights, moved.start, moved.end)
    and moved.stop == charge.stop
    and moved.from == charge.from
    and moved.to == charge.to
}

pub proof fn all_are_moved(roll: Roll, charges: [Charge]) {
  require fit(roll, charges)
  claim every charge in charges {
    if roll.has_payers(charge) { is_moved(roll.moved(charge), charge, roll) }
  } by {
    run_has_weight(roll, roll.start_of(charge.start), roll.start_of(charge.end))
  }
}

pub proof fn keeps_order(roll: Roll, charges: [Charge]) {
  require fit(roll, charges), are_nested(charges), go_backward(charges)

  spec passed = roll.passed(charges)
  claim are_weighed(passed, roll.weights) and are_nested(passed) and go_backward(passed)

  kept = charges.filter(charge => roll.has_payers(charge))
  prove are_nested(kept) and go_backward(kept) and fit(roll, kept)
  all_are_moved(roll, kept)
  prove every index, charge in kept { is_moved(passed[index], charge, roll) }
}

// If somebody lives at every stop, no charge is dropped.
pub proof fn keeps_cost(roll: Roll, charges: [Charge]) {
  require every charge in charges { roll.has_payers(charge) }
  claim cost_of(roll.passed(charges)) == cost_of(charges)
}

pub proof fn is_lived_in(roll: Roll, members: [Member], route: Route, charge: Charge) {
  require roll.lists(members), roll.follows(members, route.positions)
  require are_all_numbered(route.stops, route.positions), charge.end <= route.stops.size
  require is_home(route.stops[charge.start].place, members)
  claim roll.has_payers(charge)
}

// Each of a tree's charges is for the whole of one link.
pub proof fn keeps_whole_links(roll: Roll, charges: [Charge], links: [Link]) {
  require every charge in charges {
    charge.stop < links.size and charge.from == 0 and charge.to == links[charge.stop].price
  }

  claim every charge in roll.passed(charges) {
    charge.stop < links.size and charge.from == 0 and charge.to == links[charge.stop].price
  }
}

// A charge's new payers are just those who live at its stops.
pub proof fn keeps_payers(roll: Roll, members: [Member], stops: [Int], charge: Charge) {
  require roll.is_sound(), roll.follows(members, stops), charge.end < roll.starts.size
  claim every number in 1..=members.size {
    is_payer(charge, position_of(numbered(members, number).place, stops))
      == (roll.has_payers(charge)
        and is_payer(roll.moved(charge), position_of(number, roll.positions)))
  }

  if roll.has_payers(charge) {
    run_has_weight(roll, roll.start_of(charge.start), roll.start_of(charge.end))
  }
}

// The bill of anyone who lives at this stop.
pub spec fn lines_at(home: Int, charges: [Charge], links: [Link], roll: Roll) -> [WeightedLine] {
  charges
    .filter(charge => is_payer(charge, home))
    .map(charge => weighted_line_of(roll.moved(charge), links))
}

// A member's charges are those of the stop where it lives.
pub proof fn keeps_bill(
  roll: Roll,
  members: [Member],
  stops: [Int],
  charges: [Charge],
  number: Int,
) {
  require fit(roll, charges), roll.follows(members, stops), 1 <= number <= members.size
  decreases charges.size

  spec home = position_of(numbered(members, number).place, stops)
  claim roll.passed(charges).filter(charge => is_payer(charge, position_of(number, roll.positions)))
    == charges.filter(charge => is_payer(charge, home)).map(charge => roll.moved(charge))

  if charges.last() is some(last) {
    keeps_bill(roll, members, stops, charges[..charges.size - 1], number)
    keeps_payers(roll, members, stops, last)
  }
}

// A charge is passed on with the count and the total weight of those who live at its places.
pub proof fn counts_payers(
  roll: Roll,
  members: [Member],
  stops: [Int],
  charge: Charge,
  is_inside: fn(Int) -> Bool,
) {
  require roll.lists(members), roll.follows(members, stops), charge.end < roll.starts.size
  require every member in members {
    is_inside(member.place) == is_payer(charge, position_of(member.place, stops))
  }

  spec moved = roll.moved(charge)
  claim roll.has_payers(charge) == any member in members { is_inside(member.place) }
  claim if roll.has_payers(charge) {
    is_moved(moved, charge, roll)
      and moved.end - moved.start == members.count(member => is_inside(member.place))
      and moved.weight
        == members.sum(member => if is_inside(member.place) { member.weight } else { 0 })
  }

  (start, end) = (roll.start_of(charge.start), roll.start_of(charge.end))

  if start < end {
    run_has_weight(roll, start, end)
    sum_of_run(
      roll,
      members,
      start,
      end,
      member => Int(is_inside(member.place)),
      roll.weights.map(_ => 1),
    )
    sum_of_run(
      roll,
      members,
      start,
      end,
      member => if is_inside(member.place) { member.weight } else { 0 },
      roll.weights,
    )
  }
}

// `amounts` has each member's amount at its position, and those outside the run have none.
proof fn sum_of_run(
  roll: Roll,
  members: [Member],
  start: Int,
  end: Int,
  amount: fn(Member) -> Int,
  amounts: [Int],
) {
  require roll.lists(members), 0 <= start <= end <= members.size, amounts.size == members.size
  require every position, number in roll.numbers {
    amount(numbered(members, number)) == if start <= position < end { amounts[position] } else { 0 }
  }

  claim members.sum(amount) == sum_between(amounts, start, end)

  prove members == range_list(1, members.size + 1).map(number => numbered(members, number))

  sum_by_number(roll.numbers, roll.positions, number => amount(numbered(members, number)))
  lined_up = roll.numbers.map(number => amount(numbered(members, number)))
  prove lined_up[start..end] == amounts[start..end]
  prove lined_up[..start].sum() == 0 and lined_up[end..].sum() == 0
  prove lined_up.sum() == lined_up[start..end].sum()
}
