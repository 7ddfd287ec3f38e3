// What stays true of tolls when they're passed on, as charges, to the members who live at their
// stops. The arguments for all four calls use it.
import ../bills { WeightedLine, weighted_line_of }
import ../charges { Charge, are_nested, are_weighed, cost_of, go_backward, is_payer, sum_between }
import ../households { Member, is_home, numbered }
import ../network { Link }
import ../roll { Roll, position_of }
import ../route { Route, are_all_numbered, stop_of }
import ../tolls { Toll, are_widening, falls_on, head_for_source, total_toll }
import ./numbering { sum_by_number }

pub proof fn run_has_weight(roll: Roll, start: Int, end: Int) {
  require roll.is_sound(), 0 <= start < end <= roll.numbers.size
  claim roll.weights_before[start] >= 0
  claim sum_between(roll.weights, start, end)
    == roll.weights_before[end] - roll.weights_before[start]
  claim 0 < sum_between(roll.weights, start, end) <= Int.max_value()
}

pub spec fn fit(roll: Roll, tolls: [Toll]) -> Bool {
  roll.is_sound() and every toll in tolls { toll.end_stop < roll.starts.size }
}

pub spec fn is_moved(moved: Charge, toll: Toll, roll: Roll) -> Bool {
  moved.start == roll.start_of(toll.stop)
    and moved.end == roll.start_of(toll.end_stop)
    and moved.weight == sum_between(roll.weights, moved.start, moved.end)
    and moved.stop == toll.stop
    and moved.from == toll.from
    and moved.to == toll.to
}

pub proof fn all_are_moved(roll: Roll, tolls: [Toll]) {
  require fit(roll, tolls)
  claim every toll in tolls {
    if roll.has_payers(toll) { is_moved(roll.moved(toll), toll, roll) }
  } by {
    run_has_weight(roll, roll.start_of(toll.stop), roll.start_of(toll.end_stop))
  }
}

pub proof fn keeps_order(roll: Roll, tolls: [Toll]) {
  require fit(roll, tolls), are_widening(tolls), head_for_source(tolls)

  spec passed = roll.passed(tolls)
  claim are_weighed(passed, roll.weights) and are_nested(passed) and go_backward(passed)

  kept = tolls.filter(toll => roll.has_payers(toll))
  prove are_widening(kept) and head_for_source(kept) and fit(roll, kept)
  all_are_moved(roll, kept)
}

// If somebody lives at every stop, no toll is dropped.
pub proof fn keeps_cost(roll: Roll, tolls: [Toll]) {
  require every toll in tolls { roll.has_payers(toll) }
  claim cost_of(roll.passed(tolls)) == total_toll(tolls)
}

pub proof fn is_lived_in(roll: Roll, members: [Member], route: Route, toll: Toll) {
  require roll.lists(members), roll.follows(members, route.stop_at)
  require are_all_numbered(route.stops, route.stop_at), toll.end_stop <= route.stops.size
  require is_home(route.stops[toll.stop].place, members)
  claim roll.has_payers(toll)
}

// Each of a tree's charges is for the whole of one link.
pub proof fn keeps_whole_links(roll: Roll, tolls: [Toll], links: [Link]) {
  require every toll in tolls {
    toll.stop < links.size and toll.from == 0 and toll.to == links[toll.stop].price
  }

  claim every charge in roll.passed(tolls) {
    charge.stop < links.size and charge.from == 0 and charge.to == links[charge.stop].price
  }
}

// A charge's payers are just those who live at its toll's stops.
pub proof fn keeps_payers(roll: Roll, members: [Member], stop_at: [Int], toll: Toll) {
  require roll.is_sound(), roll.follows(members, stop_at), toll.end_stop < roll.starts.size
  claim every number in 1..=members.size {
    falls_on(toll, stop_of(numbered(members, number).place, stop_at))
      == (roll.has_payers(toll) and is_payer(roll.moved(toll), position_of(number, roll.positions)))
  }

  if roll.has_payers(toll) {
    run_has_weight(roll, roll.start_of(toll.stop), roll.start_of(toll.end_stop))
  }
}

// The bill of anyone who lives at this stop.
pub spec fn lines_at(home: Int, tolls: [Toll], links: [Link], roll: Roll) -> [WeightedLine] {
  tolls.filter(toll => falls_on(toll, home)).map(toll => weighted_line_of(roll.moved(toll), links))
}

// A member's charges are those of the stop where it lives.
pub proof fn keeps_bill(roll: Roll, members: [Member], stop_at: [Int], tolls: [Toll], number: Int) {
  require fit(roll, tolls), roll.follows(members, stop_at), 1 <= number <= members.size
  decreases tolls.size

  spec home = stop_of(numbered(members, number).place, stop_at)
  claim roll.passed(tolls).filter(charge => is_payer(charge, position_of(number, roll.positions)))
    == tolls.filter(toll => falls_on(toll, home)).map(toll => roll.moved(toll))

  if tolls.last() is some(last) {
    keeps_bill(roll, members, stop_at, tolls[..tolls.size - 1], number)
    keeps_payers(roll, members, stop_at, last)
  }
}

// A toll is passed on with the count and the total weight of those who live at its places.
pub proof fn counts_payers(
  roll: Roll,
  members: [Member],
  stop_at: [Int],
  toll: Toll,
  is_inside: fn(Int) -> Bool,
) {
  require roll.lists(members), roll.follows(members, stop_at), toll.end_stop < roll.starts.size
  require every member in members {
    is_inside(member.place) == falls_on(toll, stop_of(member.place, stop_at))
  }

  spec moved = roll.moved(toll)
  claim roll.has_payers(toll) == any member in members { is_inside(member.place) }
  claim if roll.has_payers(toll) {
    is_moved(moved, toll, roll)
      and moved.end - moved.start == members.count(member => is_inside(member.place))
      and moved.weight
        == members.sum(member => if is_inside(member.place) { member.weight } else { 0 })
  }

  (start, end) = (roll.start_of(toll.stop), roll.start_of(toll.end_stop))

  if start < end {
    run_has_weight(roll, start, end)
    sum_of_run(
      roll,
      members,
      start,
      end,
      member => Int(is_inside(member.place)),
      roll.weights.map(_ => 1),
    )
    sum_of_run(
      roll,
      members,
      start,
      end,
      member => if is_inside(member.place) { member.weight } else { 0 },
      roll.weights,
    )
  }
}

// `amounts` has each member's amount at its position, and those outside the run have none.
proof fn sum_of_run(
  roll: Roll,
  members: [Member],
  start: Int,
  end: Int,
  amount: fn(Member) -> Int,
  amounts: [Int],
) {
  require roll.lists(members), 0 <= start <= end <= members.size, amounts.size == members.size
  require every position, number in roll.numbers {
    amount(numbered(members, number)) == if start <= position < end { amounts[position] } else { 0 }
  }

  claim members.sum(amount) == sum_between(amounts, start, end)

  prove members == range_list(1, members.size + 1).map(number => numbered(members, number))

  sum_by_number(roll.numbers, roll.positions, number => amount(numbered(members, number)))
  lined_up = roll.numbers.map(number => amount(numbered(members, number)))
  prove lined_up[start..end] == amounts[start..end]
  prove lined_up[..start].sum() == 0 and lined_up[end..].sum() == 0
  prove lined_up.sum() == lined_up[start..end].sum()
}
