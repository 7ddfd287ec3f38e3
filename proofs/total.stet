// Why the shares add up to the charges: sum them by charge, and not by member.
import ../charges { Charge, cost_of, divide_evenly, is_payer, owed, paid, part_of }
import ../route { Stop, are_numbered, position_of }

pub spec fn members(stops: [Stop]) -> [Int] { range_list(1, stops.size + 1) }

pub spec fn are_all_numbered(stops: [Stop], positions: [Int]) -> Bool {
  positions.size == stops.size + 1
    and are_numbered(stops, positions)
    and every position in positions { position < stops.size }
}

pub proof fn shares_add_up(stops: [Stop], positions: [Int], charges: [Charge], denominator: Int) {
  require are_all_numbered(stops, positions), divide_evenly(charges, denominator)
  require every charge in charges { charge.end <= stops.size }
  claim members(stops).sum(member => owed(charges, position_of(member, positions), denominator))
    == cost_of(charges) * denominator

  prove every charge in charges {
    members(stops).sum(member => paid(charge, position_of(member, positions), denominator))
      == denominator * (charge.to - charge.from)
  } by {
    charge_is_paid(stops, positions, charge, denominator)
  }

  sum_by_rows_or_columns(
    members(stops),
    charges,
    (member, charge) => paid(charge, position_of(member, positions), denominator),
    member => owed(charges, position_of(member, positions), denominator),
    charge => denominator * (charge.to - charge.from),
  )

  sum_scaled(
    charges,
    denominator,
    charge => charge.to - charge.from,
    charge => denominator * (charge.to - charge.from),
  )
}

pub proof fn charge_is_paid(stops: [Stop], positions: [Int], charge: Charge, denominator: Int) {
  require are_all_numbered(stops, positions), charge.end <= stops.size
  require denominator > 0, denominator % (charge.end - charge.start) == 0
  claim members(stops).sum(member => paid(charge, position_of(member, positions), denominator))
    == denominator * (charge.to - charge.from)

  sum_over_run(stops, positions, charge.start, charge.end, part_of(charge, denominator))
}

pub proof fn count_of_run(stops: [Stop], positions: [Int], charge: Charge) {
  require are_all_numbered(stops, positions), charge.end <= stops.size
  claim members(stops).count(member => is_payer(charge, position_of(member, positions)))
    == charge.end - charge.start

  sum_over_run(stops, positions, charge.start, charge.end, 1)
}

// Each position in a run has exactly one member.
proof fn sum_over_run(stops: [Stop], positions: [Int], start: Int, end: Int, part: Int) {
  require are_all_numbered(stops, positions), 0 <= start <= end <= stops.size
  decreases end - start
  claim members(stops)
      .sum(member => if start <= position_of(member, positions) < end { part } else { 0 })
    == part * (end - start)

  if start < end {
    sum_over_run(stops, positions, start, end - 1, part)
    sum_differs_at(
      members(stops),
      stops[end - 1].member - 1,
      member => if start <= position_of(member, positions) < end { part } else { 0 },
      member => if start <= position_of(member, positions) < end - 1 { part } else { 0 },
    )
  }
}
