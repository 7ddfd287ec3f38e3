// Why the shares add up to the charges: sum them by charge, and not by member.
import ../charges { Charge, is_payer }
import ../route { Stop, are_all_numbered, are_inverse, position_of }

pub spec fn members(stops: [Stop]) -> [Int] { range_list(1, stops.size + 1) }

pub proof fn count_of_run(stops: [Stop], positions: [Int], charge: Charge) {
  require are_all_numbered(stops, positions), charge.end <= stops.size
  claim members(stops).count(member => is_payer(charge, position_of(member, positions)))
    == charge.end - charge.start

  sum_over_run(stops, positions, charge.start, charge.end, 1)
}

// Each position in a run has exactly one member.
proof fn sum_over_run(stops: [Stop], positions: [Int], start: Int, end: Int, part: Int) {
  require are_all_numbered(stops, positions), 0 <= start <= end <= stops.size
  decreases end - start
  claim members(stops)
      .sum(member => if start <= position_of(member, positions) < end { part } else { 0 })
    == part * (end - start)

  if start < end {
    sum_over_run(stops, positions, start, end - 1, part)
    sum_differs_at(
      members(stops),
      stops[end - 1].place - 1,
      member => if start <= position_of(member, positions) < end { part } else { 0 },
      member => if start <= position_of(member, positions) < end - 1 { part } else { 0 },
    )
  }
}

// `by_number` has the same amounts as `by_position`, after a 0 that's nobody's.
pub spec fn is_by_number(by_number: [Int], by_position: [Int], positions: [Int]) -> Bool {
  by_number.size == positions.size
    and by_position.size == positions.size - 1
    and every number, amount in by_number { amount == (by_position.get(positions[number]) else 0) }
}

pub proof fn is_same_by_number(
  numbers: [Int],
  positions: [Int],
  by_position: [Int],
  by_number: [Int],
) {
  require are_inverse(numbers, positions), is_by_number(by_number, by_position, positions)
  claim by_number.sum() == by_position.sum()

  sum_up_to(numbers, positions, by_position, by_position.size)
}

pub proof fn sum_by_number(numbers: [Int], positions: [Int], amount: fn(Int) -> Int) {
  require are_inverse(numbers, positions)
  claim range_list(1, numbers.size + 1).sum(amount) == numbers.sum(amount)

  by_number = [0] + range_list(1, numbers.size + 1).map(amount)
  is_same_by_number(numbers, positions, numbers.map(amount), by_number)
}

proof fn sum_up_to(numbers: [Int], positions: [Int], amounts: [Int], end: Int) {
  require are_inverse(numbers, positions), amounts.size == numbers.size, 0 <= end <= amounts.size
  decreases end
  claim positions.sum(position => if position < end { amounts.get(position) else 0 } else { 0 })
    == amounts[..end].sum()

  if end > 0 {
    sum_up_to(numbers, positions, amounts, end - 1)
    sum_differs_at(
      positions,
      numbers[end - 1],
      position => if position < end { amounts.get(position) else 0 } else { 0 },
      position => if position < end - 1 { amounts.get(position) else 0 } else { 0 },
    )
  }
}
