// Why a sum over the members is the same by number as by position. The arguments for all four calls
// use it.
import ../roll { are_inverse }

// `by_number` has the same amounts as `by_position`, after a 0 that's nobody's.
spec fn is_by_number(by_number: [Int], by_position: [Int], positions: [Int]) -> Bool {
  by_number.size == positions.size
    and by_position.size == positions.size - 1
    and every number, amount in by_number { amount == (by_position.get(positions[number]) else 0) }
}

pub proof fn is_same_by_number(
  numbers: [Int],
  positions: [Int],
  by_position: [Int],
  by_number: [Int],
) {
  require are_inverse(numbers, positions), is_by_number(by_number, by_position, positions)
  claim by_number.sum() == by_position.sum()

  sum_up_to(numbers, positions, by_position, by_position.size)
}

pub proof fn sum_by_number(numbers: [Int], positions: [Int], amount: fn(Int) -> Int) {
  require are_inverse(numbers, positions)
  claim range_list(1, numbers.size + 1).sum(amount) == numbers.sum(amount)

  by_number = [0] + range_list(1, numbers.size + 1).map(amount)
  is_same_by_number(numbers, positions, numbers.map(amount), by_number)
}

proof fn sum_up_to(numbers: [Int], positions: [Int], amounts: [Int], end: Int) {
  require are_inverse(numbers, positions), amounts.size == numbers.size, 0 <= end <= amounts.size
  decreases end
  claim positions.sum(position => if position < end { amounts.get(position) else 0 } else { 0 })
    == amounts[..end].sum()

  if end > 0 {
    sum_up_to(numbers, positions, amounts, end - 1)
    sum_differs_at(
      positions,
      numbers[end - 1],
      position => if position < end { amounts.get(position) else 0 } else { 0 },
      position => if position < end - 1 { amounts.get(position) else 0 } else { 0 },
    )
  }
}
