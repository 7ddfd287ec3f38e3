// Lines members up in the order that a route reaches their places. Those who live at a run of stops
// are then a run of positions, as they are when each stop is one member.
import ./charges { Charge }
import ./households { Member }
import ./route { Route, source_position }

pub data Roll {
  // The number of the member at each position, and the position of each number.
  numbers: List<Int>,
  positions: List<Int>,

  // For each stop, and the route's end, how many members live before it. Those at the source come
  // first, so no charge covers them.
  starts: List<Size>,

  // For each position, and the roll's end, the total weight before it.
  weights_before: List<Int>,
}

pub fn line_up(members: [Member], route: Route) -> Roll {
  homes = members.map(member => route.positions[member.place])
  var numbers = List.filled_by(members.size, index => index + 1)
  numbers.sort_by_int(number => homes[number - 1])
  Roll {
    positions: positions_of(numbers),
    starts: starts_of(numbers.map(number => homes[number - 1]), route.stops.size),
    weights_before: running_totals(numbers.map(number => members[number - 1].weight)),
    numbers,
  }
}

fn positions_of(numbers: [Int]) -> List<Int> {
  var positions = List<Int>.filled(numbers.size + 1, source_position)
  for position, number in numbers { positions[number] = position }
  positions
}

fn starts_of(homes: [Int], stop_count: Size) -> List<Size> {
  List.filled_by(stop_count + 1, stop => Size(homes.partition_point(home => home < stop)))
}

fn running_totals(weights: [Int]) -> List<Int> {
  var totals: List<Int> = [0], total = 0
  for weight in weights {
    total = total.checked_add(weight) else panic("that takes more members than memory holds")
    totals.push(total)
  }

  totals
}

// Passes each charge on from its stops to those who live there, and drops it if nobody does.
pub fn Roll.pass_on(self, charges: [Charge]) -> List<Charge> {
  var passed = List<Charge>()
  for charge in charges {
    (start, end) = (@starts[charge.start], @starts[charge.end])
    if start < end {
      weight = @weights_before[end] - @weights_before[start]
      passed.push(Charge { ..charge, start, end, weight })
    }
  }

  passed
}
