// Lines members up in the order that a route reaches their places. A member's index in that line is
// its position, so those who live at a run of stops are a run of positions.
import ./charges { Charge, sum_between }
import ./households { Member, are_good, numbered, one_at_each_place }
import ./route { Route, are_all_numbered, stop_of }
import ./tolls { Toll }

pub data Roll {
  // The number of the member at each position, and the position of each number.
  numbers: List<Int>,
  positions: List<Int>,

  // For each stop, and the route's end, how many members live before it. Those at the source come
  // first, and share no charge.
  starts: List<Size>,

  // The weight at each position. Then for each, and the roll's end, the total weight before it.
  weights: List<Int>,
  weights_before: List<Int>,
}

// Members are numbered from 1, so the number 0 has this in place of a position.
const no_position = -1

pub fn line_up(members: [Member], route: Route) -> Roll {
  proved require route.stop_at.size == route.stops.size + 1 and are_good(route.stops.size, members)
  claim result.lists(members) and result.follows(members, route.stop_at)

  homes = members.map(member => route.stop_at[member.place])
  var numbers = List.filled_by(members.size, index => index + 1)
  numbers.sort_by_int(number => homes[number - 1])
  weights = numbers.map(number => members[number - 1].weight)
  Roll {
    positions: positions_of(numbers),
    starts: starts_of(numbers.map(number => homes[number - 1]), route.stops.size),
    weights_before: running_totals(weights),
    weights,
    numbers,
  }
}

// The roll with one member of weight 1 at each stop, who has that place's number. They're in line
// already, so this is quicker than `line_up`.
pub fn one_at_each_stop(take route: Route) -> Roll {
  proved require are_all_numbered(route.stops, route.stop_at)

  spec members = one_at_each_place((old route).stops.size)
  claim result.lists(members) and result.follows(members, (old route).stop_at)
  claim result.is_unweighted() and result.positions == (old route).stop_at

  count = route.stops.size
  Roll {
    numbers: route.stops.map(stop => Int(stop.place)),
    positions: route.stop_at,
    starts: List.filled_by(count + 1, stop => stop),
    weights: List.filled(count, 1),
    weights_before: List.filled_by(count + 1, position => Int(position)),
  }
}

fn positions_of(numbers: [Int]) -> List<Int> {
  proved require is_permutation(numbers, range_list(1, numbers.size + 1))
  claim are_inverse(numbers, result)

  var positions = List<Int>.filled(numbers.size + 1, no_position)
  for position, number in numbers {
    invariant every done in 0..position { positions[numbers[done]] == done }

    positions[number] = position
  }

  prove every number in 1..=numbers.size { numbers.get(positions[number]) == number } by {
    prove range_list(1, numbers.size + 1)[number - 1] == number
  }

  positions
}

fn starts_of(homes: [Int], stop_count: Size) -> List<Size> {
  proved require homes.is_sorted()
  claim result.size == stop_count + 1 and every stop, start in result {
    start <= homes.size and every position, home in homes { (position < start) == (home < stop) }
  }

  List.filled_by(stop_count + 1, stop => Size(homes.partition_point(home => home < stop)))
}

internal fn running_totals(weights: [Int]) -> List<Int> {
  claim are_totals(result, weights)

  var totals: List<Int> = [0], total = 0
  for weight in weights {
    total = total.checked_add(weight) else panic("that takes more members than memory holds")
    totals.push(total)
  }

  totals
}

// Passes each toll on from its stops to those who live there, and drops it if nobody does.
// It takes the tolls so that their memory is free before the shares are added up.
pub fn Roll.pass_on(self, take tolls: List<Toll>) -> List<Charge> {
  proved require @is_sound() and every toll in tolls { toll.end_stop < @starts.size }
  claim result == @passed(tolls)

  var passed = List<Charge>()
  passed.reserve(tolls.size)
  for done, toll in tolls {
    invariant passed == @passed(tolls[..done])

    (start, end) = (@starts[toll.stop], @starts[toll.end_stop])
    if start < end {
      weight = @weights_before[end] - @weights_before[start]
      passed.push(Charge { start, end, stop: toll.stop, from: toll.from, to: toll.to, weight })
    }
  }

  passed
}

// The claims are written in these terms.

// `numbers` has the member at each position, and `positions` the position of each member.
pub spec fn are_inverse(numbers: [Int], positions: [Int]) -> Bool {
  positions.size == numbers.size + 1
    and positions[0] == no_position
    and (every position, member in numbers {
      1 <= member <= numbers.size and positions[member] == position
    })
    and every member in 1..=numbers.size {
      0 <= positions[member] < numbers.size and numbers[positions[member]] == member
    }
}

pub spec fn position_of(member: Int, positions: [Int]) -> Int {
  positions.get(member) else no_position
}

pub spec fn Roll.is_sound(self) -> Bool {
  are_inverse(@numbers, @positions)
    and @weights.size == @numbers.size
    and (every weight in @weights { weight > 0 })
    and are_totals(@weights_before, @weights)
    and (every total in @weights_before { total <= Int.max_value() })
    and every stop, start in @starts {
      start <= @numbers.size and every before in 0..stop { @starts[before] <= start }
    }
}

// Each stop has one member, of weight 1, and the source has none.
pub spec fn Roll.is_unweighted(self) -> Bool {
  @starts.size == @numbers.size + 1
    and (every stop, start in @starts { start == stop })
    and every weight in @weights { weight == 1 }
}

pub spec fn Roll.weight_of(self, member: Int) -> Int {
  @weights.get(position_of(member, @positions)) else 0
}

pub spec fn Roll.lists(self, members: [Member]) -> Bool {
  @is_sound() and @numbers.size == members.size and every position, number in @numbers {
    @weights[position] == numbered(members, number).weight
  }
}

// Members come before a stop's start just if their places come before the stop.
pub spec fn Roll.follows(self, members: [Member], stop_at: [Int]) -> Bool {
  @starts.size == stop_at.size and every stop, start in @starts {
    every number in 1..=members.size {
      (position_of(number, @positions) < start)
        == (stop_of(numbered(members, number).place, stop_at) < stop)
    }
  }
}

pub spec fn Roll.passed(self, tolls: [Toll]) -> [Charge] {
  tolls.filter(toll => @has_payers(toll)).map(toll => @moved(toll))
}

pub spec fn Roll.start_of(self, stop: Int) -> Size { @starts.get(stop) else 0 }

pub spec fn Roll.has_payers(self, toll: Toll) -> Bool {
  @start_of(toll.stop) < @start_of(toll.end_stop)
}

// The toll's charge. If it has no payers, the positions and the weight are made up.
pub spec fn Roll.moved(self, toll: Toll) -> Charge {
  (start, end) = (@start_of(toll.stop), @start_of(toll.end_stop))
  weight = sum_between(@weights, start, end)
  if start < end and 0 < weight <= Int.max_value() {
    Charge { start, end, stop: toll.stop, from: toll.from, to: toll.to, weight }
  } else {
    Charge { start: 0, end: 1, stop: toll.stop, from: toll.from, to: toll.to, weight: 1 }
  }
}

spec fn are_totals(totals: [Int], weights: [Int]) -> Bool {
  totals.size == weights.size + 1
    and every position, total in totals { total == weights[..position].sum() }
}
