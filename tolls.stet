// Which stops each part of a link's price falls on. Tolls know nothing of members: a roll passes
// each one on to those who live at its stops, as a charge.

// The part between `from` and `to` of the price of the link that reaches `stop`. It falls on the
// stops `stop..end_stop`.
pub data Toll { stop: Size, end_stop: Size, from: Int, to: Int }
  where stop < end_stop and 0 <= from <= to

// The claims are written in these terms.

pub spec fn falls_on(toll: Toll, stop: Int) -> Bool { toll.stop <= stop < toll.end_stop }

pub spec fn total_toll(tolls: [Toll]) -> Int { tolls.sum(toll => toll.to - toll.from) }

// The same for just the link that reaches this stop.
pub spec fn toll_for(tolls: [Toll], stop: Int) -> Int {
  tolls.sum(toll => if toll.stop == stop { toll.to - toll.from } else { 0 })
}

// Of two tolls that have a stop in common, the later has all the stops of the earlier, and more.
pub spec fn are_widening(tolls: [Toll]) -> Bool {
  every index, later in tolls {
    every before in 0..index {
      earlier = tolls[before]
      if earlier.stop < later.end_stop and later.stop < earlier.end_stop {
        later.stop <= earlier.stop
          and earlier.end_stop <= later.end_stop
          and earlier.end_stop - earlier.stop < later.end_stop - later.stop
      }
    }
  }
}

// No toll is for a later stop's link than an earlier toll is.
pub spec fn head_for_source(tolls: [Toll]) -> Bool {
  every index, later in tolls {
    every before in 0..index { later.stop <= tolls[before].stop }
  }
}
