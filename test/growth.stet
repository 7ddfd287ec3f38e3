// Checks that a large network takes about as long per member as a small one, if its bills are as
// short. Both are timed in the same run, so the machine's speed doesn't matter.
import costshare { Link }

const small = 500
const large = 64_000

// Work that grew with the square of the size would be 128 times as slow per member.
const max_slowdown = 12

fn time_for_bills(member_count: Size) -> Duration {
  links = List.filled_by(member_count, last => Link { a: 0, b: last + 1, price: 5 })
  split = costshare.plan(member_count, links)
  started = Clock.monotonic()
  for _ in 0..large / member_count {
    for member in 1..=member_count {
      if split.items(member).size != 1 { panic("each member pays for its own link") }
    }
  }

  Clock.monotonic() - started
}

fn main() {
  // A busy machine can stall any one try.
  for _ in 0..3 {
    if time_for_bills(large) <= time_for_bills(small) * max_slowdown { return }
  }

  panic("listing the bills slows down as the network grows")
}
