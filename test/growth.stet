// Checks that every call takes about as long per member in a large network as in a small one, if
// its bills are as short. Both are timed in the same run, so the machine's speed doesn't matter.
import costshare { Link, Split }
import random
import ./common { Method, Pace }

const small = 500
const large = 64_000

// Work that grew with the square of the size would be 128 times as slow per member.
const pace = Pace { max_slowdown: 12, try_count: 3 }

type Layout = star | short_streets | one_main
type Job = splitting | shares | items | rounding | granting

fn Layout.links(self, member_count: Size) -> List<Link> {
  var rng = random.new(1)
  List.filled_by(member_count, last => {
    feeder = match self {
      :star => 0
      :short_streets => if last % 4 == 0 { 0 } else { last }
      :one_main => min(last, 1)
    }

    // The first link is the dearest, and there are few prices, so that the bills stay short.
    Link {
      a: feeder,
      b: last + 1,
      price: if last == 0 { member_count / 2 } else { 1 + rng.below(5) },
    }
  })
}

// Does the job for every member, and returns how many of them it gave an answer for.
fn Job.run(self, method: Method, split: Split) -> Int {
  members = List.filled_by(split.member_count, index => index + 1)
  match self {
    :splitting => method.split(split.links).member_count
    :shares => members.count(member => not split.share(member).numerator.is_zero())
    :items => members.count(member => not split.items(member).is_empty())
    :rounding => split.rounded_shares().size - 1
    :granting => split.after_grant(split.cost - split.cost / 10).size - 1
  }
}

// Repeats the job until it has been done for as many members as the large network has.
fn Job.repeat(self, method: Method, split: Split) {
  for _ in 0..large / split.member_count {
    if @run(method, split) != split.member_count { panic("{self} left a member out") }
  }
}

fn main() {
  for layout in Layout.all {
    for method in Method.all {
      (village, city) = (method.split(layout.links(small)), method.split(layout.links(large)))
      for job in Job.all {
        if not pace.is_kept(() => job.repeat(method, city), () => job.repeat(method, village)) {
          panic("{layout}, {method}: {job} slows down as the network grows")
        }
      }
    }
  }
}
