// What several of the scripts here need. Each keeps its own model of the answers.
import costshare { Link, Member, Split, WeightedSplit }

// Link i leads from place i to the next, and costs `price_of(i)`.
pub fn street(place_count: Size, price_of: fn(Int) -> Int) -> List<Link> {
  List.filled_by(place_count, a => Link { a, b: a + 1, price: price_of(a) })
}

// Each link is a step cheaper than the one before. That makes a group of every size, and so the
// longest fractions.
pub fn falling_street(place_count: Size, step: Int) -> List<Link> {
  street(place_count, a => step * (place_count - a) + 1)
}

// Either can be given a tree, which has as many links as places.
pub type Method = plan | split_tree

pub fn Method.split(self, tree: [Link]) -> Split {
  match self {
    :plan => costshare.plan(tree.size, tree)
    :split_tree => costshare.split_tree(tree.size, tree)
  }
}

pub fn Method.weighted_split(self, tree: [Link], members: [Member]) -> WeightedSplit {
  match self {
    :plan => costshare.plan_weighted(tree.size, tree, members)
    :split_tree => costshare.split_weighted_tree(tree.size, tree, members)
  }
}

// How many times as long as a baseline a job may take. A busy machine can stall any one try, so one
// that's fast enough will do.
pub data Pace { max_slowdown: Int, try_count: Int }

pub fn Pace.is_kept<E>(self, job: fn() fails E, baseline: fn() fails E) -> Bool fails E {
  for _ in 0..@try_count {
    if time(job) <= time(baseline) * @max_slowdown { return true }
  }

  false
}

fn time<E>(job: fn() fails E) -> Duration fails E {
  started = Clock.monotonic()
  job()
  Clock.monotonic() - started
}
