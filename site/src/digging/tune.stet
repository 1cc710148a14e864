// Sets each threshold from the speeds of the carts that really get there, so both branches get
// some.
import random { Rng }
import ../rules/cart { Ballast, Cart, all_launches }
import ../rules/maze { Maze, Split, travel }
import ./recipe { Recipe }

data Arrival { ballast: Ballast, cart: Cart }

pub fn tune(maze: Maze, recipe: Recipe, edit rng: Rng) -> Maze {
  var places = copy maze.places
  var arrivals = List.filled(places.size, List<Arrival>())
  arrivals[0] =
    all_launches().map(launch => Arrival { ballast: launch.ballast, cart: launch.cart() })
  for at in 0..places.size {
    here = replace(edit arrivals[at], [])
    if edit places[at].feature is :fork(split) | :gap(split) {
      share = slow_share(maze, split) + (rng.float() - 0.5) * 0.3
      is_picky = recipe.needs_ballast and rng.chance(0.6)
      picky = if is_picky { rng.choice(picky_thresholds(here, recipe.leeway)) } else { none }
      split.threshold = picky else speed_above(share, here)
    }

    for arrival in here {
      to = places[at].feature.exit(arrival.cart.kmh()) else continue
      cart = travel(arrival.cart, places[at], places[to]) else continue
      arrivals[to].push(Arrival { ..arrival, cart })
    }
  }

  Maze.of(places) else panic("only the thresholds have changed")
}

// These thresholds each shut one ballast out of a branch, and still send `leeway` carts each way.
// Without them, one ballast would nearly always do for a whole mine.
fn picky_thresholds(arrivals: [Arrival], leeway: Int) -> List<Int> {
  var edges = List<Int>()
  for ballast in Ballast.all {
    speeds = arrivals.filter(one => one.ballast == ballast).map(one => one.cart.kmh())
    edges.extend([speeds.min() else continue, (speeds.max() else continue) + 1])
  }

  edges.filter(
    edge => leeway <= arrivals.count(one => one.cart.kmh() < edge) <= arrivals.size - leeway
  )
}

// A branch that goes on to fork more often needs more of the carts.
fn slow_share(maze: Maze, split: Split) -> F64 {
  slow = routes_from(maze, split.slow)
  F64(slow) / F64(slow + routes_from(maze, split.fast))
}

fn routes_from(maze: Maze, at: Int) -> Int {
  max(1, maze.places[at].feature.exits().sum(next => routes_from(maze, next)))
}

// The speed that about this share of the carts fall short of.
fn speed_above(share: F64, arrivals: [Arrival]) -> Int {
  if arrivals.is_empty() { return 0 }
  speeds = arrivals.map(one => one.cart.kmh()).sorted()
  speeds[(share * F64(speeds.size)).to_int_clamped(low: 0, high: speeds.size - 1)]
}
