// Sets each threshold from the speeds of the carts that really get there, so both branches get
// some.
import random { Rng }
import ../rules/cart { Cart, all_launches }
import ../rules/maze { Maze, Split, travel }

pub fn tune(maze: Maze, edit rng: Rng) -> Maze {
  var places = copy maze.places
  var arrivals = List.filled(places.size, List<Cart>())
  arrivals[0] = all_launches().map(launch => launch.cart())
  for at in 0..places.size {
    carts = replace(edit arrivals[at], [])
    if edit places[at].feature is :fork(split) | :gap(split) {
      share = slow_share(maze, split) + (rng.float() - 0.5) * 0.3
      split.threshold = speed_above(share, carts)
    }

    for cart in carts {
      to = places[at].feature.exit(cart.kmh()) else continue
      arrivals[to].push(travel(cart, places[at], places[to]) else continue)
    }
  }

  Maze.of(places) else panic("only the thresholds have changed")
}

// A branch that goes on to fork more often needs more of the carts.
fn slow_share(maze: Maze, split: Split) -> F64 {
  slow = routes_from(maze, split.slow)
  F64(slow) / F64(slow + routes_from(maze, split.fast))
}

fn routes_from(maze: Maze, at: Int) -> Int {
  max(1, maze.places[at].feature.exits().sum(next => routes_from(maze, next)))
}

// The speed that about this share of the carts fall short of.
fn speed_above(share: F64, carts: [Cart]) -> Int {
  if carts.is_empty() { return 0 }
  speeds = carts.map(cart => cart.kmh()).sorted()
  speeds[(share * F64(speeds.size)).to_int_clamped(low: 0, high: speeds.size - 1)]
}
