// The strengths that take the same route, which are what the dial gets colored with. The page and
// README.md call a Band a range.
import ./cart { Ballast, Cart, Launch, Strength, notches }
import ./maze { Leg, Maze, Place, Route, Run, route_from, travel }

pub data Band { ballast: Ballast, low: Strength, high: Strength, route: Route }

pub fn Band.has(self, launch: Launch) -> Bool {
  launch.ballast == @ballast and @low <= launch.strength <= @high
}

// A stall can only be a route's last leg.
pub fn Band.ends_in_stall(self) -> Bool { @route.any(leg => leg.is_stall) }

pub spec fn route_of(maze: Maze, strength: Strength, ballast: Ballast) -> [Leg] {
  route_from(maze, 0, Launch { strength, ballast }.cart())
}

// Every notch in the band takes its route, and no notch outside it does.
pub spec fn is_exact(band: Band, maze: Maze) -> Bool {
  every strength: Strength {
    (band.low <= strength <= band.high) == (route_of(maze, strength, band.ballast) == band.route)
  }
}

// Widens a launch each way for as long as its route stays the same.
pub fn Band.around(launch: Launch, maze: Maze) -> Band {
  claim result.has(launch) and is_exact(result, maze)

  ballast = launch.ballast
  route = maze.run(launch).route
  var low = launch.strength, high = launch.strength
  while low > 1 and maze.run(Launch { strength: low - 1, ballast }).route == route {
    invariant low <= launch.strength and route_of(maze, low, ballast) == route

    low -= 1
  }

  while high < notches and maze.run(Launch { strength: high + 1, ballast }).route == route {
    invariant high >= launch.strength and route_of(maze, high, ballast) == route

    high += 1
  }

  prove every strength: Strength {
    (low <= strength <= high) == (route_of(maze, strength, ballast) == route)
  } by {
    if strength < low {
      routes_are_unbroken(maze, ballast, strength, low - 1, low)
    } else if strength > high {
      routes_are_unbroken(maze, ballast, high, high + 1, strength)
    } else {
      routes_are_unbroken(maze, ballast, low, strength, high)
    }
  }

  Band { ballast, low, high, route }
}

// A route doesn't say how far its carts fly at a gap, or just where they stall. While the dial is
// elsewhere, its ribbon takes those from this run.
pub fn Band.middle_run(self, maze: Maze) -> Run {
  claim if @low <= @high and is_exact(self, maze) { result.route == @route }

  maze.run(Launch { strength: (@low + @high) / 2, ballast: @ballast })
}

// If two strengths take the same route, so does every strength between them.
proof fn routes_are_unbroken(
  maze: Maze,
  ballast: Ballast,
  weak: Strength,
  middle: Strength,
  strong: Strength,
) {
  require weak <= middle <= strong
  claim if route_of(maze, weak, ballast) == route_of(maze, strong, ballast) {
    route_of(maze, middle, ballast) == route_of(maze, weak, ballast)
  }

  stays_between(
    maze,
    0,
    Launch { strength: weak, ballast }.cart(),
    Launch { strength: middle, ballast }.cart(),
    Launch { strength: strong, ballast }.cart(),
  )
}

// A cart whose speed is between two others' has to go wherever they both go.
proof fn stays_between(maze: Maze, from: Int, slow: Cart, middle: Cart, fast: Cart) {
  require 0 <= from < maze.places.size
  require is_no_faster(slow, middle) and is_no_faster(middle, fast)
  claim if route_from(maze, from, slow) == route_from(maze, from, fast) {
    route_from(maze, from, middle) == route_from(maze, from, slow)
  }

  decreases maze.places.size - from

  if route_from(maze, from, slow) != route_from(maze, from, fast) { return }
  here = maze.places[from]
  to = here.feature.exit(middle.kmh()) else return
  prove route_from(maze, from, slow)[0] == route_from(maze, from, fast)[0]
  there = maze.places[to]
  never_overtakes(slow, middle, here, there)
  never_overtakes(middle, fast, here, there)
  next_slow = travel(slow, here, there) else return
  next_middle = travel(middle, here, there) else return
  next_fast = travel(fast, here, there) else return
  stays_between(maze, to, next_slow, next_middle, next_fast)
}

spec fn is_no_faster(slow: Cart, fast: Cart) -> Bool {
  slow.weight == fast.weight and slow.speed <= fast.speed
}

// No slope and no heap of ore makes the slower of two carts the faster.
proof fn never_overtakes(slow: Cart, fast: Cart, from: Place, to: Place) {
  require is_no_faster(slow, fast)
  claim if travel(slow, from, to) is some(slower) {
    travel(fast, from, to) is some(faster) and is_no_faster(slower, faster)
  }

  (length, descent) = (to.x - from.x, to.y - from.y)

  // The faster cart coasts at least as far as the slower, and arrives no slower.
  coasting_keeps_order(slow, fast, length, descent)
  :ore(ore, _) = to.feature else return
  coasted_slow = slow.coast(length, descent) else return
  coasted_fast = fast.coast(length, descent) else return

  // Carts of one weight lose the same share of their speed to a heap.
  scooping_keeps_order(coasted_slow, coasted_fast, ore)
}

proof fn coasting_keeps_order(slow: Cart, fast: Cart, length: cart.Offset, descent: cart.Offset) {
  require is_no_faster(slow, fast)
  claim if slow.coast(length, descent) is some(slower) {
    fast.coast(length, descent) is some(faster) and is_no_faster(slower, faster)
  }
}

proof fn scooping_keeps_order(slow: Cart, fast: Cart, ore: cart.Weight) {
  require is_no_faster(slow, fast)
  claim is_no_faster(slow.scoop(ore), fast.scoop(ore))
}
