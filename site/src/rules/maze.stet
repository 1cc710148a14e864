// The tracks of a mine, and the way that a cart goes through them.
import ./cart { Cart, Launch, Weight }

pub type Coordinate = Int where 0 <= it <= cart.longest

// A threshold is in km/h. Places refer to each other by their positions in the maze.
pub data Split { threshold: Int, fast: Int, slow: Int }

// A gap is a fork with no moving parts: a fast cart clears it, and a slow one drops through.
pub type Feature =
  | rail(next: Int)
  | ore(weight: Weight, next: Int)
  | fork(Split)
  | gap(Split)
  | chamber(next: Int?)

// As on the screen, y grows downward.
pub data Place { x: Coordinate, y: Coordinate, feature: Feature }

// One track of a route. Only the last one can be a stall, in which the cart never gets to `to`.
pub data Leg { from: Int, to: Int, is_stall: Bool = false }
pub type Route = List<Leg>

// `carts` has the cart as it began each leg of the route.
pub data Run { route: Route, carts: List<Cart> }

pub fn Split.branch(self, kmh: Int) -> Int {
  if kmh >= @threshold { @fast } else { @slow }
}

pub fn Feature.split(self) -> Split? {
  match self {
    :fork(split) | :gap(split) => split
    :rail(_) | :ore(_, _) | :chamber(_) => none
  }
}

// Returns the place that a cart heads for next, or none at the end of the line.
pub fn Feature.exit(self, kmh: Int) -> Int? {
  match self {
    :rail(next) | :ore(_, next) => next
    :fork(split) | :gap(split) => split.branch(kmh)
    :chamber(next) => next
  }
}

pub fn Feature.exits(self) -> List<Int> {
  match self {
    :rail(next) | :ore(_, next) | :chamber(some(next)) => [next]
    :fork(split) | :gap(split) => [split.fast, split.slow]
    :chamber(none) => []
  }
}

// Every track leads to a later place, so no run can go round in circles.
fn leads_onward(places: [Place]) -> Bool {
  places.size.all_below(at => places[at].feature.exits().all(next => at < next < places.size))
}

// A cart starts at the first place.
pub type Maze { pub readonly places: List<Place> }
  claim @places.size > 0 and leads_onward(@places)

pub fn Maze.of(take places: List<Place>) -> Maze? {
  claim (result is not none) == (old places.size > 0 and leads_onward(old places))
  claim if result is some(maze) { maze.places == old places }

  if places.is_empty() or not leads_onward(places) { return none }
  Maze { places }
}

pub fn Maze.is_chamber(self, at: Int) -> Bool {
  0 <= at < @places.size and @places[at].feature is :chamber(_)
}

// Returns the cart once it has got to `to` and scooped up any ore there, or none if it stalls.
pub fn travel(rolling: Cart, from: Place, to: Place) -> Cart? {
  arrived = try rolling.coast(to.x - from.x, to.y - from.y)
  if to.feature is :ore(weight, _) { arrived.scoop(weight) } else { arrived }
}

// This defines a route. `run` is proved to follow it.
pub spec fn route_from(maze: Maze, from: Int, rolling: Cart) -> [Leg] {
  require 0 <= from < maze.places.size
  decreases maze.places.size - from

  to = maze.places[from].feature.exit(rolling.kmh()) else return []
  match travel(rolling, maze.places[from], maze.places[to]) {
    some(arrived) => [Leg { from, to }] + route_from(maze, to, arrived)
    none => [Leg { from, to, is_stall: true }]
  }
}

// A cart that's exactly at the threshold takes the fast branch, and one that's the least bit
// slower takes the slow one. Its weight has no say.
spec fn obeys_sign(maze: Maze, leg: Leg, rolling: Cart) -> Bool {
  split = maze.places.get(leg.from)?.feature.split() else return true
  if rolling.speed < split.threshold * cart.steps_per_kmh {
    leg.to == split.slow
  } else {
    leg.to == split.fast
  }
}

// Between two places, a cart coasts down or up the slope, and then scoops any ore at the far end.
spec fn arrives_as(maze: Maze, leg: Leg, rolling: Cart) -> Cart? {
  (from, to) = (try maze.places.get(leg.from), try maze.places.get(leg.to))
  coasted = try rolling.coast(to.x - from.x, to.y - from.y)
  :ore(weight, _) = to.feature else return coasted
  coasted.scoop(weight)
}

pub fn Maze.run(self, launch: Launch) -> Run {
  claim terminates
  claim result.route == route_from(self, 0, launch.cart())
  claim result.carts.size == result.route.size
  claim every i, leg in result.route { obeys_sign(self, leg, result.carts[i]) }

  // The first cart is the one that was launched, and each later one is what the last leg made of
  // it.
  claim if result.route.size > 0 {
    result.route[0].from == 0 and result.carts[0] == launch.cart()
  }

  claim every i in 1..result.route.size {
    result.route[i].from == result.route[i - 1].to
      and arrives_as(self, result.route[i - 1], result.carts[i - 1]) == result.carts[i]
  }

  claim every i, leg in result.route {
    leg.is_stall == (arrives_as(self, leg, result.carts[i]) is none)
  }

  // A cart that's still rolling only stops at the end of the line.
  claim if result.route.last() is some(leg) and not leg.is_stall {
    @places.get(leg.to)?.feature == Feature.chamber(none)
  }

  var route = List<Leg>(), carts = List<Cart>()
  var from = 0, rolling = launch.cart()
  loop {
    invariant route + route_from(self, from, rolling) == route_from(self, 0, launch.cart())
    decreases @places.size - from

    to = @places[from].feature.exit(rolling.kmh()) else break
    arrived = travel(rolling, @places[from], @places[to])
    route.push(Leg { from, to, is_stall: arrived is none })
    carts.push(rolling)
    rolling = arrived else break
    from = to
  }

  Run { route, carts }
}

pub fn visits(route: [Leg], at: Int) -> Bool { route.any(leg => leg.to == at and not leg.is_stall) }
