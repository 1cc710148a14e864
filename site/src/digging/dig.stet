// Tries random mazes until one makes a good puzzle. Nothing in this folder is proved, and `Mine.of`
// only makes sure that every chamber can be reached. A wild mine's fairness rests on the checks
// here, so wild.tests judges every code's mine without them.
import random
import ../rules/cart { Ballast, Launch, notches }
import ../rules/maze { Leg, Maze, Route, visits }
import ../rules/mine { Mine }
import ./carve { carve }
import ./recipe { Limits, Recipe }
import ./tune { tune }

const most_attempts = 20_000

pub fn dig(recipe: Recipe) -> Mine? {
  var rng = random.new(recipe.seed)
  for _ in 0..most_attempts {
    shape = carve(recipe, edit rng)
    if not has_ingredients(shape, recipe) { continue }
    if recipe.limits is some(limits) and most_ways_in(shape) > limits.ways_in { continue }
    maze = tune(shape, recipe, edit rng)
    if plays_well(maze, recipe) { return Mine.of(maze) else continue }
  }

  none
}

fn has_ingredients(maze: Maze, recipe: Recipe) -> Bool {
  maze.places.count(place => place.feature is :chamber(_)) == recipe.chambers
    and maze.places.count(place => place.feature is :gap(_)) >= recipe.gaps
    and maze.places.count(place => place.feature is :ore(_, _)) >= recipe.heaps
}

fn most_ways_in(maze: Maze) -> Int {
  var ways = List.filled(maze.places.size, 0), most = 0
  ways[0] = 1
  for at, place in maze.places {
    for to in place.feature.exits() { ways[to] += ways[at] }
    if place.feature is :chamber(none) { most = max(most, ways[at]) }
  }

  most
}

fn plays_well(maze: Maze, recipe: Recipe) -> Bool {
  dials = Ballast.all.map(ballast => routes_round_dial(maze, ballast))
  chambers = List.filled_by(maze.places.size, at => at).filter(at => maze.is_chamber(at))
  is_fair = chambers.all(at => dials.any(dial => notches_to(at, dial) >= recipe.leeway))
  one_will_do = dials.any(dial => chambers.all(at => notches_to(at, dial) > 0))
  is_fair
    and one_will_do != recipe.needs_ballast
    and uses_every_track(maze, dials)
    and (recipe.limits.map(limits => seldom_stalls(dials, limits)) else true)
}

fn seldom_stalls(dials: [List<Route>], limits: Limits) -> Bool {
  stalls = dials.flat_map(dial => dial.filter(route => route.any(leg => leg.is_stall)))
  stalls.size <= limits.stalling_launches and Set.of(stalls).size <= limits.stalling_routes
}

fn routes_round_dial(maze: Maze, ballast: Ballast) -> List<Route> {
  List.filled_by(notches, i => maze.run(Launch { strength: i + 1, ballast }).route)
}

fn notches_to(chamber: Int, dial: [Route]) -> Int { dial.count(route => visits(route, chamber)) }

fn uses_every_track(maze: Maze, dials: [List<Route>]) -> Bool {
  legs = dials.flat_map(dial => dial.flat_map(route => route.filter(leg => not leg.is_stall)))
  Set.of(legs).size == maze.places.sum(place => place.feature.exits().size)
}
