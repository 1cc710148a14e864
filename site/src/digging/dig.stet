// Tries random mazes until one makes a good puzzle. Nothing in this folder needs a proof, since
// `Mine.of` has the last word on whether a maze may be played.
import random
import ../rules/cart { Ballast, Launch, notches }
import ../rules/maze { Leg, Maze, Route, visits }
import ../rules/mine { Mine }
import ./carve { carve }
import ./recipe { Recipe }
import ./tune { tune }

const most_attempts = 20_000

pub fn dig(recipe: Recipe) -> Mine? {
  var rng = random.new(recipe.seed)
  for _ in 0..most_attempts {
    shape = carve(recipe, edit rng)
    if not has_ingredients(shape, recipe) { continue }
    mine = Mine.of(tune(shape, recipe, edit rng)) else continue
    if plays_well(mine, recipe) { return mine }
  }

  none
}

fn has_ingredients(maze: Maze, recipe: Recipe) -> Bool {
  maze.places.count(place => place.feature is :chamber(_)) == recipe.chambers
    and maze.places.count(place => place.feature is :gap(_)) >= recipe.gaps
    and maze.places.count(place => place.feature is :ore(_, _)) >= recipe.heaps
}

fn plays_well(mine: Mine, recipe: Recipe) -> Bool {
  dials = Ballast.all.map(ballast => routes_round_dial(mine.maze, ballast))
  is_fair = mine.gems.all(gem => dials.any(dial => notches_to(gem.chamber, dial) >= recipe.leeway))
  one_will_do = dials.any(dial => mine.gems.all(gem => notches_to(gem.chamber, dial) > 0))
  is_fair and one_will_do != recipe.needs_ballast and uses_every_track(mine.maze, dials)
}

fn routes_round_dial(maze: Maze, ballast: Ballast) -> List<Route> {
  List.filled_by(notches, i => maze.run(Launch { strength: i + 1, ballast }).route)
}

fn notches_to(chamber: Int, dial: [Route]) -> Int { dial.count(route => visits(route, chamber)) }

fn uses_every_track(maze: Maze, dials: [List<Route>]) -> Bool {
  legs = dials.flat_map(dial => dial.flat_map(route => route.filter(leg => not leg.is_stall)))
  Set.of(legs).size == maze.places.sum(place => place.feature.exits().size)
}
