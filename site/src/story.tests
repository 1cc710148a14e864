import ./rules/cart { Launch }
import ./rules/maze { Maze, Place }

test "a route through a chamber names it, and what comes after" {
  tracks = Maze.of([
    Place { x: 0, y: 700, feature: :rail(1) },
    Place { x: 0, y: 700, feature: :chamber(2) },
    Place { x: 0, y: 0, feature: :chamber(none) },
  ]) else panic("every track leads onward")
  mine = Mine.of(tracks) else panic("every chamber can be reached")
  (weak, strong) =
    (Launch { strength: 5, ballast: :empty }, Launch { strength: 50, ballast: :empty })

  expect headline(Band.around(weak, mine.maze), mine) == "Notches 1–23: Ruby, then a stall"
  expect headline(Band.around(strong, mine.maze), mine) == "Notches 24–60: Ruby, then Emerald"
  run = mine.maze.run(weak)
  expect lines(run, mine, :kmh) == [Line { place: "Ruby", event: "rolls on at 15 km/h" }]
  expect lines(run, mine, :mph) == [Line { place: "Ruby", event: "rolls on at 9 mph" }]
}
