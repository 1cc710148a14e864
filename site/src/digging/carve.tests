fn carved(seed: Int, gaps: Int = 1, heaps: Int = 1) -> Maze {
  var rng = random.new(seed)
  carve(Recipe { seed, columns: 7, rows: 5, chambers: 8, gaps, heaps, leeway: 1 }, edit rng)
}

fn tracks(maze: Maze) -> List<(Place, Place)> {
  maze.places.flat_map(from => from.feature.exits().map(to => (from, maze.places[to])))
}

test "every track goes one column to the right, and no two cross" (seed: u16) {
  all = tracks(carved(seed))
  for (from, to) in all {
    expect (to.x - from.x - column_width).abs() <= 2 * wobble
    for (other_from, other_to) in all {
      if (other_from.x - from.x).abs() <= 2 * wobble and from.y < other_from.y {
        expect to.y <= other_to.y
      }
    }
  }
}

test "a recipe with no gaps or ore gets none" (seed: u16) {
  expect carved(seed, gaps: 0, heaps: 0).places.all(at => at.feature is not :gap(_) | :ore(_, _))
}
