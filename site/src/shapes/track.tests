import ../levels { Level }

test "rails meet at every place, and are only broken at a gap" {
  for level in Level.all {
    maze = level.mine().maze
    for from, place in maze.places {
      for to in place.feature.exits() {
        [first, .., last] = Track(maze, from, to).points() else panic("a track has two ends")
        there = maze.places[to]
        expect (first == position(place)) == (place.feature is not :gap(_))
        expect last == (if there.feature is :gap(_) { lip(there) } else { position(there) })
      }
    }
  }
}
