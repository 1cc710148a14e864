// A maze with its gems in place.
import ./band { route_of }
import ./cart { Launch, all_launches }
import ./maze { Maze, visits }

// Each gem keeps a launch that gets to it, as evidence that one does.
pub data Gem { key chamber: Int, launch: Launch }

pub spec fn reaches(launch: Launch, at: Int, maze: Maze) -> Bool {
  any leg in route_of(maze, launch.strength, launch.ballast) { leg.to == at and not leg.is_stall }
}

spec fn is_within_reach(gem: Gem, maze: Maze) -> Bool {
  maze.is_chamber(gem.chamber) and reaches(gem.launch, gem.chamber, maze)
}

pub type Mine { pub readonly maze: Maze, pub readonly gems: List<Gem> }
  // Gems are only in chambers that some launch reaches.
  claim every gem in @gems { is_within_reach(gem, @maze) }
  // Every chamber has a gem, so nobody is ever set a mine that can't be finished.
  claim every at in 0..@maze.places.size {
    if @maze.is_chamber(at) { @gems.any(gem => gem.chamber == at) }
  }
  // No chamber has two, since the gems are in the order of their chambers.
  claim every later in 0..@gems.size {
    every earlier in 0..later { @gems[earlier].chamber < @gems[later].chamber }
  }

// Returns none just when the maze has a chamber that no launch reaches.
pub fn Mine.of(take maze: Maze) -> Mine? {
  claim if result is some(mine) { mine.maze == old maze }
  claim (result is not none) == every at in 0..(old maze).places.size {
    if (old maze).is_chamber(at) {
      any launch: Launch { reaches(launch, at, old maze) }
    }
  }

  var gems = List<Gem>()
  for chamber in 0..maze.places.size {
    if maze.is_chamber(chamber) {
      gems.push(Gem { chamber, launch: try launch_to(chamber, maze) })
    }
  }

  Mine { maze, gems }
}

fn launch_to(chamber: Int, maze: Maze) -> Launch? {
  claim if result is some(launch) { reaches(launch, chamber, maze) }
  claim if result is none {
    every launch: Launch { not reaches(launch, chamber, maze) }
  }

  for launch in all_launches() {
    if visits(maze.run(launch).route, chamber) { return launch }
  }

  none
}
