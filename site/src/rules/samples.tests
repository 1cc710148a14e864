import ./cart { Launch, Strength }
import ./maze { Maze, Place, Split }
import ./mine { Mine }

// A maze that's small enough to work out by hand. The fork is right at the spring, so an empty
// cart gets there at its strength plus 10 km/h.
//
//                  ┌─ steep climb ─ 2 chamber
//     0 ─ 1 fork 30                          ┌─ 5 chamber
//                  └─ 3 ore ─ 4 gap `needed` ┴─ 6 chamber
pub fn small_maze(needed: Int = 15) -> Maze {
  Maze.of([
    Place { x: 0, y: 700, feature: :rail(1) },
    Place { x: 0, y: 700, feature: :fork(Split { threshold: 30, fast: 2, slow: 3 }) },
    Place { x: 0, y: 0, feature: :chamber(none) },
    Place { x: 0, y: 700, feature: :ore(120, 4) },
    Place { x: 0, y: 700, feature: :gap(Split { threshold: needed, fast: 5, slow: 6 }) },
    Place { x: 0, y: 700, feature: :chamber(none) },
    Place { x: 0, y: 800, feature: :chamber(none) },
  ]) else panic("every track leads onward")
}

pub fn small_mine() -> Mine {
  Mine.of(small_maze()) else panic("every chamber can be reached")
}

pub fn empty_at(strength: Strength) -> Launch { Launch { strength, ballast: :empty } }
