// The mine that a code stands for, which is dug each time that it's needed. Links and saves depend
// on all that's here, so wild.tests pins what every code digs.
import ./code { Code, MineSize }
import ./digging/dig { dig }
import ./digging/recipe { Limits, Recipe }
import ./rules/mine { Mine }

// There are seven grays for stalls. A jewel's third shade can be mistaken for another jewel's, so
// no chamber may need it.
const limits = Limits { stalling_launches: 60, stalling_routes: 7, ways_in: 2 }

table grid(size: MineSize) -> (Int, Int) {
  :small  => (5, 4)
  :medium => (6, 5)
  :large  => (7, 6)
}

pub fn dig_wild(code: Code) -> Mine {
  (columns, rows) = grid(code.size)
  recipe = Recipe {
    seed: 10_000 * code.size.chambers + code.number,
    columns,
    rows,
    chambers: code.size.chambers,
    gaps: 1,
    heaps: 1,
    leeway: 3,
    needs_ballast: true,
    has_low_forks: true,
    limits,
  }

  dig(recipe) else panic("the tests dig every code")
}
