// The twelve named mines, in the order that they're met. wild.stet has the others.
import ./digging/dig { dig }
import ./digging/recipe { Recipe }
import ./rules/maze { Maze, Place }
import ./rules/mine { Mine }

// The seeds were picked by eye, for mines that look good and are quick to dig. Saves depend on what
// they dig, so surveys.tests pins it.
pub table Level | title: Str | seed: Int | grid: (Int, Int) | chambers: Int | gaps: Int | heaps: Int
    | leeway: Int {
  first_shift  | "First Shift"      | 5  | (4, 3) | 3  | 1 | 1 | 14
  long_drop    | "The Long Drop"    | 88 | (5, 4) | 4  | 3 | 0 | 9
  pay_dirt     | "Pay Dirt"         | 1  | (5, 4) | 5  | 1 | 2 | 7
  dead_weight  | "Dead Weight"      | 4  | (5, 4) | 5  | 2 | 2 | 7
  crooked_seam | "Crooked Seam"     | 9  | (6, 4) | 6  | 2 | 2 | 6
  canary_leap  | "Canary's Leap"    | 19 | (6, 5) | 6  | 3 | 2 | 5
  fools_gold   | "Fool's Gold"      | 12 | (6, 5) | 7  | 1 | 4 | 5
  tinkers_knot | "Tinker's Knot"    | 36 | (6, 5) | 8  | 2 | 2 | 4
  bat_hollow   | "Bat Hollow"       | 10 | (7, 5) | 8  | 3 | 2 | 4
  old_workings | "The Old Workings" | 9  | (7, 6) | 9  | 2 | 5 | 3
  needles_eye  | "Needle's Eye"     | 5  | (7, 6) | 9  | 2 | 3 | 2
  mother_lode  | "The Mother Lode"  | 13 | (7, 6) | 10 | 3 | 4 | 2
}

pub table advice(level: Level) -> Str {
  :first_shift  => "Visit every chamber. A cart at or over a sign's speed follows the arrows, or clears the gap."
  :long_drop    => "A slow cart drops through a gap. Sometimes that's just what you want."
  :pay_dirt     => "The cart scoops up any ore in its way, and the extra weight slows it down."
  :dead_weight  => "No one ballast reaches every chamber, here or in any later mine."
  :crooked_seam => "Watch the arrows. Some forks send their fast carts down."
  :canary_leap  => "Turn the dial across a colored range to see how close each fork is to tripping."
  :fools_gold   => "To be fast at one fork and slow at the next, let ore brake an empty cart."
  :tinkers_knot => "To be slow at one fork and fast at the next, let iron carry the cart through."
  :bat_hollow   => "A dark notch always hides a route that you haven't taken with that ballast."
  :old_workings => "A range for one ballast hints at where the same route lies for another."
  :needles_eye  => "Some routes here are only a few notches wide."
  :mother_lode  => "This is the richest mine of all. Good luck."
}

fn Level.recipe(self) -> Recipe {
  (columns, rows) = @grid
  Recipe {
    seed: @seed,
    columns,
    rows,
    chambers: @chambers,
    gaps: @gaps,
    heaps: @heaps,
    leeway: @leeway,
    needs_ballast: @number() >= Level.dead_weight.number(),
    has_low_forks: @number() >= Level.crooked_seam.number(),
  }
}

// These are dug when the page is built, so a recipe that can't be met stops the build.
const layouts: List<List<Place>> =
  Level.all.map(level => dig(level.recipe())?.maze.places else panic("can't dig {level.name}"))

pub fn Level.mine(self) -> Mine {
  tracks = Maze.of(layouts[Int(self)]) else panic("it was a maze when it was dug")
  Mine.of(tracks) else panic("it was a mine when it was dug")
}

pub fn Level.number(self) -> Int { Int(self) + 1 }
