// Lays out tracks at random on a grid, a column at a time from the top down. Each track goes one
// column right and at most one row up or down. The thresholds are left at 0, for `tune` to set.
import random { Rng }
import ../rules/maze { Feature, Maze, Place, Split }
import ./recipe { Recipe }

const column_width = 170
const row_height = 152
const left_margin = 130
const top_margin = 190
const wobble = 9

data Cell { column: Int, row: Int }

type Kind = rail | ore | fork | gap | passage | dead_end

// `cells` has every cell that a track leads to so far, in the order of the maze's places.
type Carver { recipe: Recipe, cells: List<Cell> }

pub fn carve(recipe: Recipe, edit rng: Rng) -> Maze {
  var carver = Carver { recipe, cells: [Cell { column: 0, row: (recipe.rows - 1) / 2 }] }
  var places = List<Place>()
  while places.size < carver.cells.size {
    cell = carver.cells[places.size]
    rows = carver.open_rows(cell, may_merge: rng.chance(0.4))
    odds = Kind.all.map(kind => carver.odds(kind, cell, rows))
    kind = Kind.all[rng.weighted(odds) else panic("some kind suits every cell")]
    feature = carver.build(kind, cell, rows, edit rng)
    places.push(place(cell, feature, edit rng))
  }

  Maze.of(places) else panic("every track leads to the next column")
}

// The rows that a track from this cell can go to without crossing one that's already laid.
fn Carver.open_rows(self, cell: Cell, may_merge: Bool = false) -> List<Int> {
  // The first track runs straight into the hillside.
  if cell.column == 0 { return [cell.row] }
  latest = @cells[@cells.size - 1]
  taken = if latest.column > cell.column { latest.row } else { -1 }
  nearby = [cell.row - 1, cell.row, cell.row + 1].filter(row => max(taken, 0) <= row < @recipe.rows)
  if may_merge or nearby.size == 1 { nearby } else { nearby.filter(row => row != taken) }
}

fn Carver.odds(self, kind: Kind, cell: Cell, rows: [Int]) -> F64 {
  if cell.column == 0 { return only_if(kind == :rail, 1.0) }
  if cell.column == 1 { return only_if(kind == :fork, 1.0) }
  if cell.column == @recipe.columns { return only_if(kind == :dead_end, 1.0) }

  match kind {
    :rail => 0.8
    :ore => only_if(@recipe.heaps > 0 and cell.column < @recipe.columns - 1, 3.5)
    :fork => only_if(rows.size > 1, 5.0)
    :gap => only_if(@recipe.gaps > 0 and @has_room_to_fall(cell, rows), 6.0)
    :passage => only_if(cell.column < @recipe.columns - 1, 0.5)
    :dead_end => only_if(cell.column > 2, 1.2)
  }
}

fn only_if(is_allowed: Bool, odds: F64) -> F64 {
  if is_allowed { odds } else { 0.0 }
}

fn Carver.has_room_to_fall(self, cell: Cell, rows: [Int]) -> Bool {
  below = Cell { ..cell, row: cell.row + 1 }
  rows.has(cell.row) and rows.has(below.row) and not @cells.has(below)
}

fn Carver.build(edit self, kind: Kind, cell: Cell, rows: [Int], edit rng: Rng) -> Feature {
  row = rows[rng.below(rows.size)]
  match kind {
    :rail => :rail(@lead_to(cell, row))
    :ore => :ore(20 * rng.between(2, 7), @lead_to(cell, row))
    :passage => :chamber(@lead_to(cell, row))
    :dead_end => :chamber(none)
    :gap => :gap(@split(cell, cell.row, cell.row + 1))
    :fork => {
      chosen = rng.sample(rows, 2).sorted()
      split = @split(cell, chosen[0], chosen[1])
      is_low = @recipe.has_low_forks and rng.chance(0.3)
      :fork(if is_low { Split { ..split, fast: split.slow, slow: split.fast } } else { split })
    }
  }
}

fn Carver.split(edit self, from: Cell, upper_row: Int, lower_row: Int) -> Split {
  fast = @lead_to(from, upper_row)
  Split { threshold: 0, fast, slow: @lead_to(from, lower_row) }
}

// Returns the number of the place in that row of the next column.
fn Carver.lead_to(edit self, from: Cell, row: Int) -> Int {
  cell = Cell { column: from.column + 1, row }
  if @cells.find(cell) is some(known) { return known }
  @cells.push(cell)
  @cells.size - 1
}

fn place(cell: Cell, take feature: Feature, edit rng: Rng) -> Place {
  // Plain rail is raised into a hump, which also gives the spring a slope to start down.
  hump = if feature is :rail(_) { 34 } else { 0 }
  Place {
    x: left_margin + cell.column * column_width + rng.between(-wobble, wobble),
    y: top_margin + cell.row * row_height - hump + rng.between(-wobble, wobble),
    feature,
  }
}
