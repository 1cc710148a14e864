// What a mine should be like. The same recipe always digs the same mine.
pub data Recipe {
  seed: Int,
  // This is the size of the grid that it's laid out on, not counting the spring's column.
  columns: Int,
  rows: Int,
  chambers: Int,
  // It has at least this many gaps and heaps of ore, but 0 means none at all.
  gaps: Int = 0,
  heaps: Int = 0,
  // Each chamber can be reached by at least this many notches, with its best ballast.
  leeway: Int,
  // No single ballast reaches every chamber.
  needs_ballast: Bool = false,
  // Some forks send their fast carts down, and not up.
  has_low_forks: Bool = false,
  // A mine that nobody will look over before it's played needs these.
  limits: Limits? = none,
}

pub data Limits {
  stalling_launches: Int,
  stalling_routes: Int,
  // At most this many ways lead from the spring to any one dead end.
  ways_in: Int,
}
