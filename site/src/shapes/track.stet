// The curve that the rails follow between two places. The rules only know its two ends.
import ../rules/maze { Maze, Place, Split }
import ./point { Point, eased, line_through, mix }

const ramp_length = 48.0
const ramp_height = 14.0
pub const ramp_slope = -2.0 * ramp_height / ramp_length

pub type Track { pub readonly start: Point, pub readonly end: Point, ends_in_ramp: Bool }

pub fn position(place: Place) -> Point { Point(F64(place.x), F64(place.y)) }

// This is where a cart leaves the rails at a gap.
pub fn lip(gap: Place) -> Point { position(gap).shifted(0.0, -ramp_height) }

// A gap that needs more speed looks wider.
fn gap_width(split: Split) -> F64 { min(58.0 + 0.6 * F64(split.threshold), 88.0) }

pub fn Track.new(maze: Maze, from: Int, to: Int) -> Track {
  here = position(maze.places[from])
  start = match maze.places[from].feature {
    :gap(split) if split.fast == to => here.shifted(gap_width(split), 0.0)
    :gap(_) => here.shifted(14.0, 98.0)
    else => here
  }

  Track { start, end: position(maze.places[to]), ends_in_ramp: maze.places[to].feature is :gap(_) }
}

pub fn all_tracks(maze: Maze) -> List<Track> {
  var tracks = List<Track>()
  for from, place in maze.places {
    for to in place.feature.exits() { tracks.push(Track(maze, from, to)) }
  }

  tracks
}

pub fn all_rails(maze: Maze) -> Text {
  all_tracks(maze).map(track => line_through(track.points())).join("")
}

// The curve is level at both ends, apart from a ramp, so tracks meet smoothly.
pub fn Track.at(self, x: F64) -> Point {
  share = ((x - @start.x) / (@end.x - @start.x)).clamp(0.0, 1.0)
  up_ramp = if @ends_in_ramp { max(0.0, 1.0 - (@end.x - x) / ramp_length) } else { 0.0 }
  Point(x, mix(@start.y, @end.y, eased(share)) - ramp_height * up_ramp * up_ramp)
}

pub fn Track.angle_at(self, x: F64) -> F64 { (@at(x + 0.5).y - @at(x - 0.5).y).atan() }

pub fn Track.points(self, steps: Int = 24) -> List<Point> {
  List.filled_by(steps + 1, i => @at(mix(@start.x, @end.x, F64(i) / F64(steps))))
}
