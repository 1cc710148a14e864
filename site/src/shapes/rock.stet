// The outlines of the mountain, and of the tunnels and caves in it.
import math { pi, tau }
import ../rules/maze { Maze, Place }
import ./point { Point, outline }
import ./track { Track, all_tracks, position }

// The scenery runs this far past the map's edges, so that it fills a frame of any shape.
pub const overhang = 900.0

pub fn map_size(maze: Maze) -> Point {
  right = maze.places.map(place => place.x).max() else 0
  bottom = maze.places.map(place => place.y).max() else 0
  Point(F64(right) + 110.0, F64(bottom) + 90.0)
}

// The spring stands on a ledge, which ends here at the foot of a cliff.
pub fn entrance(maze: Maze) -> Point { position(maze.places[0]).shifted(62.0, 10.0) }

// The skyline climbs from the cliff, and stays clear of every place in the maze.
pub fn skyline(maze: Maze) -> List<Point> {
  foot = entrance(maze)
  var points = [foot.shifted(-6.0, -82.0)].list()
  var x = foot.x + 30.0
  while x < map_size(maze).x + overhang {
    clear_of =
      maze.places.map(place => F64(place.y) - 128.0 + 0.6 * max(0.0, F64(place.x) - 60.0 - x))
    points.push(Point(x, (clear_of.min() else 0.0) - 24.0 * Point(x, 0.0).noise()))
    x += 46.0
  }

  points
}

pub fn mountain(maze: Maze) -> Text {
  foot = entrance(maze)
  corner = map_size(maze).shifted(overhang, overhang)
  outline(
    [corner, Point(-overhang, corner.y), Point(-overhang, foot.y), foot].list() + skyline(maze)
  )
}

// Everything below a wavy line at about this depth.
pub fn stratum(depth: F64, size: Point) -> Text {
  var points = List.filled_by(48, i => {
    x = F64(i) * 72.0 - overhang
    Point(x, depth - 0.06 * x + 26.0 * (x / 210.0 + depth).sin() + 14.0 * Point(x, depth).noise())
  })

  points.extend([size.shifted(overhang, overhang), Point(-overhang, size.y + overhang)])
  outline(points)
}

pub fn pebbles(size: Point) -> Text {
  List
    .filled_by(170, i => {
      (across, down) = (Point(F64(i), 1.0).noise(), Point(F64(i), 2.0).noise())
      radius = 3.0 + 8.0 * Point(F64(i), 3.0).noise()
      blob(
        Point(size.x * (1.4 * across - 0.2), size.y * 1.4 * down),
        radius * 1.5,
        radius,
        corners: 6,
      )
    })
    .join("")
}

pub fn hollows(maze: Maze) -> List<Text> {
  all_tracks(maze).map(tunnel) + maze.places.filter_map(cave)
}

fn tunnel(track: Track) -> Text {
  points = track.points(steps: 9)
  roof = points.map(at => at.toward(0.8 * track.angle_at(at.x) - pi / 2.0, 46.0 + 9.0 * at.noise()))
  floor = points.map(at => at.toward(track.angle_at(at.x) + pi / 2.0, 7.0 + 4.0 * at.noise()))
  outline(roof + floor.reversed())
}

pub fn cave(place: Place) -> Text? {
  match place.feature {
    :chamber(_) => chamber(position(place))
    :gap(_) => blob(position(place).shifted(50.0, 14.0), 82.0, 102.0, corners: 15)
    :rail(_) | :ore(_, _) | :fork(_) => none
  }
}

fn chamber(floor: Point) -> Text {
  dome = rough_oval(floor.shifted(0.0, -24.0), 76.0, 68.0, 16)
  outline(dome.map(at => Point(at.x, min(at.y, floor.y + 9.0))))
}

fn blob(center: Point, across: F64, down: F64, corners: Int = 12) -> Text {
  outline(rough_oval(center, across, down, corners))
}

fn rough_oval(center: Point, across: F64, down: F64, corners: Int) -> List<Point> {
  List.filled_by(corners, i => {
    angle = tau * F64(i) / F64(corners)
    reach = 0.86 + 0.14 * center.shifted(angle, 0.0).noise()
    center.shifted(across * reach * angle.cos(), down * reach * angle.sin())
  })
}
