// Points on the map, and the SVG paths through them.
pub data Point { x: F64, y: F64 }

pub fn Point.new(x: F64, y: F64) -> Point { Point { x, y } }

pub fn Point.shifted(self, right: F64, down: F64) -> Point { Point(@x + right, @y + down) }

// Angles are in radians, clockwise from the right.
pub fn Point.toward(self, angle: F64, distance: F64) -> Point {
  @shifted(angle.cos() * distance, angle.sin() * distance)
}

pub fn Point.svg(self) -> Text { "{@x.round_to(1)} {@y.round_to(1)}" }

pub fn line_through(points: [Point]) -> Text { "M" + points.map(point => point.svg()).join("L") }

pub fn outline(points: [Point]) -> Text { line_through(points) + "Z" }

pub fn mix(from: F64, to: F64, share: F64) -> F64 { from + (to - from) * share }

// This goes from 0 to 1 as `share` does, but starts and ends gently.
pub fn eased(share: F64) -> F64 { share * share * (3.0 - 2.0 * share) }

// A number from 0 to 1 that looks random but is always the same here, for roughening rock.
pub fn Point.noise(self) -> F64 {
  ((@x * 12.9898 + @y * 78.233).sin() * 43758.5453).floor_mod(1.0)
}
