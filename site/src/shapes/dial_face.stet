// Where the notches are on the strength dial.
import math { pi }
import ../rules/cart { Strength, notches }
import ./point { Point, line_through }

pub const width = 300.0
pub const height = 218.0
pub const center = Point(150.0, 144.0)

const step = (4.0).to_radians()
const top_notch = F64(notches + 1) / 2.0

pub fn angle_of(notch: F64) -> F64 { (notch - top_notch) * step - pi / 2.0 }

// A point past either end of the dial gives the notch at that end.
pub fn notch_at(point: Point) -> Strength {
  from_top = (point.x - center.x).atan2(center.y - point.y)
  (top_notch + from_top / step).round().to_int_clamped(low: 1, high: notches)
}

// A press in the hub doesn't grab the needle, since it was probably meant for a button there.
pub fn is_in_hub(point: Point) -> Bool {
  (point.x - center.x).hypot(min(point.y - center.y, 0.0)) < 75.0
}

pub fn notch_mark(notch: Int) -> Text {
  angle = angle_of(F64(notch))
  line_through([center.toward(angle, 100.0), center.toward(angle, 130.0)])
}

// A line between this notch and the next, which sticks out past both of their ends.
pub fn divider(after: Int) -> Text {
  angle = angle_of(F64(after) + 0.5)
  line_through([center.toward(angle, 94.0), center.toward(angle, 136.0)])
}

// An arc just outside the notches from `low` to `high`.
pub fn bracket(low: Int, high: Int) -> Text {
  radius = 138.0
  (from, to) = (angle_of(F64(low) - 0.3), angle_of(F64(high) + 0.3))
  is_long = if to - from > pi { 1 } else { 0 }
  "M{center.toward(from, radius).svg()}A{radius} {radius} 0 {is_long} 1 {center.toward(to, radius).svg()}"
}

test "pointing at a notch picks it" {
  notch = each(1..=notches)
  expect notch_at(center.toward(angle_of(F64(notch) + each(-0.4, 0.4)), 115.0)) == notch
}

expect notch_at(Point(140.0, 215.0)) == 1 and notch_at(Point(160.0, 215.0)) == 60
