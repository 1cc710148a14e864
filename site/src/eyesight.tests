// Helpers for the tests of how colors look. Distances are in Oklab, where black to white is 1, and
// the least that anyone notices is about 0.02.
import colors
import ./jewels { Color }

pub const least_between_routes = 0.08
pub const least_from_untried = 0.25

// style.css has this color, and dial.tests checks that it still does.
pub const untried_hex = "#352b38"
pub const untried: colors.Color = colors.parse(untried_hex) else panic("not a color")

pub fn on_screen(color: Color) -> colors.Color {
  colors.parse("hsl({color.hue} {color.saturation}% {color.lightness}%)") else panic("not a color")
}

pub fn distance(one: colors.Color, other: colors.Color) -> F64 {
  (a, b) = (one.to_oklab(), other.to_oklab())
  (a.0 - b.0).hypot(a.1 - b.1).hypot(a.2 - b.2)
}

pub fn looks_gray(color: colors.Color) -> Bool {
  (_, a, b) = color.to_oklab()
  a.hypot(b) < 0.04
}
