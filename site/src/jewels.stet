// The names and colors of gems, and of the routes that lead to them.
import ./rules/logbook { Logbook }
import ./rules/maze { Leg }
import ./rules/mine { Mine }

pub table Jewel | label: Str  | hue: Int | saturation: Int | lightness: F64 {
  ruby          | "Ruby"      | 352      | 90              | 60
  emerald       | "Emerald"   | 145      | 70              | 47
  sapphire      | "Sapphire"  | 220      | 95              | 64
  topaz         | "Topaz"     | 48       | 98              | 56
  amethyst      | "Amethyst"  | 272      | 85              | 68
  turquoise     | "Turquoise" | 184      | 80              | 50
  amber         | "Amber"     | 25       | 98              | 56
  spinel        | "Spinel"    | 318      | 88              | 68
  peridot       | "Peridot"   | 84       | 75              | 54
  diamond       | "Diamond"   | 205      | 60              | 88
}

// Returns none for a place that isn't a chamber.
pub fn jewel_in(at: Int, mine: Mine) -> Jewel? {
  Jewel.all[try mine.gems.find_where(gem => gem.chamber == at)]
}

pub fn jewels_on(route: [Leg], mine: Mine) -> List<Jewel> {
  route.filter(leg => not leg.is_stall).filter_map(leg => jewel_in(leg.to, mine))
}

pub data Color { hue: Int, saturation: Int, lightness: F64 }

const stalled_gray = Color { hue: 25, saturation: 10, lightness: 62 }

pub fn Jewel.color(self) -> Color {
  Color { hue: @hue, saturation: @saturation, lightness: @lightness }
}

// A route has the color of the chamber that it ends in, or is gray if it stalls. Routes that end
// alike get shades of it as they are found, so no color stands for two routes.
pub fn route_color(route: [Leg], book: Logbook) -> Color {
  color = ending_color(route, book.mine)
  found_at = book.bands.find_where(band => band.route == route) else book.bands.size
  earlier = book.bands[..found_at].filter(band => ending_color(band.route, book.mine) == color)
  color.shade(Set.of(earlier.map(band => band.route)).size)
}

fn ending_color(route: [Leg], mine: Mine) -> Color {
  if route.last() is some(leg) and not leg.is_stall and jewel_in(leg.to, mine) is some(jewel) {
    return jewel.color()
  }

  stalled_gray
}

// Shades are paler and darker by turns. Each goes half of the way that's left, so that none gets
// as dark as an untried notch.
fn Color.shade(self, number: Int) -> Color {
  limit = if number % 2 == 1 { 100.0 } else { 20.0 }
  Color { ..self, lightness: limit + (@lightness - limit) * 0.5.powi(number.ceil_div(2)) }
}
