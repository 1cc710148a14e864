// The names and colors of gems, and of the routes that lead to them.
import ./rules/logbook { Logbook }
import ./rules/maze { Leg }
import ./rules/mine { Mine }

pub table Jewel | label: Str  | hue: Int | saturation: Int | lightness: F64 {
  ruby          | "Ruby"      | 352      | 90              | 60
  emerald       | "Emerald"   | 145      | 70              | 47
  sapphire      | "Sapphire"  | 220      | 95              | 64
  topaz         | "Topaz"     | 48       | 98              | 56
  amethyst      | "Amethyst"  | 272      | 85              | 68
  turquoise     | "Turquoise" | 184      | 80              | 50
  amber         | "Amber"     | 25       | 98              | 56
  spinel        | "Spinel"    | 318      | 88              | 68
  peridot       | "Peridot"   | 84       | 75              | 54
  diamond       | "Diamond"   | 205      | 60              | 88
}

// Returns none for a place that isn't a chamber.
pub fn jewel_in(at: Int, mine: Mine) -> Jewel? {
  Jewel.all[try mine.gems.find_where(gem => gem.chamber == at)]
}

pub fn jewels_on(route: [Leg], mine: Mine) -> List<Jewel> {
  route.filter(leg => not leg.is_stall).filter_map(leg => jewel_in(leg.to, mine))
}

pub data Color { hue: Int, saturation: Int, lightness: F64 }

// There isn't room for so many grays between white and an untried notch by lightness alone, so they
// are warm and cool by turns.
const stalled_grays: List<Color> = [
  Color { hue: 25, saturation: 19, lightness: 59 },
  Color { hue: 215, saturation: 23, lightness: 68 },
  Color { hue: 25, saturation: 27, lightness: 73 },
  Color { hue: 215, saturation: 48, lightness: 85 },
  Color { hue: 25, saturation: 27, lightness: 98 },
  Color { hue: 215, saturation: 13, lightness: 54 },
  Color { hue: 25, saturation: 17, lightness: 45 },
]

pub fn Jewel.color(self) -> Color {
  Color { hue: @hue, saturation: @saturation, lightness: @lightness }
}

// A route has the color of the chamber that it ends in, or is gray if it stalls. Routes that end
// alike get shades of it as they are found, so no color stands for two routes.
pub fn route_color(route: [Leg], book: Logbook) -> Color {
  ending = last_jewel(route, book.mine)
  found_at = book.bands.find_where(band => band.route == route) else book.bands.size
  earlier = book.bands[..found_at].filter(band => last_jewel(band.route, book.mine) == ending)
  shades = ending?.shades() else stalled_grays
  shades.get(Set.of(earlier.map(band => band.route)).size)
    else panic("the tests color every route of every mine")
}

// Returns none for a route that stalls.
fn last_jewel(route: [Leg], mine: Mine) -> Jewel? {
  leg = try route.last()
  if leg.is_stall { none } else { jewel_in(leg.to, mine) }
}

// After the jewel's own color come a deep, a pale and a dusty one.
fn Jewel.shades(self) -> List<Color> {
  [
    @color(),
    Color { ..@color(), lightness: 0.65 * @lightness },
    Color { ..@color(), lightness: 60.0 + 0.4 * @lightness },
    Color { ..@color(), saturation: @saturation * 55 / 100 },
  ]
}
