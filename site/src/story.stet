// Puts a run into words.
import ./jewels { jewel_in, jewels_on }
import ./rules/band { Band }
import ./rules/cart { Cart }
import ./rules/maze { Leg, Run }
import ./rules/mine { Mine }

pub data Line { place: Text, event: Text }

pub fn headline(band: Band, mine: Mine) -> Text {
  range = if band.low == band.high { "Notch {band.low}" } else { "Notches {band.low}–{band.high}" }
  var outcomes: List<Text> = jewels_on(band.route, mine).map(jewel => "{jewel.label}")
  if band.ends_in_stall() { outcomes.push("a stall") }
  "{range}: {outcomes.join(", then ")}"
}

// There's a line for each place where something happens.
pub fn lines(run: Run, mine: Mine) -> List<Line> {
  var told = List<Line>()
  for i, leg in run.route { told.push(line_for(leg, run.carts[i], mine) else continue) }
  told
}

fn line_for(leg: Leg, cart: Cart, mine: Mine) -> Line? {
  match mine.maze.places[leg.from].feature {
    :rail(_) => none
    :ore(weight, _) => Line { place: "Ore +{weight} kg", event: "slows to {cart.kmh()} km/h" }
    :fork(split) => {
      branch = if leg.to == split.fast { "fast" } else { "slow" }
      Line { place: "Fork {split.threshold}", event: "{branch} way at {cart.kmh()} km/h" }
    }
    :gap(split) => {
      fate = if leg.to == split.fast { "clears it" } else { "drops" }
      Line { place: "Gap {split.threshold}", event: "{fate} at {cart.kmh()} km/h" }
    }
    :chamber(_) => Line {
      place: (try jewel_in(leg.from, mine)).label,
      event: "rolls on at {cart.kmh()} km/h",
    }
  }
}
