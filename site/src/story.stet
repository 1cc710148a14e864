// Puts a run into words.
import ./jewels { jewel_in, jewels_on }
import ./rules/band { Band }
import ./rules/cart { Cart }
import ./rules/maze { Leg, Run }
import ./rules/mine { Mine }
import ./units { Unit }

pub data Line { place: Text, event: Text }

pub fn headline(band: Band, mine: Mine) -> Text {
  range = if band.low == band.high { "Notch {band.low}" } else { "Notches {band.low}–{band.high}" }
  var outcomes: List<Text> = jewels_on(band.route, mine).map(jewel => "{jewel.label}")
  if band.ends_in_stall() { outcomes.push("a stall") }
  "{range}: {outcomes.join(", then ")}"
}

// There's a line for each place where something happens.
pub fn lines(run: Run, mine: Mine, unit: Unit) -> List<Line> {
  var told = List<Line>()
  for i, leg in run.route {
    told.push(line_for(leg, run.carts[i], mine, unit) else continue)
  }

  told
}

fn line_for(leg: Leg, cart: Cart, mine: Mine, unit: Unit) -> Line? {
  feature = mine.maze.places[leg.from].feature
  speed = unit.words(cart.speed, threshold: feature.split()?.threshold)
  match feature {
    :rail(_) => none
    :ore(weight, _) => Line { place: "Ore +{weight} kg", event: "slows to {speed}" }
    :fork(split) => {
      branch = if leg.to == split.fast { "fast" } else { "slow" }
      Line { place: "Fork {unit.sign(split.threshold)}", event: "{branch} way at {speed}" }
    }
    :gap(split) => {
      fate = if leg.to == split.fast { "clears it" } else { "drops" }
      Line { place: "Gap {unit.sign(split.threshold)}", event: "{fate} at {speed}" }
    }
    :chamber(_) => Line {
      place: (try jewel_in(leg.from, mine)).label,
      event: "rolls on at {speed}",
    }
  }
}
