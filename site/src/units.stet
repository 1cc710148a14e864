// The numbers that are shown for speeds. The rules go by km/h, whichever unit is chosen.
import json { Json }
import ./rules/cart { Speed, steps_per_kmh }

const millimeters_per_km = 1_000_000

pub table Unit | label: Str | millimeters_per_hour: Int {
  kmh          | "km/h"     | millimeters_per_km
  mph          | "mph"      | 1_609_344
}

pub Unit is Json

// This never refuses, since a slot in a tab that's already open would then keep its last unit.
pub fn Unit.read_or_kmh(kept: Str) -> Unit { json.try_decode<Unit>(kept) else :kmh }

// The number on a sign whose threshold is in km/h. It rounds up, since a cart that's only just too
// slow needs a lower number that's still within 1 of its speed.
pub fn Unit.sign(self, threshold: Int) -> Int {
  claim self != :kmh or result == threshold
  claim self != :mph or is_within_one_mph(result, threshold * 100)

  (threshold * millimeters_per_km).ceil_div(@millimeters_per_hour)
}

// The number for a cart's speed. It rounds down, but if the cart is at a sign and fast enough for
// it, then never to less than that sign's number.
pub fn Unit.reading(self, speed: Speed, threshold: Int? = none) -> Int {
  claim self != :kmh or result * 100 <= speed < (result + 1) * 100
  claim self != :mph or is_within_one_mph(result, speed)
  claim 0 <= result <= 99

  // The two numbers never tell a player that the cart should have gone the other way.
  claim if threshold is some(needed) and @sign(needed) returns on_sign {
    (result >= on_sign) == (speed >= needed * 100)
  }

  rounded_down = speed * millimeters_per_km / (steps_per_kmh * @millimeters_per_hour)
  if threshold is some(needed) and speed >= needed * steps_per_kmh {
    max(rounded_down, @sign(needed))
  } else {
    rounded_down
  }
}

pub fn Unit.words(self, speed: Speed, threshold: Int? = none) -> Text {
  "{@reading(speed, threshold: threshold)} {@label}"
}

// A mile is 1.609344 km, so 1 mph is 160.9344 hundredths of a km/h.
spec fn is_within_one_mph(mph: Int, hundredths_of_kmh: Int) -> Bool {
  (mph - 1) * 1_609_344 < hundredths_of_kmh * 10_000 < (mph + 1) * 1_609_344
}
