// How a cart gains and loses speed. It's all in whole numbers, so a launch goes the same way on
// every machine, and "exactly at the threshold" means something.

pub const notches = 60
pub type Strength = Int where 1 <= it <= notches

// Speeds are kept in hundredths of a km/h, and the speedometer has room for two digits.
pub const steps_per_kmh = 100
const top_speed = 99 * steps_per_kmh
pub type Speed = Int where 0 <= it <= top_speed

// Weights are in kilograms. A full cart leaves the rest of a heap where it is.
const full_weight = 999
pub type Weight = Int where 1 <= it <= full_weight

// Lengths are in the units that the map is drawn in.
pub const longest = 10_000
pub type Offset = Int where -longest <= it <= longest

// For each unit that a cart descends or rolls, these change the square of its speed.
const gravity = 16_000
const rolling_drag = 700_000

// The weight includes the cart. The spring gives every cart the same energy, so a notch adds less
// speed to a heavier one.
pub table Ballast | label: Str | weight: Weight | speed_per_notch: Int {
  empty           | "Empty"    | 120            | 100
  sand            | "Sand"     | 200            | 77
  iron            | "Iron"     | 320            | 61
}

// The spring is already this many notches tight before the dial adds any.
const preload = 10

pub data Launch { strength: Strength, ballast: Ballast }

pub data Cart { speed: Speed, weight: Weight }

pub fn Launch.cart(self) -> Cart {
  claim result.weight == @ballast.weight
  claim result.speed == (@strength + preload) * @ballast.speed_per_notch

  Cart { speed: (@strength + preload) * @ballast.speed_per_notch, weight: @ballast.weight }
}

// Every launch that the controls can be set to.
pub fn all_launches() -> List<Launch> {
  claim every launch: Launch { result.has(launch) }

  var launches = List<Launch>()
  for ballast in Ballast.all {
    for strength in 1..=notches { launches.push(Launch { strength, ballast }) }
  }

  launches
}

// This is the speed that a fork or a gap goes by. It rounds down, so a cart is only fast enough
// once it has really reached the threshold. units.stet has the numbers that are shown.
pub fn Cart.kmh(self) -> Int {
  claim result * steps_per_kmh <= @speed < (result + 1) * steps_per_kmh

  @speed / steps_per_kmh
}

// Returns the cart at the far end of a track, or none if it stalls on the way. Drag is the same
// force on every cart, so it slows a light one more.
pub fn Cart.coast(self, length: Offset, descent: Offset) -> Cart? {
  spec energy = @speed * @speed + gravity * descent - rolling_drag * length / @weight
  claim (result is none) == (energy <= 0)
  claim if result is some(arrived) {
    arrived.weight == @weight
      and arrived.speed * arrived.speed <= energy
      and (arrived.speed == top_speed or energy < (arrived.speed + 1) * (arrived.speed + 1))
  }

  // Nothing but a descent speeds a cart up.
  claim if result is some(arrived) and length >= 0 and descent <= 0 { arrived.speed <= @speed }

  squared = @speed * @speed + gravity * descent - rolling_drag * length / @weight
  if squared <= 0 { return none }
  Cart { speed: min(squared.isqrt(), top_speed), weight: @weight }
}

// The ore was lying still, so the cart has to share its momentum with it.
pub fn Cart.scoop(self, ore: Weight) -> Cart {
  claim result.weight == min(@weight + ore, full_weight)
  claim result.speed * result.weight <= @speed * @weight < (result.speed + 1) * result.weight
  claim result.speed <= @speed

  weight = min(@weight + ore, full_weight)
  Cart { speed: @speed * @weight / weight, weight }
}
