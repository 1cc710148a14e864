// The number over a rolling cart, between one place and the next.
import ../rules/cart { Speed }
import ../units { Unit }

pub const steps_per_leg = 24
pub type Step = Int where 0 <= it <= steps_per_leg

// A cart's speed at a place, and the threshold of the sign there, if it has one.
pub data Passing { speed: Speed, threshold: Int? }

fn Passing.reading(self, unit: Unit) -> Int { unit.reading(@speed, threshold: @threshold) }

// The cart arrives before it scoops any ore.
pub data Speedometer { leaving: Passing, arriving: Passing }

// What's eased is the number itself. An eased speed would round one way near a sign, and another
// way between signs.
pub fn Speedometer.reading(self, unit: Unit, step: Step) -> Int {
  claim step != 0 or result == @leaving.reading(unit)
  claim step != steps_per_leg or result == @arriving.reading(unit)

  (from, to) = (@leaving.reading(unit), @arriving.reading(unit))
  (done, whole) = (easing(step), easing(steps_per_leg))
  (from * (whole - done) + to * done + whole / 2) / whole
}

// This rises with the step, but starts and ends gently.
fn easing(step: Step) -> Int { step * step * (3 * steps_per_leg - 2 * step) }

pub proof fn never_turns_back(meter: Speedometer, unit: Unit, earlier: Step, later: Step) {
  require earlier <= later

  spec (before, now) = (meter.reading(unit, earlier), meter.reading(unit, later))
  spec arrives_with = meter.arriving.reading(unit)
  claim before <= now <= arrives_with or before >= now >= arrives_with
}
