// Turns a run into something to watch. The route is already settled, and nothing here can change
// it: this only fills in where the cart is between one place and the next.
import ../rules/cart { Cart }
import ../rules/maze { Leg, Maze, Place, Run }
import ../units { Unit }
import ./point { Point, mix }
import ./speedometer { Passing, Speedometer, Step, steps_per_leg }
import ./track { Track, lip, position, ramp_slope }

pub data Pose {
  at: Point,
  angle: F64 = 0.0,
  meter: Speedometer,
  step: Step,
  weight: Int,
  is_airborne: Bool = false,
  // This is how many legs of the route are behind the cart.
  legs_done: Int = 0,
  seconds: F64 = 0.0,
}

// The number on the speedometer.
pub fn Pose.reading(self, unit: Unit) -> Int { @meter.reading(unit, @step) }

pub fn Pose.kmh(self) -> Int { @reading(:kmh) }

pub type Ride { pub readonly run: Run, pub readonly poses: List<Pose> }

pub fn Ride.new(take run: Run, maze: Maze) -> Ride {
  var poses = List<Pose>()
  for i, leg in run.route {
    stretch = Stretch(maze, leg, run.carts[i])
    is_last = i == run.route.size - 1
    for step in 0..(if is_last { steps_per_leg + 1 } else { steps_per_leg }) {
      var pose = stretch.pose(step)
      pose.legs_done = if step == steps_per_leg and not leg.is_stall { i + 1 } else { i }
      if poses.last() is some(before) { pose.seconds = before.seconds + travel_time(before, pose) }
      poses.push(pose)
    }
  }

  Ride { run, poses }
}

// Slow carts are hurried along, since a true crawl would be dull to wait for.
fn travel_time(from: Pose, to: Pose) -> F64 {
  (to.at.x - from.at.x).hypot(to.at.y - from.at.y) / (80.0 + 5.5 * F64(from.kmh()))
}

pub fn Ride.last_pose(self) -> Pose { @poses[@poses.size - 1] }

pub fn Ride.pose_at(self, seconds: F64) -> Pose {
  next = max(1, @poses.partition_point(pose => pose.seconds <= seconds))
  after = @poses.get(next) else return @last_pose()
  before = @poses[next - 1]
  share = max(0.0, seconds - before.seconds) / (after.seconds - before.seconds)
  at = Point(mix(before.at.x, after.at.x, share), mix(before.at.y, after.at.y, share))
  Pose { ..before, at, angle: mix(before.angle, after.angle, share), seconds }
}

// One leg of a ride. `end_x` is short of the next place if the cart stalls.
type Stretch { from: Place, to: Place, track: Track, cart: Cart, end_x: F64, meter: Speedometer }

fn Stretch.new(maze: Maze, leg: Leg, cart: Cart) -> Stretch {
  (from, to) = (maze.places[leg.from], maze.places[leg.to])
  track = Track(maze, leg.from, leg.to)
  end_speed = cart.coast(to.x - from.x, to.y - from.y)?.speed else 0
  meter = Speedometer {
    leaving: Passing { speed: cart.speed, threshold: from.feature.split()?.threshold },
    arriving: Passing { speed: end_speed, threshold: to.feature.split()?.threshold },
  }

  var stretch = Stretch { from, to, track, cart, end_x: F64(to.x), meter }
  if leg.is_stall { stretch.end_x = stretch.stall_x() }
  stretch
}

// A stall is shown on the rails, and clearly short of the next place.
fn Stretch.stall_x(self) -> F64 {
  start = position(@from)
  var x = (@landing_x() else start.x) + 8.0
  while x < @track.end.x - 40.0 {
    (length, descent) = (x - start.x, @track.at(x).y - start.y)
    if @cart.coast(length.to_int_clamped(), descent.to_int_clamped()) is none { break }
    x += 2.0
  }

  x
}

// The faster a cart leaves a gap's ramp, the further on it lands.
fn Stretch.landing_x(self) -> F64? {
  :gap(split) = @from.feature else return none
  spare = F64(@cart.kmh() - split.threshold)
  along = if spare >= 0.0 { 8.0 + 2.5 * spare } else { max(18.0, 46.0 + 1.5 * spare) }
  min(@track.start.x + along, @track.end.x - 36.0)
}

fn Stretch.pose(self, step: Step) -> Pose {
  x = mix(F64(@from.x), @end_x, F64(step) / F64(steps_per_leg))
  on_rails = Pose {
    at: @track.at(x),
    angle: @track.angle_at(x),
    meter: @meter,
    step,
    weight: @cart.weight,
  }

  landing_x = @landing_x() else return on_rails
  if x >= landing_x { return on_rails }

  // The flight is the parabola that leaves along the ramp and passes through the landing.
  takeoff = lip(@from)
  flown = (x - takeoff.x) / (landing_x - takeoff.x)
  rise = ramp_slope * (landing_x - takeoff.x)
  y = takeoff.y + rise * flown + (@track.at(landing_x).y - takeoff.y - rise) * flown * flown
  angle = mix(ramp_slope.atan(), @track.angle_at(landing_x), flown)
  Pose { ..on_rails, at: Point(x, y), angle, is_airborne: true }
}
