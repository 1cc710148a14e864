// The state of the game, and everything that a player can do to it.
import storage
import ./address
import ./code { Code, MineSize }
import ./mine_id { MineId }
import ./progress { Progress }
import ./rules/cart { Ballast, Launch, notches }
import ./rules/maze { Route, Run, visits }
import ./save
import ./shapes/ride { Ride }
import ./units { Unit }

// The second half of a double click mustn't skip the ride that the first half began.
const double_click_seconds = 0.35

// The cart stays where it stopped for this long, before it's hauled back to the spring.
const rest_seconds = 0.7

// A shove is saved as soon as it's made. Until its ride is over, the page goes on showing the
// progress from before it, so that nothing gives the ending away.
var before_ride = Progress()
pub live progress = if @ride is none { save.progress } else { @before_ride }

// Tabs share their progress, but each stays in its own mine.
live last_entered = storage.slot("level", "")

pub var here = address.linked.map(code => MineId.wild(code))
  else MineId.from_name(@last_entered.value)
  else MineId.level(:first_shift)

pub var launch = Launch { strength: 24, ballast: :empty }

// The unit has a slot of its own, so a choice that can't be read costs no progress.
live chosen_unit = storage.slot("unit", Unit.kmh, from_text: Unit.read_or_kmh)
pub live unit = @chosen_unit.value

pub fn set_unit(unit: Unit) { @chosen_unit.set(unit) }

pub live mine = @here.mine()
pub live book = @progress.logbook(@here)

// This goes by the newest save even during a ride, since another tab may finish a mine meanwhile.
// It only looks at the other mines, so it gives nothing away.
pub live next_level = if @here is :level(level) {
  save.progress.next_unfinished(level)
} else {
  none
}

// This is the colored range that the dial is set to, if it's on one.
pub live band = @book.band_at(@launch)

pub var ride: Ride? = none
var ride_seconds = 0.0
pub live pose = @ride?.pose_at(@ride_seconds)
pub live legs_done = @pose?.legs_done else 0
live ride_length = @ride?.last_pose().seconds else 0.0
pub live has_stopped = @ride_seconds >= @ride_length

// These are the legs that the rolling cart has set out on so far.
pub live legs_begun: Route = if @ride is some(ride) {
  ride.run.route[..min(@legs_done + 1, ride.run.route.size)]
} else {
  []
}

// The map and the report show this run. They say nothing about a notch that hasn't been tried.
pub live shown_run: Run? = if @ride is some(ride) {
  Run { route: @legs_begun, carts: ride.run.carts[..@legs_begun.size] }
} else if @band is not none {
  @mine.maze.run(@launch)
} else {
  none
}

// A chamber lights up as soon as the cart rolls in.
pub live lit_chambers = @mine.gems
  .map(gem => gem.chamber)
  .filter(at => @book.has_visited(at) or visits(@legs_begun[..@legs_done], at))

// Any change of the launch ends the ride first, so the cart on the map is always the one that
// the controls are set to.
fn aim(launch: Launch) {
  finish_ride()
  @launch = launch
}

pub fn set_strength(strength: Int) {
  aim(Launch { ..@launch, strength: strength.clamp(1, notches) })
}

pub fn nudge_strength(by: Int) { set_strength(@launch.strength + by) }

pub fn set_ballast(ballast: Ballast) { aim(Launch { ..@launch, ballast }) }

pub fn shove_or_skip() {
  if @ride is none { shove() } else if @ride_seconds > double_click_seconds { finish_ride() }
}

fn shove() {
  @before_ride = save.progress
  save.record(@here, @launch)
  @ride = Ride(@mine.maze.run(@launch), @mine.maze)
  @ride_seconds = 0.0
}

fn finish_ride() { @ride = none }

pub fn enter(id: MineId) {
  finish_ride()
  @here = id
  @last_entered.set(id.name())
  address.show(id.code())
}

pub fn new_code(size: MineSize) -> Code {
  codes = save.progress.new_codes(size)
  codes[Random.below(codes.size)]
}

// This is true from when the address has a bad code until the player dismisses the message.
pub var had_bad_link = false

pub fn dismiss_bad_link() { @had_bad_link = false }

task follow_address {
  restart on address.asked

  if address.linked is some(code) { return enter(:wild(code)) }
  if address.asked is not none { @had_bad_link = true }
  address.show(@here.code())
}

pub fn start_over() {
  finish_ride()
  save.start_over(@here)
}

task roll {
  run while @ride is not none

  var last_frame = await Window.next_frame()
  loop {
    now = await Window.next_frame()

    // A hidden tab gets no frames, and the ride waits for it to come back.
    @ride_seconds += min(now - last_frame, 100.0) / 1000.0
    last_frame = now
    if @ride_seconds > @ride_length + rest_seconds { finish_ride() }
  }
}
