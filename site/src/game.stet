// The state of the game, and everything that a player can do to it.
import storage
import ./levels { Level }
import ./progress { Progress }
import ./rules/cart { Ballast, Launch, notches }
import ./rules/maze { Route, Run, visits }
import ./shapes/ride { Ride }

// The second half of a double click mustn't skip the ride that the first half began.
const double_click_seconds = 0.35

// The cart stays where it stopped for this long, before it's hauled back to the spring.
const rest_seconds = 0.7

// A slot that can't read its text goes on from its default, and keeps that text aside before it
// saves over it. So `saved` refuses any damage, and its default is whatever can be salvaged.
live salvaged = storage.slot("progress", Progress(), from_text: Progress.salvage)
live saved = storage.slot("progress", @salvaged.value, from_text: Progress.read_intact)

fn change_save(change: pure fn(edit Progress)) {
  @salvaged.read_again()
  @saved.change(change)
}

// These are the mines that damage has wiped, until the player dismisses the message about them.
pub live damaged_levels = Level.all.filter(level => @saved.value.was_damaged(level))

pub fn dismiss_damage() {
  told = @damaged_levels
  change_save(it => for level in told { it.dismiss_damage(level) })
}

// A shove is saved as soon as it's made. Until its ride is over, the page goes on showing the
// progress from before it, so that nothing gives the ending away.
var before_ride = Progress()
pub live progress = if @ride is none { @saved.value } else { @before_ride }

// Tabs share their progress, but each stays in its own mine.
live last_level = storage.slot("level", "")
pub var level = Level.from_name(@last_level.value) else Level.first_shift
pub var launch = Launch { strength: 24, ballast: :empty }

pub live mine = @level.mine()
pub live book = @progress.logbook(@level)

// This goes by the newest save even during a ride, since another tab may finish a mine meanwhile.
// It only looks at the other mines, so it gives nothing away.
pub live next_level = @saved.value.next_unfinished(@level)

// This is the colored range that the dial is set to, if it's on one.
pub live band = @book.band_at(@launch)

pub var ride: Ride? = none
var ride_seconds = 0.0
pub live pose = @ride?.pose_at(@ride_seconds)
pub live legs_done = @pose?.legs_done else 0
live ride_length = @ride?.last_pose().seconds else 0.0
pub live has_stopped = @ride_seconds >= @ride_length

// These are the legs that the rolling cart has set out on so far.
pub live legs_begun: Route = if @ride is some(ride) {
  ride.run.route[..min(@legs_done + 1, ride.run.route.size)]
} else {
  []
}

// The map and the report show this run. They say nothing about a notch that hasn't been tried.
pub live shown_run: Run? = if @ride is some(ride) {
  Run { route: @legs_begun, carts: ride.run.carts[..@legs_begun.size] }
} else if @band is not none {
  @mine.maze.run(@launch)
} else {
  none
}

// A chamber lights up as soon as the cart rolls in.
pub live lit_chambers = @mine.gems
  .map(gem => gem.chamber)
  .filter(at => @book.has_visited(at) or visits(@legs_begun[..@legs_done], at))

// Any change of the controls ends the ride first, so the cart on the map always matches them.
fn aim(launch: Launch) {
  finish_ride()
  @launch = launch
}

pub fn set_strength(strength: Int) {
  aim(Launch { ..@launch, strength: strength.clamp(1, notches) })
}

pub fn nudge_strength(by: Int) { set_strength(@launch.strength + by) }

pub fn set_ballast(ballast: Ballast) { aim(Launch { ..@launch, ballast }) }

pub fn shove_or_skip() {
  if @ride is none { shove() } else if @ride_seconds > double_click_seconds { finish_ride() }
}

fn shove() {
  @before_ride = @saved.value
  (played, made) = (@level, @launch)
  change_save(it => it.record(played, made))
  @ride = Ride(@mine.maze.run(@launch), @mine.maze)
  @ride_seconds = 0.0
}

fn finish_ride() { @ride = none }

pub fn enter(level: Level) {
  finish_ride()
  @level = level
  @last_level.set(level.name)
}

pub fn start_over() {
  finish_ride()
  played = @level
  change_save(it => it.start_over(played))
}

task roll {
  run while @ride is not none

  var last_frame = await Window.next_frame()
  loop {
    now = await Window.next_frame()

    // A hidden tab gets no frames, and the ride waits for it to come back.
    @ride_seconds += min(now - last_frame, 100.0) / 1000.0
    last_frame = now
    if @ride_seconds > @ride_length + rest_seconds { finish_ride() }
  }
}
