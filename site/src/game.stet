// The state of the game, and everything that a player can do to it.
import ./levels { Level }
import ./rules/cart { Ballast, Launch, notches }
import ./rules/logbook { Logbook }

pub var level = Level.first_shift
pub var launch = Launch { strength: 24, ballast: :empty }
var shoves: List<Launch> = []

pub live mine = @level.mine()
pub live book = Logbook(@mine, shoves: @shoves)

// This is the colored range that the dial is set to, if it's on one.
pub live band = @book.band_at(@launch)

pub fn set_strength(strength: Int) { @launch.strength = strength.clamp(1, notches) }

pub fn nudge_strength(by: Int) { set_strength(@launch.strength + by) }

pub fn set_ballast(ballast: Ballast) { @launch.ballast = ballast }

pub fn shove() { @shoves.push(@launch) }
