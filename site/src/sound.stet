// Listens to the game, and plays its sounds.
import browser
import storage
import ./game
import ./tunes { Note }

live muting = storage.slot("muted", false)
pub live is_on = not @muting.value

// A browser allows sound only after a click or a key press, so this is made for the first note.
var audio: AudioContext? = none

live is_riding = game.ride is not none
live has_stalled = game.has_stopped and game.legs_begun.any(leg => leg.is_stall)

pub fn toggle() { @muting.set(not @muting.value) }

task accompany {
  run while @is_riding
  restart on game.legs_done, @has_stalled

  if not @is_on { return }
  if @audio is none and window.supports("AudioContext") { @audio = AudioContext() }
  context = @audio else return
  for note in tune_for_now() { play(note, context) }
}

fn tune_for_now() -> List<Note> {
  if @has_stalled { return tunes.groan }
  tunes.after_legs(game.legs_begun[..game.legs_done], game.book)
}

fn play(note: Note, context: AudioContext) {
  start = context.current_time + note.delay
  end = start + note.length
  tone = OscillatorNode(context, type: :triangle)
  tone.frequency.set_value_at_time(note.from, start)
  tone.frequency.exponential_ramp_to_value_at_time(note.to, end)
  volume = GainNode(context)
  volume.gain.set_value_at_time(0.16, start)
  volume.gain.exponential_ramp_to_value_at_time(0.001, end)
  tone.connect(volume)
  volume.connect(context.destination)
  tone.start(start)
  tone.stop(end)
}
