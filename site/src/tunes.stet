// What each moment of a ride sounds like.
import ./rules/logbook { Logbook }
import ./rules/maze { Feature, Leg, visits }

// A note slides from one pitch to the other. Pitches are in hertz, and times in seconds.
pub data Note { from: F64, to: F64, length: F64, delay: F64 = 0.0 }

const twang: List<Note> = [Note { from: 90, to: 330, length: 0.25 }]
pub const groan: List<Note> = [Note { from: 260, to: 80, length: 0.7 }]
const fanfare: List<Note> = chimes([523.0, 659.0, 784.0, 1047.0, 784.0, 1047.0, 1319.0])

// This is played once the cart has rolled these legs. The logbook is from before its shove.
pub fn after_legs(rolled: [Leg], book: Logbook) -> List<Note> {
  at = rolled.last()?.to else return twang
  missing = book.missing_gems().map(gem => gem.chamber)
  if missing.has(at) and missing.all(chamber => visits(rolled, chamber)) { return fanfare }
  arrival(book.mine.maze.places[at].feature, missing.has(at))
}

fn arrival(feature: Feature, is_first_visit: Bool) -> List<Note> {
  match feature {
    :rail(_) => []
    :fork(_) => knocks(2, 700.0)
    :ore(_, _) => knocks(4, 220.0)
    :gap(_) => [Note { from: 280, to: 720, length: 0.35 }]
    :chamber(_) if is_first_visit => chimes([784.0, 988.0, 1319.0])
    :chamber(_) => knocks(1, 300.0)
  }
}

fn knocks(count: Int, pitch: F64) -> List<Note> {
  List.filled_by(count, i => Note {
    from: pitch,
    to: pitch / 3.0,
    length: 0.07,
    delay: 0.06 * F64(i),
  })
}

fn chimes(pitches: [F64]) -> List<Note> {
  List.filled_by(pitches.size, i => Note {
    from: pitches[i],
    to: pitches[i],
    length: 0.8,
    delay: 0.1 * F64(i),
  })
}
