// What's kept between visits. Only the launches are saved, and the colors are worked out from them
// afresh, so not even a save that was edited by hand can color a notch wrongly.
import json { Json }
import ./levels { Level }
import ./rules/cart { Launch }
import ./rules/logbook { Logbook }

// `best` is the fewest shoves in which the mine has ever been finished.
data Attempt { shoves: List<Launch> = [], best: Int? = none }

// The keys are the levels' names.
pub type Progress { attempts: Map<Text, Attempt> = Map() }
pub Progress is Json

pub fn Progress.new() -> Progress { Progress {} }

pub fn Progress.logbook(self, level: Level) -> Logbook {
  Logbook(level.mine(), shoves: @attempts.get(level.name)?.shoves else [])
}

pub fn Progress.best(self, level: Level) -> Int? { (try @attempts.get(level.name)).best }

pub fn Progress.record(edit self, level: Level, launch: Launch) {
  var book = @logbook(level)
  if book.knows(launch) { return }
  book.record(launch)
  edit attempt = @attempts.get_or_insert(level.name, Attempt {})
  attempt.shoves.push(launch)
  if book.is_complete() {
    attempt.best = min(book.score(), attempt.best else book.score())
  }
}

pub fn Progress.start_over(edit self, level: Level) {
  claim every other: Level { @best(other) == old @best(other) }

  if edit @attempts.get(level.name) is some(attempt) { attempt.shoves.clear() }
}
