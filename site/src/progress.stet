// What's kept between visits. Only the launches are saved, and the colors are worked out from them
// afresh, so not even a save that was edited by hand can color a notch wrongly.
import json { Json }
import ./levels { Level }
import ./rules/cart { Launch }
import ./rules/logbook { Logbook, is_log_of, is_replay, logs_score_alike }

// `best` is the fewest shoves in which the mine has ever been finished.
data Attempt { shoves: List<Launch> = [], best: Int? = none }

// The keys are the levels' names.
pub type Progress { attempts: Map<Text, Attempt> = Map() }
  // A best score is never lost, and never gets worse.
  claim every method {
    every played: Level {
      if old @best(played) is some(before) { @best(played) is some(now) and now <= before }
    }
  }

pub Progress is Json

pub fn Progress.new() -> Progress { Progress {} }

fn Progress.shoves(self, level: Level) -> List<Launch> { @attempts.get(level.name)?.shoves else [] }

pub fn Progress.logbook(self, level: Level) -> Logbook {
  claim identical(result.mine, level.mine()) and is_log_of(result, @shoves(level))

  Logbook(level.mine(), shoves: @shoves(level))
}

pub fn Progress.best(self, level: Level) -> Int? { (try @attempts.get(level.name)).best }

spec fn changes_only(level: Level, before: Progress, now: Progress) -> Bool {
  every other: Level {
    if other != level {
      now.shoves(other) == before.shoves(other) and now.best(other) == before.best(other)
    }
  }
}

pub fn Progress.record(edit self, level: Level, launch: Launch) {
  spec is_free = is_replay(launch, old @shoves(level), level.mine().maze)
  claim if is_free {
    identical(self, old self)
  } else {
    @shoves(level) == old @shoves(level) + [launch]
  }

  claim changes_only(level, old self, self)

  // A best score is only set by a finish, and to the score that the saved shoves are shown with.
  claim if @logbook(level) returns shown {
    if shown.is_complete() and not is_free {
      @best(level) == min(shown.score(), old @best(level) else Int.max_value())
    } else {
      @best(level) == old @best(level)
    }
  }

  var book = @logbook(level)
  if book.knows(launch) { return }
  book.record(launch)
  prove is_log_of(book, @shoves(level) + [launch])
  edit attempt = @attempts.get_or_insert(level.name, Attempt {})
  attempt.shoves.push(launch)
  if book.is_complete() {
    attempt.best = min(book.score(), attempt.best else book.score())
  }

  prove @shoves(level) == old @shoves(level) + [launch]
  proof logs_score_alike(book, @logbook(level), @shoves(level))
}

pub fn Progress.start_over(edit self, level: Level) {
  claim every other: Level { @best(other) == old @best(other) }
  claim @shoves(level).is_empty() and changes_only(level, old self, self)

  if edit @attempts.get(level.name) is some(attempt) { attempt.shoves.clear() }
}
