// Each mine's shoves and scores, which are kept between visits. Only the launches are saved, and
// the colors are worked out from them afresh, so not even a save that was edited by hand can color
// a notch wrongly.
import format
import json { Json, Node }
import ./code { Code, MineSize, all_codes }
import ./levels { Level }
import ./mine_id { MineId, names_differ }
import ./rules/cart { Launch }
import ./rules/logbook { Logbook, is_log_of, is_replay, logs_score_alike }

part progress/reading, progress/picking

data Attempt {
  shoves: List<Launch> = [],
  // This is the fewest shoves in which the mine has ever been finished.
  best: Int? = none,
  // Only a wild mine has a first score. Until it has, `wiped` counts the shoves that starting over
  // has taken out of `shoves`.
  first: Int? = none,
  wiped: Int = 0,
  // This stays set until the player dismisses the message, so a reload doesn't lose that.
  was_damaged: Bool = false,
}

Attempt is Json

// The keys are the mines' names, in the order that they were last shoved in.
pub type Progress {
  attempts: Map<Text, Attempt> = Map(),
  // Nothing says which wild mines an unreadable save had. This is cleared with `was_damaged`.
  was_unreadable: Bool = false,
  // The save had a part that the game passed over. This is set until that message is dismissed.
  was_partly_unread: Bool = false,
}
  // A best score is never lost, and never gets worse.
  claim every method {
    every played: MineId {
      if old @best(played) is some(before) { @best(played) is some(now) and now <= before }
    }
  }
  // A first score never changes, and nor is a wiped shove ever forgotten.
  claim every method {
    every played: MineId {
      @wiped(played) >= old @wiped(played)
        and (old @first(played) is none or @first(played) == old @first(played))
    }
  }

pub Progress is Json

pub fn Progress.new() -> Progress { Progress {} }

fn Progress.shoves(self, id: MineId) -> List<Launch> { @attempts.get(id.name())?.shoves else [] }

pub fn Progress.logbook(self, id: MineId) -> Logbook {
  claim identical(result.mine, id.mine()) and is_log_of(result, @shoves(id))

  Logbook(id.mine(), shoves: @shoves(id))
}

pub fn Progress.best(self, id: MineId) -> Int? { (try @attempts.get(id.name())).best }

pub fn Progress.first(self, id: MineId) -> Int? { (try @attempts.get(id.name())).first }

fn Progress.wiped(self, id: MineId) -> Int { @attempts.get(id.name())?.wiped else 0 }

// These are in the order of their entries.
fn Progress.wild_mines_where(self, is_wanted: fn(Attempt) -> Bool) -> List<Code> {
  @attempts.filter_map((name, attempt) => if is_wanted(attempt) { code_named(name) } else { none })
}

fn code_named(name: Str) -> Code? { MineId.from_name(name)?.code() }

spec fn is_unchanged(id: MineId, before: Progress, now: Progress) -> Bool {
  now.shoves(id) == before.shoves(id)
    and now.best(id) == before.best(id)
    and now.first(id) == before.first(id)
    and now.wiped(id) == before.wiped(id)
}

spec fn changes_only(id: MineId, before: Progress, now: Progress) -> Bool {
  now.was_partly_unread == before.was_partly_unread
    and every other: MineId { other == id or is_unchanged(other, before, now) }
}

pub fn Progress.record(edit self, id: MineId, launch: Launch) {
  spec is_free = is_replay(launch, old @shoves(id), id.mine().maze)
  claim if is_free { identical(self, old self) } else { @shoves(id) == old @shoves(id) + [launch] }

  claim changes_only(id, old self, self)

  // A best score is only set by a finish, and to the score that the saved shoves are shown with.
  claim if @logbook(id) returns shown {
    if shown.is_complete() and not is_free {
      @best(id) == min(shown.score(), old @best(id) else Int.max_value())
    } else {
      @best(id) == old @best(id)
    }
  }

  // A first score is set by a wild mine's first finish, to that score and all the wiped shoves.
  claim @wiped(id) == old @wiped(id)
  claim if @logbook(id) returns shown {
    if id is :wild(_) and old @first(id) is none and shown.is_complete() and not is_free {
      @first(id) == @wiped(id) + shown.score()
    } else {
      @first(id) == old @first(id)
    }
  }

  proof names_differ()
  var book = @logbook(id)
  if book.knows(launch) { return }
  book.record(launch)
  prove is_log_of(book, @shoves(id) + [launch])
  name = id.name()
  var attempt = copy @attempts.get(name) else Attempt {}
  attempt.shoves.push(launch)
  if book.is_complete() {
    attempt.best = min(book.score(), attempt.best else book.score())
    if id is :wild(_) and attempt.first is none { attempt.first = attempt.wiped + book.score() }
  }

  // The entry moves to the end, which is how `recent` knows the mines that were last shoved in.
  @attempts.retain((other, _) => other != name)
  @attempts[name] = attempt
  prove @shoves(id) == old @shoves(id) + [launch]
  proof logs_score_alike(book, @logbook(id), @shoves(id))
}

pub fn Progress.start_over(edit self, id: MineId) {
  claim every other: MineId {
    @best(other) == old @best(other) and @first(other) == old @first(other)
  }

  claim @shoves(id).is_empty() and changes_only(id, old self, self)

  // Every shove that was on show still counts toward a first score that's yet to be set.
  claim if id is :wild(_) and @first(id) is none and (old self).logbook(id) returns shown {
    @wiped(id) == old @wiped(id) + shown.score()
  }

  proof names_differ()
  score = @logbook(id).score()
  if edit @attempts.get(id.name()) is some(attempt) {
    if id is :wild(_) and attempt.first is none { attempt.wiped += score }
    attempt.shoves.clear()
  }
}
