// Picks mines for "Next mine", "New mine" and the list of wild mines.
part of progress

// A mine is finished once it has a best score. After the twelfth comes the first.
pub fn Progress.next_unfinished(self, here: Level) -> Level? {
  claim (result is none) == every other: Level { other == here or @best(:level(other)) is not none }
  claim if result is some(next) { next != here and @best(:level(next)) is none }
  claim if result is some(next) {
    every skipped: Level {
      if 0 < steps_to(skipped, here) < steps_to(next, here) { @best(:level(skipped)) is not none }
    }
  }

  Level.all.first_where(other => other.number() > here.number() and @best(:level(other)) is none)
    else Level.all.first_where(
      other => other.number() < here.number() and @best(:level(other)) is none
    )
}

spec fn steps_to(there: Level, here: Level) -> Int {
  (Int(there) - Int(here)).floor_mod(Level.all.size)
}

// A mine that was started over still has progress, and one that damage has wiped has none.
fn Attempt.has_progress(self) -> Bool {
  not @shoves.is_empty() or @best is not none or @first is not none or @wiped > 0
}

fn Progress.has_progress(self, code: Code) -> Bool {
  @attempts.get(code.name())?.has_progress() else false
}

const most_recent = 10

// These are the wild mines that were last shoved in, newest first. Nothing saves a time, so this
// rests on the order in which `record` keeps the entries.
pub fn Progress.recent(self) -> List<Code> {
  played = @wild_mines_where(attempt => attempt.has_progress())
  played[max(0, played.size - most_recent)..].reversed()
}

// "New mine" picks among these.
pub fn Progress.new_codes(self, size: MineSize) -> List<Code> {
  spec is_all_played = every code: Code { code.size != size or @has_progress(code) }
  claim not result.is_empty()
  claim every code: Code {
    result.has(code) == (code.size == size and (is_all_played or not @has_progress(code)))
  }

  unplayed = all_codes(size).filter(code => not @has_progress(code))
  if unplayed.is_empty() { all_codes(size) } else { unplayed }
}
