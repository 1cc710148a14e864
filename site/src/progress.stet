// What's kept between visits. Only the launches are saved, and the colors are worked out from them
// afresh, so not even a save that was edited by hand can color a notch wrongly.
import json { Json, Node }
import ./code { Code, MineSize, all_codes }
import ./levels { Level }
import ./mine_id { MineId, names_differ }
import ./rules/cart { Launch }
import ./rules/logbook { Logbook, is_log_of, is_replay, logs_score_alike }
import ./save_names { has_unread_part }

part progress/picking

// save_names.stet lists the fields of this, of Progress and of a Launch.
data Attempt {
  shoves: List<Launch> = [],
  // This is the fewest shoves in which the mine has ever been finished.
  best: Int? = none,
  // Only a wild mine has a first score. Until it has, `wiped` counts the shoves that starting over
  // has taken out of `shoves`.
  first: Int? = none,
  wiped: Int = 0,
  // This stays set until the player dismisses the message, so a reload doesn't lose that.
  was_damaged: Bool = false,
}

Attempt is Json

// A shove that isn't a real launch can't be read at all, so only the counts are left to test.
fn Attempt.is_sound(self) -> Bool {
  (@best else 1) >= 1 and (@first else 1) >= 1 and 0 <= @wiped <= most_wiped
}

// Only an edit by hand can pass this, and it leaves room to go on adding.
const most_wiped = Int.max_value() / 2

const after_damage = Attempt { was_damaged: true }

// The keys are the mines' names, in the order that they were last shoved in.
pub type Progress {
  attempts: Map<Text, Attempt> = Map(),
  // Nothing says which wild mines an unreadable save had. This is cleared with `was_damaged`.
  was_unreadable: Bool = false,
  // The save had a part that the game passed over. This is set until that message is dismissed.
  pub readonly was_partly_unread: Bool = false,
}
  // A best score is never lost, and never gets worse.
  claim every method {
    every played: MineId {
      if old @best(played) is some(before) { @best(played) is some(now) and now <= before }
    }
  }
  // A first score never changes, and nor is a wiped shove ever forgotten.
  claim every method {
    every played: MineId {
      @wiped(played) >= old @wiped(played)
        and (old @first(played) is none or @first(played) == old @first(played))
    }
  }

pub Progress is Json

pub fn Progress.new() -> Progress { Progress {} }

// Returns none for a save that has any damage, or any name that the game doesn't know.
pub fn Progress.read_intact(save: Str) -> Progress? {
  claim if result is some(progress) { has_real_scores(progress) }

  progress = json.decode_saved<Progress>(save) catch _ { return none }
  if progress.attempts.all((name, attempt) => is_mine(name) and attempt.is_sound()) {
    progress
  } else {
    none
  }
}

fn is_mine(name: Str) -> Bool { MineId.from_name(name) is not none }

spec fn has_real_scores(progress: Progress) -> Bool {
  every id: MineId {
    (progress.best(id) else 1) >= 1 and (progress.first(id) else 1) >= 1
  }
}

// Reads a save one mine at a time, so that damage costs only the mine that it's in.
pub fn Progress.salvage(save: Str) -> Progress {
  claim has_real_scores(result)

  if Progress.read_intact(save) is some(progress) { return progress }

  // With these options, only bad syntax in an entry stops the others from being found.
  options = json.Options { allow_duplicates: true, keep_deeper_raw: true }
  document = json.parse_with(save, options) catch _ { return all_lost() }
  var progress = Progress.of_mines(document.root()) catch _ { all_lost() }
  progress.was_partly_unread =
    has_unread_part(document.root()) or document.at("was_partly_unread").as_bool() == true
  progress
}

fn all_lost() -> Progress {
  Progress {
    attempts: Map.of(Level.all, level => (level.name, after_damage)),
    was_unreadable: true,
  }
}

fn Progress.of_mines(save: Node) -> Progress {
  entries = entries_in(save)
  var progress = Progress.of_entries(entries)

  // The message that every mine was lost stays, unless there's new damage to name.
  progress.was_unreadable = save.at("was_unreadable").as_bool() == true
    and entries.all((_, texts) => read_entry(texts) is not none)
  progress
}

// The text that the save has for each mine. A damaged save may have more than one.
fn entries_in(save: Node) -> Map<Text, List<Text>> {
  var entries = Map<Text, List<Text>>()
  for field in save.entries() {
    if field.name != "attempts" or not field.value.has_value() { continue }
    for entry in field.value.entries() {
      if is_mine(entry.name) {
        entries.get_or_insert(entry.name, []).push(entry.value.json())
      }
    }
  }

  entries
}

// Returns none for an entry that's damaged.
fn read_entry(texts: [Text]) -> Attempt? {
  [text] = texts else return none
  attempt = try json.try_decode<Attempt>(text)
  if attempt.is_sound() { attempt } else { none }
}

fn Progress.of_entries(entries: Map<Text, List<Text>>) -> Progress {
  // Each mine gets just what its own entry holds, whatever the other entries are.
  claim every id: MineId {
    if entries.get(id.name()) is some(texts) and read_entry(texts) is some(attempt) {
      result.shoves(id) == attempt.shoves
        and result.best(id) == attempt.best
        and result.first(id) == attempt.first
        and result.wiped(id) == attempt.wiped
    } else {
      result.shoves(id).is_empty()
        and result.best(id) is none
        and result.first(id) is none
        and result.wiped(id) == 0
    }
  }

  claim every id: MineId {
    result.was_damaged(id)
      == (entries.get(id.name()) is some(texts) and (read_entry(texts)?.was_damaged else true))
  }

  var attempts = Map<Text, Attempt>()
  for name, texts in entries {
    invariant every key: Text {
      if entries.get(key) is some(own) and not _rest.has(key) {
        attempts.get(key) == (read_entry(own) else after_damage)
      } else {
        not attempts.has(key)
      }
    }

    attempts[name] = read_entry(texts) else after_damage
  }

  Progress { attempts }
}

fn Progress.shoves(self, id: MineId) -> List<Launch> { @attempts.get(id.name())?.shoves else [] }

pub fn Progress.logbook(self, id: MineId) -> Logbook {
  claim identical(result.mine, id.mine()) and is_log_of(result, @shoves(id))

  Logbook(id.mine(), shoves: @shoves(id))
}

pub fn Progress.best(self, id: MineId) -> Int? { (try @attempts.get(id.name())).best }

pub fn Progress.first(self, id: MineId) -> Int? { (try @attempts.get(id.name())).first }

fn Progress.wiped(self, id: MineId) -> Int { @attempts.get(id.name())?.wiped else 0 }

// These are in the order of their entries.
fn Progress.wild_mines_where(self, is_wanted: fn(Attempt) -> Bool) -> List<Code> {
  @attempts.filter_map((name, attempt) => if is_wanted(attempt) { code_named(name) } else { none })
}

fn code_named(name: Str) -> Code? { MineId.from_name(name)?.code() }

pub fn Progress.was_damaged(self, id: MineId) -> Bool {
  @attempts.get(id.name())?.was_damaged else false
}

// The twelve come first, in their order.
pub fn Progress.damaged(self) -> List<MineId> {
  wild = @wild_mines_where(attempt => attempt.was_damaged)
  Level.all.map(level => MineId.level(level)).filter(id => @was_damaged(id))
    + wild.map(code => MineId.wild(code))
}

// Whether the damage spared no mine. A wild one with no entry had nothing to lose.
pub fn Progress.was_all_lost(self) -> Bool {
  @was_unreadable
    or (Level.all.all(level => @was_damaged(:level(level)))
      and @attempts.all((name, _) => code_named(name) is none))
}

pub fn Progress.dismiss_damage(edit self, id: MineId) {
  claim every other: MineId {
    is_unchanged(other, old self, self)
      and @was_damaged(other) == (other != id and old @was_damaged(other))
  }

  claim @was_partly_unread == old @was_partly_unread

  if edit @attempts.get(id.name()) is some(attempt) { attempt.was_damaged = false }
  @was_unreadable = false
}

pub fn Progress.dismiss_unread_part(edit self) {
  claim identical(self, Progress { ..old self, was_partly_unread: false })

  @was_partly_unread = false
}

spec fn is_unchanged(id: MineId, before: Progress, now: Progress) -> Bool {
  now.shoves(id) == before.shoves(id)
    and now.best(id) == before.best(id)
    and now.first(id) == before.first(id)
    and now.wiped(id) == before.wiped(id)
}

spec fn changes_only(id: MineId, before: Progress, now: Progress) -> Bool {
  now.was_partly_unread == before.was_partly_unread
    and every other: MineId { other == id or is_unchanged(other, before, now) }
}

pub fn Progress.record(edit self, id: MineId, launch: Launch) {
  spec is_free = is_replay(launch, old @shoves(id), id.mine().maze)
  claim if is_free { identical(self, old self) } else { @shoves(id) == old @shoves(id) + [launch] }

  claim changes_only(id, old self, self)

  // A best score is only set by a finish, and to the score that the saved shoves are shown with.
  claim if @logbook(id) returns shown {
    if shown.is_complete() and not is_free {
      @best(id) == min(shown.score(), old @best(id) else Int.max_value())
    } else {
      @best(id) == old @best(id)
    }
  }

  // A first score is set by a wild mine's first finish, to that score and all the wiped shoves.
  claim @wiped(id) == old @wiped(id)
  claim if @logbook(id) returns shown {
    if id is :wild(_) and old @first(id) is none and shown.is_complete() and not is_free {
      @first(id) == @wiped(id) + shown.score()
    } else {
      @first(id) == old @first(id)
    }
  }

  proof names_differ()
  var book = @logbook(id)
  if book.knows(launch) { return }
  book.record(launch)
  prove is_log_of(book, @shoves(id) + [launch])
  name = id.name()
  var attempt = copy @attempts.get(name) else Attempt {}
  attempt.shoves.push(launch)
  if book.is_complete() {
    attempt.best = min(book.score(), attempt.best else book.score())
    if id is :wild(_) and attempt.first is none { attempt.first = attempt.wiped + book.score() }
  }

  // The entry moves to the end, which is how `recent` knows the mines that were last shoved in.
  @attempts.retain((other, _) => other != name)
  @attempts[name] = attempt
  prove @shoves(id) == old @shoves(id) + [launch]
  proof logs_score_alike(book, @logbook(id), @shoves(id))
}

pub fn Progress.start_over(edit self, id: MineId) {
  claim every other: MineId {
    @best(other) == old @best(other) and @first(other) == old @first(other)
  }

  claim @shoves(id).is_empty() and changes_only(id, old self, self)

  // Every shove that was on show still counts toward a first score that's yet to be set.
  claim if id is :wild(_) and @first(id) is none and (old self).logbook(id) returns shown {
    @wiped(id) == old @wiped(id) + shown.score()
  }

  proof names_differ()
  score = @logbook(id).score()
  if edit @attempts.get(id.name()) is some(attempt) {
    if id is :wild(_) and attempt.first is none { attempt.wiped += score }
    attempt.shoves.clear()
  }
}
