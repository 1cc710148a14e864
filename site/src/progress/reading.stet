// Reads a save, from its text to what the player is told about it. The steps are in their order.
// save.stet hands the browser's text to the first two, and views/messages.stet draws the words.
part of progress

// 1. A save that has nothing wrong with it is read in one go.

// Returns none for a save that has any damage, or any name that the game doesn't know.
pub fn Progress.read_intact(save: Str) -> Progress? {
  claim if result is some(progress) { has_real_scores(progress) }

  progress = json.decode_saved<Progress>(save) catch _ { return none }
  if progress.attempts.all((name, attempt) => is_mine(name) and attempt.is_sound()) {
    progress
  } else {
    none
  }
}

fn is_mine(name: Str) -> Bool { MineId.from_name(name) is not none }

// A shove that isn't a real launch can't be read at all, so only the counts are left to test.
fn Attempt.is_sound(self) -> Bool {
  (@best else 1) >= 1 and (@first else 1) >= 1 and 0 <= @wiped <= most_wiped
}

// Only an edit by hand can pass this, and it leaves room to go on adding.
const most_wiped = Int.max_value() / 2

spec fn has_real_scores(progress: Progress) -> Bool {
  every id: MineId {
    (progress.best(id) else 1) >= 1 and (progress.first(id) else 1) >= 1
  }
}

// 2. Any other is salvaged one mine at a time, so that damage costs only the mine that it's in.

pub fn Progress.salvage(save: Str) -> Progress {
  claim has_real_scores(result)

  if Progress.read_intact(save) is some(progress) { return progress }

  // With these options, only bad syntax in an entry stops the others from being found.
  options = json.Options { allow_duplicates: true, keep_deeper_raw: true }
  document = json.parse_with(save, options) catch _ { return all_lost() }
  found = look_through(document.root()) else return all_lost()
  was_partly_unread = found.was_partly_unread or found.has_unread_part
  if found.has_unreadable_attempts { return Progress { ..all_lost(), was_partly_unread } }

  // The message that every mine was lost stays, unless there's new damage to name.
  was_unreadable =
    found.was_unreadable and found.entries.all((_, texts) => read_entry(texts) is not none)
  Progress { ..Progress.of_entries(found.entries), was_unreadable, was_partly_unread }
}

const after_damage = Attempt { was_damaged: true }

fn all_lost() -> Progress {
  Progress {
    attempts: Map.of(Level.all, level => (level.name, after_damage)),
    was_unreadable: true,
  }
}

// 3. One walk through the save finds each mine's entry, and whatever has to be passed over.

data Findings {
  // This is the text that the save has for each mine. A damaged save may have more than one.
  entries: Map<Text, List<Text>> = Map(),
  // What should hold the entries isn't an object.
  has_unreadable_attempts: Bool = false,
  // There's a name that the game doesn't know, or a flag that it can't read.
  has_unread_part: Bool = false,
  // These are the save's own flags, for messages about earlier trouble that are yet to be
  // dismissed.
  was_unreadable: Bool = false,
  was_partly_unread: Bool = false,
}

// Returns none if the save isn't an object.
fn look_through(save: Node) -> Findings? {
  var found = Findings {}
  for field in try save.as_object() {
    match field.name {
      "attempts" => found.add_entries(field.value)
      "was_unreadable" => found.was_unreadable = found.read_flag(field.value)
      "was_partly_unread" => found.was_partly_unread = found.read_flag(field.value)
      else => found.has_unread_part = true
    }
  }

  found
}

fn Findings.read_flag(edit self, flag: Node) -> Bool {
  if flag.has_value() and flag.as_bool() is none { @has_unread_part = true }
  flag.as_bool() == true
}

fn Findings.add_entries(edit self, attempts: Node) {
  if attempts.has_value() and attempts.as_object() is none { @has_unreadable_attempts = true }
  for entry in members_of(attempts) {
    if is_mine(entry.name) {
      @entries.get_or_insert(entry.name, []).push(entry.value.json())
      @has_unread_part = @has_unread_part or entry_has_unknown_name(entry.value)
    } else {
      @has_unread_part = true
    }
  }
}

const attempt_names = format.names_of<Attempt, json.Format>()
const launch_names = format.names_of<Launch, json.Format>()

fn entry_has_unknown_name(entry: Node) -> Bool {
  for field in members_of(entry) {
    if not attempt_names.has(field.name) { return true }
    if field.name == "shoves" and field.value.as_list() is some(shoves) {
      if shoves.any(shove => shove_has_unknown_name(shove)) { return true }
    }
  }

  false
}

// A shove that has lost one of its own names is damage, and is told just as that.
fn shove_has_unknown_name(shove: Node) -> Bool {
  if launch_names.any(name => shove.get(name) is none) { return false }
  for field in members_of(shove) {
    if not launch_names.has(field.name) { return true }
  }

  false
}

fn members_of(object: Node) -> json.Members { object.as_object() else json.no_members }

// 4. Each mine is read from its own entry, or else marked as damaged.

// Returns none for an entry that's damaged.
fn read_entry(texts: [Text]) -> Attempt? {
  [text] = texts else return none
  attempt = try json.try_decode<Attempt>(text)
  if attempt.is_sound() { attempt } else { none }
}

fn Progress.of_entries(entries: Map<Text, List<Text>>) -> Progress {
  // Each mine gets just what its own entry holds, whatever the other entries are.
  claim every id: MineId {
    if entries.get(id.name()) is some(texts) and read_entry(texts) is some(attempt) {
      result.shoves(id) == attempt.shoves
        and result.best(id) == attempt.best
        and result.first(id) == attempt.first
        and result.wiped(id) == attempt.wiped
    } else {
      result.shoves(id).is_empty()
        and result.best(id) is none
        and result.first(id) is none
        and result.wiped(id) == 0
    }
  }

  claim every id: MineId {
    result.was_damaged(id)
      == (entries.get(id.name()) is some(texts) and (read_entry(texts)?.was_damaged else true))
  }

  var attempts = Map<Text, Attempt>()
  for name, texts in entries {
    invariant every key: Text {
      if entries.get(key) is some(own) and not _rest.has(key) {
        attempts.get(key) == (read_entry(own) else after_damage)
      } else {
        not attempts.has(key)
      }
    }

    attempts[name] = read_entry(texts) else after_damage
  }

  Progress { attempts }
}

// 5. The player is told. The marks are saved with the rest, so a message stays until it's
//    dismissed.

pub fn Progress.damage_message(self) -> Text? {
  var titles = @damaged().map(id => id.title())
  last = try titles.pop()
  if @was_all_lost() {
    "The save couldn't be read, so every mine starts afresh."
  } else if titles.is_empty() {
    "The save for {last} was damaged, so that mine starts afresh."
  } else {
    "The saves for {titles.join(", ")} and {last} were damaged, so those mines start afresh."
  }
}

pub fn Progress.unread_part_message(self) -> Text? {
  if not @was_partly_unread { return none }
  "Part of the save couldn't be read, so some progress may be missing."
}

fn Progress.was_damaged(self, id: MineId) -> Bool {
  @attempts.get(id.name())?.was_damaged else false
}

// The twelve come first, in their order.
pub fn Progress.damaged(self) -> List<MineId> {
  wild = @wild_mines_where(attempt => attempt.was_damaged)
  Level.all.map(level => MineId.level(level)).filter(id => @was_damaged(id))
    + wild.map(code => MineId.wild(code))
}

// Whether the damage spared no mine. A wild one with no entry had nothing to lose.
fn Progress.was_all_lost(self) -> Bool {
  @was_unreadable
    or (Level.all.all(level => @was_damaged(:level(level)))
      and @attempts.all((name, _) => code_named(name) is none))
}

pub fn Progress.dismiss_damage(edit self, id: MineId) {
  claim every other: MineId {
    is_unchanged(other, old self, self)
      and @was_damaged(other) == (other != id and old @was_damaged(other))
  }

  claim @was_partly_unread == old @was_partly_unread

  if edit @attempts.get(id.name()) is some(attempt) { attempt.was_damaged = false }
  @was_unreadable = false
}

pub fn Progress.dismiss_unread_part(edit self) {
  claim identical(self, Progress { ..old self, was_partly_unread: false })

  @was_partly_unread = false
}
