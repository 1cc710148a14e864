// Any mine that can be played: one of the twelve, or a wild one. Its par and stars are here too.
import ./code { Code }
import ./levels { Level }
import ./rules/mine { Mine }
import ./wild { dig_wild }

pub type MineId = level(Level) | wild(Code)

// A mine is saved under this name.
pub fn MineId.name(self) -> Text {
  match self {
    :level(level) => level.name
    :wild(code) => code.name()
  }
}

// No two mines share an entry in the save.
pub proof fn names_differ() {
  claim every one: MineId {
    every other: MineId { one == other or one.name() != other.name() }
  }
}

pub fn MineId.from_name(name: Str) -> MineId? {
  if Level.from_name(name) is some(level) { return :level(level) }
  code = try Code.read(name)
  if code.name() == name { :wild(code) } else { none }
}

pub fn MineId.code(self) -> Code? {
  if self is :wild(code) { code } else { none }
}

pub fn MineId.mine(self) -> Mine {
  match self {
    :level(level) => level.mine()
    :wild(code) => dig_wild(code)
  }
}

pub fn MineId.chambers(self) -> Int {
  match self {
    :level(level) => level.chambers
    :wild(code) => code.size.chambers
  }
}

// One shove for each chamber is always enough, and par allows half as many again for misses.
pub fn MineId.par(self) -> Int { @chambers() + @chambers() / 2 }

pub fn MineId.stars(self, shoves: Int) -> Int {
  if shoves <= @par() { 3 } else if shoves <= @par() + @chambers() { 2 } else { 1 }
}

pub fn MineId.title(self) -> Text {
  match self {
    :level(level) => level.title
    :wild(code) => code.name()
  }
}

// This is what the top bar and the list of mines call it.
pub fn MineId.heading(self) -> Text {
  match self {
    :level(level) => "{level.number()}. {level.title}"
    :wild(code) => code.name()
  }
}
