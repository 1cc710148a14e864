// The codes that name wild mines, such as M-42.
import time

pub table MineSize | letter: Str | chambers: Int {
  small            | "S"         | 5
  medium           | "M"         | 7
  large            | "L"         | 9
}

pub const last_number = 9999
pub type Number = Int where 1 <= it <= last_number

pub data Code { size: MineSize, number: Number }

pub fn Code.name(self) -> Text { "{@size.letter}-{@number}" }

pub fn all_codes(size: MineSize) -> List<Code> {
  claim every code: Code { result.has(code) == (code.size == size) }

  codes = List.filled_by(last_number, i => Code { size, number: i + 1 })
  prove every code: Code { code.size != size or codes[code.number - 1] == code }
  codes
}

// Case, spaces and leading zeros don't matter, and the hyphen is optional.
pub fn Code.read(typed: Str) -> Code? {
  var packed = ""
  for char in typed.chars {
    if not char.is_space() { packed.push_char(char) }
  }

  upper = packed.upper_ascii()
  for size in MineSize.all {
    rest = upper.strip_prefix(size.letter) else continue
    digits = rest.strip_prefix("-") else rest
    return Code { size, number: try Number.of(try digits.parse_digits(10)) }
  }

  none
}

const first_day = time.Date { year: 2027, month: 1, day: 1 }

pub fn Code.of_day(day: time.Date) -> Code {
  days = Int(day.day_number()) - first_day.day_number()
  Code { size: :medium, number: days.floor_mod(last_number) + 1 }
}
