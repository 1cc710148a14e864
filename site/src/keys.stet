// The keyboard's shortcuts.
import unicode
import widgets/shortcuts { Command }
import ./game
import ./rules/cart { Ballast }

pub type Action = nudge(Int) | load(Ballast) | shove

pub const commands: List<Command<Action>> = [
  Command { id: Action.nudge(-1), label: "Weaker", keys: "left" },
  Command { id: Action.nudge(1), label: "Stronger", keys: "right" },
  Command { id: Action.shove, label: "Shove, or skip the ride", keys: "s" },
  Command { id: Action.load(:empty), label: "No ballast", keys: "1" },
  Command { id: Action.load(:sand), label: "Sand", keys: "2" },
  Command { id: Action.load(:iron), label: "Iron", keys: "3" },
]

var listener = shortcuts.Listener()

// Some keyboards can't type an s, or need Shift for a digit, so these keys go by their places.
fn as_on_us_keyboard(event: KeyEvent) -> KeyEvent {
  if event.code is "Digit1" | "Digit2" | "Digit3" and not event.shift {
    KeyEvent { ..event, key: event.code["Digit".size..] }
  } else if event.code == "KeyS" and has_non_latin_letter(event.key) {
    KeyEvent { ..event, key: "s", shift: false }
  } else {
    event
  }
}

// On Indian keyboards that key types a vowel, which Unicode counts as a mark.
fn has_non_latin_letter(typed: Str) -> Bool {
  typed.chars.any(
    char => (unicode.is_letter(char) or unicode.mark_category(char) is not none)
      and unicode.script(char) is not :latin | :common | :inherited
  )
}

fn action_for(edit listening: shortcuts.Listener, event: KeyEvent) -> Action? {
  listening.press(as_on_us_keyboard(event), commands)
}

pub fn press(event: KeyEvent) {
  chosen = action_for(edit @listener, event) else return
  match chosen {
    :nudge(by) => game.nudge_strength(by)
    :load(ballast) => game.set_ballast(ballast)
    :shove => game.shove_or_skip()
  }
}
