// The keyboard's shortcuts. They act as a key is pressed, apart from two that `ZoomKeyRelay` may
// only get as they're let go.
import unicode
import widgets/shortcuts { Command }
import ./game
import ./rules/cart { Ballast }

pub type Action = nudge(Int) | load(Ballast) | shove

pub const commands: List<Command<Action>> = [
  Command { id: Action.nudge(-1), label: "Weaker", keys: "left" },
  Command { id: Action.nudge(1), label: "Stronger", keys: "right" },
  Command { id: Action.shove, label: "Shove, or skip the ride", keys: "s" },
  Command { id: Action.load(:empty), label: "No ballast", keys: "1" },
  Command { id: Action.load(:sand), label: "Sand", keys: "2" },
  Command { id: Action.load(:iron), label: "Iron", keys: "3" },
]

var listener = shortcuts.Listener()

// Some keyboards can't type an s, or need Shift for a digit, so these keys go by their places.
fn as_on_us_keyboard(event: KeyEvent) -> KeyEvent {
  if event.code is "Digit1" | "Digit2" | "Digit3" and not event.shift {
    KeyEvent { ..event, key: event.code["Digit".size..] }
  } else if event.code == "KeyS" and has_non_latin_letter(event.key) {
    KeyEvent { ..event, key: "s", shift: false }
  } else {
    event
  }
}

// On Indian keyboards that key types a vowel, which Unicode counts as a mark.
fn has_non_latin_letter(typed: Str) -> Bool {
  typed.chars.any(
    char => (unicode.is_letter(char) or unicode.mark_category(char) is not none)
      and unicode.script(char) is not :latin | :common | :inherited
  )
}

fn action_for(edit listening: shortcuts.Listener, event: KeyEvent) -> Action? {
  listening.press(as_on_us_keyboard(event), commands)
}

pub fn press(event: KeyEvent) {
  chosen = action_for(edit @listener, event) else return
  match chosen {
    :nudge(by) => game.nudge_strength(by)
    :load(ballast) => game.set_ballast(ballast)
    :shove => game.shove_or_skip()
  }
}

// This goes round the map. The Czech 1 types "+" and the Thai 3 types "-", which also zoom it.
//
// A Zoomable keeps to itself any press that changes its view, so that one never bubbles up to here
// or to the page, and its shortcut acts on the release instead. A press that changes nothing does
// bubble up, as at the zoom's limit, with Ctrl held, or from a zoom button. The page has then had
// it, so its release mustn't act as well.
pub view ZoomKeyRelay(children: view()) {
  var has_page_had_press = false

  fn release(event: KeyEvent) {
    if not @has_page_had_press { press(event) }
    @has_page_had_press = false
  }

  <div
    style.display="contents"
    on.keydown={if is_zoom_key(event) { @has_page_had_press = true }}
    on.keyup={if is_zoom_key(event) { release(event) }}
  >
    children()
  </div>
}

fn is_zoom_key(event: KeyEvent) -> Bool { event.key is "+" | "-" }
