import test_tabs { wait }
import ./playing { colored_notches, open_game }

with test_tabs

test "the keys set the dial and the ballast, and shove" {
  tab = open_game()
  for key in ["right", "right", "left", "2", "s"] { tab.press(key) }
  wait(10s)
  expect tab.value("Strength") == "25" and colored_notches(tab) == playing.notches(19, 27)
}

test "an arrow moves just one notch while the slider has the focus" {
  tab = open_game()
  tab.press_in("Strength", "right")
  expect tab.value("Strength") == "25"
}

test "the keys do nothing behind the help" {
  tab = open_game()
  tab.click("Help")
  expect tab.is_visible("Shove, or skip the ride")
  for key in ["right", "s", "escape"] { tab.press(key) }
  expect tab.value("Strength") == "24" and tab.is_visible("Shove")
}

fn action_of(event: KeyEvent) -> Action? {
  var listening = shortcuts.Listener()
  action_for(edit listening, event)
}

// These are Russian, Greek, Arabic, Hebrew, Thai, Georgian, Korean, Hindi and Tamil.
const other_letters: List<Text> = ["ы", "Ы", "σ", "س", "ד", "ห", "ს", "ㄴ", "\u{0947}", "\u{0bc7}"]
const latin_letters: List<Text> = ["o", "R", "é", "š", "ß", "ı", "ə", "ạ"]

const no_letters: List<Text> = [
  "&",
  "+",
  `"`,
  ";",
  "«",
  "€",
  "५",
  "\u{301}",
  "",
  "Dead",
  "Process",
  "Unidentified",
]

fn keys_anywhere() -> List<KeyEvent> {
  typed = other_letters + latin_letters + no_letters + ["s", "S", "1", "2", "3", "4"]
  places: List<Text> = ["Digit1", "Digit2", "Digit3", "Digit4", "Numpad1", "KeyS", "KeyD", ""]
  typed.flat_map(key => places.flat_map(code => [
    KeyEvent { key, code },
    KeyEvent { key, code, shift: true },
  ]))
}

test "whatever a key types and wherever it is, it does just what the rules for keyboards say" {
  for event in keys_anywhere() {
    expected: Action? = match (event.code[..], event.shift, event.key[..]) {
      ("Digit1", false, _) => :load(:empty)
      ("Digit2", false, _) => :load(:sand)
      ("Digit3", false, _) => :load(:iron)
      (_, _, "1") => :load(:empty)
      (_, _, "2") => :load(:sand)
      (_, _, "3") => :load(:iron)
      (_, false, "s" | "S") => :shove
      ("KeyS", _, key) if other_letters.has(key) => :shove
      else => none
    }

    expect (event, action_of(event)) == (event, expected)
  }
}

test "no key is a shortcut in a field, or with Ctrl, Alt or Meta" {
  for event in keys_anywhere() {
    for held in [
      KeyEvent { ..event, in_text_field: true },
      KeyEvent { ..event, ctrl: true },
      KeyEvent { ..event, alt: true },
      KeyEvent { ..event, meta: true },
      KeyEvent { ..event, ctrl: true, alt: true },
    ] {
      expect action_of(held) is none
    }
  }
}
