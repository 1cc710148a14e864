// The keyboard's shortcuts.
import widgets/shortcuts { Command }
import ./game
import ./rules/cart { Ballast }

pub type Action = nudge(Int) | load(Ballast) | shove

pub const commands: List<Command<Action>> = [
  Command { id: Action.nudge(-1), label: "Weaker", keys: "left" },
  Command { id: Action.nudge(1), label: "Stronger", keys: "right" },
  Command { id: Action.shove, label: "Shove, or skip the ride", keys: "s" },
  Command { id: Action.load(:empty), label: "No ballast", keys: "1" },
  Command { id: Action.load(:sand), label: "Sand", keys: "2" },
  Command { id: Action.load(:iron), label: "Iron", keys: "3" },
]

var listener = shortcuts.Listener()

fn action_for(edit listening: shortcuts.Listener, event: KeyEvent) -> Action? {
  listening.press(event, commands)
}

pub fn press(event: KeyEvent) {
  chosen = action_for(edit @listener, event) else return
  match chosen {
    :nudge(by) => game.nudge_strength(by)
    :load(ballast) => game.set_ballast(ballast)
    :shove => game.shove_or_skip()
  }
}
