// Keyboard shortcuts. Space isn't here but on the canvas, so that buttons keep theirs.
import widgets/shortcuts { Command }
import ./game
import ./hand { Tool }

pub type Action = pick_up(Tool) | steer(right: Int, down: Int, is_fine: Bool) | undo | abandon

// These are the ones that the help lists.
pub const listed: List<Command<Action>> = [
  Command { id: Action.pick_up(:putter), label: "Putt", keys: "p" },
  Command { id: Action.pick_up(:wall), label: "Guess at a wall", keys: "w" },
  Command { id: Action.pick_up(:slope), label: "Guess at a slope", keys: "s" },
  Command { id: Action.pick_up(:sand), label: "Guess at sand", keys: "d" },
  Command { id: Action.pick_up(:hole), label: "Guess at the hole", keys: "h" },
  Command { id: Action.pick_up(:ruler), label: "Rule a line", keys: "r" },
  Command { id: Action.pick_up(:eraser), label: "Erase", keys: "e" },
  Command { id: Action.undo, label: "Undo a mark", keys: "mod+z" },
  Command { id: Action.abandon, label: "Call off a putt or a line", keys: "escape" },
]

const steering: List<Command<Action>> = [
  Command { id: Action.steer(-1, 0, false), label: "Left", keys: "left" },
  Command { id: Action.steer(1, 0, false), label: "Right", keys: "right" },
  Command { id: Action.steer(0, -1, false), label: "Up", keys: "up" },
  Command { id: Action.steer(0, 1, false), label: "Down", keys: "down" },
  Command { id: Action.steer(-1, 0, true), label: "A little left", keys: "shift+left" },
  Command { id: Action.steer(1, 0, true), label: "A little right", keys: "shift+right" },
  Command { id: Action.steer(0, -1, true), label: "A little up", keys: "shift+up" },
  Command { id: Action.steer(0, 1, true), label: "A little down", keys: "shift+down" },
]

var listener = shortcuts.Listener()

pub fn press(event: KeyEvent) {
  if game.is_revealed { return }
  wanted = @listener.press(event, listed + steering) else return
  match wanted {
    :pick_up(tool) => hand.pick_up(tool)
    :steer(right, down, is_fine) => {
      hand.steer(right, down, is_fine)
      Window.focus("sheet")
    }
    :undo => hand.undo()
    :abandon => hand.abandon()
  }
}
